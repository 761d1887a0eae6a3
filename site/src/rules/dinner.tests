type Style = careless | greedy | careful

// Plays a whole dinner. A careful player tells the tallest lie that clashes with the least.
fn play_through(seed: Int, style: Style) -> Dinner {
  var dinner = Dinner(seed), rng = random.new(seed)
  dinner.play(:carry_on)
  dinner.play(:answer(seed % 4))
  while dinner.stage is not :over(_) {
    answers = dinner.answers()
    safest = answers.min_by(
      lie => (dinner.story.lies.count(told => told.clashes(lie)), -Int(lie.feet))
    ) else {
      dinner.play(:carry_on)
      continue
    }

    dinner.play(:answer(match style {
      :careless => rng.below(answers.size)
      :greedy => answers.size - 1
      :careful => answers.find(safest) else panic("it came from this list")
    }))
  }

  dinner
}

fn desserts_in_twenty(style: Style) -> Int {
  List.filled_by(20, seed => play_through(seed, style)).count(it => it.stage == :over(:dessert))
}

test "care usually reaches dessert, and luck or greed seldom does" {
  expect desserts_in_twenty(:careful) >= 17
  expect desserts_in_twenty(:careless) <= 5
  expect desserts_in_twenty(:greedy) <= 2
}

test "the whole table hears the excuse, and then asks about what it invented" (seed: u16) {
  var dinner = Dinner(seed)
  dinner.play(:carry_on)
  dinner.play(:answer(0))
  expect Guest.all.all(guest => dinner.hearsay.known_to(guest) == dinner.story.lies)
  expect dinner.question()?.detail.thing == :dog
  expect dinner.height() == 2
}

test "a question can't be skipped, or given an answer that isn't on offer" {
  var dinner = Dinner(1)
  dinner.play(:carry_on)
  before = copy dinner
  dinner.play(each(Move.carry_on, Move.answer(-1), Move.answer(4)))
  expect dinner == before
}

test "after the soup, Nan and Kit pool what they know, and the parents learn nothing" (seed: u16) {
  var dinner = Dinner(seed)
  dinner.play(:carry_on)
  while dinner.stage is :asking(_) { dinner.play(:answer(0)) }
  before = copy dinner.hearsay
  dinner.play(:carry_on)
  for lie in dinner.story.lies {
    is_pooled = before.knows(:nan, lie) or before.knows(:kit, lie)
    expect dinner.hearsay.knows(:nan, lie) == is_pooled
    expect dinner.hearsay.knows(:kit, lie) == is_pooled
  }

  expect dinner.hearsay.known_to(:margaret) == before.known_to(:margaret)
  expect dinner.hearsay.known_to(:gerald) == before.known_to(:gerald)
}
