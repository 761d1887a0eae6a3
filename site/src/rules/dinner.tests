// The run of a dinner, and confessing. Gossip, questions, neglect, send-offs and pressing each have
// their own file, apart from the few tests that need a Dinner's private parts.
import ./player { after_answers, answer_all, fib_through, go_on, presser, random_turns }

type Style = careless | greedy | careful

// Plays a whole dinner. A careful player tells the tallest lie that clashes with the least.
fn play_through(seed: Int, style: Style) -> Dinner {
  var dinner = Dinner(seed), rng = random.new(seed)
  dinner.play(:carry_on)
  dinner.play(:answer(seed % 4))
  while dinner.stage is not :over(_) {
    answers = dinner.answers()
    safest = answers.min_by(
      lie => (dinner.story.lies.count(told => told.facts_clash(lie)), -Int(lie.feet))
    ) else {
      dinner.play(:carry_on)
      continue
    }

    dinner.play(:answer(match style {
      :careless => rng.below(answers.size)
      :greedy => answers.find_where(lie => lie.feet == answers.map(it => it.feet).max()) else 0
      :careful => answers.find(safest) else panic("it came from this list")
    }))
  }

  dinner
}

fn desserts_in_twenty(style: Style) -> Int {
  List.filled_by(20, seed => play_through(seed, style)).count(it => it.stage == :over(:dessert))
}

// The dog has been blamed, and has been given a vet.
fn with_a_vet(seed: Int) -> Dinner {
  var dinner = after_answers(seed, [1])
  dinner.play(:steer(:dog_vet))
  answer_all(edit dinner, [1])
  dinner
}

// The run of a dinner

test "care usually reaches dessert, and luck or greed seldom does" {
  expect desserts_in_twenty(:careful) >= 17
  expect desserts_in_twenty(:careless) <= 5
  expect desserts_in_twenty(:greedy) <= 2
}

test "the whole table hears the excuse, and then asks about what it invented" (seed: u16) {
  dinner = after_answers(seed, [1])
  expect Guest.all.all(guest => dinner.hearsay.known_to(guest) == dinner.story.lies)
  expect dinner.question()?.detail.thing == :dog
  expect dinner.height() == 2
}

test "README.md's first course reaches the fish, with any seed" (seed: Int) {
  var dinner = after_answers(seed, [1])
  for _ in 0..3 {
    expect dinner.question() is not none
    answer_all(edit dinner, [1])
  }

  expect (dinner.course, dinner.stage) == (:soup, :clearing)
  for _ in 0..2 { dinner.play(:carry_on) }
  expect dinner.course == :fish and dinner.stage is :asking(_)
}

test "a question can't be skipped, or given an answer that isn't on offer" {
  var dinner = Dinner(1)
  dinner.play(:carry_on)
  before = copy dinner
  dinner.play(each(Move.carry_on, Move.answer(-1), Move.answer(4)))
  expect dinner == before
}

test "whatever is played, a question has an answer, and too many doubts end the meal" (
  seed: u16,
  picks: [u8; 40],
) {
  var dinner = with_a_vet(seed)
  for pick in picks {
    var moves: List<Move> = [:carry_on, :carry_on, :answer(0), :answer(1), :answer(2)]
    if dinner.open_gaps().last() is some(gap) { moves.push(:steer(gap)) }
    if dinner.story.lies.get(1 + Int(pick) / 64) is some(lie) { moves.push(:confess(lie.detail)) }
    dinner.play(moves[Int(pick) % moves.size])

    expect dinner.answers().is_empty() == (dinner.question() is none)
    is_doubted = Guest.all.any(guest => dinner.hearsay.doubts(guest).size >= 3)
    expect is_doubted == (dinner.stage is :over(:exposed(_)))
  }
}

test "unless you're pressed, the question after an answer is drawn, whoever asked the last" (
  seed: u16,
) {
  for turn in random_turns(seed) {
    (some(last), some(_)) = (turn.before.question(), turn.after.question()) else continue
    if turn.move is not :answer(_) or presser(turn.after) is not none { continue }
    var drawn = copy turn.after
    drawn.ask_next(if last.detail.is_news() { :margaret } else { last.asker })
    expect turn.after == drawn
  }
}

// Confessing

test "a confession makes nobody forget a lie that still stands, even a cracked one" {
  var dinner = after_answers(1, [1, 2, 2, 2])
  dinner.play(:confess(:dog_unseen))
  expect dinner.hearsay.known_to(:gerald).map(lie => lie.label)
    == ["It was my dog", "Little Keith", "The vet makes house calls"]
  expect dinner.hearsay.known_to(:nan).map(lie => lie.label) == ["It was my dog", "Little Keith"]
}

test "once the vet is confessed, nobody asks about her, and that lie can't be told again" (
  seed: u16,
) {
  var dinner = with_a_vet(seed)
  dinner.play(:confess(:dog_vet))
  expect dinner.question()?.detail.thing == :dog
  expect dinner.answers_to(:dog_vet).map(lie => Int(lie.feet)) == [3, 5]
}

test "a lie that only fell with a confessed one can be told again" {
  var dinner = with_a_vet(1)
  dinner.stage = :asking(Question { detail: :vet_name, asker: :kit, listeners: [:kit] })
  dinner.play(:answer(0))
  dinner.play(:confess(:dog_vet))
  expect dinner.event is :confessed(_, fallen) and fallen.map(lie => lie.label) == ["Dr. Spoon"]
  expect dinner.answers_to(:vet_name).map(lie => lie.label)
    == ["Dr. Spoon", "Dr. Gravy-Boat", "La Doctora"]
}

test "a plank can be confessed while the gossips are away, and once they're back" {
  var dinner = Dinner(1)
  fib_through(edit dinner, each(Course.soup, Course.fish, Course.roast, Course.cheese))
  if each(false, true) { dinner.play(:carry_on) }
  stage = copy dinner.stage
  dinner.play(:confess(:dog_name))
  expect dinner.event is :confessed(lie, _) and lie.label == "Biscuit"
  expect dinner.story.has_gap(:dog_name) and dinner.stage == stage
}

test "a second confession has to wait for the next course, unless it's the whole truth" {
  var dinner = with_a_vet(1)
  dinner.play(:confess(:dog_vet))
  dinner.play(:answer(0))
  latest = dinner.story.lies[1].detail
  expect not dinner.can_confess(latest) and dinner.can_confess(:noise)
  before = copy dinner
  dinner.play(:confess(latest))
  expect dinner == before

  while dinner.course == :soup {
    dinner.play(if dinner.question() is none { :carry_on } else { :answer(0) })
  }

  expect dinner.can_confess(latest) and not dinner.has_steered

  dinner.play(:confess(:noise))
  expect dinner.stage == :over(:came_clean) and dinner.story.lies == []
}

// Running out of things to ask. These dinners are set up by hand, since few get there by play.

test "a gap whose answers have all been confessed isn't asked about again" {
  var dinner = with_a_vet(1)
  dinner.admitted = script.answers(:vet_name)
  expect dinner.open_gaps() == [:dog_name, :dog_unseen, :vet_meeting, :vet_verdict]
}

test "a gap whose answers have all been confessed is passed over by a guest who presses" {
  var dinner = after_answers(1, [1, 2])
  dinner.admitted = script.answers(:dog_unseen) + script.answers(:cousin_name)
  answer_all(edit dinner, [2])
  expect dinner.question()
    == Question { detail: :cousin_job, asker: :gerald, listeners: [:gerald, :kit] }
}

test "nobody asks after anything once every invention has a standing answer" {
  var dinner = after_answers(1, [3, 1, 1, 1])
  dinner.play(:confess(:ghost_wish))
  answer_all(edit dinner, [1])
  dinner.stage = :clearing
  expect dinner.story.things() == [:ghost] and dinner.next_asked_after() is none
  go_on(edit dinner)
  expect dinner.course == :roast and dinner.question()?.detail == :ghost_wish
}

test "a story with nothing left to ask about rides to dessert" {
  var dinner = with_a_vet(1)
  dinner.admitted = Detail.all.flat_map(detail => script.answers(detail))
  dinner.stage = :clearing
  for _ in 0..2 * Course.all.size { dinner.play(:carry_on) }
  expect dinner.stage == :over(:dessert) and dinner.height() == 3
}
