import ../rules/player { after_answers, answer_all, go_on, random_turns }

test rank {
  0  => "a small heap of fibs"
  14 => "a small heap of fibs"
  15 => "a serviceable lean-to"
  29 => "a serviceable lean-to"
  30 => "a handsome folly"
  44 => "a handsome folly"
  45 => "a local landmark"
  57 => "a local landmark"
  58 => "a hazard to aircraft"
}

test "dessert speaks of the first four things that aren't gone, and of no other" (seed: u16) {
  meal = random_turns(seed).last()?.after else panic("a dinner has turns")
  words = epilogue(:dessert, meal).paragraphs.join(" ")
  var spoken_of = 0
  for thing in meal.story.things() {
    is_sent_off = meal.story.lies.any(lie => lie.is_send_off and lie.detail.thing == thing)
    is_spoken_of =
      words.contains(thing.words().consequence.replace("%", name_of(thing, meal.story.lies)))
    expect is_spoken_of == (not is_sent_off and spoken_of < 4)
    if is_spoken_of { spoken_of += 1 }
  }
}

test "if the only invention is sent off, dessert comes with no word of it" {
  var meal = after_answers(1, [3, 1, 1, 1])
  meal.play(:confess(:ghost_wish))
  answer_all(edit meal, [3])
  go_on(edit meal)
  expect meal.stage == :over(:dessert) and meal.height() == 0
  expect epilogue(:dessert, meal).paragraphs is [last] and last.starts_with("As you leave")
}
