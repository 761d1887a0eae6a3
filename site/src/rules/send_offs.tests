// What sending an invention off costs, closes and clashes with.
import ./dinner { Dinner }
import ./player { after_answers, answer_all, doubted_topics, go_on, random_turns }
import ./questions { Question }

fn cracked_labels(dinner: Dinner) -> List<Text> {
  dinner.story.lies.filter(lie => dinner.hearsay.is_cracked(lie)).map(lie => lie.label)
}

test "sending the ghost off closes her gaps and costs her feet, until it's confessed" {
  var dinner = after_answers(7, [3, 2, 1, 2])
  go_on(edit dinner)
  expect dinner.question() is some(asked) and (asked.detail, asked.asker) == (:ghost_news, :gerald)
  expect dinner.height() == 9 and dinner.cost_of_sending_off(:ghost) == 6

  before = copy dinner.story
  send_off = dinner.answers()[2]
  dinner.play(:answer(2))
  expect dinner.height() == 3 and dinner.story.lies == before.lies + [send_off]
  expect not dinner.story.lies.any(lie => dinner.hearsay.is_cracked(lie))
  expect dinner.story.things() == [:ghost, :goose, :vet]
  expect not dinner.open_gaps().has(:ghost_wish) and not dinner.can_steer_to(:ghost_wish)

  dinner.play(:steer(:goose_sitter))
  expect dinner.question()?.listeners == [:kit]
  dinner.play(:answer(1))
  expect doubted_topics(dinner) == [[], [], [], [:ghost]] and dinner.height() == 3
  expect cracked_labels(dinner) == ["Saw the light", "A ghost has it"]

  dinner.play(:confess(:ghost_news))
  expect doubted_topics(dinner) == [[], [], [], []] and cracked_labels(dinner) == []
  expect dinner.height() == 12 and dinner.open_gaps().has(:ghost_wish)
}

test "a send-off and a later mention clash once they're gossiped, and an earlier one never does" {
  var dinner = after_answers(1, [1, 2, 1, 2])
  go_on(edit dinner)
  expect dinner.height() == 9 and dinner.question()?.detail == :cousin_news
  answer_all(edit dinner, [3])
  expect dinner.height() == 6 and not dinner.hearsay.knows_send_off(:margaret, :cousin)

  answer_all(edit dinner, [1, 1])
  expect dinner.question()
    == Question { detail: :vet_meeting, asker: :margaret, listeners: [:margaret] }
  answer_all(edit dinner, [1, 2])
  expect doubted_topics(dinner) == [[], [], [], []] and dinner.height() == 11

  dinner.play(:carry_on)
  expect doubted_topics(dinner) == [[], [:cousin], [:cousin], []] and dinner.height() == 11
  expect cracked_labels(dinner) == ["Twice removed", "Married my cousin"]

  dinner.play(:carry_on)
  expect dinner.question() is some(asked) and (asked.detail, asked.asker) == (:dog_news, :nan)
}

test "a doubt over an invention counts toward the three" {
  dinner = after_answers(1, [4, 1, 3, 2, 3, 2])
  expect dinner.stage == :over(:exposed(:gerald))
  expect doubted_topics(dinner)[2] == [:driving, :nights, :ghost]
}

test "once a send-off is confessed, the ghost is asked after again, with only news on offer" {
  var dinner = after_answers(7, [3, 2, 1, 2, 3])
  dinner.play(:confess(:ghost_news))
  answer_all(edit dinner, [1, 1, 1, 1])
  go_on(edit dinner)
  expect dinner.course == :roast
  expect dinner.question() is some(asked) and (asked.detail, asked.asker) == (:ghost_news, :nan)
  expect dinner.answers().map(lie => Int(lie.feet)) == [3, 5]
}

test "a send-off costs just what was foretold, and withdraws and cracks nothing" (seed: u16) {
  for dinner in random_turns(seed).map(turn => turn.before) {
    position = dinner.answers().find_where(lie => lie.is_send_off) else continue
    thing = dinner.question()?.detail.thing else panic("it's about an invention")
    var after = copy dinner
    after.play(:answer(position))
    expect after.height() == dinner.height() - dinner.cost_of_sending_off(thing)
    for lie in dinner.story.lies {
      expect after.story.lies.has(lie)
      expect after.hearsay.is_cracked(lie) == dinner.hearsay.is_cracked(lie)
    }
  }
}
