import ./guests { Guest }
import ./lies { Lie }
import ./player { after_answers, answer_all, doubted_topics, go_on, presser }
import ./questions { Question }

const over_home = Contradiction {
  topic: :home,
  first: Lie(:goose_name, 1, "Earlier", [:houseboat], "", mentions: :vet),
  second: Lie(:rash_name, 1, "Answer", [:ninth_floor], "", mentions: :dog),
}

const why_unseen = Question { detail: :dog_unseen, asker: :gerald, listeners: [:gerald, :kit] }

test "the earlier lie's subject comes first, then its mention, then the answer's two" {
  in_order: List<Detail> = [
    :goose_origin, :goose_sitter, :vet_verdict, :rash_shape, :dog_name, :dog_vet,
  ]
  for at, gap in in_order {
    expect follow_up(over_home, in_order[at..]) == gap
    expect follow_up(over_home, in_order[at..].reversed()) == gap
  }
}

test "a gap that neither lie leads to is never followed up" {
  expect follow_up(over_home, []) is none
  expect follow_up(over_home, [:noise, :cousin_name]) is none
}

test "a lie that mentions nothing doesn't lead to the noise" {
  doubt = Contradiction { ..over_home, first: Lie { ..over_home.first, mentions: none } }
  expect follow_up(doubt, [:noise, :vet_name, :dog_name]) == :dog_name
}

test "Gerald presses you about the dog, which uses up the soup's last question" {
  var dinner = after_answers(1, [1, 2, 2])
  expect presser(dinner) == :gerald and dinner.question() == why_unseen
  answer_all(edit dinner, [1])
  expect (dinner.course, dinner.stage) == (:soup, :clearing)
}

test "Gerald's question stays, though a confession takes his doubt away" {
  var dinner = after_answers(1, [1, 2, 2])
  expect doubted_topics(dinner) == [[], [], [:home], []]
  dinner.play(:confess(:dog_name))
  expect doubted_topics(dinner) == [[], [], [], []] and dinner.question() == why_unseen
}

test "the subject can be changed while you're being pressed" {
  var dinner = after_answers(1, [1, 2, 2])
  dinner.play(:steer(:vet_name))
  expect dinner.question() == Question { ..why_unseen, detail: :vet_name }
}

test "Nan presses you over your news, and the fish still has just four usual questions" {
  var dinner = after_answers(1, [1, 1, 1, 2, 1])
  expect presser(dinner) == :nan
  expect dinner.question()
    == Question { detail: :rash_name, asker: :nan, listeners: [:nan, :gerald, :kit] }

  answer_all(edit dinner, [1])
  expect dinner.question()
    == Question { detail: :rash_spread, asker: :gerald, listeners: [:gerald] }
  answer_all(edit dinner, [1, 1])
  expect dinner.stage is :asking(_)
  answer_all(edit dinner, [1])
  expect (dinner.course, dinner.stage) == (:fish, :clearing)
}

test "the question is about the first of the two lies' inventions that has a gap" {
  (seed, numbers, detail, asker) = each(
    (1, [1, 1, 1, 1, 1, 2], Detail.vet_meeting, Guest.gerald),
    (6, [4, 2, 1, 1, 1, 3], Detail.goose_name, Guest.margaret),
  )
  dinner = after_answers(seed, numbers)
  expect presser(dinner) == asker
  expect dinner.question() == Question { detail, asker, listeners: [:margaret, :gerald] }
}

test "of two accusers, the first to speak presses you" {
  dinner = after_answers(6, [2, 2, 1, 2, 2])
  expect presser(dinner) == :margaret
  expect dinner.question()
    == Question { detail: :condition_cause, asker: :margaret, listeners: Guest.all }
}

test "nobody presses if the two lies lead to no gap" {
  dinner = after_answers(1, [3, 3, 1, 1, 2])
  expect presser(dinner) is none and doubted_topics(dinner)[0].size == 1
  expect dinner.question()
    == Question { detail: :medium_name, asker: :kit, listeners: [:margaret, :kit] }
}

test "nobody presses after a course's last answer, or over gossip" {
  var dinner = after_answers(1, [1, 2, 3, 3])
  expect presser(dinner) is none and dinner.stage == :clearing
  [[], [], [], [topic]] = doubted_topics(dinner) else panic("only Kit has a doubt")
  go_on(edit dinner)
  expect doubted_topics(dinner) == [[topic], [], [], [topic]]
  expect dinner.question() is some(asked) and (asked.detail, asked.asker) == (:cousin_news, :gerald)
}
