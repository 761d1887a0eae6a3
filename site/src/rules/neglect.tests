import ./player { after_answers, answer_all, go_on }
import ./things { Detail }

const excuse = Lie(:noise, 2, "Dog", [], "", mentions: :dog)
const name = Lie(:dog_name, 1, "Bosun", [], "")
const vet = Lie(:dog_vet, 1, "Vet", [], "", mentions: :vet)
const goose = Lie(:dog_unseen, 1, "Goose", [], "", mentions: :goose)
const sitter = Lie(:goose_sitter, 1, "Sitter", [], "", mentions: :vet)

fn heard_by_all(told: [Lie]) -> Hearsay {
  var known = Hearsay()
  for lie in told { known.hear(lie, Guest.all) }
  known
}

fn most_neglected_after(told: [Lie]) -> Thing? {
  most_neglected([:dog, :vet, :goose], told, heard_by_all(told))
}

test "a lie keeps a thing fresh, whether it's about it or mentions it" {
  expect most_neglected_after([excuse, vet, goose, name]) == :vet
  expect most_neglected_after([excuse, vet, goose, name, sitter]) == :dog
}

test "of two things that share their latest lie, the one that it's about is the more neglected" {
  expect most_neglected_after([excuse, vet, goose, sitter, name]) == :goose
}

test "neglect goes by when the standing lies were last told, in whatever order they're kept" {
  things: List<Thing> = [:vet, :goose]
  known = heard_by_all([excuse, vet, goose, sitter])
  expect most_neglected(things, [goose, vet, excuse], known) == :vet

  retold = heard_by_all([excuse, vet, goose, vet])
  expect most_neglected(things, [excuse, vet, goose], retold) == :goose
}

test "with no things, none is neglected" { expect most_neglected([], [], Hearsay()) is none }

test "those who have heard of a thing listen, and the first who knows the fewest lies asks" {
  told = [excuse, vet, name]
  var known = heard_by_all([excuse])
  known.hear(vet, [:nan, :gerald, :kit])
  known.hear(name, [:nan])
  expect ask_after(:vet, told, known)
    == Question { detail: :vet_news, asker: :gerald, listeners: [:nan, :gerald, :kit] }
  expect ask_after(:dog, told, known)?.asker == :margaret
  expect ask_after(:goose, told, known) is none
}

test "the fish opens by asking after the vet, and then has its four usual questions" {
  var dinner = after_answers(1, [1, 1, 1, 1])
  expect dinner.next_asked_after() == :vet
  go_on(edit dinner)
  expect dinner.question()
    == Question { detail: :vet_news, asker: :gerald, listeners: [:nan, :gerald, :kit] }
  expect not Detail.all.any(detail => dinner.can_steer_to(detail))

  news = dinner.answers()[0]
  dinner.play(:answer(0))
  expect Guest.all.filter(guest => dinner.hearsay.knows(guest, news)) == [:nan, :gerald, :kit]
  expect dinner.question()
    == Question { detail: :vet_name, asker: :gerald, listeners: [:margaret, :gerald] }
  expect dinner.can_steer_to(:goose_name) and not dinner.can_steer_to(:goose_news)

  answer_all(edit dinner, [1, 1, 1])
  expect dinner.course == :fish and dinner.stage is :asking(_)
  answer_all(edit dinner, [1])
  expect dinner.stage == :clearing
}

test "if the vet falls as she's being asked after, nothing else is in that course" {
  var dinner = after_answers(1, [1, 1, 1, 1])
  go_on(edit dinner)
  dinner.play(:confess(:dog_vet))
  expect dinner.story.things() == [:dog, :goose]
  expect dinner.question()
    == Question { detail: :dog_vet, asker: :gerald, listeners: [:margaret, :gerald] }

  answer_all(edit dinner, [1, 1, 1, 1])
  expect dinner.stage == :clearing and not dinner.story.lies.any(lie => lie.detail.is_news())
}

test "asking after passes on, as any question does, if its asker's only mention is confessed" {
  var dinner = after_answers(4, [4, 2, 1, 2])
  go_on(edit dinner)
  asked = Question { detail: :cousin_news, asker: :gerald, listeners: [:nan, :gerald, :kit] }
  expect dinner.question() == asked
  dinner.play(:confess(:band_singer))
  expect dinner.question() == Question { ..asked, asker: :nan }
}

test "the ghost is asked after ahead of the medium, when their latest lie is about her" {
  var dinner = after_answers(1, [3, 1, 1, 1])
  expect dinner.story.lies.last()?.label == "A medium is asking"
  go_on(edit dinner)
  expect dinner.question()
    == Question { detail: :ghost_news, asker: :margaret, listeners: Guest.all }
}
