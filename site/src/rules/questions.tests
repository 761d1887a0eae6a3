import ./lies { Lie }
import ./player { after_answers }

// Everyone has heard of the dog, but only Kit has heard of the vet.
fn ask_about(gaps: [Detail], last_asker: Guest, seed: Int) -> Question? {
  var known = Hearsay(), rng = random.new(seed)
  known.hear(Lie(:noise, 2, "Dog", [], "", mentions: :dog), Guest.all)
  known.hear(Lie(:dog_vet, 1, "Vet", [], "", mentions: :vet), [:kit])
  choose(gaps, known, last_asker, edit rng)
}

test "the asker hears the answer, and doesn't ask twice running" (seed: u16, last: Guest) {
  question = ask_about([:dog_name, :vet_name], last, seed) else panic("there are gaps")
  expect question.asker != last and question.listeners.has(question.asker)
}

test "only a guest who has heard of the vet asks about her" (seed: u16, last: Guest) {
  expect ask_about([:vet_name], last, seed)?.asker == :kit
}

test "a story with no gaps raises no question" { expect ask_about([], :nan, 1) is none }

test "changing the subject keeps the audience, and works once in a course" (seed: u16) {
  var dinner = after_answers(seed, [1])
  asked = dinner.question() else panic("the dog has gaps")
  others = dinner.open_gaps().filter(gap => gap != asked.detail)
  for gap in [Detail.goose_name, :noise, asked.detail, others[0], others[1]] {
    dinner.play(:steer(gap))
  }

  expect dinner.question() == Question { ..asked, detail: others[0] }
}

test "a subject that the asker hasn't heard of passes to a guest who has, and teaches nobody" {
  var dinner = after_answers(3, [1, 1])
  before = copy dinner
  dinner.play(:steer(:vet_name))
  expect before.question()?.asker == :kit
  expect dinner.question()
    == Question { detail: :vet_name, asker: :nan, listeners: [:nan, :gerald, :kit] }
  expect dinner.hearsay == before.hearsay
  expect dinner.hearsay.known_to(:kit).map(lie => lie.label) == ["It was my dog"]
}

test "a listener takes a question over ahead of a guest who isn't listening" {
  var dinner = after_answers(21, [1, 2])
  expect dinner.question()?.asker == :kit
  expect Guest.all.filter(guest => dinner.hearsay.has_heard_of(guest, :vet)) == [:nan, :gerald]
  dinner.play(:steer(:vet_verdict))
  expect dinner.question()
    == Question { detail: :vet_verdict, asker: :gerald, listeners: [:gerald, :kit] }
}

test "of two guests who could take a question over, only the first starts listening" {
  var dinner = after_answers(5, [1, 2])
  expect dinner.question()?.listeners == [:margaret]
  expect Guest.all.filter(guest => dinner.hearsay.has_heard_of(guest, :cousin)) == [:nan, :kit]
  dinner.play(:steer(:cousin_absence))
  expect dinner.question()
    == Question { detail: :cousin_absence, asker: :nan, listeners: [:nan, :margaret] }
}

test "an asker who has heard of the new subject keeps the question" {
  var dinner = after_answers(2, [4])
  dinner.play(:steer(:band_singer))
  expect dinner.question()
    == Question { detail: :band_singer, asker: :nan, listeners: [:nan, :margaret, :kit] }
}

test "a question passes on if you confess the only mention that its asker knew" {
  var dinner = after_answers(7, [4, 1, 2])
  expect dinner.question() == Question { detail: :cousin_job, asker: :kit, listeners: [:kit] }

  // The cousin still stands on "Bilge", which only Margaret knows.
  dinner.play(:confess(:band_singer))
  expect dinner.question()
    == Question { detail: :cousin_job, asker: :margaret, listeners: [:margaret, :kit] }
}

test "a question passes on if you confess the only detail that its asker knew" {
  var dinner = after_answers(1, [1; 7])
  expect dinner.question()
    == Question { detail: :vet_meeting, asker: :margaret, listeners: [:margaret] }

  // The vet's name was all that Margaret had heard of her.
  dinner.play(:confess(:vet_name))
  expect dinner.question()
    == Question { detail: :vet_meeting, asker: :nan, listeners: [:nan, :margaret] }
}
