import ./lies { Lie }

// Everyone has heard of the dog, but only Kit has heard of the vet.
fn ask_about(gaps: [Detail], last_asker: Guest, seed: Int) -> Question? {
  var known = Hearsay(), rng = random.new(seed)
  known.hear(Lie(:noise, 2, "Dog", [], "", mentions: :dog), Guest.all)
  known.hear(Lie(:dog_vet, 1, "Vet", [], "", mentions: :vet), [:kit])
  choose(gaps, known, last_asker, edit rng)
}

test "the asker hears the answer, and doesn't ask twice running" (seed: u16, last: Guest) {
  question = ask_about([:dog_name, :vet_name], last, seed) else panic("there are gaps")
  expect question.asker != last and question.listeners.has(question.asker)
}

test "only a guest who has heard of the vet asks about her" (seed: u16, last: Guest) {
  expect ask_about([:vet_name], last, seed)?.asker == :kit
}

test "a story with no gaps raises no question" { expect ask_about([], :nan, 1) is none }
