// Who asks what, and who else is listening.
import random { Rng }
import ./guests { Guest }
import ./things { Detail }

pub data Question { detail: Detail, asker: Guest, listeners: List<Guest> }

const chance_of_overhearing = 0.25

// `gaps` runs from the oldest invention to the newest.
pub fn choose(gaps: [Detail], last_asker: Guest, edit rng: Rng) -> Question? {
  claim (result is none) == gaps.is_empty()
  claim if result is some(question) { gaps.has(question.detail) }

  // Half of the questions go back to the oldest gap, so that the dog gets a name before long.
  oldest = try gaps.first()
  detail = if rng.chance(0.5) { oldest } else { gaps[rng.below(gaps.size)] }

  seats = Guest.all.size
  asker = Guest.all[(Int(last_asker) + rng.between(1, seats - 1)) % seats]
  var listeners = List<Guest>()
  for guest in Guest.all {
    if guest == asker or rng.chance(chance_of_overhearing) { listeners.push(guest) }
  }

  Question { detail, asker, listeners }
}

test "the asker hears the answer, and doesn't ask twice running" (seed: u16, last: Guest) {
  var rng = random.new(seed)
  question = choose([:dog_name, :dog_vet], last, edit rng) else panic("there are gaps")
  expect question.asker != last and question.listeners.has(question.asker)
}
