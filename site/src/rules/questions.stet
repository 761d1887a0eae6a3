// Who asks what, and who else is listening.
import random { Rng }
import ./guests { Guest }
import ./hearsay { Hearsay }
import ./things { Detail }

pub data Question { detail: Detail, asker: Guest, listeners: List<Guest> }

const chance_of_overhearing = 0.25

// `gaps` runs from the oldest invention to the newest.
pub fn choose(gaps: [Detail], known: Hearsay, last_asker: Guest, edit rng: Rng) -> Question? {
  claim (result is none)
    == (every guest: Guest { not gaps.any(gap => known.could_ask(guest, gap)) })
  claim if result is some(question) {
    gaps.has(question.detail) and known.could_ask(question.asker, question.detail)
  }

  claim if result is some(question) { question.listeners.has(question.asker) }

  // Half of the questions go back to the oldest gap, so that the dog gets a name before long.
  recency = if rng.chance(0.5) { 0 } else { rng.below(100) }

  // The turn goes to someone new, or failing that to the next guest along who has a question.
  seats = Guest.all.size
  first_seat = Int(last_asker) + rng.between(1, seats - 1)
  curious = Guest.all.filter(guest => gaps.any(gap => known.could_ask(guest, gap)))
  asker = try curious.min_by(guest => (Int(guest) - first_seat).floor_mod(seats))

  puzzles = gaps.filter(gap => known.could_ask(asker, gap))
  detail = puzzles[puzzles.size * recency / 100]
  Question { detail, asker, listeners: audience(asker, edit rng) }
}

fn audience(asker: Guest, edit rng: Rng) -> List<Guest> {
  claim result.has(asker)

  var listeners = List<Guest>()
  for guest in Guest.all {
    if guest == asker or rng.chance(chance_of_overhearing) { listeners.push(guest) }
  }

  listeners
}
