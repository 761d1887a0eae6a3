// Who asks what, and who else is listening.
import json { Json }
import random { Rng }
import ./guests { Guest }
import ./hearsay { Hearsay }
import ./things { Detail }

pub data Question { detail: Detail, asker: Guest, listeners: List<Guest> }
pub Question is Json

const chance_of_overhearing = 0.25

// `gaps` runs from the oldest invention to the newest.
pub fn choose(gaps: [Detail], known: Hearsay, last_asker: Guest, edit rng: Rng) -> Question? {
  claim (result is none)
    == (every guest: Guest { not gaps.any(gap => known.has_heard_of(guest, gap.thing)) })
  claim if result is some(question) {
    gaps.has(question.detail) and known.has_heard_of(question.asker, question.detail.thing)
  }

  claim if result is some(question) { question.listeners.has(question.asker) }

  // Half of the questions go back to the oldest gap, so that the dog gets a name before long.
  recency = if rng.chance(0.5) { 0 } else { rng.below(100) }

  // The turn goes to someone new, or failing that to the next guest along who has a question.
  seats = Guest.all.size
  first_seat = Int(last_asker) + rng.between(1, seats - 1)
  curious = Guest.all.filter(guest => gaps.any(gap => known.has_heard_of(guest, gap.thing)))
  asker = try curious.min_by(guest => (Int(guest) - first_seat).floor_mod(seats))

  puzzles = gaps.filter(gap => known.has_heard_of(asker, gap.thing))
  detail = puzzles[puzzles.size * recency / 100]
  Question { detail, asker, listeners: audience(asker, edit rng) }
}

// Gives the question to a guest who has heard of its subject, if its asker hasn't.
pub fn hand_over(question: Question, known: Hearsay) -> Question {
  proved require any guest: Guest { known.has_heard_of(guest, question.detail.thing) }
  claim result.continues(question, known)

  if known.has_heard_of(question.asker, question.detail.thing) { return question }
  informed = Guest.all.filter(guest => known.has_heard_of(guest, question.detail.thing))
  asker = informed.first_where(guest => question.listeners.has(guest)) else informed[0]
  listeners = Guest.all.filter(guest => guest == asker or question.listeners.has(guest))
  Question { ..question, asker, listeners }
}

// An asker who has heard of the subject keeps the question as it was. Otherwise it goes to the
// guest with the best right to it, who joins those that were listening.
pub spec fn Question.continues(self, earlier: Question, known: Hearsay) -> Bool {
  if known.has_heard_of(earlier.asker, earlier.detail.thing) { return self == earlier }
  @detail == earlier.detail
    and known.has_heard_of(@asker, @detail.thing)
    and (every guest: Guest {
      @listeners.has(guest) == (earlier.listeners.has(guest) or guest == @asker)
        and not (known.has_heard_of(guest, @detail.thing)
          and outranks(guest, @asker, earlier.listeners))
    })
}

// Listeners come first, and ties go round the table from Nan.
spec fn outranks(guest: Guest, other: Guest, listeners: [Guest]) -> Bool {
  if listeners.has(guest) == listeners.has(other) {
    Int(guest) < Int(other)
  } else {
    listeners.has(guest)
  }
}

fn audience(asker: Guest, edit rng: Rng) -> List<Guest> {
  claim result.has(asker)

  var listeners = List<Guest>()
  for guest in Guest.all {
    if guest == asker or rng.chance(chance_of_overhearing) { listeners.push(guest) }
  }

  listeners
}
