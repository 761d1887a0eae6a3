// What an answer would contradict, worked out before it's given.
import ./dinner { Dinner }
import ./facts { Fact }
import ./guests { Guest }
import ./lies { Lie }

// `aware` are the guests who know that you've claimed this fact, and `listening` are those of them
// who would hear you deny it.
pub data Warning { key fact: Fact, aware: List<Guest>, listening: List<Guest> }

pub fn about(answer: Lie, meal: Dinner) -> List<Warning> {
  // Each warning is about a fact that the answer denies, and names just the guests who know that
  // you've claimed it, and just those of them who are listening.
  claim every warning in result {
    answer.denies(warning.fact)
      and not warning.aware.is_empty()
      and meal.question() is some(asked)
      and (every guest: Guest {
        warning.aware.has(guest) == meal.hearsay.is_aware(guest, warning.fact)
          and warning.listening.has(guest)
            == (warning.aware.has(guest) and asked.listeners.has(guest))
      })
  }

  // Sam misses no such fact.
  claim if meal.question() is not none {
    every fact: Fact {
      every guest: Guest {
        if answer.denies(fact) and meal.hearsay.is_aware(guest, fact) {
          result.any(warning => warning.fact == fact)
        }
      }
    }
  }

  question = meal.question() else return []
  var found = List<Warning>()
  denied = Fact.all.filter(it => answer.denies(it))
  for at, fact in denied {
    invariant every done in denied[..at] {
      every guest: Guest {
        if meal.hearsay.is_aware(guest, done) { found.any(warning => warning.fact == done) }
      }
    }

    aware = Guest.all.filter(guest => meal.hearsay.is_aware(guest, fact))
    listening = aware.filter(guest => question.listeners.has(guest))

    // Without this step, the first claim needs the prover's longer search.
    prove every guest: Guest {
      aware.has(guest) == meal.hearsay.is_aware(guest, fact)
        and listening.has(guest) == (aware.has(guest) and question.listeners.has(guest))
    }

    if not aware.is_empty() { found.push(Warning { fact, aware, listening }) }
  }

  found
}

test "a warning names a listener just when the answer would crack" (seed: u16, picks: [u8; 12]) {
  var meal = Dinner(seed)
  for pick in picks {
    meal.play(:carry_on)
    position = Int(pick) % 3
    answer = meal.answers().get(position) else continue
    warnings = about(answer, meal)
    expect warnings.is_empty() != meal.story.lies.any(lie => lie.clashes(answer))
    meal.play(:answer(position))
    expect meal.hearsay.is_cracked(answer) == warnings.any(warning => warning.listening.size > 0)
  }
}
