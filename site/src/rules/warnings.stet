// What an answer would contradict, worked out before it's given.
import ./dinner { Dinner }
import ./facts { Fact }
import ./guests { Guest }
import ./hearsay { Hearsay }
import ./lies { Lie }
import ./statements { Statement }

// `aware` are the guests who know that you've made this statement, and `listening` are those of
// them who would hear you deny it.
pub data Warning { key said: Statement, aware: List<Guest>, listening: List<Guest> }

pub fn about(answer: Lie, meal: Dinner) -> List<Warning> {
  // Each warning is about a statement that the answer denies, and names just the guests who know
  // that you've made it, and just those of them who are listening.
  claim every warning in result {
    denies(answer, warning.said)
      and not warning.aware.is_empty()
      and meal.question() is some(asked)
      and (every guest: Guest {
        warning.aware.has(guest) == is_aware(meal.hearsay, guest, warning.said)
          and warning.listening.has(guest)
            == (warning.aware.has(guest) and asked.listeners.has(guest))
      })
  }

  // Sam misses no such statement.
  claim if meal.question() is not none {
    every said: Statement {
      every guest: Guest {
        if denies(answer, said) and is_aware(meal.hearsay, guest, said) {
          result.any(warning => warning.said == said)
        }
      }
    }
  }

  question = meal.question() else return []
  var found = List<Warning>()
  denied = denied_by(answer)
  for at, said in denied {
    invariant every done in denied[..at] {
      every guest: Guest {
        if is_aware(meal.hearsay, guest, done) { found.any(warning => warning.said == done) }
      }
    }

    aware = Guest.all.filter(guest => is_aware(meal.hearsay, guest, said))
    listening = aware.filter(guest => question.listeners.has(guest))

    // Without this step, the first claim needs the prover's longer search.
    prove every guest: Guest {
      aware.has(guest) == is_aware(meal.hearsay, guest, said)
        and listening.has(guest) == (aware.has(guest) and question.listeners.has(guest))
    }

    if not aware.is_empty() { found.push(Warning { said, aware, listening }) }
  }

  found
}

// An answer comes after every send-off so far, so any mention of a gone thing denies that it's
// gone. Nothing denies that a thing is still here, since a send-off lets earlier mentions be.
spec fn denies(answer: Lie, said: Statement) -> Bool {
  match said {
    :fact(fact) => answer.denies(fact)
    :gone(thing) => answer.mentions == thing
    :still_here(_) => false
  }
}

fn denied_by(answer: Lie) -> List<Statement> {
  claim every said: Statement { result.has(said) == denies(answer, said) }

  var denied = Fact.all.filter(fact => answer.denies(fact)).map(fact => Statement.fact(fact))
  if answer.mentions is some(thing) { denied.push(:gone(thing)) }
  denied
}

fn is_aware(known: Hearsay, guest: Guest, said: Statement) -> Bool {
  match said {
    :fact(fact) => known.is_aware(guest, fact)
    :gone(thing) => known.knows_send_off(guest, thing)
    // No answer denies this, so there's nobody to warn you of.
    :still_here(_) => false
  }
}

test "a warning names a listener just when the answer would crack" (seed: u16, picks: [u8; 20]) {
  var meal = Dinner(seed)
  for pick in picks {
    meal.play(:carry_on)
    position = Int(pick) % 3
    answer = meal.answers().get(position) else continue
    warnings = about(answer, meal)
    meal.play(:answer(position))
    expect warnings.is_empty() != meal.story.lies.any(lie => meal.hearsay.clash(lie, answer))
    expect meal.hearsay.is_cracked(answer) == warnings.any(warning => warning.listening.size > 0)
  }
}
