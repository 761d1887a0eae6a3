// What an answer would contradict, worked out before it's given.
import ./dinner { Dinner }
import ./facts { Fact }
import ./guests { Guest }
import ./lies { Lie }

// `aware` are the guests who know that you've claimed this fact, and `listening` are those of them
// who would hear you deny it.
pub data Warning { key fact: Fact, aware: List<Guest>, listening: List<Guest> }

pub fn about(answer: Lie, meal: Dinner) -> List<Warning> {
  question = meal.question() else return []
  var found = List<Warning>()
  for fact in Fact.all.filter(it => answer.denies(it)) {
    aware = Guest.all.filter(guest => meal.hearsay.is_aware(guest, fact))
    listening = aware.filter(guest => question.listeners.has(guest))
    if not aware.is_empty() { found.push(Warning { fact, aware, listening }) }
  }

  found
}

test "a warning names a listener just when the answer would crack" (seed: u16, picks: [u8; 12]) {
  var meal = Dinner(seed)
  for pick in picks {
    meal.play(:carry_on)
    position = Int(pick) % 3
    answer = meal.answers().get(position) else continue
    warnings = about(answer, meal)
    expect warnings.is_empty() != meal.story.lies.any(lie => lie.clashes(answer))
    meal.play(:answer(position))
    expect meal.hearsay.is_cracked(answer) == warnings.any(warning => warning.listening.size > 0)
  }
}
