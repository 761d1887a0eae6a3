// Five lies once answered a question that a guest who had heard them then asked, and were reworded.
// Their `former` words are no longer in the script, and are looked for so that they don't come
// back. script.tests checks every lie for such slips, but only by keyword.
import ../rules/guests { Guest }
import ../rules/player { after_answers }
import ./narration { words_of }

// `seed` and `numbers` give a dinner in which the guest hears the lie, and is now asking.
data Rewording {
  former: Text,
  feet: u8,
  giveaway: Text,
  seed: Int,
  numbers: List<Int>,
  asker: Guest,
  asked: Text,
  height: Int,
}

const rewordings: List<Rewording> = [
  Rewording {
    former: "were paid in goose",
    feet: 5,
    giveaway: "ninth floor",
    seed: 161,
    numbers: [4, 3],
    height: 7,
    asker: :nan,
    asked: "How did you come to own the goose?",
  },
  Rewording {
    former: "it chose me",
    feet: 5,
    giveaway: "rich",
    seed: 416,
    numbers: [3, 1, 1, 3, 1, 3],
    height: 17,
    asker: :kit,
    asked: "How did you come to own the goose?",
  },
  Rewording {
    former: "He's caught my rash",
    feet: 1,
    giveaway: "houseboat",
    seed: 1201,
    numbers: [4, 2, 1, 1, 1],
    height: 10,
    asker: :kit,
    asked: "You passed me the bread. Is the rash catching?",
  },
  Rewording {
    former: "therapy goose",
    feet: 3,
    giveaway: "ninth floor",
    seed: 7,
    numbers: [2, 1, 1, 2, 3, 1],
    height: 4,
    asker: :kit,
    asked: "How did you come to own the goose?",
  },
  Rewording {
    former: "at the vet",
    feet: 3,
    giveaway: "can't drive",
    seed: 7,
    numbers: [3, 2, 1, 2, 3, 1],
    height: 4,
    asker: :kit,
    asked: "However did you come across the vet?",
  },
]

test "a guest doesn't ask what you've already told them" {
  case = rewordings[each(0..rewordings.size)]
  meal = after_answers(case.seed, case.numbers)
  question = meal.question() else panic("this dinner has a question open")
  expect (question.asker, words_of(question, meal.hearsay)) == (case.asker, case.asked)
  expect meal.height() == case.height

  // The reworded lie is the one that invented the question's subject. Only its words changed.
  [reworded] = meal.story.lies.filter(lie => lie.mentions == question.detail.thing)
    else panic("no other lie mentions it")
  expect reworded.feet == case.feet and reworded.words.contains(case.giveaway)

  known = meal.hearsay.known_to(case.asker)
  expect known.has(reworded) and known.filter(lie => lie.words.contains(case.former)) == []
}
