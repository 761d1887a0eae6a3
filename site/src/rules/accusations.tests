import ./lies { Lie }

const afloat = Lie(:dog_name, 1, "Afloat", [:houseboat], "")
const wealthy = Lie(:dog_vet, 1, "Wealthy", [:rich], "")
const muddle = Lie(:dog_unseen, 1, "Muddle", [:broke, :ninth_floor], "")

fn after_hearing(take known: Hearsay, lie: Lie, listeners: [Guest]) -> Hearsay {
  known.hear(lie, listeners)
  known
}

test "accusations go by topic, and the first guest to spot each speaks for the others" {
  before = after_hearing(after_hearing(Hearsay(), wealthy, [:nan]), afloat, [:gerald, :kit])
  expect between(before, after_hearing(before, muddle, Guest.all)) == [
    Accusation {
      accuser: :gerald,
      doubt: Contradiction { topic: :home, first: afloat, second: muddle },
      others: [:kit],
    },
    Accusation {
      accuser: :nan,
      doubt: Contradiction { topic: :money, first: wealthy, second: muddle },
      others: [],
    },
  ]
}

test "a guest who already doubts a topic doesn't accuse you over it again" {
  before = after_hearing(after_hearing(Hearsay(), afloat, Guest.all), muddle, [:nan])
  high_up = Lie(:vet_name, 1, "High up", [:ninth_floor], "")
  expect between(before, after_hearing(before, high_up, [:nan])) == []
  expect between(before, after_hearing(before, high_up, [:nan, :kit])).map(it => it.accuser)
    == [:kit]
}
