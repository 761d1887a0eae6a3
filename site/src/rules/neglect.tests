const excuse = Lie(:noise, 2, "Dog", [], "", mentions: :dog)
const name = Lie(:dog_name, 1, "Bosun", [], "")
const vet = Lie(:dog_vet, 1, "Vet", [], "", mentions: :vet)
const goose = Lie(:dog_unseen, 1, "Goose", [], "", mentions: :goose)
const sitter = Lie(:goose_sitter, 1, "Sitter", [], "", mentions: :vet)

fn heard_by_all(told: [Lie]) -> Hearsay {
  var known = Hearsay()
  for lie in told { known.hear(lie, Guest.all) }
  known
}

fn most_neglected_after(told: [Lie]) -> Thing? {
  most_neglected([:dog, :vet, :goose], told, heard_by_all(told))
}

test "a lie keeps a thing fresh, whether it's about it or mentions it" {
  expect most_neglected_after([excuse, vet, goose, name]) == :vet
  expect most_neglected_after([excuse, vet, goose, name, sitter]) == :dog
}

test "of two things that share their latest lie, the one that it's about is the more neglected" {
  expect most_neglected_after([excuse, vet, goose, sitter, name]) == :goose
}

test "neglect goes by when the standing lies were last told, in whatever order they're kept" {
  things: List<Thing> = [:vet, :goose]
  known = heard_by_all([excuse, vet, goose, sitter])
  expect most_neglected(things, [goose, vet, excuse], known) == :vet

  retold = heard_by_all([excuse, vet, goose, vet])
  expect most_neglected(things, [excuse, vet, goose], retold) == :goose
}

test "with no things, none is neglected" { expect most_neglected([], [], Hearsay()) is none }

test "those who have heard of a thing listen, and the first who knows the fewest lies asks" {
  told = [excuse, vet, name]
  var known = heard_by_all([excuse])
  known.hear(vet, [:nan, :gerald, :kit])
  known.hear(name, [:nan])
  expect ask_after(:vet, told, known)
    == Question { detail: :vet_news, asker: :gerald, listeners: [:nan, :gerald, :kit] }
  expect ask_after(:dog, told, known)?.asker == :margaret
  expect ask_after(:goose, told, known) is none
}
