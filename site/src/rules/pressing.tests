import ./lies { Lie }

const over_home = Contradiction {
  topic: :home,
  first: Lie(:goose_name, 1, "Earlier", [:houseboat], "", mentions: :vet),
  second: Lie(:rash_name, 1, "Answer", [:ninth_floor], "", mentions: :dog),
}

test "the earlier lie's subject comes first, then its mention, then the answer's two" {
  in_order: List<Detail> = [
    :goose_origin, :goose_sitter, :vet_verdict, :rash_shape, :dog_name, :dog_vet,
  ]
  for at, gap in in_order {
    expect follow_up(over_home, in_order[at..]) == gap
    expect follow_up(over_home, in_order[at..].reversed()) == gap
  }
}

test "a gap that neither lie leads to is never followed up" {
  expect follow_up(over_home, []) is none
  expect follow_up(over_home, [:noise, :cousin_name]) is none
}

test "a lie that mentions nothing doesn't lead to the noise" {
  doubt = Contradiction { ..over_home, first: Lie { ..over_home.first, mentions: none } }
  expect follow_up(doubt, [:noise, :vet_name, :dog_name]) == :dog_name
}
