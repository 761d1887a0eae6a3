const boat = Lie(:dog_name, 1, "Bosun", [:houseboat], "")
const flat = Lie(:dog_vet, 1, "House calls", [:rich, :ninth_floor], "")
const broke = Lie(:dog_unseen, 1, "Pawned", [:broke], "")

test "a guest who hears both lies spots the contradiction, and nobody else does" {
  var hearsay = Hearsay()
  hearsay.hear(boat, [:nan, :kit])
  hearsay.hear(flat, [:kit, :gerald])
  expect hearsay.doubts(:kit) == [Contradiction { topic: :home, first: boat, second: flat }]
  expect Guest.all.filter(guest => hearsay.doubts(guest).is_empty()) == [:nan, :margaret, :gerald]
}

test "lies told to different guests hold until those two compare notes" {
  var hearsay = Hearsay()
  hearsay.hear(boat, [:nan])
  hearsay.hear(flat, [:gerald])
  expect hearsay.pass_on(:nan, :kit) == [boat]
  expect not hearsay.is_cracked(boat) and not hearsay.is_cracked(flat)

  expect hearsay.pass_on(:kit, :gerald) == [boat]
  expect hearsay.source(:gerald, boat) == :told_by(:kit)
  expect hearsay.doubts(:gerald) == [Contradiction { topic: :home, first: flat, second: boat }]
  expect hearsay.doubts(:kit) == []
  expect hearsay.is_cracked(boat) and hearsay.is_cracked(flat)
}

test "what a guest already heard isn't passed on to them" {
  var hearsay = Hearsay()
  hearsay.hear(boat, [:nan, :kit])
  expect hearsay.pass_on(:nan, :kit) == []
  expect hearsay.source(:kit, boat) == :heard
}

test "a withdrawn lie takes its doubt with it, and leaves the others" {
  var hearsay = Hearsay()
  for lie in [boat, flat, broke] { hearsay.hear(lie, [:nan]) }
  expect hearsay.doubts(:nan).map(doubt => doubt.topic) == [:home, :money]

  hearsay.keep_only([flat, broke])
  expect hearsay.doubts(:nan).map(doubt => doubt.topic) == [:money]
}

const farm = Lie.send_off(:dog_news, "Farm", "")
const walks = Lie(:cousin_job, 1, "Walks", [], "", mentions: :dog)
const sings = Lie(:band_singer, 1, "Sings", [], "", mentions: :dog)

test "a mention clashes by when it was told, and not by when the guest learned of it" {
  var hearsay = Hearsay()
  hearsay.hear(walks, [:nan])
  hearsay.hear(farm, [:kit])
  hearsay.hear(sings, [:gerald])
  _ = hearsay.pass_on(:nan, :kit)
  expect hearsay.doubts(:kit) == []

  _ = hearsay.pass_on(:kit, :gerald)
  expect hearsay.doubts(:gerald) == [Contradiction { topic: :dog, first: sings, second: farm }]
  expect hearsay.is_cracked(farm) and hearsay.is_cracked(sings) and not hearsay.is_cracked(walks)
}

test "a mention that fell, and is told again after the send-off, clashes with it" {
  var hearsay = Hearsay()
  for lie in [walks, farm] { hearsay.hear(lie, [:nan]) }
  hearsay.keep_only([farm])
  hearsay.hear(walks, [:nan])
  expect hearsay.doubts(:nan) == [Contradiction { topic: :dog, first: farm, second: walks }]
}

test "each invention is one topic, however often it's mentioned" {
  var hearsay = Hearsay()
  nurse = Lie(:dog_vet, 1, "Nurse", [], "", mentions: :vet)
  for lie in [farm, Lie.send_off(:vet_news, "Retired", ""), walks, sings, nurse] {
    hearsay.hear(lie, [:nan])
  }

  expect hearsay.doubts(:nan).map(doubt => doubt.topic) == [:dog, :vet]
}
