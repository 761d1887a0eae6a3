test "both accounts of a sent-off thing name it" (thing: Thing) {
  expect thing.words().parting.contains(thing.title)
    and thing.words().lingering.contains(thing.title)
}
