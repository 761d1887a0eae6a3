import ./script

test "each thing takes its name from its own gap for one, and from no other lie" {
  for thing in Thing.all {
    for detail in Detail.all {
      is_named = name_of(thing, script.answers(detail)[..1]) != thing.title
      expect is_named == (detail.thing == thing and detail.label == "Name?")
    }
  }
}

test "a name that starts with The is lowered to fit the sentence" {
  expect question_about(:band_gig, script.answers(:band_name)[2..])
    == "When did the Beatles last play in public?"
}
