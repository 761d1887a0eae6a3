import ./script

test "each thing takes its name from its own gap for one, and from no other lie" {
  for thing in Thing.all {
    for detail in Detail.all {
      is_named = name_of(thing, script.answers(detail)[..1]) != thing.title
      expect is_named == (detail.thing == thing and detail.label == "Name?")
    }
  }
}

test "a name that starts with The is lowered to fit the sentence" {
  expect question_about(:band_gig, script.answers(:band_name)[2..])
    == "When did the Beatles last play in public?"
}

// Words that take a thing to be in the room, or to have made the noise.
const signs_of_presence: List<Text> = [
  "sound", "hear him", "heard him", "noise", "looked everywhere", "looked under", "can't i see",
  "invisible", "the table", "in here",
]

// Only the excuse says that a thing is at the dinner. Any other lie just says that it exists.
test "no gap supposes that a thing is in the room or was heard, unless it's the excuse" {
  var slips = Set<Text>()
  for excuse in script.answers(:noise) {
    for mention in Detail.all.flat_map(detail => script.answers(detail)) {
      thing = mention.mentions else continue
      if mention.detail == :noise or excuse.mentions == thing { continue }
      for gap in Detail.all.filter(detail => detail.thing == thing) {
        for words in [
          question_about(gap, [excuse, mention]),
          wording_of(gap, [excuse, mention]).label,
        ] {
          if signs_of_presence.any(sign => words.lower_ascii().contains(sign)) { slips.add(words) }
        }
      }
    }
  }

  expect slips == Set()
}

test "a dog that's the excuse is still under the table, however else he comes up" {
  told = [script.answers(:noise)[0], script.answers(:cousin_job)[0]]
  gaps: List<Detail> = [:dog_name, :dog_vet, :dog_unseen]
  expect gaps.map(gap => wording_of(gap, told).label) == ["Name?", "Sees a vet?", "Why invisible?"]
  expect gaps.map(gap => question_about(gap, told)) == [
    "And what is this dog of yours called?",
    "He sounds unwell. Does the dog see a vet?",
    "I've looked everywhere. Why can't I see the dog?",
  ]
}
