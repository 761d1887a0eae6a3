fn lie(detail: Detail, mentions: Thing? = none) -> Lie {
  Lie(detail, 1, detail.name, [], "", mentions: mentions)
}

// Lies that don't fill a gap when their turn comes are left out.
fn story_of(lies: [Lie]) -> Story {
  var story = Story()
  for next in lies {
    if story.has_gap(next.detail) { story.tell(next) }
  }

  story
}

test "at first only the noise needs explaining" {
  expect Story().gaps() == [:noise]
  expect Story().things() == []
}

test "a dog needs a name, a vet and a reason to be invisible" {
  story = story_of([lie(:noise, mentions: :dog)])
  expect story.gaps() == [:dog_name, :dog_vet, :dog_unseen]
}

test "an answer closes its own gap, and opens those of what it invents" {
  story = story_of([lie(:noise, mentions: :dog), lie(:dog_vet, mentions: :vet)])
  expect story.gaps() == [:dog_name, :dog_unseen, :vet_name, :vet_meeting, :vet_verdict]
  expect story.things() == [:dog, :vet]
}

test "mentioning a thing again doesn't invent a second one" {
  story = story_of([lie(:noise, mentions: :dog), lie(:dog_name), lie(:dog_vet, mentions: :dog)])
  expect story.things() == [:dog]
  expect story.gaps() == [:dog_unseen]
}
