fn lie(detail: Detail, mentions: Thing? = none) -> Lie {
  Lie(detail, 1, detail.name, [], "", mentions: mentions)
}

// Lies that don't fill a gap when their turn comes are left out.
fn story_of(lies: [Lie]) -> Story {
  var story = Story()
  for next in lies {
    if story.has_gap(next.detail) { story.tell(next) }
  }

  story
}

test "at first only the noise needs explaining" {
  expect Story().gaps() == [:noise]
  expect Story().things() == []
}

test "a dog needs a name, a vet and a reason to be invisible" {
  story = story_of([lie(:noise, mentions: :dog)])
  expect story.gaps() == [:dog_name, :dog_vet, :dog_unseen]
}

test "an answer closes its own gap, and opens those of what it invents" {
  story = story_of([lie(:noise, mentions: :dog), lie(:dog_vet, mentions: :vet)])
  expect story.gaps() == [:dog_name, :dog_unseen, :vet_name, :vet_meeting, :vet_verdict]
  expect story.things() == [:dog, :vet]
}

test "mentioning a thing again doesn't invent a second one" {
  story = story_of([lie(:noise, mentions: :dog), lie(:dog_name), lie(:dog_vet, mentions: :dog)])
  expect story.things() == [:dog]
  expect story.gaps() == [:dog_unseen]
}

fn details(lies: [Lie]) -> List<Detail> { lies.map(each_lie => each_lie.detail) }

test "a confession brings down a whole chain, and leaves its neighbors" {
  var story = story_of([
    lie(:noise, mentions: :dog),
    lie(:dog_vet, mentions: :vet),
    lie(:vet_verdict, mentions: :rash),
    lie(:rash_name),
    lie(:dog_name),
  ])

  expect details(story.confess(:dog_vet)) == [:vet_verdict, :rash_name]
  expect details(story.lies) == [:noise, :dog_name]
  expect story.gaps() == [:dog_vet, :dog_unseen]
}

test "a second support saves a lie, even if it was told later" {
  var story = story_of([
    lie(:noise, mentions: :dog),
    lie(:dog_vet, mentions: :vet),
    lie(:vet_name),
    lie(:dog_unseen, mentions: :vet),
  ])

  expect story.confess(:dog_vet) == []
  expect details(story.confess(:dog_unseen)) == [:vet_name]
}

test "two lies can't hold each other up" {
  var story = story_of([
    lie(:noise, mentions: :dog),
    lie(:dog_vet, mentions: :vet),
    lie(:vet_meeting, mentions: :goose),
    lie(:goose_sitter, mentions: :vet),
  ])

  expect details(story.confess(:dog_vet)) == [:vet_meeting, :goose_sitter]
}

// The plain model walks outward from the noise, and never passes through the confessed lie.
fn reachable(lies: [Lie], confessed: Detail) -> List<Lie> {
  var things: List<Thing?> = [none], found = List<Lie>(), next = 0
  while next < things.size {
    for told in lies {
      if told.detail == confessed or told.detail.thing != things[next] { continue }
      found.push(told)
      if not things.has(told.mentions) { things.push(told.mentions) }
    }

    next += 1
  }

  found
}

test "a confession leaves just what can be reached" (picks: List<(u8, Thing?)>, choice: u8) {
  var story = story_of([lie(:noise, mentions: :dog)])
  for (pick, mentions) in picks {
    gaps = story.gaps()
    if gaps.is_empty() { break }
    story.tell(lie(gaps[Int(pick) % gaps.size], mentions: mentions))
  }

  before = copy story.lies
  confessed = before[Int(choice) % before.size].detail
  fallen = story.confess(confessed)
  expected = reachable(before, confessed)
  expect story.lies.size == expected.size and expected.all(kept => story.lies.has(kept))
  expect fallen == before.filter(told => told.detail != confessed and not expected.has(told))
}
