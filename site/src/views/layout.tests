import ../script/script

fn story_from(picks: [u8]) -> Story {
  var story = Story()
  for pick in picks {
    answers = Detail.all.filter(detail => story.is_open(detail)).flat_map(script.answers)
    if answers.is_empty() { break }
    lie = answers[Int(pick) % answers.size]
    if story.is_open(lie.detail) { story.tell(lie) }
  }

  story
}

test "every lie and every gap gets a bay of its own, inside the picture" (picks: [u8; 24]) {
  story = story_from(picks)
  plan = Layout(story)
  closed = Detail.all.filter(it => story.is_subject_gone(it) and story.lie_about(it) is none)
  expect plan.bays.size == story.lies.size + story.gaps().size + closed.size
  for i, bay in plan.bays {
    expect (bay.lie is none) == (story.has_gap(bay.detail) or closed.has(bay.detail))
    expect 0 <= bay.at.x <= width - plank_width and bay.at.y >= -plan.height
    for other in plan.bays[..i] {
      expect (bay.at.x - other.at.x).abs() >= plank_width
        or (bay.at.y - other.at.y).abs() >= plank_height
    }
  }
}

test "news gets a bay on its own storey, from the moment that it's asked for" (picks: [u8; 12]) {
  story = story_from(picks)
  for thing in story.things() {
    plan = Layout(story, asked: thing.news)
    level = plan.storeys.find_where(storey => storey.thing == thing) else panic("it has a storey")
    bay = plan.bays.first_where(it => it.detail == thing.news) else panic("it has a bay")
    ceiling = (plan.storeys.get(level + 1)?.at.y else plan.top) + deck_height
    expect ceiling <= bay.at.y <= plan.storeys[level].at.y - 2 * plank_height
    expect bay.lie == story.lie_about(thing.news)
  }
}

test "each mention is a pole, from its plank to that thing's deck" (picks: [u8; 24]) {
  story = story_from(picks)
  plan = Layout(story)
  expect plan.poles.size == story.lies.count(lie => lie.mentions is not none)
  for pole in plan.poles {
    plank = plan.bays.first_where(bay => touches(pole.from, bay.at, plank_width, plank_height))
    deck = plan.storeys.first_where(storey => touches(pole.to, storey.at, deck_width, 10))
    expect deck is not none and plank?.lie?.mentions == deck?.thing
  }
}

fn touches(point: Point, corner: Point, across: Int, down: Int) -> Bool {
  0 <= point.x - corner.x <= across and 0 <= point.y - corner.y <= down
}

test "every label fits on a plank" {
  for lie in Detail.all.flat_map(detail => script.answers(detail)) {
    expect label_lines(lie.label).filter(line => line.char_count() > 16) == []
  }
}

// The page's tests see only where the scaffold comes to rest, and this covers its swaying too.
test "at any height, each storey stays in the picture as the building leans either way" {
  (storeys, degrees) = (each(1..=12), each(0.0, 0.2, 0.9, 1.7, 4.0))
  plan = Layout(story_with(storeys, shelves: each(0, 3)))
  expect plan.storeys.size == storeys
  overhang = plan.overhang(degrees)
  for storey in plan.storeys {
    // These are the corners of the bracing, and of a clamp on the end of the deck.
    (right, bottom) = (deck_width + 5, -deck_height)
    top = if storey.has_shelf { plank_height + shelf_height } else { 64 }
    for (across, up) in [(0, top), (right, top), (0, bottom), (right, bottom)] {
      (x, y) = (F64(storey.at.x + across - pivot.x), F64(storey.at.y - up - pivot.y))
      for angle in [degrees.to_radians(), -degrees.to_radians()] {
        expect -overhang
          <= F64(pivot.x) + x * angle.cos() - y * angle.sin()
          <= F64(width) + overhang
        expect F64(pivot.y) + x * angle.sin() + y * angle.cos() >= F64(-plan.height)
      }
    }
  }

  expect overhang == 0.0 or degrees > 0.2
}

fn story_with(storeys: Int, shelves: Int) -> Story {
  var story = Story()
  for thing in Thing.all[..storeys] {
    gap = story.gaps()[0]
    if story.has_gap(gap) { story.tell(Lie(gap, 1, "", [], "", mentions: thing)) }
  }

  for thing in Thing.all[storeys - min(shelves, storeys)..storeys] {
    if story.is_open(thing.news) { story.tell(Lie(thing.news, 3, "", [], "")) }
  }

  story
}
