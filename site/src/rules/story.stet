// The lies that are standing, what holds each one up, and what falls when one is confessed.
import ./lies { Lie }
import ./things { Detail, Thing }

// A detail can be spoken of if it's the noise itself, or if one of these lies mentions its thing.
pub fn is_supported(detail: Detail, lies: [Lie]) -> Bool {
  claim result
    == (detail == :noise
      or (any lie in lies { lie.mentions is some(thing) and detail.thing == thing }))

  detail.thing is none or lies.any(lie => lie.mentions == detail.thing)
}

// Each lie rests on an earlier one, so all of them lead back to the noise. That rules out a ring of
// lies that only hold each other up.
pub spec fn is_grounded(lies: [Lie]) -> Bool {
  every i in 0..lies.size { is_supported(lies[i].detail, lies[..i]) }
}

pub type Story { pub readonly lies: List<Lie> }
  claim is_grounded(@lies)
  // No detail is settled twice.
  claim every detail: Detail { @lies.count(lie => lie.detail == detail) <= 1 }

pub fn Story.new() -> Story { Story { lies: [] } }

pub fn Story.lie_about(self, detail: Detail) -> Lie? {
  claim every lie: Lie { (result == lie) == (@lies.has(lie) and lie.detail == detail) }

  @lies.first_where(lie => lie.detail == detail)
}

// A thing is gone for as long as its send-off stands. It's still in the story.
pub fn Story.is_gone(self, thing: Thing) -> Bool { @lies.any(lie => lie.sends_off(thing)) }

// The gone things that the lie is about or mentions. If there are any, it counts for nothing.
pub fn Story.gone_from(self, lie: Lie) -> List<Thing> {
  claim every thing: Thing {
    result.has(thing) == (lie.involves(thing) and @is_gone(thing))
  }

  Thing.all.filter(thing => lie.involves(thing) and @is_gone(thing))
}

pub fn Story.is_worthless(self, lie: Lie) -> Bool {
  claim result == (any thing: Thing {
    (lie.detail.thing == thing or lie.mentions == thing)
      and (any other in @lies { other.is_send_off and other.detail.thing == thing })
  })

  not @gone_from(lie).is_empty()
}

pub fn Story.is_subject_gone(self, detail: Detail) -> Bool {
  detail.thing is some(thing) and @is_gone(thing)
}

// A detail is open if its thing is in the story and isn't gone, and no standing lie has settled it.
pub fn Story.is_open(self, detail: Detail) -> Bool {
  claim result
    == (is_supported(detail, @lies) and @lie_about(detail) is none and not @is_subject_gone(detail))

  // Only the noise is open until the first lie is told, and it never is after that.
  claim if result { (detail == :noise) == @lies.is_empty() }

  prove if @lies.size > 0 { @lies[0].detail == :noise }
  is_supported(detail, @lies)
    and not @lies.any(lie => lie.detail == detail)
    and not @is_subject_gone(detail)
}

// A thing's news is no gap, since it only comes up when a guest asks after the thing.
pub fn Story.has_gap(self, detail: Detail) -> Bool { @is_open(detail) and not detail.is_news() }

pub fn Story.gaps(self) -> List<Detail> {
  claim every detail: Detail { result.has(detail) == @has_gap(detail) }

  Detail.all.filter(detail => @has_gap(detail))
}

// Each thing comes after one that holds it up.
pub fn Story.things(self) -> List<Thing> {
  claim every thing: Thing {
    result.has(thing) == (any lie in @lies { lie.mentions == thing })
  }

  var things = List<Thing>()
  for lie in @lies {
    if lie.mentions is some(thing) and not things.has(thing) { things.push(thing) }
  }

  things
}

pub fn Story.tell(edit self, lie: Lie) {
  proved require @is_open(lie.detail)
  claim @lies == old @lies + [lie]

  @lies.push(lie)
}

// Withdraws the lie about this detail, and returns the lies that came down with it.
pub fn Story.confess(edit self, detail: Detail) -> List<Lie> {
  // The confessed lie is gone, and nothing new appears.
  claim every lie in @lies { lie.detail != detail and (old @lies).has(lie) }

  // Every other lie either still stands, or is reported as fallen, and never both.
  claim every lie in old @lies { lie.detail == detail or @lies.has(lie) or result.has(lie) }
  claim every lie in result { lie.detail != detail and not @lies.has(lie) }

  // A lie falls only if nothing that's left mentions what it was about.
  claim every lie in result { (old @lies).has(lie) and not is_supported(lie.detail, @lies) }

  // The story is put back up from the ground, since a lie may now rest on one that was told later.
  var loose = @lies.filter(lie => lie.detail != detail), standing = List<Lie>()
  while loose.find_where(lie => is_supported(lie.detail, standing)) is some(at) {
    invariant every settled: Detail {
      standing.count(lie => lie.detail == settled) + loose.count(lie => lie.detail == settled) <= 1
    }

    standing.push(loose.remove(at))
  }

  @lies = standing
  loose
}

// What would come down with the lie about this detail, if it were confessed.
pub fn Story.dependents(self, detail: Detail) -> List<Lie> {
  claim every lie: Lie {
    result.has(lie)
      == (@lies.has(lie)
        and lie.detail != detail
        and not after_confessing(self, detail).lies.has(lie))
  }

  var rehearsal = copy self
  rehearsal.confess(detail)
}

// A confession never costs more than it has to. Any part of the story that could have been told
// without the confessed lie is still there afterward.
pub proof fn confession_spares(story: Story, detail: Detail, part: [Lie]) {
  require is_grounded(part)
  require every lie in part { story.lies.has(lie) and lie.detail != detail }
  claim every lie in part { after_confessing(story, detail).lies.has(lie) }

  if part.size > 0 { confession_spares(story, detail, part[..part.size - 1]) }
}

fn after_confessing(take story: Story, detail: Detail) -> Story {
  _ = story.confess(detail)
  story
}
