// The lies that are standing, what holds each one up, and what falls when one is confessed.
import ./lies { Lie }
import ./things { Detail, Thing }

// A detail can be spoken of if it's the noise itself, or if one of these lies mentions its thing.
pub fn is_supported(detail: Detail, lies: [Lie]) -> Bool {
  detail.thing is none or lies.any(lie => lie.mentions == detail.thing)
}

// Each lie rests on an earlier one, so all of them lead back to the noise. That rules out a ring of
// lies that only hold each other up.
pub spec fn is_grounded(lies: [Lie]) -> Bool {
  every i in 0..lies.size { is_supported(lies[i].detail, lies[..i]) }
}

pub type Story { pub readonly lies: List<Lie> }
  claim is_grounded(@lies)

pub fn Story.new() -> Story { Story { lies: [] } }

pub fn Story.lie_about(self, detail: Detail) -> Lie? {
  @lies.first_where(lie => lie.detail == detail)
}

// A gap is a detail of something that's in the story, which no standing lie has settled.
pub fn Story.has_gap(self, detail: Detail) -> Bool {
  is_supported(detail, @lies) and not @lies.any(lie => lie.detail == detail)
}

pub fn Story.gaps(self) -> List<Detail> {
  claim every detail: Detail { result.has(detail) == @has_gap(detail) }

  Detail.all.filter(detail => @has_gap(detail))
}

// Each thing comes after one that holds it up.
pub fn Story.things(self) -> List<Thing> {
  var things = List<Thing>()
  for lie in @lies {
    if lie.mentions is some(thing) and not things.has(thing) { things.push(thing) }
  }

  things
}

pub fn Story.tell(edit self, lie: Lie) {
  proved require @has_gap(lie.detail)
  claim @lies == old @lies + [lie]

  @lies.push(lie)
}
