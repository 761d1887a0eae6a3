// What a guest asks next, once they've caught you out.
import ./hearsay { Contradiction }
import ./things { Detail, Thing }

// The leftmost of these gaps on the first storey that has one, among those that the two lies lead
// to. A storey's gaps stand in the order of `Detail`.
pub fn follow_up(doubt: Contradiction, gaps: [Detail]) -> Detail? {
  claim if result is some(chosen) {
    gaps.has(chosen) and place_in_line(chosen, doubt) is not none
  }

  claim every gap in gaps {
    if place_in_line(gap, doubt) is some(place) {
      result is some(chosen)
        and place_in_line(chosen, doubt) is some(best)
        and (best < place or (best == place and Int(chosen) <= Int(gap)))
    }
  }

  (earlier, answer) = (doubt.first, doubt.second)
  leads: List<Thing?> = [
    earlier.detail.thing,
    earlier.mentions,
    answer.detail.thing,
    answer.mentions,
  ]
  for lead in leads {
    thing = lead else continue
    if gaps.filter(gap => gap.thing == thing).min_by(gap => Int(gap)) is some(gap) { return gap }
  }

  none
}

// How soon the gap's invention comes up, or none if neither lie is about it or mentions it.
spec fn place_in_line(gap: Detail, doubt: Contradiction) -> Int? {
  thing = try gap.thing
  if doubt.first.detail.thing == thing { return 1 }
  if doubt.first.mentions == thing { return 2 }
  if doubt.second.detail.thing == thing { return 3 }
  if doubt.second.mentions == thing { 4 } else { none }
}
