// What a guest asks next, once they've caught you out.
import ./hearsay { Contradiction }
import ./things { Detail, Thing }

// The leftmost of these gaps on the first storey that has one, among those that the two lies lead
// to. A storey's gaps stand in the order of `Detail`.
pub fn follow_up(doubt: Contradiction, gaps: [Detail]) -> Detail? {
  (earlier, answer) = (doubt.first, doubt.second)
  leads: List<Thing?> = [
    earlier.detail.thing,
    earlier.mentions,
    answer.detail.thing,
    answer.mentions,
  ]
  for lead in leads {
    thing = lead else continue
    if gaps.filter(gap => gap.thing == thing).min_by(gap => Int(gap)) is some(gap) { return gap }
  }

  none
}
