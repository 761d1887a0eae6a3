// What the two gossips tell each other between courses.
import ./courses { Course }
import ./dinner { Dinner }
import ./guests { Guest }
import ./player { fib_through }

test "after the soup, Nan and Kit pool what they know, and the parents learn nothing" (seed: u16) {
  var dinner = Dinner(seed)
  dinner.play(:carry_on)
  while dinner.stage is :asking(_) { dinner.play(:answer(0)) }
  before = copy dinner.hearsay
  dinner.play(:carry_on)
  for lie in dinner.story.lies {
    is_pooled = before.knows(:nan, lie) or before.knows(:kit, lie)
    expect dinner.hearsay.knows(:nan, lie) == is_pooled
    expect dinner.hearsay.knows(:kit, lie) == is_pooled
  }

  expect dinner.hearsay.known_to(:margaret) == before.known_to(:margaret)
  expect dinner.hearsay.known_to(:gerald) == before.known_to(:gerald)
}

test "after every course, each of its gossips tells the other something new" {
  (course, first, second) = each(
    (Course.soup, Guest.nan, Guest.kit),
    (Course.fish, Guest.margaret, Guest.gerald),
    (Course.roast, Guest.gerald, Guest.kit),
    (Course.cheese, Guest.nan, Guest.margaret),
  )
  var dinner = Dinner(1)
  fib_through(edit dinner, course)
  before = copy dinner.hearsay
  dinner.play(:carry_on)
  for (teller, listener) in [(first, second), (second, first)] {
    gossip = before.known_to(teller).filter(lie => not before.knows(listener, lie))
    expect not gossip.is_empty()
    expect dinner.hearsay.known_to(listener) == before.known_to(listener) + gossip
  }
}
