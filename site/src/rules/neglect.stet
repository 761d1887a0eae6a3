// Which invention the family asks after, and who does the asking.
import ./guests { Guest }
import ./hearsay { Hearsay }
import ./lies { Lie }
import ./questions { Question }
import ./things { Thing }

// The one of these things that has gone longest without a word in the standing lies.
pub fn most_neglected(things: [Thing], standing: [Lie], known: Hearsay) -> Thing? {
  claim (result is none) == things.is_empty()
  claim if result is some(chosen) {
    things.has(chosen)
      and (every other in things { not is_more_neglected(other, chosen, standing, known) })
  }

  things.min_by(thing => freshness(thing, standing, known))
}

// How fresh its latest lie leaves the thing, or -1 if it has none.
fn freshness(thing: Thing, standing: [Lie], known: Hearsay) -> Int {
  claim result >= -1
  claim every lie in standing {
    not lie.involves(thing) or freshening(lie, thing, known) <= result
  }

  claim result == -1
    or (any lie in standing {
      lie.involves(thing) and freshening(lie, thing, known) == result
    })

  standing.filter(lie => lie.involves(thing)).map(lie => freshening(lie, thing, known)).max()
    else -1
}

// A lie freshens the thing that it mentions a little more than the one that it's about.
fn freshening(lie: Lie, thing: Thing, known: Hearsay) -> Int {
  2 * known.told_at(lie) + (if lie.detail.thing == thing { 0 } else { 1 })
}

// Some lie of the other's is later than all of this thing's, or is its latest too, and is about it.
pub spec fn is_more_neglected(thing: Thing, other: Thing, standing: [Lie], known: Hearsay) -> Bool {
  any theirs in standing {
    theirs.involves(other)
      and (every own in standing {
        not own.involves(thing)
          or known.told_at(own) < known.told_at(theirs)
          or (own == theirs and own.detail.thing == thing and thing != other)
      })
  }
}

// The question that asks after this thing, or none if nobody has heard of it.
pub fn ask_after(thing: Thing, standing: [Lie], known: Hearsay) -> Question? {
  claim (result is none) == (every guest: Guest { not known.has_heard_of(guest, thing) })
  claim if result is some(question) { asks_after(question, thing, standing, known) }

  listeners = Guest.all.filter(guest => known.has_heard_of(guest, thing))
  asker = try listeners.min_by(guest => standing.count(lie => known.knows(guest, lie)))
  Question { detail: thing.news, asker, listeners }
}

// Just those who have heard of the thing listen. The one who knows the fewest lies asks, and ties
// go round the table from Nan.
pub spec fn asks_after(question: Question, thing: Thing, standing: [Lie], known: Hearsay) -> Bool {
  fewest = standing.count(lie => known.knows(question.asker, lie))
  question.detail == thing.news
    and question.listeners.has(question.asker)
    and (every guest: Guest {
      question.listeners.has(guest) == known.has_heard_of(guest, question.detail.thing)
    })
    and (every guest in question.listeners {
      theirs = standing.count(lie => known.knows(guest, lie))
      fewest < theirs or (fewest == theirs and Int(question.asker) <= Int(guest))
    })
}
