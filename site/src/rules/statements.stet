// What your lies commit you to, and the words in which that's quoted back at you.
import ./facts { Fact, Topic }
import ./lies { Lie }
import ./things { Thing }

// A fact about your life, that an invention has gone, or that it's still here after all.
pub type Statement = fact(Fact) | gone(Thing) | still_here(Thing)

// What one of two lies that clash on this topic says about it.
pub fn Statement.made_by(lie: Lie, topic: Topic) -> Statement {
  if topic.thing is some(thing) {
    return if lie.is_send_off { :gone(thing) } else { :still_here(thing) }
  }

  :fact(lie.facts.first_where(fact => fact.topic == topic) else panic("the lie is on this topic"))
}

// It follows the word "you".
pub fn Statement.phrase(self) -> Str {
  match self {
    :fact(fact) => fact.phrase
    :gone(thing) => thing.words().parting
    :still_here(thing) => thing.words().lingering
  }
}

expect Statement.fact(:hearse).phrase() == "drive a hearse"
expect Statement.gone(:dog).phrase() == "sent the dog to a farm"
expect Statement.still_here(:dog).phrase() == "still have the dog"
