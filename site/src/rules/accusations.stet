// Who speaks up when a move gives the guests new doubts, and in what order.
import ./facts { Topic }
import ./guests { Guest }
import ./hearsay { Contradiction, Hearsay }

// If several guests spot the same thing at once, the first speaks for the `others`.
pub data Accusation { accuser: Guest, doubt: Contradiction, others: List<Guest> }

// There's one for each topic that somebody has come to doubt, in the order that they're spoken.
pub fn between(before: Hearsay, after: Hearsay) -> List<Accusation> {
  fresh = new_doubts(before, after)
  Topic.all.filter_map(topic => over(topic, fresh))
}

// The first in the conversation.
pub fn first(before: Hearsay, after: Hearsay) -> Accusation? {
  // The accuser has just come by this doubt, and quotes two lies that they know and that disagree.
  claim if result is some(it) {
    is_new_doubt(it.accuser, it.doubt.topic, before, after)
      and is_founded(it.accuser, it.doubt, after)
  }

  // Any new doubt is spoken, in the order of the topics and then round the table from Nan.
  claim every guest: Guest {
    every topic: Topic {
      if is_new_doubt(guest, topic, before, after) {
        result is some(it)
          and (Int(it.doubt.topic) < Int(topic)
            or (it.doubt.topic == topic and Int(it.accuser) <= Int(guest)))
      }
    }
  }

  fresh = new_doubts(before, after)
  over(try fresh.map(((_, doubt)) => doubt.topic).min_by(topic => Int(topic)), fresh)
}

pub spec fn is_new_doubt(guest: Guest, topic: Topic, before: Hearsay, after: Hearsay) -> Bool {
  after.sees_clash(guest, topic) and not before.sees_clash(guest, topic)
}

spec fn is_founded(guest: Guest, doubt: Contradiction, known: Hearsay) -> Bool {
  known.knows(guest, doubt.first)
    and known.knows(guest, doubt.second)
    and known.clash_on(doubt.first, doubt.second, doubt.topic)
}

fn new_doubts(before: Hearsay, after: Hearsay) -> List<(Guest, Contradiction)> {
  claim every it in result {
    is_new_doubt(it.0, it.1.topic, before, after) and is_founded(it.0, it.1, after)
  }

  claim every guest: Guest {
    every topic: Topic {
      if is_new_doubt(guest, topic, before, after) {
        any it in result { it.0 == guest and it.1.topic == topic }
      }
    }
  }

  Guest.all.flat_map(guest => new_to(guest, before, after))
}

fn new_to(guest: Guest, before: Hearsay, after: Hearsay) -> List<(Guest, Contradiction)> {
  claim every it in result {
    it.0 == guest
      and is_new_doubt(guest, it.1.topic, before, after)
      and is_founded(guest, it.1, after)
  }

  claim every topic: Topic {
    if is_new_doubt(guest, topic, before, after) {
      any it in result { it.1.topic == topic }
    }
  }

  after.doubts(guest)
    .filter(doubt => not before.has_doubt(guest, doubt.topic))
    .map(doubt => (guest, doubt))
}

fn over(topic: Topic, fresh: [(Guest, Contradiction)]) -> Accusation? {
  claim if result is some(it) {
    it.doubt.topic == topic and fresh.has((it.accuser, it.doubt))
  }

  claim every spotter in fresh {
    if spotter.1.topic == topic { result is some(it) and Int(it.accuser) <= Int(spotter.0) }
  }

  spotted = fresh.filter(((_, doubt)) => doubt.topic == topic)
  (accuser, doubt) = try spotted.min_by(((guest, _)) => Int(guest))
  others = spotted.map(((guest, _)) => guest).filter(guest => guest != accuser)
  Accusation { accuser, doubt, others }
}
