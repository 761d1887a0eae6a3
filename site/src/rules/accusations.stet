// Who speaks up when a move gives the guests new doubts, and in what order.
import ./facts { Topic }
import ./guests { Guest }
import ./hearsay { Contradiction, Hearsay }

// If several guests spot the same thing at once, the first speaks for the `others`.
pub data Accusation { accuser: Guest, doubt: Contradiction, others: List<Guest> }

// There's one for each topic that somebody has come to doubt, in the order that they're spoken.
pub fn between(before: Hearsay, after: Hearsay) -> List<Accusation> {
  fresh = new_doubts(before, after)
  Topic.all.filter_map(topic => over(topic, fresh))
}

fn new_doubts(before: Hearsay, after: Hearsay) -> List<(Guest, Contradiction)> {
  Guest.all.flat_map(guest => {
    fresh = after.doubts(guest).filter(doubt => not before.has_doubt(guest, doubt.topic))
    fresh.map(doubt => (guest, doubt))
  })
}

fn over(topic: Topic, fresh: [(Guest, Contradiction)]) -> Accusation? {
  spotted = fresh.filter(((_, doubt)) => doubt.topic == topic)
  (accuser, doubt) = try spotted.first()
  Accusation { accuser, doubt, others: spotted[1..].map(((guest, _)) => guest) }
}
