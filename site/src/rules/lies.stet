import json { Json }
import ./facts { Fact, Topic }
import ./things { Detail, Thing }

// A lie settles one detail. If it mentions a thing, that thing exists for as long as the lie
// stands.
pub data Lie {
  detail: Detail,
  feet: u8,
  mentions: Thing?,
  facts: List<Fact>,
  label: Text,
  words: Text,
  is_send_off: Bool = false,
}

pub Lie is Json

pub fn Lie.new(
  detail: Detail,
  feet: u8,
  label: Str,
  facts: [Fact],
  words: Str,
  mentions: Thing? = none,
) -> Lie {
  Lie { detail, feet, mentions, facts, label, words }
}

pub fn Lie.send_off(detail: Detail, label: Str, words: Str) -> Lie {
  Lie { ..Lie(detail, 0, label, [], words), is_send_off: true }
}

pub fn Lie.sends_off(self, thing: Thing) -> Bool { @is_send_off and @detail.thing == thing }

// Whether the lie is about this thing, or mentions it.
pub fn Lie.involves(self, thing: Thing) -> Bool { @detail.thing == thing or @mentions == thing }

pub fn Lie.facts_clash_on(self, other: Lie, topic: Topic) -> Bool {
  claim result == (any mine in @facts {
    any theirs in other.facts {
      mine != theirs and mine.topic == topic and theirs.topic == topic
    }
  })

  @facts.any(fact => fact.topic == topic and other.denies(fact))
}

// A send-off can clash too, but that depends on when it was told, so it takes `Hearsay.clash`.
pub fn Lie.facts_clash(self, other: Lie) -> Bool {
  claim result == (any topic: Topic { @facts_clash_on(other, topic) })

  @facts.any(fact => other.denies(fact))
}

pub fn Lie.denies(self, fact: Fact) -> Bool {
  claim result == (any own in @facts { own != fact and own.topic == fact.topic })

  @facts.any(own => own.contradicts(fact))
}
