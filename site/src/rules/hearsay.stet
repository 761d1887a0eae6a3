// Which guest knows which lie, and the contradictions that each of them can see.
import ./facts { Fact, Topic }
import ./guests { Guest }
import ./lies { Lie }
import ./things { Thing }

pub type Source = heard | told_by(Guest)

type Memory { guest: Guest, lie: Lie, source: Source }

// `tellings` has all that's been told, in order, since a confession reorders the story's own list.
pub type Hearsay { memories: List<Memory>, tellings: List<Lie> }

pub fn Hearsay.new() -> Hearsay { Hearsay { memories: [], tellings: [] } }

// Which answer this lie was, counting from 1, or 0 if it hasn't been told. A lie that fell and was
// told again counts from the second time.
pub fn Hearsay.told_at(self, lie: Lie) -> Int {
  if @tellings.find_last_where(told => told == lie) is some(at) { at + 1 } else { 0 }
}

pub fn Hearsay.knows(self, guest: Guest, lie: Lie) -> Bool {
  @memories.any(memory => memory.guest == guest and memory.lie == lie)
}

// Whether the guest knows a lie in which you claimed this about yourself.
pub fn Hearsay.is_aware(self, guest: Guest, fact: Fact) -> Bool {
  claim result == (any lie: Lie { @knows(guest, lie) and lie.facts.has(fact) })

  @memories.any(memory => memory.guest == guest and memory.lie.facts.has(fact))
}

pub fn Hearsay.knows_send_off(self, guest: Guest, thing: Thing) -> Bool {
  claim result == (any lie: Lie { @knows(guest, lie) and lie.sends_off(thing) })

  @memories.any(memory => memory.guest == guest and memory.lie.sends_off(thing))
}

// Whether the lie mentions the thing that the other sent off, and was told after it.
pub fn Hearsay.revives(self, lie: Lie, send_off: Lie) -> Bool {
  lie.mentions is some(thing) and send_off.sends_off(thing) and @told_at(send_off) < @told_at(lie)
}

// Two lies clash over your life by their facts, and over an invention if one revives it.
pub fn Hearsay.clash_on(self, a: Lie, b: Lie, topic: Topic) -> Bool {
  thing = topic.thing else return a.facts_clash_on(b, topic)
  (a.sends_off(thing) and @revives(b, a)) or (b.sends_off(thing) and @revives(a, b))
}

pub fn Hearsay.clash(self, a: Lie, b: Lie) -> Bool {
  claim result == (any topic: Topic { @clash_on(a, b, topic) })

  a.facts_clash(b) or @revives(a, b) or @revives(b, a)
}

// Whether the guest knows a lie that mentions this thing, or says something about it.
pub fn Hearsay.has_heard_of(self, guest: Guest, subject: Thing?) -> Bool {
  claim if subject is some(thing) {
    result == (any lie: Lie {
      @knows(guest, lie) and (lie.mentions == thing or lie.detail.thing == thing)
    })
  }

  @known_to(guest).any(lie => lie.mentions == subject or lie.detail.thing == subject)
}

pub fn Hearsay.source(self, guest: Guest, lie: Lie) -> Source? {
  @memories.first_where(memory => memory.guest == guest and memory.lie == lie)?.source
}

// The lies come in the order that the guest learned them.
pub fn Hearsay.known_to(self, guest: Guest) -> List<Lie> {
  claim every lie: Lie { result.has(lie) == @knows(guest, lie) }

  @memories.filter(memory => memory.guest == guest).map(memory => memory.lie)
}

pub fn Hearsay.hear(edit self, lie: Lie, listeners: [Guest]) {
  claim every guest: Guest {
    every other: Lie {
      @knows(guest, other) == (old @knows(guest, other) or (other == lie and listeners.has(guest)))
    }
  }

  // This lie is now the latest, and the others keep their places.
  claim every other: Lie {
    other == lie or old @told_at(other) == @told_at(other) < @told_at(lie)
  }

  // A guest can only come by a doubt if they're listening, and then this lie has cracked.
  claim every guest: Guest {
    every topic: Topic {
      if @sees_clash(guest, topic)
          and not old @sees_clash(guest, topic)
          and not old @knows(guest, lie) {
        listeners.has(guest) and @is_cracked(lie)
      }
    }
  }

  @tellings.push(lie)
  @memories.append(listeners.map(guest => Memory { guest, lie, source: :heard }))
}

// The teller passes on all that they know. Returns the lies that were new to the listener.
pub fn Hearsay.pass_on(edit self, teller: Guest, listener: Guest) -> List<Lie> {
  claim every guest: Guest {
    every lie: Lie {
      @knows(guest, lie)
        == (old @knows(guest, lie) or (guest == listener and old @knows(teller, lie)))
    }
  }

  claim every lie: Lie { @told_at(lie) == old @told_at(lie) }

  gossip = @known_to(teller).filter(lie => not @knows(listener, lie))
  @memories.append(gossip.map(lie => Memory { guest: listener, lie, source: :told_by(teller) }))
  gossip
}

// A confession is made to the whole house, so nobody holds a withdrawn lie against you.
pub fn Hearsay.keep_only(edit self, standing: [Lie]) {
  claim every guest: Guest {
    every lie: Lie {
      @knows(guest, lie) == (old @knows(guest, lie) and standing.has(lie))
    }
  }

  claim every lie: Lie { @told_at(lie) == old @told_at(lie) }

  // Owning up never adds to anyone's doubts.
  claim every guest: Guest { @clash_count(guest) <= old @clash_count(guest) }

  spec before = self
  @memories.retain(memory => standing.has(memory.lie))

  // A clash that a guest sees now is one that they saw before.
  prove every guest: Guest {
    every topic: Topic {
      if @sees_clash(guest, topic) { before.sees_clash(guest, topic) }
    }
  }
}

pub data Contradiction { topic: Topic, first: Lie, second: Lie }

pub spec fn Hearsay.sees_clash(self, guest: Guest, topic: Topic) -> Bool {
  opaque

  any a: Lie {
    any b: Lie {
      @knows(guest, a) and @knows(guest, b) and @clash_on(a, b, topic)
    }
  }
}

pub spec fn Hearsay.clash_count(self, guest: Guest) -> Int {
  Topic.all.count(topic => @sees_clash(guest, topic))
}

// A guest doubts each topic once, and quotes the first two lies that they learned to disagree on
// it.
pub fn Hearsay.doubts(self, guest: Guest) -> List<Contradiction> {
  // Nobody is accused over a lie that the guest doesn't know, or over two lies that agree.
  claim every doubt in result {
    @knows(guest, doubt.first)
      and @knows(guest, doubt.second)
      and @clash_on(doubt.first, doubt.second, doubt.topic)
  }

  // A guest doubts you over an invention just if they know its send-off, and a lie that mentions it
  // and was told later.
  claim every topic: Topic {
    if topic.thing is some(thing) {
      result.any(doubt => doubt.topic == topic) == (any send_off in @known_to(guest) {
        any later in @known_to(guest) {
          send_off.sends_off(thing)
            and later.mentions == thing
            and @told_at(send_off) < @told_at(later)
        }
      })
    }
  }

  // No guest misses a contradiction between two lies that they do know.
  claim every topic: Topic {
    result.any(doubt => doubt.topic == topic) == @sees_clash(guest, topic)
  }

  // However many lies clash on a topic, it counts once.
  claim result.size == @clash_count(guest)

  known = @known_to(guest)
  prove every topic: Topic {
    (@contradiction_among(known, topic) is not none) == @sees_clash(guest, topic)
  }

  prove Topic.all.count(topic => @contradiction_among(known, topic) is not none)
    == @clash_count(guest)
  Topic.all.filter_map(topic => @contradiction_among(known, topic))
}

pub fn Hearsay.has_doubt(self, guest: Guest, topic: Topic) -> Bool {
  claim result == @sees_clash(guest, topic)

  @contradiction_among(@known_to(guest), topic) is not none
}

fn Hearsay.contradiction_among(self, lies: [Lie], topic: Topic) -> Contradiction? {
  claim (result is not none) == (any a in lies {
    any b in lies { @clash_on(a, b, topic) }
  })

  first = try lies.first_where(lie => lies.any(other => @clash_on(lie, other, topic)))
  second = try lies.first_where(other => @clash_on(first, other, topic))
  Contradiction { topic, first, second }
}

// A lie cracks when one guest knows both it and a lie that it clashes with.
pub fn Hearsay.is_cracked(self, lie: Lie) -> Bool {
  claim result == (any guest: Guest {
    @knows(guest, lie) and (any other: Lie { @knows(guest, other) and @clash(other, lie) })
  })

  @memories.any(memory => @clash(memory.lie, lie) and @knows(memory.guest, lie))
}
