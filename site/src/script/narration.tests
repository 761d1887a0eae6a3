import ../rules/facts { Fact, Topic }
import ../rules/player { random_moves, random_turns }
import ./names { wording_of }

// The dinner before and after each turn of a random one, and what was said. The transcript is given
// the refused moves too, and has to say nothing of them.
fn narrated(seed: Int) -> List<(Dinner, Dinner, List<Remark>)> {
  (turns, said) = (random_turns(seed), transcript(seed, random_moves(seed)))
  expect said.size == turns.size
  List.filled_by(turns.size, at => (turns[at].before, turns[at].after, said[at]))
}

// Whether the guest has been given both versions of this topic.
fn is_muddled(guest: Guest, topic: Topic, meal: Dinner) -> Bool {
  known = meal.hearsay.known_to(guest)
  if topic.thing is some(thing) {
    send_off = known.first_where(lie => lie.sends_off(thing)) else return false
    sent_at = meal.hearsay.told_at(send_off)
    return known.any(lie => lie.mentions == thing and meal.hearsay.told_at(lie) > sent_at)
  }

  facts = known.flat_map(lie => lie.facts)
  Fact.all.all(fact => fact.topic != topic or facts.has(fact))
}

// The line ends on what the guest's place card will say that they're doing.
fn is_turning_away(remark: Remark, guest: Guest) -> Bool {
  pastime = guest.distraction.cut_last(' ').1 else guest.distraction
  remark is :aside(words) and words.starts_with(guest.title) and words.ends_with("{pastime}.")
}

test "a guest who speaks up quotes two lies that they know, and that clash" (seed: u16) {
  for (_, after, said) in narrated(seed) {
    for remark in said {
      :accusation(guest, words, evidence) = remark else continue
      cited = after.hearsay.known_to(guest).filter(lie => evidence.contains("“{lie.label}”"))
      expect cited.size == 2
      if cited.first_where(lie => lie.is_send_off)?.detail.thing is some(thing) {
        (gone, still) = (thing.words().parting, thing.words().lingering)
        (first, second) = if cited[0].is_send_off { (gone, still) } else { (still, gone) }
        expect cited.any(lie => lie.mentions == thing)
        expect words.contains("You {first}, but you {second}?")
        continue
      }

      expect cited[0].facts.any(
        one => cited[1].facts.any(
          other => one.contradicts(other)
            and words.contains("You {one.phrase}, but you {other.phrase}?")
        )
      )
    }
  }
}

test "each new doubt is spoken once, for just the guests who have newly come by it" (seed: u16) {
  for (before, after, said) in narrated(seed) {
    for topic in Topic.all {
      spotters = Guest.all.filter(
        guest => is_muddled(guest, topic, after) and not is_muddled(guest, topic, before)
      )
      spoken = said.filter(
        remark => remark is :accusation(_, words, _) and words.ends_with(topic.retort())
      )
      expect spoken.size == min(spotters.size, 1)
      if spoken is [:accusation(speaker, _, evidence)] {
        expect speaker == spotters[0]
        expect evidence.contains("noticed too") == (spotters.size > 1)
        if spotters.size > 1 {
          expect evidence.ends_with(". {guest_list(spotters[1..])} noticed too.")
        }
      }
    }
  }
}

test "the question that's spoken is the one that's open" (seed: u16) {
  for (_, after, said) in narrated(seed) {
    if after.question() is some(open) {
      expect said.last() is some(:question(asker, words))
        and asker == open.asker
        and wording_of(open.detail, after.story.lies).question
          .split('%')
          .list()
          .all(part => words.contains(part))
        and not words.has('%')
    } else {
      expect not said.any(remark => remark is :question(_, _))
    }
  }
}

test "a confession names just the lies that fell with it" (seed: u16) {
  for (before, after, said) in narrated(seed) {
    if after.event is :confessed(confessed, _) and after.stage is not :over(_) {
      others = before.story.lies.filter(lie => lie != confessed)
      expect said[1] is :aside(words)
        and others.all(lie => words.contains("“{lie.label}”") != after.story.lies.has(lie))
    }
  }
}

test "the conversation says who took a question over, just when somebody did" (seed: u16) {
  for (before, after, said) in narrated(seed) {
    notes = said.filter(remark => remark is :aside(words) and words.contains("takes over"))
    (some(earlier), some(open)) = (before.question(), after.question()) else {
      expect notes == []
      continue
    }

    is_passed_on = after.story.has_gap(earlier.detail) and open.asker != earlier.asker
    expect notes == if is_passed_on { [said[said.size - 2]] } else { [] }
    if notes is [:aside(words)] {
      expect words.starts_with("{earlier.asker.title} looks blank. {open.asker.title} ")
      expect words.contains("leans in") == earlier.listeners.has(open.asker)
    }
  }
}

test "an accuser turns away, in their own way, just when they won't hear the open question" (
  seed: u16,
) {
  for (_, after, said) in narrated(seed) {
    last_accusation = said.find_last_where(remark => remark is :accusation(_, _, _)) else {
      expect not said.any(remark => Guest.all.any(guest => is_turning_away(remark, guest)))
      continue
    }

    for guest in Guest.all {
      has_accused = said.any(remark => remark is :accusation(accuser, _, _) and accuser == guest)
      is_distracted = after.question() is some(open) and not open.listeners.has(guest)
      times = if has_accused and is_distracted { 1 } else { 0 }
      expect said.count(remark => is_turning_away(remark, guest)) == times
      expect said[last_accusation..said.size - 1].count(remark => is_turning_away(remark, guest))
        == times
    }
  }
}

test "only the first to accuse you over an answer hasn't finished with you, and then they ask" (
  seed: u16,
) {
  for (before, after, said) in narrated(seed) {
    notes = said.filter(remark => remark is :aside(words) and words.contains("finished with you"))
    :told(answer, some(presser)) = after.event else {
      expect notes == []
      continue
    }

    expect notes == [said[said.size - 2]]
    expect notes[0] is :aside(words) and words.starts_with(presser.title)
    expect said.last() is some(:question(asker, _)) and asker == presser
    expect said[1] is :accusation(accuser, _, evidence)
      and accuser == presser
      and evidence.contains(", and heard “{answer.label}”.")
    expect after.question()?.listeners == before.question()?.listeners
  }
}
