// Puts what a move did into words.
import json { Json }
import ../rules/accusations { Accusation }
import ../rules/courses { Course }
import ../rules/dinner { Dinner, Move }
import ../rules/guests { Guest }
import ../rules/hearsay { Hearsay }
import ../rules/lies { Lie }
import ../rules/questions { Question }
import ../rules/statements { Statement }
import ./lists { guest_list, in_a_list, quoted }
import ./names { name_of, question_about }
import ./voices { voice_of }

pub type Remark =
  | aside(Text)
  | question(asker: Guest, words: Text)
  | yours(Text)
  | accusation(guest: Guest, words: Text, evidence: Text)

pub Remark is Json

table arrival(course: Course) -> Str {
  :soup   => "You sit. The chair makes a long, low, thoughtful noise. Four spoons stop moving."
  :fish   => "The fish arrives with its head on. It doesn't seem to believe you either."
  :roast  => "The roast arrives. Gerald sharpens the knife for longer than it needs."
  :cheese => "The cheese arrives. From the kitchen comes the distant promise of trifle."
}

// The remarks that each move led to, ending with the next question if there was one.
pub fn transcript(seed: Int, moves: [Move]) -> List<List<Remark>> {
  var meal = Dinner(seed), turns = List<List<Remark>>()
  for move in moves {
    before = copy meal
    meal.play(move)
    if meal != before { turns.push(remarks(before, meal) + next_question(meal)) }
  }

  turns
}

fn next_question(meal: Dinner) -> List<Remark> {
  question = meal.question() else return []
  [:question(question.asker, words_of(question, meal.hearsay))]
}

pub fn words_of(question: Question, hearsay: Hearsay) -> Text {
  question_about(question.detail, hearsay.known_to(question.asker))
}

fn remarks(before: Dinner, after: Dinner) -> List<Remark> {
  charges =
    accusations.between(before.hearsay, after.hearsay).map(it => put_into_words(it, after.hearsay))
  happenings(before, after)
    + charges
    + departures(charges, after)
    + pressure(after)
    + handover(before, after)
}

fn pressure(after: Dinner) -> List<Remark> {
  if after.event is :told(_, some(presser)) { [:aside(voice_of(presser).persisting)] } else { [] }
}

// The room already shows who'll hear the next answer, so an accuser who won't has to turn away.
fn departures(charges: [Remark], after: Dinner) -> List<Remark> {
  question = after.question() else return []
  accusers = Guest.all.filter(
    guest => charges.any(charge => charge is :accusation(accuser, _, _) and accuser == guest)
  )
  accusers
    .filter(guest => not question.listeners.has(guest))
    .map(guest => Remark.aside(voice_of(guest).turning_away))
}

// A question that wasn't answered, and is still open, may have passed to another guest.
fn handover(before: Dinner, after: Dinner) -> List<Remark> {
  (some(earlier), some(open)) = (before.question(), after.question()) else return []
  is_still_open = after.event is :steered or open.detail == earlier.detail
  if not is_still_open or open.asker == earlier.asker { return [] }
  entrance = if earlier.listeners.has(open.asker) {
    "leans in"
  } else {
    voice_of(open.asker).rejoining
  }

  [
    :aside(
      "{earlier.asker.title} looks blank. {open.asker.title} {entrance}, and takes over the question."
    ),
  ]
}

fn happenings(before: Dinner, after: Dinner) -> List<Remark> {
  match after.event {
    :served if after.stage is :over(_) => []
    :served => [:aside(arrival(after.course))]
    :told(lie, _) => [:yours(lie.words)]
    :steered => [:aside("You knock over the salt, and the conversation rolls another way.")]
    :confessed(_, _) if after.stage is :over(_) => [
      :yours("Stop. None of it is true. It was the chair."),
    ]
    :confessed(lie, fallen) => [
      :yours("Everyone, a small correction. “{lie.label}”? I made that up."),
      :aside(collapse(fallen, before, after) + comeback(lie, after)),
    ]
    :compared(first_told, second_told) => {
      (first, second) = after.course.gossips
      [:aside(whisper(first, second, first_told)), :aside(whisper(second, first, second_told))]
    }
  }
}

fn whisper(teller: Guest, listener: Guest, gossip: [Lie]) -> Text {
  if gossip.is_empty() {
    return "{teller.title} has nothing new for {listener.title}."
  }

  "{teller.title} tells {listener.title} about {quoted(gossip)}."
}

fn collapse(fallen: [Lie], before: Dinner, after: Dinner) -> Text {
  crash = if fallen.is_empty() {
    "No other lie falls."
  } else {
    "It takes {quoted(fallen)} down with it."
  }

  lost = before.story.things().filter(thing => not after.story.things().has(thing))
  if lost.is_empty() { return crash }
  "{crash} There is a short silence for {in_a_list(lost.map(thing => name_of(thing, before.story.lies)))}."
}

fn comeback(confessed: Lie, after: Dinner) -> Text {
  if not confessed.is_send_off { return "" }
  thing = confessed.detail.thing else panic("a send-off is about a thing")
  " There is a small cheer for the return of {name_of(thing, after.story.lies)}."
}

fn put_into_words(accusation: Accusation, after: Hearsay) -> Remark {
  (guest, doubt) = (accusation.accuser, accusation.doubt)
  topic = doubt.topic
  (first, second) = (Statement.made_by(doubt.first, topic), Statement.made_by(doubt.second, topic))
  charge = "You {first.phrase()}, but you {second.phrase()}?"
  var evidence =
    "{guest.title} {learned(guest, doubt.first, after)}, and {learned(guest, doubt.second, after)}."
  if accusation.others.size > 0 {
    evidence.add(" {guest_list(accusation.others)} noticed too.")
  }

  :accusation(guest, "{voice_of(guest).interruption} {charge} {topic.retort()}", evidence)
}

fn learned(guest: Guest, lie: Lie, hearsay: Hearsay) -> Text {
  match hearsay.source(guest, lie) else panic("a guest only quotes what they know") {
    :heard => "heard “{lie.label}”"
    :told_by(teller) => "got “{lie.label}” from {teller.title}"
  }
}
