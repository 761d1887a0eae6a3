// One dinner, from sitting down to dessert. The seed and the moves decide all that happens.
import json { Json }
import random
import ../script/script
import ./accusations { is_new_doubt }
import ./courses { Course }
import ./guests { Guest }
import ./hearsay { Hearsay }
import ./lies { Lie }
import ./neglect { asks_after, is_more_neglected }
import ./pressing
import ./questions { Question }
import ./story { Story, is_supported }
import ./things { Detail, Thing, news_of }
import ./facts { Topic }

// A guest who doubts this many topics at once stops the meal.
pub const doubt_limit = 3

// She serves each course, so its first usual question goes to somebody else if it can.
const hostess = Guest.margaret

pub type Ending = dessert | exposed(Guest) | came_clean
pub Ending is Json

pub type Stage = arriving | asking(Question) | clearing | returning | over(Ending)
pub Stage is Json

// An answer is given by its position among those on offer.
pub type Move = carry_on | answer(Int) | confess(Detail) | steer(Detail)
pub Move is Json

// What the latest move did.
pub type Event =
  | served
  | told(lie: Lie, presser: Guest?)
  | compared(first_told: List<Lie>, second_told: List<Lie>)
  | confessed(lie: Lie, fallen: List<Lie>)
  | steered

pub type Dinner {
  seed: Int,
  pub readonly story: Story = Story(),
  pub readonly hearsay: Hearsay = Hearsay(),
  pub readonly stage: Stage = :arriving,
  pub readonly event: Event = :served,
  pub readonly course: Course = :soup,
  // This counts the course's usual questions, and not the one that asks after an invention.
  pub readonly answered: u8 = 0,
  // You may confess once in each course, and change the subject once.
  pub readonly has_confessed: Bool = false,
  pub readonly has_steered: Bool = false,
  // A lie that you've owned up to can't be told again.
  admitted: List<Lie> = [],
}
  // Whatever is being asked about is a real gap in the story, or news that hasn't been given.
  claim if @stage is :asking(question) { @story.is_open(question.detail) }
  // Nobody asks about a thing while its send-off stands.
  claim if @stage is :asking(question) and question.detail.thing is some(thing) {
    every lie in @story.lies { not (lie.is_send_off and lie.detail.thing == thing) }
  }
  // An invention is asked after only at the start of a course, and never over the soup.
  claim if @is_asking_after() { @course != :soup and @answered == 0 }
  // There's always an answer to give, and whoever asked will hear it.
  claim if @stage is :asking(question) {
    has_answer(question.detail, @admitted) and question.listeners.has(question.asker)
  }
  // Whoever is asking a follow-up has heard of its subject.
  claim if @stage is :asking(question) and question.detail != :noise {
    @hearsay.has_heard_of(question.asker, question.detail.thing)
  }
  // No course runs past its number of questions.
  claim if @stage is :arriving | :asking(_) { @answered < @course.questions }
  // Nothing is said before you sit down.
  claim if @stage == :arriving { @story.lies == [] and @admitted == [] and @event == :served }
  // All that a guest can hold against you is a lie that's still standing.
  claim every guest: Guest {
    every lie: Lie {
      if @hearsay.knows(guest, lie) { @story.lies.has(lie) }
    }
  }
  // Somebody knows each standing lie, so every gap has a guest who could ask about it.
  claim every lie in @story.lies {
    any guest: Guest { @hearsay.knows(guest, lie) }
  }
  // A confessed lie never stands again.
  claim every lie in @admitted { not @story.lies.has(lie) }
  // You're found out as soon as one guest knows of clashes on three topics, and not before.
  claim if @stage is :over(:exposed(accuser)) {
    @hearsay.clash_count(accuser) >= 3
  } else {
    every guest: Guest { @hearsay.clash_count(guest) < 3 }
  }

spec fn has_answer(detail: Detail, admitted: [Lie]) -> Bool {
  any lie in script.answers(detail) { not admitted.has(lie) }
}

// A gap is there because a standing lie mentions its subject, and somebody heard that lie.
proof fn someone_has_heard_of(detail: Detail, told: Story, known: Hearsay) {
  require told.is_open(detail) and detail != :noise
  require every lie in told.lies {
    any guest: Guest { known.knows(guest, lie) }
  }

  claim any guest: Guest { known.has_heard_of(guest, detail.thing) }
}

pub fn Dinner.new(seed: Int) -> Dinner { Dinner { seed } }

pub fn Dinner.question(self) -> Question? {
  if @stage is :asking(question) { question } else { none }
}

pub fn Dinner.is_asking_after(self) -> Bool {
  @stage is :asking(question) and question.detail.is_news()
}

// The invention that the next course would open by asking after, as things stand.
pub fn Dinner.next_asked_after(self) -> Thing? {
  claim if result is some(chosen) {
    @is_due(chosen)
      and (every other: Thing {
        not (@is_due(other) and is_more_neglected(other, chosen, @story.lies, @hearsay))
      })
  } else {
    every thing: Thing { not @is_due(thing) }
  }

  neglect.most_neglected(Thing.all.filter(thing => @could_ask_after(thing)), @story.lies, @hearsay)
}

fn Dinner.could_ask_after(self, thing: Thing) -> Bool {
  claim result == @is_due(thing)

  if @course == :cheese or @stage is :over(_) { return false }
  news = news_of(thing)
  @story.is_open(news) and @question()?.detail != news and not @answers_to(news).is_empty()
}

// One that's being asked after now will have its answer by the next course, or will have fallen.
spec fn Dinner.is_due(self, thing: Thing) -> Bool {
  @course != :cheese
    and @stage is not :over(_)
    and (any lie in @story.lies { lie.mentions == thing })
    and (every lie in @story.lies { lie.detail != news_of(thing) and not lie.sends_off(thing) })
    and has_answer(news_of(thing), @admitted)
    and not (@stage is :asking(question) and question.detail == news_of(thing))
}

pub fn Dinner.answers(self) -> List<Lie> {
  claim if @stage is :asking(question) {
    result == @answers_to(question.detail)
  } else {
    result == []
  }

  :asking(question) = @stage else return []
  @answers_to(question.detail)
}

fn Dinner.answers_to(self, detail: Detail) -> List<Lie> {
  claim every lie in result { lie.detail == detail and not @admitted.has(lie) }

  // The script's answers are all on offer, apart from those that have been confessed.
  claim every lie: Lie {
    result.has(lie) == (script.answers(detail).has(lie) and not @admitted.has(lie))
  }

  claim result.is_empty() != has_answer(detail, @admitted)

  script.answers(detail).filter(lie => not @admitted.has(lie))
}

// The gaps that can be asked about, from the oldest invention's to the newest's.
pub fn Dinner.open_gaps(self) -> List<Detail> {
  claim every detail: Detail {
    result.has(detail) == (@story.has_gap(detail) and has_answer(detail, @admitted))
  }

  gaps = @story.gaps().filter(gap => not @answers_to(gap).is_empty())
  gaps.sorted_by(gap => @story.lies.find_where(lie => lie.mentions == gap.thing) else 0)
}

// The score. A lie adds nothing to it if it's cracked, or is about or mentions a thing that's gone.
pub fn Dinner.height(self) -> Int {
  claim result == @story.lies.sum(lie => if @hearsay.is_cracked(lie) or @story.is_worthless(lie) {
    0
  } else {
    Int(lie.feet)
  })

  @story.lies.filter(lie => @scores(lie)).sum(lie => Int(lie.feet))
}

fn Dinner.scores(self, lie: Lie) -> Bool {
  not @hearsay.is_cracked(lie) and not @story.is_worthless(lie)
}

// The feet that the score would lose.
pub fn Dinner.cost_of_sending_off(self, thing: Thing) -> Int {
  @story.lies.filter(lie => lie.involves(thing) and @scores(lie)).sum(lie => Int(lie.feet))
}

// The excuse itself can be confessed at any time, since that ends the dinner.
pub fn Dinner.can_confess(self, detail: Detail) -> Bool {
  // A standing lie is refused only once dinner is over, or this course's confession is spent.
  claim result == match @stage {
    :over(_) => false
    else =>
      (any lie in @story.lies { lie.detail == detail }) and (detail == :noise or not @has_confessed)
  }

  is_standing = @story.lie_about(detail) is not none
  is_standing and @stage is not :over(_) and (detail == :noise or not @has_confessed)
}

pub fn Dinner.can_steer_to(self, detail: Detail) -> Bool {
  claim result
    == (@stage is :asking(question)
      and detail != question.detail
      and not question.detail.is_news()
      and not detail.is_news()
      and not @has_steered
      and @story.has_gap(detail)
      and has_answer(detail, @admitted))

  :asking(question) = @stage else return false
  if question.detail.is_news() { return false }
  not @has_steered and detail != question.detail and @open_gaps().has(detail)
}

// The question that would be open if you changed the subject to this, or none if you can't.
pub fn Dinner.question_if_steered_to(self, detail: Detail) -> Question? {
  claim (result is not none) == @can_steer_to(detail)

  if not @can_steer_to(detail) { return none }
  question = try @question()

  // No change of subject has to be refused for want of an asker.
  proof someone_has_heard_of(detail, @story, @hearsay)
  questions.hand_over(Question { ..question, detail }, @hearsay)
}

pub fn Dinner.play(edit self, move: Move) {
  // A saved dinner is replayed on each visit, so a move that crashed or hung would do so for good.
  claim never panics
  claim terminates

  // A move that isn't allowed does nothing, and none is allowed once dinner is over.
  claim if not (old self).allows(move) { identical(self, old self) }
  claim if old @stage is :over(_) { identical(self, old self) }

  // A guest learns a lie only by listening as it's told, or from the other gossip between courses.
  claim every guest: Guest {
    every lie: Lie {
      if @hearsay.knows(guest, lie) and not (old @hearsay).knows(guest, lie) {
        match old @stage {
          :asking(question) => question.listeners.has(guest)
            and lie.detail == question.detail
            and (old self).lie_told_by(move) == lie
          :clearing => move == :carry_on and (old self).would_be_told(guest, lie)
          else => false
        }
      }
    }
  }

  // Everyone who's listening does learn the answer.
  claim if (old self).lie_told_by(move) is some(lie) and old @stage is :asking(question) {
    every guest in question.listeners { @hearsay.knows(guest, lie) }
  }

  // After every course, each gossip learns all that the other knows.
  claim if old @stage == :clearing and move == :carry_on {
    every guest: Guest {
      every lie: Lie {
        if (old self).would_be_told(guest, lie) { @hearsay.knows(guest, lie) }
      }
    }
  }

  // Nobody forgets a lie that still stands.
  claim every guest: Guest {
    every lie in @story.lies {
      if (old @hearsay).knows(guest, lie) { @hearsay.knows(guest, lie) }
    }
  }

  // Only a confession takes a lie away, and then only that lie or one that's lost all its support.
  claim every lie in (old @story).lies {
    @story.lies.has(lie)
      or (move is :confess(detail)
        and (lie.detail == detail or not is_supported(lie.detail, @story.lies)))
  }

  claim if move is :confess(detail) and (old self).can_confess(detail) {
    @story.lie_about(detail) is none
  }

  // Only the confessed lie is barred from being told again, and not those that fell with it.
  claim every lie: Lie {
    @admitted.has(lie) == ((old @admitted).has(lie) or (old self).lie_confessed_by(move) == lie)
  }

  // The answer that you choose joins the story, and no other lie does.
  claim every lie: Lie {
    (@story.lies.has(lie) and not (old @story).lies.has(lie))
      == ((old self).lie_told_by(move) == lie)
  }

  // That lie is the latest, and all the others keep their places in the order of telling.
  claim every other: Lie {
    if (old self).lie_told_by(move) is some(lie) {
      other == lie
        or (old @hearsay).told_at(other) == @hearsay.told_at(other) < @hearsay.told_at(lie)
    } else {
      (old @hearsay).told_at(other) == @hearsay.told_at(other)
    }
  }

  // A question stays open until it's answered, or its gap is confessed away. It keeps its asker and
  // its audience, even through a change of subject, unless it has to be handed over. In any other
  // case a guest has just thought of it, and has heard of its subject.
  claim if (old self).question_kept_by(move, @story) is some(kept) {
    @stage is :asking(question)
      and (if kept.detail == :noise {
        question == kept
      } else {
        question.continues(kept, @hearsay)
      })
  } else if @stage is :asking(question) {
    if old @stage == :arriving {
      question.detail == :noise and question.listeners == Guest.all
    } else {
      @hearsay.has_heard_of(question.asker, question.detail.thing)
    }
  }

  // Only a guest who has just heard your answer, and gained a doubt by it, presses you. Theirs is
  // one of the usual questions, so it counts toward the course's share.
  claim if @event is :told(lie, some(presser)) and not identical(self, old self) {
    (old self).lie_told_by(move) == lie
      and old @stage is :asking(last)
      and last.listeners.has(presser)
      and (any topic: Topic { is_new_doubt(presser, topic, old @hearsay, @hearsay) })
      and @stage is :asking(question)
      and question.asker == presser
      and not question.detail.is_news()
  }

  // A change of subject goes just as you were told that it would.
  claim if move is :steer(detail) and (old self).question_if_steered_to(detail) is some(foretold) {
    @stage == :asking(foretold)
  }

  // No course, and no round of gossip, can be skipped.
  spec is_served = old @stage == :returning and move == :carry_on
  claim @course == if is_served { (old @course).next() else old @course } else { old @course }
  claim if @stage == :over(:dessert) {
    old @stage == @stage or (is_served and old @course == :cheese)
  }

  claim if is_served and old @course == :cheese { @stage == :over(:dessert) }

  // A course opens by asking after the invention that was marked, if there was one. Nobody starts
  // to ask after one at any other time.
  claim if is_served and (old self).next_asked_after() is some(thing) {
    @stage is :asking(question) and asks_after(question, thing, @story.lies, @hearsay)
  } else if @is_asking_after() {
    (old self).question_kept_by(move, @story) is not none and (old self).is_asking_after()
  }

  claim match @stage {
    :arriving => old @stage == :arriving and move != :carry_on
    :asking(_) => old @stage is :arriving | :asking(_) or is_served
    :clearing =>
      old @stage is :asking(_) or is_served or (old @stage == :clearing and move != :carry_on)
    :returning => old @stage == if move == :carry_on { Stage.clearing } else { :returning }
    :over(_) => true
  }

  // The questions keep coming until the course has had its share, or nobody has one left.
  claim if @stage == :clearing and old @stage != :clearing {
    @answered == @course.questions or @has_run_dry()
  }

  // The count of answers and the two allowances start afresh with each course, and only then. A
  // move that's refused uses nothing up, and news doesn't count among the course's answers.
  spec is_counted = (old self).lie_told_by(move) is some(lie) and not lie.detail.is_news()
  claim if @course != old @course {
    @answered == 0 and not @has_confessed and not @has_steered
  } else {
    @answered == old @answered + (if is_counted { 1 } else { 0 })
      and @has_confessed == (old @has_confessed or (old self).lie_confessed_by(move) is not none)
      and @has_steered
        == (old @has_steered or (move is :steer(detail) and (old self).can_steer_to(detail)))
  }

  // Confessing the excuse ends the dinner, and is the only way to come clean.
  claim (@stage == :over(:came_clean))
    == (old @stage == :over(:came_clean)
      or (move == :confess(:noise) and (old self).can_confess(:noise)))

  // With `answer` any earlier, the search for these claims' proofs runs out before `confess`.
  match move {
    :confess(detail) => @confess(detail)
    :steer(detail) => @steer_to(detail)
    :carry_on => @carry_on()
    :answer(position) => @answer(position)
  }
}

spec fn Dinner.allows(self, move: Move) -> Bool {
  match move {
    :carry_on => @stage is :arriving | :clearing | :returning
    :answer(position) => 0 <= position < @answers().size
    :confess(detail) => @can_confess(detail)
    :steer(detail) => @can_steer_to(detail)
  }
}

spec fn Dinner.lie_told_by(self, move: Move) -> Lie? {
  if move is :answer(position) { @answers().get(position) } else { none }
}

spec fn Dinner.lie_confessed_by(self, move: Move) -> Lie? {
  if move is :confess(detail) and @can_confess(detail) { @story.lie_about(detail) } else { none }
}

spec fn Dinner.question_kept_by(self, move: Move, after: Story) -> Question? {
  :asking(question) = @stage else return none
  if move is :steer(detail) and @can_steer_to(detail) { return Question { ..question, detail } }
  if move == :confess(:noise) and @can_confess(:noise) { return none }
  if after.is_open(question.detail) { question } else { none }
}

spec fn Dinner.has_run_dry(self) -> Bool {
  every detail: Detail {
    every guest: Guest {
      not (@story.has_gap(detail)
        and has_answer(detail, @admitted)
        and @hearsay.has_heard_of(guest, detail.thing))
    }
  }
}

spec fn Dinner.would_be_told(self, guest: Guest, lie: Lie) -> Bool {
  (first, second) = @course.gossips
  (guest == first and @hearsay.knows(second, lie))
    or (guest == second and @hearsay.knows(first, lie))
}

fn Dinner.carry_on(edit self) {
  match @stage {
    :arriving if @story.has_gap(:noise) => {
      @stage = :asking(Question { detail: :noise, asker: :margaret, listeners: Guest.all })
    }
    :clearing => @compare_notes()
    :returning => @serve_next_course()
    else => return
  }
}

fn Dinner.answer(edit self, position: Int) {
  claim if @stage == :clearing and old @stage != :clearing {
    @answered == @course.questions or @has_run_dry()
  }

  claim if @is_asking_after() { identical(self, old self) }

  // If the course has a usual question to come, the first guest to accuse you over your answer
  // follows it up, to the same listeners. Otherwise, or if it leads to no gap, nobody presses.
  claim if (old self).lie_told_by(:answer(position)) is some(lie) and old @stage is :asking(last) {
    if @stage is not :over(_)
        and @answered < @course.questions
        and accusations.first(old @hearsay, @hearsay) is some(accusation)
        and pressing.follow_up(accusation.doubt, @open_gaps()) is some(detail) {
      @event == :told(lie, accusation.accuser)
        and @stage == :asking(Question { ..last, detail, asker: accusation.accuser })
    } else {
      @event == :told(lie, none)
    }
  }

  question = @question() else return
  lie = @answers().get(position) else return
  before = copy @hearsay
  @stage = :clearing
  @story.tell(lie)
  @hearsay.hear(lie, question.listeners)
  @event = :told(lie, none)
  if not question.detail.is_news() { @answered += 1 }
  if exposer(@hearsay) is some(guest) {
    @stage = :over(:exposed(guest))
  } else if @answered < @course.questions {
    // Each move replays the dinner, so accusations are only looked for if the answer has cracked.
    if @hearsay.is_cracked(lie)
        and @pressing_question(before, question.listeners) is some(pressed) {
      @stage = :asking(pressed)
      @event = :told(lie, pressed.asker)
    } else {
      @ask_next(turn_after(question))
    }
  }
}

// What the first guest to accuse you since `before` goes on to ask, if anything.
fn Dinner.pressing_question(self, before: Hearsay, listeners: [Guest]) -> Question? {
  claim if result is some(question) {
    question.listeners == listeners
      and @story.has_gap(question.detail)
      and has_answer(question.detail, @admitted)
      and @hearsay.has_heard_of(question.asker, question.detail.thing)
      and (any topic: Topic { is_new_doubt(question.asker, topic, before, @hearsay) })
  }

  accusation = try accusations.first(before, @hearsay)
  detail = try pressing.follow_up(accusation.doubt, @open_gaps())
  Question { detail, asker: accusation.accuser, listeners }
}

fn Dinner.confess(edit self, detail: Detail) {
  claim if @stage == :clearing and old @stage != :clearing { @has_run_dry() }
  claim if @is_asking_after() {
    (old self).is_asking_after()
      and (old self).question_kept_by(:confess(detail), @story) is not none
  }

  if not @can_confess(detail) { return }
  lie = @story.lie_about(detail) else return
  fallen = @story.confess(detail)
  @hearsay.keep_only(@story.lies)
  @admitted.push(lie)
  @has_confessed = true
  @event = :confessed(lie, fallen)
  if detail == :noise {
    @stage = :over(:came_clean)
  } else if @stage is :asking(question) {
    if @story.is_open(question.detail) {
      proof someone_has_heard_of(question.detail, @story, @hearsay)
      @stage = :asking(questions.hand_over(question, @hearsay))
    } else {
      // The question was about something that has just ceased to exist.
      asker = turn_after(question)
      @stage = :clearing
      @ask_next(asker)
    }
  }
}

fn Dinner.steer_to(edit self, detail: Detail) {
  question = @question_if_steered_to(detail) else return
  @stage = :asking(question)
  @has_steered = true
  @event = :steered
}

fn Dinner.compare_notes(edit self) {
  (first, second) = @course.gossips
  first_told = @hearsay.pass_on(first, second)
  second_told = @hearsay.pass_on(second, first)
  @event = :compared(first_told, second_told)
  @stage = if exposer(@hearsay) is some(guest) { :over(:exposed(guest)) } else { :returning }
}

fn Dinner.serve_next_course(edit self) {
  proved require @stage == :returning
  claim if @stage == :clearing { @has_run_dry() }
  claim if (old self).next_asked_after() is some(thing) {
    @stage is :asking(question) and asks_after(question, thing, @story.lies, @hearsay)
  } else {
    not @is_asking_after()
  }

  @event = :served
  neglected = @next_asked_after()
  course = @course.next() else {
    @stage = :over(:dessert)
    return
  }

  @course = course
  @answered = 0
  @has_confessed = false
  @has_steered = false
  if neglected is some(thing) and neglect.ask_after(thing, @story.lies, @hearsay) is some(asked) {
    @stage = :asking(asked)
  } else {
    @ask_next(hostess)
  }
}

// Whose turn the next question comes after. Asking after an invention doesn't take a turn.
fn turn_after(question: Question) -> Guest {
  if question.detail.is_news() { hostess } else { question.asker }
}

// If the story has no gaps, nobody has anything to ask, and the course ends early.
fn Dinner.ask_next(edit self, last_asker: Guest) {
  proved require @stage is not :over(_) and @answered < @course.questions
  claim identical(self, Dinner { ..old self, stage: @stage })
  claim if @stage is :asking(question) {
    @hearsay.has_heard_of(question.asker, question.detail.thing) and not question.detail.is_news()
  } else {
    @stage == :clearing and @has_run_dry()
  }

  var rng = random.stream(@seed, 256 * Int(@course) + @answered)
  question = questions.choose(@open_gaps(), @hearsay, last_asker, edit rng)
  @stage = if question is some(asked) { :asking(asked) } else { :clearing }
}

fn exposer(known: Hearsay) -> Guest? {
  claim if result is some(found) {
    known.clash_count(found) >= doubt_limit
  } else {
    every guest: Guest { known.clash_count(guest) < doubt_limit }
  }

  // The claim counts clashes, and the code counts doubts.
  prove every guest: Guest { known.doubts(guest).size == known.clash_count(guest) }
  Guest.all.first_where(guest => known.doubts(guest).size >= doubt_limit)
}
