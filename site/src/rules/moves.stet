// What each kind of move does. The rules are claimed on `play`, and most of the claims here are
// steps toward those.
part of dinner

// She serves each course, so its first usual question goes to somebody else if it can.
const hostess = Guest.margaret

// Each usual question is drawn from a random stream of its own, which its course and the count of
// answers pick. That count is a u8, so no two courses share a stream. Another number here would
// draw other questions, and so drop the dinners that have been saved.
const streams_per_course = 256

fn Dinner.carry_on(edit self) {
  claim if @stage == :clearing and old @stage != :clearing { @has_run_dry() }

  match @stage {
    :arriving if @story.has_gap(:noise) => {
      @stage = :asking(Question { detail: :noise, asker: :margaret, listeners: Guest.all })
    }
    :clearing => @compare_notes()
    :returning => @serve_next_course()
    else => return
  }
}

fn Dinner.answer(edit self, position: Int) {
  claim if @stage == :clearing and old @stage != :clearing {
    @answered == @course.questions or @has_run_dry()
  }

  // No answer leads on to asking after. If that's still going on, the answer was refused.
  claim identical(self, old self) or not @is_asking_after()

  // If the course has a usual question to come, the first guest to accuse you over your answer
  // follows it up, to the same listeners. Otherwise, or if it leads to no gap, nobody presses.
  claim if (old self).lie_told_by(:answer(position)) is some(lie) and old @stage is :asking(last) {
    if @stage is not :over(_)
        and @answered < @course.questions
        and accusations.first(old @hearsay, @hearsay) is some(accusation)
        and pressing.follow_up(accusation.doubt, @open_gaps()) is some(detail) {
      @event == :told(lie, accusation.accuser)
        and @stage == :asking(Question { ..last, detail, asker: accusation.accuser })
    } else {
      @event == :told(lie, none)
    }
  }

  question = @question() else return
  lie = @answers().get(position) else return
  before = copy @hearsay

  // A Dinner can't be asking what it has had answered, even between these steps. So the plates are
  // cleared now, and stay so unless an ending or another question follows.
  @stage = :clearing
  @story.tell(lie)
  @hearsay.hear(lie, question.listeners)
  @event = :told(lie, none)
  if not question.detail.is_news() { @answered += 1 }
  if exposer(@hearsay) is some(guest) {
    @stage = :over(:exposed(guest))
  } else if @answered < @course.questions {
    // Each move replays the dinner, so accusations are only looked for if the answer has cracked.
    if @hearsay.is_cracked(lie)
        and @pressing_question(before, question.listeners) is some(pressed) {
      @stage = :asking(pressed)
      @event = :told(lie, pressed.asker)
    } else {
      @ask_next(turn_after(question))
    }
  }
}

// What the first guest to accuse you since `before` goes on to ask, if anything.
fn Dinner.pressing_question(self, before: Hearsay, listeners: [Guest]) -> Question? {
  claim if result is some(question) {
    question.listeners == listeners
      and @story.has_gap(question.detail)
      and has_answer(question.detail, @admitted)
      and @hearsay.has_heard_of(question.asker, question.detail.thing)
      and (any topic: Topic { is_new_doubt(question.asker, topic, before, @hearsay) })
  }

  accusation = try accusations.first(before, @hearsay)
  detail = try pressing.follow_up(accusation.doubt, @open_gaps())
  Question { detail, asker: accusation.accuser, listeners }
}

fn Dinner.confess(edit self, detail: Detail) {
  claim if @stage == :clearing and old @stage != :clearing { @has_run_dry() }
  claim if @is_asking_after() {
    (old self).is_asking_after()
      and (old self).question_kept_by(:confess(detail), @story) is not none
  }

  if not @can_confess(detail) { return }
  lie = @story.lie_about(detail) else return
  fallen = @story.confess(detail)
  @hearsay.keep_only(@story.lies)
  @admitted.push(lie)
  @has_confessed = true
  @event = :confessed(lie, fallen)
  if detail == :noise {
    @stage = :over(:came_clean)
  } else if @stage is :asking(question) {
    if @story.is_open(question.detail) {
      proof someone_has_heard_of(question.detail, @story, @hearsay)
      @stage = :asking(questions.hand_over(question, @hearsay))
    } else {
      // The question's subject has just fallen. A Dinner can't be asking about such a thing, so the
      // question is dropped before the next is drawn.
      asker = turn_after(question)
      @stage = :clearing
      @ask_next(asker)
    }
  }
}

fn Dinner.steer_to(edit self, detail: Detail) {
  question = @question_if_steered_to(detail) else return
  @stage = :asking(question)
  @has_steered = true
  @event = :steered
}

fn Dinner.compare_notes(edit self) {
  (first, second) = @course.gossips
  first_told = @hearsay.pass_on(first, second)
  second_told = @hearsay.pass_on(second, first)
  @event = :compared(first_told, second_told)
  @stage = if exposer(@hearsay) is some(guest) { :over(:exposed(guest)) } else { :returning }
}

fn Dinner.serve_next_course(edit self) {
  proved require @stage == :returning
  claim if @stage == :clearing { @has_run_dry() }
  claim if (old self).next_asked_after() is some(thing) {
    @stage is :asking(question) and asks_after(question, thing, @story.lies, @hearsay)
  } else {
    not @is_asking_after()
  }

  @event = :served
  neglected = @next_asked_after()
  course = @course.next() else {
    @stage = :over(:dessert)
    return
  }

  @course = course
  @answered = 0
  @has_confessed = false
  @has_steered = false
  if neglected is some(thing) and neglect.ask_after(thing, @story.lies, @hearsay) is some(asked) {
    @stage = :asking(asked)
  } else {
    @ask_next(hostess)
  }
}

// Whose turn the next question comes after. Asking after an invention doesn't take a turn.
fn turn_after(question: Question) -> Guest {
  if question.detail.is_news() { hostess } else { question.asker }
}

// If the story has no gaps, nobody has anything to ask, and the course ends early.
fn Dinner.ask_next(edit self, last_asker: Guest) {
  proved require @stage is not :over(_) and @answered < @course.questions
  claim identical(self, Dinner { ..old self, stage: @stage })
  claim if @stage is :asking(question) {
    @hearsay.has_heard_of(question.asker, question.detail.thing) and not question.detail.is_news()
  } else {
    @stage == :clearing and @has_run_dry()
  }

  var rng = random.stream(@seed, streams_per_course * Int(@course) + @answered)
  question = questions.choose(@open_gaps(), @hearsay, last_asker, edit rng)
  @stage = if question is some(asked) { :asking(asked) } else { :clearing }
}

fn exposer(known: Hearsay) -> Guest? {
  claim if result is some(found) {
    known.clash_count(found) >= doubt_limit
  } else {
    every guest: Guest { known.clash_count(guest) < doubt_limit }
  }

  // The claim counts clashes, and the code counts doubts.
  prove every guest: Guest { known.doubts(guest).size == known.clash_count(guest) }
  Guest.all.first_where(guest => known.doubts(guest).size >= doubt_limit)
}
