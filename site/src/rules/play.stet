// All that a move is proved to do, and not to do. moves.stet has the code for each kind of move.
part of dinner

pub fn Dinner.play(edit self, move: Move) {
  spec told = (old self).lie_told_by(move)
  spec confessed = (old self).lie_confessed_by(move)
  spec is_served = old @stage == :returning and move == :carry_on

  // 1. Any move

  // A saved dinner is replayed on each visit, so a move that crashed or hung would do so for good.
  claim never panics
  claim terminates

  // A move that isn't allowed does nothing, and none is allowed once dinner is over.
  claim if not (old self).allows(move) { identical(self, old self) }
  claim if old @stage is :over(_) { identical(self, old self) }

  // 2. The order of the dinner

  // Which stage may follow which. A course goes from asking to clearing, and you then carry on to
  // the gossips' return, and again to the next course. One with nothing to ask starts at clearing.
  claim match @stage {
    :arriving => old @stage == :arriving and move != :carry_on
    :asking(_) => old @stage is :arriving | :asking(_) or is_served
    :clearing =>
      old @stage is :asking(_) or is_served or (old @stage == :clearing and move != :carry_on)
    :returning => old @stage == if move == :carry_on { Stage.clearing } else { :returning }
    :over(_) => true
  }

  // No course can be skipped, and dessert comes just after the cheese.
  claim @course == if is_served { (old @course).next() else old @course } else { old @course }
  claim if is_served and old @course == :cheese { @stage == :over(:dessert) }
  claim if @stage == :over(:dessert) {
    old @stage == @stage or (is_served and old @course == :cheese)
  }

  // The questions keep coming until the course has had its share, or nobody has one left.
  claim if @stage == :clearing and old @stage != :clearing {
    @answered == @course.questions or @has_run_dry()
  }

  // The count of answers and the two allowances start afresh with each course, and only then. A
  // move that's refused uses nothing up, and news doesn't count among the course's answers.
  spec is_counted = told is some(lie) and not lie.detail.is_news()
  claim if @course != old @course {
    @answered == 0 and not @has_confessed and not @has_steered
  } else {
    @answered == old @answered + (if is_counted { 1 } else { 0 })
      and @has_confessed == (old @has_confessed or confessed is not none)
      and @has_steered
        == (old @has_steered or (move is :steer(detail) and (old self).can_steer_to(detail)))
  }

  // 3. Telling and confessing

  // The answer that you choose joins the story, and no other lie does.
  claim every lie: Lie {
    (@story.lies.has(lie) and not (old @story).lies.has(lie)) == (told == lie)
  }

  // That lie is the latest, and all the others keep their places in the order of telling.
  claim every other: Lie {
    if told is some(lie) {
      other == lie
        or (old @hearsay).told_at(other) == @hearsay.told_at(other) < @hearsay.told_at(lie)
    } else {
      (old @hearsay).told_at(other) == @hearsay.told_at(other)
    }
  }

  // A confession takes its lie away.
  claim if move is :confess(detail) and (old self).can_confess(detail) {
    @story.lie_about(detail) is none
  }

  // Only a confession takes a lie away, and then only that lie or one that's lost all its support.
  claim every lie in (old @story).lies {
    @story.lies.has(lie)
      or (move is :confess(detail)
        and (lie.detail == detail or not is_supported(lie.detail, @story.lies)))
  }

  // Only the confessed lie is barred from being told again, and not those that fell with it.
  claim every lie: Lie {
    @admitted.has(lie) == ((old @admitted).has(lie) or confessed == lie)
  }

  // Confessing the excuse ends the dinner, and is the only way to come clean.
  claim (@stage == :over(:came_clean))
    == (old @stage == :over(:came_clean)
      or (move == :confess(:noise) and (old self).can_confess(:noise)))

  // 4. Who knows what

  // A guest learns a lie only by listening as it's told, or from the other gossip between courses.
  claim every guest: Guest {
    every lie: Lie {
      if @hearsay.knows(guest, lie) and not (old @hearsay).knows(guest, lie) {
        (old self).could_learn(guest, lie, move)
      }
    }
  }

  // Everyone who's listening does learn the answer.
  claim if told is some(lie) and old @stage is :asking(question) {
    every guest in question.listeners { @hearsay.knows(guest, lie) }
  }

  // After every course, each gossip learns all that the other knows.
  claim if old @stage == :clearing and move == :carry_on {
    every guest: Guest {
      every lie: Lie {
        if (old self).would_be_told(guest, lie) { @hearsay.knows(guest, lie) }
      }
    }
  }

  // Nobody forgets a lie that still stands.
  claim every guest: Guest {
    every lie in @story.lies {
      if (old @hearsay).knows(guest, lie) { @hearsay.knows(guest, lie) }
    }
  }

  // 5. Who asks what

  // A question stays open until it's answered, or its gap is confessed away. It keeps its asker and
  // its audience, even through a change of subject, unless it has to be handed over. In any other
  // case a guest has just thought of it, and has heard of its subject.
  claim if (old self).question_kept_by(move, @story) is some(kept) {
    @stage is :asking(question)
      and (if kept.detail == :noise {
        question == kept
      } else {
        question.continues(kept, @hearsay)
      })
  } else if @stage is :asking(question) {
    if old @stage == :arriving {
      question.detail == :noise and question.listeners == Guest.all
    } else {
      @hearsay.has_heard_of(question.asker, question.detail.thing)
    }
  }

  // A change of subject goes just as you were told that it would.
  claim if move is :steer(detail) and (old self).question_if_steered_to(detail) is some(foretold) {
    @stage == :asking(foretold)
  }

  // 6. Asking after and pressing, the two kinds of question that aren't drawn at random

  // A course opens by asking after the invention that was marked, if there was one. Nobody starts
  // to ask after one at any other time.
  claim if is_served and (old self).next_asked_after() is some(thing) {
    @stage is :asking(question) and asks_after(question, thing, @story.lies, @hearsay)
  } else if @is_asking_after() {
    (old self).question_kept_by(move, @story) is not none and (old self).is_asking_after()
  }

  // Only a guest who has just heard your answer, and gained a doubt by it, presses you. Theirs is
  // one of the usual questions, so it counts toward the course's share. `answer` says who and when.
  claim if @event is :told(lie, some(presser)) and not identical(self, old self) {
    told == lie
      and old @stage is :asking(last)
      and last.listeners.has(presser)
      and (any topic: Topic { is_new_doubt(presser, topic, old @hearsay, @hearsay) })
      and @stage is :asking(question)
      and question.asker == presser
      and not question.detail.is_news()
  }

  // With `answer` any earlier, the search for these claims' proofs runs out before `confess`.
  match move {
    :confess(detail) => @confess(detail)
    :steer(detail) => @steer_to(detail)
    :carry_on => @carry_on()
    :answer(position) => @answer(position)
  }
}

spec fn Dinner.allows(self, move: Move) -> Bool {
  match move {
    :carry_on => @stage is :arriving | :clearing | :returning
    :answer(position) => 0 <= position < @answers().size
    :confess(detail) => @can_confess(detail)
    :steer(detail) => @can_steer_to(detail)
  }
}

spec fn Dinner.lie_told_by(self, move: Move) -> Lie? {
  if move is :answer(position) { @answers().get(position) } else { none }
}

spec fn Dinner.lie_confessed_by(self, move: Move) -> Lie? {
  if move is :confess(detail) and @can_confess(detail) { @story.lie_about(detail) } else { none }
}

spec fn Dinner.question_kept_by(self, move: Move, after: Story) -> Question? {
  :asking(question) = @stage else return none
  if move is :steer(detail) and @can_steer_to(detail) { return Question { ..question, detail } }
  if move == :confess(:noise) and @can_confess(:noise) { return none }
  if after.is_open(question.detail) { question } else { none }
}

spec fn Dinner.has_run_dry(self) -> Bool {
  every detail: Detail {
    every guest: Guest {
      not (@story.has_gap(detail)
        and has_answer(detail, @admitted)
        and @hearsay.has_heard_of(guest, detail.thing))
    }
  }
}

spec fn Dinner.could_learn(self, guest: Guest, lie: Lie, move: Move) -> Bool {
  match @stage {
    :asking(question) =>
      question.listeners.has(guest) and lie.detail == question.detail and @lie_told_by(move) == lie
    :clearing => move == :carry_on and @would_be_told(guest, lie)
    else => false
  }
}

spec fn Dinner.would_be_told(self, guest: Guest, lie: Lie) -> Bool {
  (first, second) = @course.gossips
  (guest == first and @hearsay.knows(second, lie))
    or (guest == second and @hearsay.knows(first, lie))
}
