// One dinner, from sitting down to dessert. The seed and the moves decide all that happens.
// This file has its state, what always holds of that, and what can be asked of it.
import json { Json }
import random
import ../script/script
import ./accusations { is_new_doubt }
import ./courses { Course }
import ./facts { Topic }
import ./guests { Guest }
import ./hearsay { Hearsay }
import ./lies { Lie }
import ./neglect { asks_after, is_more_neglected }
import ./pressing
import ./questions { Question }
import ./story { Story, is_supported }
import ./things { Detail, Thing }

part play, moves

// A guest who doubts this many topics at once stops the meal.
pub const doubt_limit = 3

pub type Ending = dessert | exposed(Guest) | came_clean
pub Ending is Json

pub type Stage = arriving | asking(Question) | clearing | returning | over(Ending)
pub Stage is Json

// An answer is given by its position among those on offer.
pub type Move = carry_on | answer(Int) | confess(Detail) | steer(Detail)
pub Move is Json

// What the latest move did.
pub type Event =
  | served
  | told(lie: Lie, presser: Guest?)
  | compared(first_told: List<Lie>, second_told: List<Lie>)
  | confessed(lie: Lie, fallen: List<Lie>)
  | steered

pub type Dinner {
  seed: Int,
  pub readonly story: Story = Story(),
  pub readonly hearsay: Hearsay = Hearsay(),
  pub readonly stage: Stage = :arriving,
  pub readonly event: Event = :served,
  pub readonly course: Course = :soup,
  // This counts the course's usual questions, and not the one that asks after an invention.
  pub readonly answered: u8 = 0,
  // You may confess once in each course, and change the subject once.
  pub readonly has_confessed: Bool = false,
  pub readonly has_steered: Bool = false,
  // A lie that you've owned up to can't be told again.
  admitted: List<Lie> = [],
}
  // Whatever is being asked about is a real gap in the story, or news that hasn't been given.
  claim if @stage is :asking(question) { @story.is_open(question.detail) }
  // Nobody asks about a thing while its send-off stands.
  claim if @stage is :asking(question) and question.detail.thing is some(thing) {
    every lie in @story.lies { not (lie.is_send_off and lie.detail.thing == thing) }
  }
  // An invention is asked after only at the start of a course, and never over the soup.
  claim if @is_asking_after() { @course != :soup and @answered == 0 }
  // There's always an answer to give, and whoever asked will hear it.
  claim if @stage is :asking(question) {
    has_answer(question.detail, @admitted) and question.listeners.has(question.asker)
  }
  // Whoever is asking a follow-up has heard of its subject.
  claim if @stage is :asking(question) and question.detail != :noise {
    @hearsay.has_heard_of(question.asker, question.detail.thing)
  }
  // No course runs past its number of questions.
  claim if @stage is :arriving | :asking(_) { @answered < @course.questions }
  // Nothing is said before you sit down.
  claim if @stage == :arriving { @story.lies == [] and @admitted == [] and @event == :served }
  // All that a guest can hold against you is a lie that's still standing.
  claim every guest: Guest {
    every lie: Lie {
      if @hearsay.knows(guest, lie) { @story.lies.has(lie) }
    }
  }
  // Somebody knows each standing lie, so every gap has a guest who could ask about it.
  claim every lie in @story.lies {
    any guest: Guest { @hearsay.knows(guest, lie) }
  }
  // A confessed lie never stands again.
  claim every lie in @admitted { not @story.lies.has(lie) }
  // You're found out as soon as one guest knows of clashes on three topics, and not before.
  claim if @stage is :over(:exposed(accuser)) {
    @hearsay.clash_count(accuser) >= 3
  } else {
    every guest: Guest { @hearsay.clash_count(guest) < 3 }
  }

spec fn has_answer(detail: Detail, admitted: [Lie]) -> Bool {
  any lie in script.answers(detail) { not admitted.has(lie) }
}

// A gap is there because a standing lie mentions its subject, and somebody heard that lie.
proof fn someone_has_heard_of(detail: Detail, told: Story, known: Hearsay) {
  require told.is_open(detail) and detail != :noise
  require every lie in told.lies {
    any guest: Guest { known.knows(guest, lie) }
  }

  claim any guest: Guest { known.has_heard_of(guest, detail.thing) }
}

pub fn Dinner.new(seed: Int) -> Dinner { Dinner { seed } }

pub fn Dinner.question(self) -> Question? {
  if @stage is :asking(question) { question } else { none }
}

pub fn Dinner.is_asking_after(self) -> Bool {
  @stage is :asking(question) and question.detail.is_news()
}

// The invention that the next course would open by asking after, as things stand.
pub fn Dinner.next_asked_after(self) -> Thing? {
  claim if result is some(chosen) {
    @is_due(chosen)
      and (every other: Thing {
        not (@is_due(other) and is_more_neglected(other, chosen, @story.lies, @hearsay))
      })
  } else {
    every thing: Thing { not @is_due(thing) }
  }

  neglect.most_neglected(Thing.all.filter(thing => @could_ask_after(thing)), @story.lies, @hearsay)
}

fn Dinner.could_ask_after(self, thing: Thing) -> Bool {
  claim result == @is_due(thing)

  if @course == :cheese or @stage is :over(_) { return false }
  news = thing.news
  @story.is_open(news) and @question()?.detail != news and not @answers_to(news).is_empty()
}

// One that's being asked after now will have its answer by the next course, or will have fallen.
spec fn Dinner.is_due(self, thing: Thing) -> Bool {
  @course != :cheese
    and @stage is not :over(_)
    and (any lie in @story.lies { lie.mentions == thing })
    and (every lie in @story.lies { lie.detail != thing.news and not lie.sends_off(thing) })
    and has_answer(thing.news, @admitted)
    and not (@stage is :asking(question) and question.detail == thing.news)
}

pub fn Dinner.answers(self) -> List<Lie> {
  claim if @stage is :asking(question) {
    result == @answers_to(question.detail)
  } else {
    result == []
  }

  :asking(question) = @stage else return []
  @answers_to(question.detail)
}

fn Dinner.answers_to(self, detail: Detail) -> List<Lie> {
  claim every lie in result { lie.detail == detail and not @admitted.has(lie) }

  // The script's answers are all on offer, apart from those that have been confessed.
  claim every lie: Lie {
    result.has(lie) == (script.answers(detail).has(lie) and not @admitted.has(lie))
  }

  claim result.is_empty() != has_answer(detail, @admitted)

  script.answers(detail).filter(lie => not @admitted.has(lie))
}

// The gaps that can be asked about, from the oldest invention's to the newest's.
pub fn Dinner.open_gaps(self) -> List<Detail> {
  claim every detail: Detail {
    result.has(detail) == (@story.has_gap(detail) and has_answer(detail, @admitted))
  }

  gaps = @story.gaps().filter(gap => not @answers_to(gap).is_empty())
  gaps.sorted_by(gap => @story.lies.find_where(lie => lie.mentions == gap.thing) else 0)
}

// The score. A lie adds nothing to it if it's cracked, or is about or mentions a thing that's gone.
pub fn Dinner.height(self) -> Int {
  claim result == @story.lies.sum(lie => if @hearsay.is_cracked(lie) or @story.is_worthless(lie) {
    0
  } else {
    Int(lie.feet)
  })

  @story.lies.filter(lie => @scores(lie)).sum(lie => Int(lie.feet))
}

fn Dinner.scores(self, lie: Lie) -> Bool {
  not @hearsay.is_cracked(lie) and not @story.is_worthless(lie)
}

// The feet that the score would lose.
pub fn Dinner.cost_of_sending_off(self, thing: Thing) -> Int {
  @story.lies.filter(lie => lie.involves(thing) and @scores(lie)).sum(lie => Int(lie.feet))
}

// The excuse itself can be confessed at any time, since that ends the dinner.
pub fn Dinner.can_confess(self, detail: Detail) -> Bool {
  // A standing lie is refused only once dinner is over, or this course's confession is spent.
  claim result == match @stage {
    :over(_) => false
    else =>
      (any lie in @story.lies { lie.detail == detail }) and (detail == :noise or not @has_confessed)
  }

  is_standing = @story.lie_about(detail) is not none
  is_standing and @stage is not :over(_) and (detail == :noise or not @has_confessed)
}

pub fn Dinner.can_steer_to(self, detail: Detail) -> Bool {
  claim result
    == (@stage is :asking(question)
      and detail != question.detail
      and not question.detail.is_news()
      and not detail.is_news()
      and not @has_steered
      and @story.has_gap(detail)
      and has_answer(detail, @admitted))

  :asking(question) = @stage else return false
  if question.detail.is_news() { return false }
  not @has_steered and detail != question.detail and @open_gaps().has(detail)
}

// The question that would be open if you changed the subject to this, or none if you can't.
pub fn Dinner.question_if_steered_to(self, detail: Detail) -> Question? {
  claim (result is not none) == @can_steer_to(detail)

  if not @can_steer_to(detail) { return none }
  question = try @question()

  // No change of subject has to be refused for want of an asker.
  proof someone_has_heard_of(detail, @story, @hearsay)
  questions.hand_over(Question { ..question, detail }, @hearsay)
}
