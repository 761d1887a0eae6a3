// A slow, plain dinner, written from README.md, which the real one has to agree with after each
// move. It shares only the script with the real one, and takes each random question from it.
import ../script/script
import ./dinner { Dinner, Event, Move, Stage }
import ./facts { Fact }
import ./guests { Guest }
import ./hearsay { Source }
import ./lies { Lie }
import ./player { random_moves }
import ./questions { Question }
import ./things { Detail, Thing }

const seats: List<Guest> = [:nan, :margaret, :gerald, :kit]
const question_counts = [4, 4, 4, 3]

const gossips: List<(Guest, Guest)> = [
  (:nan, :kit), (:margaret, :gerald), (:gerald, :kit), (:nan, :margaret),
]

const opposites: List<(Fact, Fact)> = [
  (:houseboat, :ninth_floor),
  (:rich, :broke),
  (:only_child, :sisters),
  (:peru, :leeds),
  (:hearse, :no_driving),
  (:early_bed, :sleepless),
]

data Note { guest: Guest, lie: Lie, source: Source }

data Model {
  stage: Stage = :arriving,
  event: Event = :served,
  course: Int = 0,
  answered: Int = 0,
  may_confess: Bool = true,
  may_steer: Bool = true,
  // These stay in the order that they were told.
  standing: List<Lie> = [],
  barred: List<Lie> = [],
  notes: List<Note> = [],
  // These two only show what the dinners have reached.
  presses: Int = 0,
  dropped_accusations: Int = 0,
}

fn Model.known_to(self, guest: Guest) -> List<Lie> {
  @notes.filter(note => note.guest == guest).map(note => note.lie)
}

fn Model.doubts(self, guest: Guest) -> List<(Fact, Fact)> {
  facts = @known_to(guest).flat_map(lie => lie.facts)
  opposites.filter(((one, other)) => facts.has(one) and facts.has(other))
}

// Each send-off that the guest knows, with each later mention of its thing that they know.
fn Model.revivals(self, guest: Guest) -> List<(Lie, Lie)> {
  known = @known_to(guest)
  var pairs = List<(Lie, Lie)>()
  for at, send_off in @standing {
    if not (send_off.is_send_off and known.has(send_off)) { continue }
    for later in @standing[at + 1..] {
      if later.mentions == send_off.detail.thing and known.has(later) {
        pairs.push((send_off, later))
      }
    }
  }

  pairs
}

fn Model.doubted_things(self, guest: Guest) -> Set<Thing> {
  Set.of(@revivals(guest).filter_map(((_, later)) => later.mentions))
}

fn Model.doubt_count(self, guest: Guest) -> Int {
  @doubts(guest).size + @doubted_things(guest).size
}

fn Model.is_cracked(self, lie: Lie) -> Bool {
  @notes.any(
    note => note.lie == lie
      and (@doubts(note.guest).any(((one, other)) => lie.facts.has(one) or lie.facts.has(other))
        or @revivals(note.guest).any(((send_off, later)) => lie == send_off or lie == later))
  )
}

fn Model.is_gone(self, thing: Thing?) -> Bool {
  @standing.any(lie => lie.is_send_off and lie.detail.thing == thing)
}

fn Model.height(self) -> Int {
  @standing
    .filter(lie => not (@is_cracked(lie) or @is_gone(lie.detail.thing) or @is_gone(lie.mentions)))
    .sum(lie => Int(lie.feet))
}

fn Model.answers_to(self, detail: Detail) -> List<Lie> {
  script.answers(detail).filter(lie => not @barred.has(lie))
}

fn Model.is_open_gap(self, detail: Detail) -> Bool { not is_news(detail) and @can_be_asked(detail) }

fn is_news(detail: Detail) -> Bool { detail.name.ends_with("_news") }

fn Model.can_be_asked(self, detail: Detail) -> Bool {
  rests_on(detail, @standing)
    and not @is_gone(detail.thing)
    and @standing.all(lie => lie.detail != detail)
    and @answers_to(detail).size > 0
}

// The news that could be asked for, from the most neglected invention's to the least's.
fn Model.overdue_news(self) -> List<Detail> {
  var things = List<Thing?>()
  for lie in @standing {
    things.retain(thing => thing != lie.detail.thing and thing != lie.mentions)
    things.extend([lie.detail.thing, lie.mentions])
  }

  things.flat_map(
    thing => Detail.all.filter(it => it.thing == thing and is_news(it) and @can_be_asked(it))
  )
}

fn Model.marked(self) -> Thing? {
  if @course == 3 or @stage is :over(_) { return none }
  @overdue_news().first_where(news => not (@stage is :asking(open) and open.detail == news))?.thing
}

fn rests_on(detail: Detail, told: [Lie]) -> Bool {
  detail == :noise or told.any(lie => lie.mentions == detail.thing)
}

// `next` is the question that the real dinner has open after this move.
fn Model.play(edit self, move: Move, next: Question?) {
  match (copy @stage, move) {
    (:over(_), _) => return
    (:arriving, :carry_on) => @ask(next)
    (:asking(question), :answer(position)) => @answer(question, position, next)
    (:asking(question), :steer(detail)) => @steer(question, detail)
    (:clearing, :carry_on) => @gossip()
    (:returning, :carry_on) => @serve(next)
    (_, :confess(detail)) => @confess(detail, next)
    else => return
  }

  if @exposer() is some(guest) { @stage = :over(:exposed(guest)) }
}

fn Model.exposer(self) -> Guest? { Guest.all.first_where(guest => @doubt_count(guest) >= 3) }

fn Model.ask(edit self, next: Question?) {
  if next is some(question) {
    expect @is_open_gap(question.detail)
    @stage = :asking(question)
  } else {
    expect Detail.all.filter(detail => @is_open_gap(detail)) == []
    @stage = :clearing
  }
}

fn Model.answer(edit self, question: Question, position: Int, next: Question?) {
  lie = @answers_to(question.detail).get(position) else return
  accusation = @first_accusation(lie, question.listeners)
  @standing.push(lie)
  for guest in question.listeners { @notes.push(Note { guest, lie, source: :heard }) }
  @event = :told(lie, none)
  if not is_news(question.detail) { @answered += 1 }
  @stage = :clearing
  if @answered == question_counts[@course] or @exposer() is not none { return }
  if accusation is some((asker, earlier)) and @follow_up(earlier, lie) is some(detail) {
    @stage = :asking(Question { detail, asker, listeners: question.listeners })
    @event = :told(lie, asker)
    @presses += 1
  } else {
    @ask(next)
    if accusation is not none { @dropped_accusations += 1 }
  }
}

// Who would speak up first if these guests heard this answer, and the earlier lie that they'd
// quote.
fn Model.first_accusation(self, answer: Lie, listeners: [Guest]) -> (Guest, Lie)? {
  listening = seats.filter(guest => listeners.has(guest))
  for (one, other) in opposites {
    if not answer.facts.has(one) and not answer.facts.has(other) { continue }
    denied = if answer.facts.has(one) { other } else { one }
    for guest in listening.filter(it => not @doubts(it).has((one, other))) {
      if @known_to(guest).first_where(lie => lie.facts.has(denied)) is some(earlier) {
        return (guest, earlier)
      }
    }
  }

  mentioned = try answer.mentions
  send_off = try @standing.first_where(lie => lie.is_send_off and lie.detail.thing == mentioned)
  accuser = try listening.first_where(
    guest => @known_to(guest).has(send_off) and not @doubted_things(guest).has(mentioned)
  )
  (accuser, send_off)
}

fn Model.follow_up(self, earlier: Lie, answer: Lie) -> Detail? {
  leads: List<Thing?> = [
    earlier.detail.thing,
    earlier.mentions,
    answer.detail.thing,
    answer.mentions,
  ]
  leads.flat_map(thing => Detail.all.filter(it => it.thing == thing and @is_open_gap(it))).first()
}

fn Model.steer(edit self, question: Question, detail: Detail) {
  if is_news(question.detail) { return }
  if not @may_steer or detail == question.detail or not @is_open_gap(detail) { return }
  @keep_asking(Question { ..question, detail })
  @event = :steered
  @may_steer = false
}

fn Model.has_heard_of(self, guest: Guest, subject: Thing?) -> Bool {
  @known_to(guest).any(lie => lie.mentions == subject or lie.detail.thing == subject)
}

fn Model.keep_asking(edit self, question: Question) {
  in_line = [question.asker] + seats.filter(guest => question.listeners.has(guest)) + seats
  asker = in_line.first_where(guest => @has_heard_of(guest, question.detail.thing))
    else panic("somebody heard the lie that left this gap")
  listeners = seats.filter(guest => (question.listeners + [asker]).has(guest))
  @stage = :asking(Question { detail: question.detail, asker, listeners })
}

fn Model.gossip(edit self) {
  (one, other) = gossips[@course]
  from_one = @known_to(one).filter(lie => not @known_to(other).has(lie))
  from_other = @known_to(other).filter(lie => not @known_to(one).has(lie))
  for lie in from_one {
    @notes.push(Note { guest: other, lie, source: :told_by(one) })
  }

  for lie in from_other {
    @notes.push(Note { guest: one, lie, source: :told_by(other) })
  }

  @event = :compared(from_one, from_other)
  @stage = :returning
}

fn Model.serve(edit self, next: Question?) {
  @event = :served
  if @course == 3 {
    @stage = :over(:dessert)
    return
  }

  @course += 1
  @answered = 0
  @may_confess = true
  @may_steer = true
  detail = @overdue_news().first() else {
    @ask(next)
    return
  }

  listeners = seats.filter(guest => @has_heard_of(guest, detail.thing))
  asker = listeners.sorted_by(guest => @known_to(guest).size)[0]
  @stage = :asking(Question { detail, asker, listeners })
}

fn Model.confess(edit self, detail: Detail, next: Question?) {
  confessed = @standing.first_where(lie => lie.detail == detail) else return
  if not @may_confess and detail != :noise { return }

  var kept = List<Lie>()
  others = @standing.filter(lie => lie != confessed)
  for _ in others { kept = others.filter(lie => rests_on(lie.detail, kept)) }

  @event = :confessed(confessed, by_label(others.filter(lie => not kept.has(lie))))
  @barred.push(confessed)
  @notes.retain(note => kept.has(note.lie))
  @standing = kept
  @may_confess = false
  if detail == :noise {
    @stage = :over(:came_clean)
  } else if copy @stage is :asking(question) {
    if @can_be_asked(question.detail) { @keep_asking(question) } else { @ask(next) }
  }
}

fn by_label(told: [Lie]) -> List<Lie> { told.sorted_by(lie => lie.label[..]) }

fn expect_agreement(meal: Dinner, model: Model) {
  expect meal.stage == model.stage and Int(meal.course) == model.course
  expect by_label(meal.story.lies) == by_label(model.standing)
  expect meal.height() == model.height()
  expect Set.of(meal.open_gaps()) == Set.of(Detail.all.filter(detail => model.is_open_gap(detail)))
  expect meal.next_asked_after() == model.marked()
  if model.stage is :asking(question) { expect meal.answers() == model.answers_to(question.detail) }
  expect model.event == match meal.event {
    :confessed(lie, fallen) => Event.confessed(lie, by_label(fallen))
    else => meal.event
  }

  for note in model.notes {
    expect meal.hearsay.source(note.guest, note.lie) == note.source
  }

  for guest in Guest.all {
    expect meal.hearsay.known_to(guest) == model.known_to(guest)
    doubts = meal.hearsay.doubts(guest)
    expect doubts.size == model.doubt_count(guest)
    expect Set.of(doubts.filter_map(doubt => doubt.topic.thing)) == model.doubted_things(guest)
  }

  for lie in model.standing { expect meal.hearsay.is_cracked(lie) == model.is_cracked(lie) }
}

fn play_both(seed: Int) -> Model {
  var meal = Dinner(seed), model = Model {}
  for move in random_moves(seed) + [:carry_on, :answer(0), :confess(:noise)] {
    meal.play(move)
    model.play(move, meal.question())
    expect_agreement(meal, model)
  }

  model
}

test "a hundred and twenty dinners agree with the model, and reach every kind of ending and clash" {
  models = List.filled_by(120, seed => play_both(seed))
  expect models.count(model => Guest.all.any(guest => model.revivals(guest).size > 0)) >= 10
  expect models.count(model => model.presses > 0) >= 10
  expect models.count(model => model.dropped_accusations > 0) >= 5

  endings = models.map(model => model.stage)
  expect endings.count(stage => stage == :over(:dessert)) >= 10
  expect endings.count(stage => stage is :over(:exposed(_))) >= 10
  expect endings.has(:over(:came_clean))
}

test "a dinner with any seed agrees with the model" (seed: Int) {
  expect play_both(seed).stage is :over(_)
}
