import ./facts { Topic }
import ./player { after_answers, answer_all, go_on, random_turns }

type Style = careless | greedy | careful

// Plays a whole dinner. A careful player tells the tallest lie that clashes with the least.
fn play_through(seed: Int, style: Style) -> Dinner {
  var dinner = Dinner(seed), rng = random.new(seed)
  dinner.play(:carry_on)
  dinner.play(:answer(seed % 4))
  while dinner.stage is not :over(_) {
    answers = dinner.answers()
    safest = answers.min_by(
      lie => (dinner.story.lies.count(told => told.clashes(lie)), -Int(lie.feet))
    ) else {
      dinner.play(:carry_on)
      continue
    }

    dinner.play(:answer(match style {
      :careless => rng.below(answers.size)
      :greedy => answers.find_where(lie => lie.feet == answers.map(it => it.feet).max()) else 0
      :careful => answers.find(safest) else panic("it came from this list")
    }))
  }

  dinner
}

fn desserts_in_twenty(style: Style) -> Int {
  List.filled_by(20, seed => play_through(seed, style)).count(it => it.stage == :over(:dessert))
}

test "care usually reaches dessert, and luck or greed seldom does" {
  expect desserts_in_twenty(:careful) >= 17
  expect desserts_in_twenty(:careless) <= 5
  expect desserts_in_twenty(:greedy) <= 2
}

test "the whole table hears the excuse, and then asks about what it invented" (seed: u16) {
  dinner = after_answers(seed, [1])
  expect Guest.all.all(guest => dinner.hearsay.known_to(guest) == dinner.story.lies)
  expect dinner.question()?.detail.thing == :dog
  expect dinner.height() == 2
}

test "a question can't be skipped, or given an answer that isn't on offer" {
  var dinner = Dinner(1)
  dinner.play(:carry_on)
  before = copy dinner
  dinner.play(each(Move.carry_on, Move.answer(-1), Move.answer(4)))
  expect dinner == before
}

test "after the soup, Nan and Kit pool what they know, and the parents learn nothing" (seed: u16) {
  var dinner = Dinner(seed)
  dinner.play(:carry_on)
  while dinner.stage is :asking(_) { dinner.play(:answer(0)) }
  before = copy dinner.hearsay
  dinner.play(:carry_on)
  for lie in dinner.story.lies {
    is_pooled = before.knows(:nan, lie) or before.knows(:kit, lie)
    expect dinner.hearsay.knows(:nan, lie) == is_pooled
    expect dinner.hearsay.knows(:kit, lie) == is_pooled
  }

  expect dinner.hearsay.known_to(:margaret) == before.known_to(:margaret)
  expect dinner.hearsay.known_to(:gerald) == before.known_to(:gerald)
}

// Gives the modest answer to each question, and stops when this course's plates are cleared.
fn fib_through(edit dinner: Dinner, course: Course) {
  while (dinner.course, dinner.stage) != (course, :clearing) {
    if dinner.stage is :over(_) { panic("this dinner was meant to last") }
    dinner.play(if dinner.question() is none { :carry_on } else { :answer(0) })
  }
}

test "after every course, each of its gossips tells the other something new" {
  (course, first, second) = each(
    (Course.soup, Guest.nan, Guest.kit),
    (Course.fish, Guest.margaret, Guest.gerald),
    (Course.roast, Guest.gerald, Guest.kit),
    (Course.cheese, Guest.nan, Guest.margaret),
  )
  var dinner = Dinner(1)
  fib_through(edit dinner, course)
  before = copy dinner.hearsay
  dinner.play(:carry_on)
  for (teller, listener) in [(first, second), (second, first)] {
    news = before.known_to(teller).filter(lie => not before.knows(listener, lie))
    expect not news.is_empty()
    expect dinner.hearsay.known_to(listener) == before.known_to(listener) + news
  }
}

test "a confession makes nobody forget a lie that still stands, even a cracked one" {
  var dinner = after_answers(1, [1, 2, 2, 2])
  dinner.play(:confess(:dog_unseen))
  expect dinner.hearsay.known_to(:gerald).map(lie => lie.label)
    == ["It was my dog", "Little Keith", "The vet makes house calls"]
  expect dinner.hearsay.known_to(:nan).map(lie => lie.label) == ["It was my dog", "Little Keith"]
}

// The dog has been blamed, and has been given a vet.
fn with_a_vet(seed: Int) -> Dinner {
  var dinner = after_answers(seed, [1])
  dinner.play(:steer(:dog_vet))
  answer_all(edit dinner, [1])
  dinner
}

test "changing the subject keeps the audience, and works once in a course" (seed: u16) {
  var dinner = after_answers(seed, [1])
  asked = dinner.question() else panic("the dog has gaps")
  others = dinner.open_gaps().filter(gap => gap != asked.detail)
  for gap in [Detail.goose_name, :noise, asked.detail, others[0], others[1]] {
    dinner.play(:steer(gap))
  }

  expect dinner.question() == Question { ..asked, detail: others[0] }
}

test "a subject that the asker hasn't heard of passes to a guest who has, and teaches nobody" {
  var dinner = after_answers(3, [1, 1])
  before = copy dinner
  dinner.play(:steer(:vet_name))
  expect before.question()?.asker == :kit
  expect dinner.question()
    == Question { detail: :vet_name, asker: :nan, listeners: [:nan, :gerald, :kit] }
  expect dinner.hearsay == before.hearsay
  expect dinner.hearsay.known_to(:kit).map(lie => lie.label) == ["It was my dog"]
}

test "a listener takes a question over ahead of a guest who isn't listening" {
  var dinner = after_answers(21, [1, 2])
  expect dinner.question()?.asker == :kit
  expect Guest.all.filter(guest => dinner.hearsay.could_ask(guest, :vet_verdict)) == [:nan, :gerald]
  dinner.play(:steer(:vet_verdict))
  expect dinner.question()
    == Question { detail: :vet_verdict, asker: :gerald, listeners: [:gerald, :kit] }
}

test "of two guests who could take a question over, only the first starts listening" {
  var dinner = after_answers(5, [1, 2])
  expect dinner.question()?.listeners == [:margaret]
  expect Guest.all.filter(guest => dinner.hearsay.could_ask(guest, :cousin_absence)) == [:nan, :kit]
  dinner.play(:steer(:cousin_absence))
  expect dinner.question()
    == Question { detail: :cousin_absence, asker: :nan, listeners: [:nan, :margaret] }
}

test "an asker who has heard of the new subject keeps the question" {
  var dinner = after_answers(2, [4])
  dinner.play(:steer(:band_singer))
  expect dinner.question()
    == Question { detail: :band_singer, asker: :nan, listeners: [:nan, :margaret, :kit] }
}

test "a question passes on if you confess the only mention that its asker knew" {
  var dinner = after_answers(7, [4, 1, 2])
  expect dinner.question() == Question { detail: :cousin_job, asker: :kit, listeners: [:kit] }

  // The cousin still stands on "Bilge", which only Margaret knows.
  dinner.play(:confess(:band_singer))
  expect dinner.question()
    == Question { detail: :cousin_job, asker: :margaret, listeners: [:margaret, :kit] }
}

test "a question passes on if you confess the only detail that its asker knew" {
  var dinner = after_answers(1, [1; 7])
  expect dinner.question()
    == Question { detail: :vet_meeting, asker: :margaret, listeners: [:margaret] }

  // The vet's name was all that Margaret had heard of her.
  dinner.play(:confess(:vet_name))
  expect dinner.question()
    == Question { detail: :vet_meeting, asker: :nan, listeners: [:nan, :margaret] }
}

test "once the vet is confessed, nobody asks about her, and that lie can't be told again" (
  seed: u16,
) {
  var dinner = with_a_vet(seed)
  dinner.play(:confess(:dog_vet))
  expect dinner.question()?.detail.thing == :dog
  expect dinner.answers_to(:dog_vet).map(lie => Int(lie.feet)) == [3, 5]
}

test "a lie that only fell with a confessed one can be told again" {
  var dinner = with_a_vet(1)
  dinner.stage = :asking(Question { detail: :vet_name, asker: :kit, listeners: [:kit] })
  dinner.play(:answer(0))
  dinner.play(:confess(:dog_vet))
  expect dinner.event is :confessed(_, fallen) and fallen.map(lie => lie.label) == ["Dr. Spoon"]
  expect dinner.answers_to(:vet_name).map(lie => lie.label)
    == ["Dr. Spoon", "Dr. Gravy-Boat", "La Doctora"]
}

test "a plank can be confessed while the gossips are away, and once they're back" {
  var dinner = Dinner(1)
  fib_through(edit dinner, each(Course.soup, Course.fish, Course.roast, Course.cheese))
  if each(false, true) { dinner.play(:carry_on) }
  stage = copy dinner.stage
  dinner.play(:confess(:dog_name))
  expect dinner.event is :confessed(lie, _) and lie.label == "Biscuit"
  expect dinner.story.has_gap(:dog_name) and dinner.stage == stage
}

test "a second confession has to wait for the next course, unless it's the whole truth" {
  var dinner = with_a_vet(1)
  dinner.play(:confess(:dog_vet))
  dinner.play(:answer(0))
  latest = dinner.story.lies[1].detail
  expect not dinner.can_confess(latest) and dinner.can_confess(:noise)
  before = copy dinner
  dinner.play(:confess(latest))
  expect dinner == before

  while dinner.course == :soup {
    dinner.play(if dinner.question() is none { :carry_on } else { :answer(0) })
  }

  expect dinner.can_confess(latest) and not dinner.has_steered

  dinner.play(:confess(:noise))
  expect dinner.stage == :over(:came_clean) and dinner.story.lies == []
}

test "a gap whose answers have all been confessed isn't asked about again" {
  var dinner = with_a_vet(1)
  dinner.admitted = script.answers(:vet_name)
  expect dinner.open_gaps() == [:dog_name, :dog_unseen, :vet_meeting, :vet_verdict]
}

test "whatever is played, a question has an answer, and too many doubts end the meal" (
  seed: u16,
  picks: [u8; 40],
) {
  var dinner = with_a_vet(seed)
  for pick in picks {
    var moves: List<Move> = [:carry_on, :carry_on, :answer(0), :answer(1), :answer(2)]
    if dinner.open_gaps().last() is some(gap) { moves.push(:steer(gap)) }
    if dinner.story.lies.get(1 + Int(pick) / 64) is some(lie) { moves.push(:confess(lie.detail)) }
    dinner.play(moves[Int(pick) % moves.size])

    expect dinner.answers().is_empty() == (dinner.question() is none)
    is_doubted = Guest.all.any(guest => dinner.hearsay.doubts(guest).size >= 3)
    expect is_doubted == (dinner.stage is :over(:exposed(_)))
  }
}

test "a story with nothing left to ask about rides to dessert" {
  var dinner = with_a_vet(1)
  dinner.admitted = Detail.all.flat_map(detail => script.answers(detail))
  dinner.stage = :clearing
  for _ in 0..2 * Course.all.size { dinner.play(:carry_on) }
  expect dinner.stage == :over(:dessert) and dinner.height() == 3
}

test "the fish opens by asking after the vet, and then has its four usual questions" {
  var dinner = after_answers(1, [1, 1, 1, 1])
  expect dinner.next_asked_after() == :vet
  go_on(edit dinner)
  expect dinner.question()
    == Question { detail: :vet_news, asker: :gerald, listeners: [:nan, :gerald, :kit] }
  expect not Detail.all.any(detail => dinner.can_steer_to(detail))

  news = dinner.answers()[0]
  dinner.play(:answer(0))
  expect Guest.all.filter(guest => dinner.hearsay.knows(guest, news)) == [:nan, :gerald, :kit]
  expect dinner.question()
    == Question { detail: :vet_name, asker: :gerald, listeners: [:margaret, :gerald] }
  expect dinner.can_steer_to(:goose_name) and not dinner.can_steer_to(:goose_news)

  answer_all(edit dinner, [1, 1, 1])
  expect dinner.course == :fish and dinner.stage is :asking(_)
  answer_all(edit dinner, [1])
  expect dinner.stage == :clearing
}

test "if the vet falls as she's being asked after, nothing else is in that course" {
  var dinner = after_answers(1, [1, 1, 1, 1])
  go_on(edit dinner)
  dinner.play(:confess(:dog_vet))
  expect dinner.story.things() == [:dog, :goose]
  expect dinner.question()
    == Question { detail: :dog_vet, asker: :gerald, listeners: [:margaret, :gerald] }

  answer_all(edit dinner, [1, 1, 1, 1])
  expect dinner.stage == :clearing and not dinner.story.lies.any(lie => lie.detail.is_news())
}

test "asking after passes on, as any question does, if its asker's only mention is confessed" {
  var dinner = after_answers(4, [4, 2, 1, 2])
  go_on(edit dinner)
  asked = Question { detail: :cousin_news, asker: :gerald, listeners: [:nan, :gerald, :kit] }
  expect dinner.question() == asked
  dinner.play(:confess(:band_singer))
  expect dinner.question() == Question { ..asked, asker: :nan }
}

test "the ghost is asked after ahead of the medium, when their latest lie is about her" {
  var dinner = after_answers(1, [3, 1, 1, 1])
  expect dinner.story.lies.last()?.label == "A medium is asking"
  go_on(edit dinner)
  expect dinner.question()
    == Question { detail: :ghost_news, asker: :margaret, listeners: Guest.all }
}

test "nobody asks after anything once every invention has a standing answer" {
  var dinner = after_answers(1, [3, 1, 1, 1])
  dinner.play(:confess(:ghost_wish))
  answer_all(edit dinner, [1])
  dinner.stage = :clearing
  expect dinner.story.things() == [:ghost] and dinner.next_asked_after() is none
  go_on(edit dinner)
  expect dinner.course == :roast and dinner.question()?.detail == :ghost_wish
}

test "sending the ghost off closes her gaps and costs her feet, until it's confessed" {
  var dinner = after_answers(7, [3, 2, 1, 2])
  go_on(edit dinner)
  expect dinner.question() is some(asked) and (asked.detail, asked.asker) == (:ghost_news, :gerald)
  expect dinner.height() == 9 and dinner.cost_of_sending_off(:ghost) == 6

  before = copy dinner.story
  send_off = dinner.answers()[2]
  dinner.play(:answer(2))
  expect dinner.height() == 3 and dinner.story.lies == before.lies + [send_off]
  expect not dinner.story.lies.any(lie => dinner.hearsay.is_cracked(lie))
  expect dinner.story.things() == [:ghost, :goose, :vet]
  expect not dinner.open_gaps().has(:ghost_wish) and not dinner.can_steer_to(:ghost_wish)

  dinner.play(:steer(:goose_sitter))
  expect dinner.question()?.listeners == [:kit]
  dinner.play(:answer(1))
  expect doubted_topics(dinner) == [[], [], [], [:ghost]] and dinner.height() == 3
  expect cracked_labels(dinner) == ["Saw the light", "A ghost has it"]

  dinner.play(:confess(:ghost_news))
  expect doubted_topics(dinner) == [[], [], [], []] and cracked_labels(dinner) == []
  expect dinner.height() == 12 and dinner.open_gaps().has(:ghost_wish)
}

// For Nan, Margaret, Gerald and Kit.
fn doubted_topics(dinner: Dinner) -> List<List<Topic>> {
  Guest.all.map(guest => dinner.hearsay.doubts(guest).map(doubt => doubt.topic))
}

fn cracked_labels(dinner: Dinner) -> List<Text> {
  dinner.story.lies.filter(lie => dinner.hearsay.is_cracked(lie)).map(lie => lie.label)
}

test "a send-off and a later mention clash once they're gossiped, and an earlier one never does" {
  var dinner = after_answers(1, [1, 2, 1, 2])
  go_on(edit dinner)
  expect dinner.height() == 9 and dinner.question()?.detail == :cousin_news
  answer_all(edit dinner, [3])
  expect dinner.height() == 6 and not dinner.hearsay.knows_send_off(:margaret, :cousin)

  answer_all(edit dinner, [1, 1])
  expect dinner.question()
    == Question { detail: :vet_meeting, asker: :margaret, listeners: [:margaret] }
  answer_all(edit dinner, [1, 2])
  expect doubted_topics(dinner) == [[], [], [], []] and dinner.height() == 11

  dinner.play(:carry_on)
  expect doubted_topics(dinner) == [[], [:cousin], [:cousin], []] and dinner.height() == 11
  expect cracked_labels(dinner) == ["Twice removed", "Married my cousin"]

  dinner.play(:carry_on)
  expect dinner.question() is some(asked) and (asked.detail, asked.asker) == (:dog_news, :nan)
}

test "a doubt over an invention counts toward the three" {
  dinner = after_answers(1, [4, 1, 3, 2, 3, 2])
  expect dinner.stage == :over(:exposed(:gerald))
  expect doubted_topics(dinner)[2] == [:driving, :nights, :ghost]
}

test "once a send-off is confessed, the ghost is asked after again, with only news on offer" {
  var dinner = after_answers(7, [3, 2, 1, 2, 3])
  dinner.play(:confess(:ghost_news))
  answer_all(edit dinner, [1, 1, 1, 1])
  go_on(edit dinner)
  expect dinner.course == :roast
  expect dinner.question() is some(asked) and (asked.detail, asked.asker) == (:ghost_news, :nan)
  expect dinner.answers().map(lie => Int(lie.feet)) == [3, 5]
}

test "a send-off costs just what was foretold, and withdraws and cracks nothing" (seed: u16) {
  for dinner in random_turns(seed).map(turn => turn.before) {
    position = dinner.answers().find_where(lie => lie.is_send_off) else continue
    thing = dinner.question()?.detail.thing else panic("it's about an invention")
    var after = copy dinner
    after.play(:answer(position))
    expect after.height() == dinner.height() - dinner.cost_of_sending_off(thing)
    for lie in dinner.story.lies {
      expect after.story.lies.has(lie)
      expect after.hearsay.is_cracked(lie) == dinner.hearsay.is_cracked(lie)
    }
  }
}

fn presser(dinner: Dinner) -> Guest? {
  if dinner.event is :told(_, guest) { guest } else { none }
}

const why_unseen = Question { detail: :dog_unseen, asker: :gerald, listeners: [:gerald, :kit] }

test "Gerald presses you about the dog, which uses up the soup's last question" {
  var dinner = after_answers(1, [1, 2, 2])
  expect presser(dinner) == :gerald and dinner.question() == why_unseen
  answer_all(edit dinner, [1])
  expect (dinner.course, dinner.stage) == (:soup, :clearing)
}

test "Gerald's question stays, though a confession takes his doubt away" {
  var dinner = after_answers(1, [1, 2, 2])
  expect doubted_topics(dinner) == [[], [], [:home], []]
  dinner.play(:confess(:dog_name))
  expect doubted_topics(dinner) == [[], [], [], []] and dinner.question() == why_unseen
}

test "the subject can be changed while you're being pressed" {
  var dinner = after_answers(1, [1, 2, 2])
  dinner.play(:steer(:vet_name))
  expect dinner.question() == Question { ..why_unseen, detail: :vet_name }
}

test "Nan presses you over your news, and the fish still has just four usual questions" {
  var dinner = after_answers(1, [1, 1, 1, 2, 1])
  expect presser(dinner) == :nan
  expect dinner.question()
    == Question { detail: :rash_name, asker: :nan, listeners: [:nan, :gerald, :kit] }

  answer_all(edit dinner, [1])
  expect dinner.question()
    == Question { detail: :rash_spread, asker: :gerald, listeners: [:gerald] }
  answer_all(edit dinner, [1, 1])
  expect dinner.stage is :asking(_)
  answer_all(edit dinner, [1])
  expect (dinner.course, dinner.stage) == (:fish, :clearing)
}

test "the question is about the first of the two lies' inventions that has a gap" {
  (seed, numbers, detail, asker) = each(
    (1, [1, 1, 1, 1, 1, 2], Detail.vet_meeting, Guest.gerald),
    (6, [4, 2, 1, 1, 1, 3], Detail.goose_name, Guest.margaret),
  )
  dinner = after_answers(seed, numbers)
  expect presser(dinner) == asker
  expect dinner.question() == Question { detail, asker, listeners: [:margaret, :gerald] }
}

test "of two accusers, the first to speak presses you" {
  dinner = after_answers(6, [2, 2, 1, 2, 2])
  expect presser(dinner) == :margaret
  expect dinner.question()
    == Question { detail: :condition_cause, asker: :margaret, listeners: Guest.all }
}

test "nobody presses if the two lies lead to no gap" {
  dinner = after_answers(1, [3, 3, 1, 1, 2])
  expect presser(dinner) is none and doubted_topics(dinner)[0].size == 1
  expect dinner.question()
    == Question { detail: :medium_name, asker: :kit, listeners: [:margaret, :kit] }
}

test "nobody presses after a course's last answer, or over gossip" {
  var dinner = after_answers(1, [1, 2, 3, 3])
  expect presser(dinner) is none and dinner.stage == :clearing
  [[], [], [], [topic]] = doubted_topics(dinner) else panic("only Kit has a doubt")
  go_on(edit dinner)
  expect doubted_topics(dinner) == [[topic], [], [], [topic]]
  expect dinner.question() is some(asked) and (asked.detail, asked.asker) == (:cousin_news, :gerald)
}

test "a gap whose answers have all been confessed is passed over by a guest who presses" {
  var dinner = after_answers(1, [1, 2])
  dinner.admitted = script.answers(:dog_unseen) + script.answers(:cousin_name)
  answer_all(edit dinner, [2])
  expect dinner.question() == Question { ..why_unseen, detail: :cousin_job }
}

test "unless you're pressed, the question after an answer is drawn, whoever asked the last" (
  seed: u16,
) {
  for turn in random_turns(seed) {
    (some(last), some(_)) = (turn.before.question(), turn.after.question()) else continue
    if turn.move is not :answer(_) or presser(turn.after) is not none { continue }
    var drawn = copy turn.after
    drawn.ask_next(if last.detail.is_news() { :margaret } else { last.asker })
    expect turn.after == drawn
  }
}
