// Plays dinners for the tests, by the rules alone. helpers.tests does the same on the page.
import random
import ./courses { Course }
import ./dinner { Dinner, Move }
import ./facts { Topic }
import ./guests { Guest }
import ./things { Detail }

// The dinner that has this seed, just after these answers. They're numbered from 1, as on the keys.
pub fn after_answers(seed: Int, numbers: [Int]) -> Dinner {
  var dinner = Dinner(seed)
  answer_all(edit dinner, numbers)
  dinner
}

// Gives the answers that have these numbers, and carries on through any pause that comes first.
pub fn answer_all(edit dinner: Dinner, numbers: [Int]) {
  for number in numbers {
    go_on(edit dinner)
    dinner.play(:answer(number - 1))
  }
}

// Carries on until there's a question to answer, or dinner is over.
pub fn go_on(edit dinner: Dinner) {
  while dinner.stage is :arriving | :clearing | :returning { dinner.play(:carry_on) }
}

// Gives the modest answer to each question, and stops when this course's plates are cleared.
pub fn fib_through(edit dinner: Dinner, course: Course) {
  while (dinner.course, dinner.stage) != (course, :clearing) {
    if dinner.stage is :over(_) { panic("this dinner was meant to last") }
    dinner.play(if dinner.question() is none { :carry_on } else { :answer(0) })
  }
}

// A move that did something. `moves` has all such moves so far, as a save would.
pub data Turn { before: Dinner, move: Move, after: Dinner, moves: List<Move> }

// The dinner that `random_moves` plays, a turn at a time.
pub fn random_turns(seed: Int) -> List<Turn> {
  var dinner = Dinner(seed), moves = List<Move>(), turns = List<Turn>()
  for move in random_moves(seed) {
    before = copy dinner
    dinner.play(move)
    if dinner == before { continue }
    moves.push(move)
    turns.push(Turn { before, move, after: dinner, moves })
  }

  turns
}

// The moves of one whole dinner. Any kind of move is tried at any stage, so many are refused. Most
// answers are careful ones, or few dinners would reach the cheese.
pub fn random_moves(seed: Int) -> List<Move> {
  var meal = Dinner(seed), rng = random.new(seed), moves = List<Move>()
  while meal.stage is not :over(_) {
    told = meal.story.lies
    gaps = meal.story.gaps()
    anything = Detail.all[rng.below(Detail.all.size)]
    move: Move = match rng.below(20) {
      0 => :confess(anything)
      1 => :steer(anything)
      2..=3 if told.size > 1 => :confess(told[rng.between(1, told.size - 1)].detail)
      4..=5 if gaps.size > 0 => :steer(gaps[rng.below(gaps.size)])
      6..=9 => :answer(rng.between(-1, 4))
      10..=14 if told.size > 0 => :answer(safest_answer(meal))
      else => :carry_on
    }

    meal.play(move)
    moves.push(move)
  }

  moves
}

fn safest_answer(meal: Dinner) -> Int {
  clashes = meal.answers().map(lie => meal.story.lies.count(told => told.facts_clash(lie)))
  clashes.find_where(count => count == clashes.min()) else 0
}

// What Nan, Margaret, Gerald and Kit each doubt you over.
pub fn doubted_topics(dinner: Dinner) -> List<List<Topic>> {
  Guest.all.map(guest => dinner.hearsay.doubts(guest).map(doubt => doubt.topic))
}

pub fn presser(dinner: Dinner) -> Guest? {
  if dinner.event is :told(_, guest) { guest } else { none }
}
