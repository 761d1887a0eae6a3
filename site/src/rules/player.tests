// A scripted player, for the tests that need many different dinners.
import random
import ./dinner { Dinner, Move }
import ./things { Detail }

// The moves of one whole dinner. Any kind of move is tried at any stage, so many are refused. Most
// answers are careful ones, or few dinners would reach the cheese.
pub fn random_moves(seed: Int) -> List<Move> {
  var meal = Dinner(seed), rng = random.new(seed), moves = List<Move>()
  while meal.stage is not :over(_) {
    told = meal.story.lies
    gaps = meal.story.gaps()
    anything = Detail.all[rng.below(Detail.all.size)]
    move: Move = match rng.below(20) {
      0 => :confess(anything)
      1 => :steer(anything)
      2..=3 if told.size > 1 => :confess(told[rng.between(1, told.size - 1)].detail)
      4..=5 if gaps.size > 0 => :steer(gaps[rng.below(gaps.size)])
      6..=9 => :answer(rng.between(-1, 4))
      10..=14 if told.size > 0 => :answer(safest_answer(meal))
      else => :carry_on
    }

    meal.play(move)
    moves.push(move)
  }

  moves
}

fn safest_answer(meal: Dinner) -> Int {
  clashes = meal.answers().map(lie => meal.story.lies.count(told => told.clashes(lie)))
  clashes.find_where(count => count == clashes.min()) else 0
}
