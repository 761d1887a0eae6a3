// The page's state. Only the seed and the moves are kept, and the rest is worked out from them.
import ./rules/dinner { Dinner, Move }
import ./script/narration

var seed = 1
var moves: List<Move> = []

pub live now = replay(@seed, @moves)
pub live turn = @moves.size

pub live remarks: List<narration.Remark> = if @turn == 0 {
  []
} else {
  narration.remarks(replay(@seed, @moves[..@turn - 1]), @now)
}

fn replay(from_seed: Int, played: [Move]) -> Dinner {
  var replayed = Dinner(from_seed)
  for move in played { replayed.play(move) }
  replayed
}

// A move that changes nothing isn't recorded.
pub fn play(move: Move) {
  if replay(@seed, @moves + [move]) != @now { @moves.push(move) }
}
