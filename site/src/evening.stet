// The page's state. It's all worked out from the seed and the moves that are saved.
import storage
import ./preferences
import ./rules/dinner { Dinner, Move }
import ./saving { Record }
import ./script/narration
import ./sound { Sound }

const seeds = 1_000_000_000

live saved = storage.slot("dinner", Record {})

// A dinner that another version of the game saved is ignored, and is replaced as you sit down.
pub live was_dropped = @saved.is_unreadable or not @saved.value.replays_truly()
live record = if @was_dropped { Record {} } else { @saved.value }
live best = storage.slot("tallest", 0)

pub live tallest = @best.value
pub live turn = @record.moves.size
pub live now = replay(@record.seed, @record.moves)
pub live before = replay(@record.seed, @record.moves[..max(@turn - 1, 0)])

pub live transcript = narration.transcript(@record.seed, @record.moves)

fn replay(seed: Int, moves: [Move]) -> Dinner {
  var replayed = Dinner(seed)
  for move in moves { replayed.play(move) }
  replayed
}

// Each dinner draws its seed as you sit down. A move that changes nothing isn't recorded.
pub fn play(move: Move) {
  moves = @record.moves + [move]
  if replay(@record.seed, moves) == @now { return }
  seed = if @now.stage == :arriving { Random.below(seeds) } else { @record.seed }
  @saved.set(Record(seed, moves))
  if @now.stage == :over(:dessert) and @now.height() > @tallest { @best.set(@now.height()) }
  if preferences.wants_sound and sound_of(@now) is some(effect) { sound.play(effect) }
}

fn sound_of(meal: Dinner) -> Sound? {
  match meal.event {
    :served if meal.story.lies.is_empty() => :chair
    :told(lie, _) => if meal.hearsay.is_cracked(lie) { :creak } else { :knock }
    :confessed(_, _) => :tumble
    else => none
  }
}

expect sound_of(replay(1, [:carry_on])) == :chair
expect sound_of(replay(1, [:carry_on, :answer(0), :answer(1)])) == :knock
expect sound_of(replay(1, [:carry_on, :answer(0), :answer(1), :answer(1)])) == :creak

pub fn start_over() { @saved.set(Record {}) }
