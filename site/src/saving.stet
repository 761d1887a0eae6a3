// A dinner as it's saved. A seed and moves make the same dinner only by the same script and rules,
// so they're kept with a fingerprint of all that they led to.
import codec
import json { Json }
import sha256
import ./rules/dinner { Dinner, Move, Stage }
import ./rules/guests { Guest }
import ./rules/lies { Lie }
import ./script/narration { Remark }

pub data Record { seed: Int = 0, moves: List<Move> = [], fingerprint: Text = "" }
pub Record is Json

pub fn Record.new(seed: Int, moves: [Move]) -> Record {
  Record { seed, moves, fingerprint: history_of(seed, moves).fingerprint() }
}

// Whether this game replays the moves just as they were played.
pub fn Record.replays_truly(self) -> Bool { @moves.is_empty() or self == Record(@seed, @moves) }

data History { said: List<List<Remark>>, scenes: List<Scene> }
History is Json

// How things stood after a move. `known` has the labels of the lies that each guest knew.
data Scene { stage: Stage, offered: List<Lie>, known: List<List<Text>>, height: Int }
Scene is Json

fn history_of(seed: Int, moves: [Move]) -> History {
  var meal = Dinner(seed), scenes = List<Scene>()
  for move in moves {
    meal.play(move)
    known = Guest.all.map(guest => meal.hearsay.known_to(guest).map(lie => lie.label))
    scenes.push(Scene { stage: meal.stage, offered: meal.answers(), known, height: meal.height() })
  }

  History { said: narration.transcript(seed, moves), scenes }
}

fn History.fingerprint(self) -> Text { codec.hex(sha256.sha256(json.encode(self))) }
