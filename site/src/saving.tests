import ./rules/facts { Fact }
import ./rules/player { random_moves }
import ./rules/questions { Question }
import ./script/script

test "any dinner replays truly once it's been saved and read back" (seed: u16, length: u8) {
  moves = random_moves(seed)
  kept = json.encode(Record(seed, moves[..Int(length) % (moves.size + 1)]))
  expect json.decode<Record>(kept).replays_truly()
}

type Edit = order | facts | mention | feet | words | asker | listeners | gossip

// The scene as it would be after this edit to the game.
fn edited(take scene: Scene, question: Question, change: Edit) -> Scene {
  stranger: Guest = if question.asker == :kit { :nan } else { :kit }
  edit lie = scene.offered[0]
  match change {
    :order => scene.offered.reverse()
    :facts => lie.facts = Fact.all.filter(fact => not lie.facts.has(fact))
    :mention => lie.mentions = if lie.mentions is none { :goose } else { none }
    :feet => lie.feet += 1
    :words => lie.words.add(" Honestly.")
    :asker => scene.stage = :asking(Question { ..question, asker: stranger })
    :listeners => {
      listeners = Guest.all.filter(guest => question.listeners.has(guest) != (guest == stranger))
      scene.stage = :asking(Question { ..question, listeners })
    }
    :gossip => scene.known[Int(stranger)].push("Biscuit")
  }

  scene
}

test "an edit to any question of a dinner, or to its answers, changes the fingerprint" (
  seed: u16,
  change: Edit,
) {
  played = history_of(seed, random_moves(seed))
  fingerprint = played.fingerprint()
  for at, scene in played.scenes {
    :asking(question) = scene.stage else continue
    var replayed = copy played
    replayed.scenes[at] = edited(scene, question, change)

    // One answer has only the one order.
    expect (replayed.fingerprint() == fingerprint) == (change == :order and scene.offered.size == 1)
  }
}

test "the history has each question, each lie on offer in full, and who knew what" {
  played = history_of(1, [:carry_on, :answer(0), :answer(1)])
  expect played.scenes.last() == Scene {
    stage: :asking(Question { detail: :dog_vet, asker: :gerald, listeners: [:gerald, :kit] }),
    offered: script.answers(:dog_vet),
    known: [
      ["It was my dog", "Little Keith"],
      ["It was my dog"],
      ["It was my dog", "Little Keith"],
      ["It was my dog"],
    ],
    height: 5,
  }

  expect played.scenes.size == 3 and played.said.size == 3
}

// The game saved these before anyone pressed you. Each reaches dessert by way of confessions and
// changes of subject, and its only accusations come from gossip.
test "a dinner in which no answer draws an accusation goes just as it always did" {
  kept = each(
    Record {
      seed: 425,
      moves: [
        :carry_on, :answer(3), :answer(1), :confess(:band_name), :steer(:band_gig), :answer(0),
        :answer(0), :carry_on, :carry_on, :answer(1), :steer(:nemesis_feud), :confess(:band_gig),
        :answer(0), :answer(0), :answer(0), :answer(0), :carry_on, :carry_on, :confess(:cousin_job),
        :answer(0), :answer(0), :steer(:medium_vision), :answer(0), :answer(0), :answer(0),
        :carry_on, :carry_on, :answer(2), :steer(:rash_name), :answer(0), :answer(0),
        :confess(:medium_name), :answer(0), :carry_on, :carry_on,
      ],
      fingerprint: "b50f93ed634a5785cb2a97c7f0cfb5963b7dfb8652518f1810f46171b2b51dda",
    },
    Record {
      seed: 398,
      moves: [
        :carry_on, :answer(2), :answer(2), :answer(1), :steer(:medium_vision), :answer(0),
        :confess(:medium_vision), :carry_on, :carry_on, :answer(0), :steer(:medium_fee),
        :confess(:ghost_death), :answer(0), :answer(0), :answer(0), :answer(0), :carry_on,
        :carry_on, :answer(2), :answer(1), :carry_on, :carry_on, :answer(0), :carry_on, :carry_on,
      ],
      fingerprint: "3b25dd1c37ec85dfc79ea2c7e4e3311f165b816e86876700782c3259600919ca",
    },
  )
  expect kept.replays_truly()
}
