import test_tabs { BrowserTab, css, open_tab }
import ./helpers { answer, blame_the_dog, dine, save_text, store_save, store_save_text }
import ./rules/facts { Fact }
import ./rules/player { random_moves }
import ./rules/questions { Question }
import ./script/script

type Edit = order | facts | mention | feet | words | asker | listeners | gossip

// The scene as it would be after this edit to the game.
fn edited(take scene: Scene, question: Question, change: Edit) -> Scene {
  stranger: Guest = if question.asker == :kit { :nan } else { :kit }
  edit lie = scene.offered[0]
  match change {
    :order => scene.offered.reverse()
    :facts => lie.facts = Fact.all.filter(fact => not lie.facts.has(fact))
    :mention => lie.mentions = if lie.mentions is none { :goose } else { none }
    :feet => lie.feet += 1
    :words => lie.words.add(" Honestly.")
    :asker => scene.stage = :asking(Question { ..question, asker: stranger })
    :listeners => {
      listeners = Guest.all.filter(guest => question.listeners.has(guest) != (guest == stranger))
      scene.stage = :asking(Question { ..question, listeners })
    }
    :gossip => scene.known[Int(stranger)].push("Biscuit")
  }

  scene
}

// A test can't swap the game for another. But to the page, a game in which a save means something
// else is just like a save whose seed or moves have been changed.
fn misreadings(kept: Record) -> List<Record> {
  var found = List.filled_by(3, i => Record { ..kept, seed: kept.seed + i + 1 })
  for at, move in kept.moves {
    var other = copy kept
    other.moves[at] = match move {
      :answer(position) => :answer(if position == 0 { 1 } else { position - 1 })
      :carry_on => :answer(0)
      else => :carry_on
    }

    found.push(other)
  }

  found
}

// The dog is Biscuit, the best score is 30 and the kicks are off.
fn name_him_biscuit() -> BrowserTab {
  tab = dine(1, [1, 1])
  tab.store(:local, "tallest", "30")
  tab.click("warning kicks")
  tab
}

test "any dinner replays truly once it's been saved and read back" (seed: u16, length: u8) {
  moves = random_moves(seed)
  kept = json.encode(Record(seed, moves[..Int(length) % (moves.size + 1)]))
  expect json.decode<Record>(kept).replays_truly()
}

test "an edit to any question of a dinner, or to its answers, changes the fingerprint" (
  seed: u16,
  change: Edit,
) {
  played = history_of(seed, random_moves(seed))
  fingerprint = played.fingerprint()
  for at, scene in played.scenes {
    :asking(question) = scene.stage else continue
    var replayed = copy played
    replayed.scenes[at] = edited(scene, question, change)

    // One answer has only the one order.
    expect (replayed.fingerprint() == fingerprint) == (change == :order and scene.offered.size == 1)
  }
}

test "the history has each question, each lie on offer in full, and who knew what" {
  played = history_of(1, [:carry_on, :answer(0), :answer(1)])
  expect played.scenes.last() == Scene {
    stage: :asking(Question { detail: :dog_vet, asker: :gerald, listeners: [:gerald, :kit] }),
    offered: script.answers(:dog_vet),
    known: [
      ["It was my dog", "Little Keith"],
      ["It was my dog"],
      ["It was my dog", "Little Keith"],
      ["It was my dog"],
    ],
    height: 5,
  }

  expect played.scenes.size == 3 and played.said.size == 3
}

test "a reload, or a second tab, picks the dinner up where it was" with test_tabs {
  tab = blame_the_dog()
  answer(tab, [2, 2])
  before = tab.screen()
  tab.reload()
  expect tab.screen() == before
  expect open_tab("/").screen() == before
}

test "a move that's refused isn't saved" with test_tabs {
  tab = blame_the_dog()
  kept = save_text(tab)
  tab.press(each("c", "4"))
  expect save_text(tab) == kept
  tab.press("1")
  expect save_text(tab) != kept
}

test "a saved dinner comes back with no notice while the game is the same" with test_tabs {
  tab = name_him_biscuit()
  tab.reload()
  expect tab.texts(css(".plank text")) == ["It was my dog", "Biscuit"]
  expect tab.texts(css(".talk .question span")) == ["He sounds unwell. Does Biscuit see a vet?"]
  expect tab.count(css(".changed")) == 0
}

test "a dinner that was saved with the dog's names in another order is dropped" with test_tabs {
  tab = name_him_biscuit()

  // With the first two names swapped, Biscuit would have been saved as the second answer.
  kept = save_text(tab) else panic("the dinner is saved")
  store_save_text(tab, kept.replace(`{"answer":0}]`, `{"answer":1}]`))
  tab.reload()
  expect tab.texts(css(".plank text")) == []
  expect tab.texts(css(".changed"))
    == ["The game has changed since your last dinner, so that one has been cleared away."]
  expect not tab.is_checked("warning kicks") and tab.attribute("Sound", "aria-pressed") == "false"

  tab.click("Sit down")
  expect tab.count(css(".changed")) == 0
  answer(tab, [1])
  tab.click("It was my dog")
  tab.click("Admit that it was the chair")
  expect tab.is_visible("Your tallest tale to reach dessert: 30 ft")
  tab.click("Come to dinner again")
  expect tab.is_visible("Sit down") and tab.count(css(".changed")) == 0
}

test "however a save is misread, it shows as the same dinner or as none" with test_tabs {
  set_time_limit(120s)
  (seed, length) = each((1, 8), (2, 16), (3, 24), (4, 40))
  moves = random_moves(seed)
  kept = Record(seed, moves[..min(length, moves.size)])
  tab = open_tab("/")
  store_save(tab, kept)
  played = tab.screen()
  expect tab.count(css(".plank")) > 0
  for misread in misreadings(kept) {
    store_save(tab, misread)
    is_dropped = tab.count(css(".welcome .changed")) == 1 and tab.count(css(".plank")) == 0
    expect is_dropped or tab.screen() == played
  }
}

test "a save with no fingerprint, or that can't be read, gets the notice until you sit down"
    with test_tabs {
  tab = open_tab("/")
  tab.store(:local, "sound", "false")
  store_save_text(
    tab,
    each(
      `{"seed":1,"moves":["carry_on",{"answer":0},{"answer":0}]}`,
      `{"seed":1,"moves":["carry_on",{"answer":0},{"steer":"dog_breed"}],"fingerprint":"00"}`,
    ),
  )
  tab.reload()
  expect tab.count(css(".welcome .changed")) == 1 and tab.count(css(".plank")) == 0
  tab.click("Sit down")
  expect tab.count(css(".changed")) == 0 and tab.is_visible("Good heavens. What was that?")
  tab.reload()
  expect tab.count(css(".changed")) == 0 and tab.is_visible("Good heavens. What was that?")
}

test "a saved dinner that makes no sense leaves you at the door" with test_tabs {
  tab = open_tab("/")
  store_save_text(tab, each("soup", `{"seed":-5,"moves":[{"answer":99},{"confess":"noise"}]}`))
  expect tab.texts(css(".talk p")) == []
  tab.click("Sit down")
  expect tab.is_visible("Good heavens. What was that?")
}

test "there's no notice on a first visit, or if no dinner had begun" with test_tabs {
  tab = open_tab("/")
  expect tab.is_visible("Sit down") and tab.count(css(".changed")) == 0
  store_save_text(tab, `{"seed":0,"moves":[]}`)
  expect tab.is_visible("Sit down") and tab.count(css(".changed")) == 0
}

test "dinner goes on when the browser can't save it" with test_tabs {
  tab = blame_the_dog()
  tab.set_storage_full(true)
  answer(tab, [1, 1])
  expect tab.is_visible("I've looked everywhere. Why can't I see Biscuit?")
}
