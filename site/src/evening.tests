import test_tabs { BrowserTab, css, open_tab }
import ./helpers { answer, blame_the_dog, dine, save_text, store_save, store_save_text }
import ./rules/guests { Guest }
import ./rules/player { random_moves, random_turns }
import ./rules/things { Detail }
import ./script/names { question_about, wording_of }

const spoken_doubts: List<Text> = [
  "0 of 3 doubts", "1 of 3 doubts", "2 of 3 doubts", "3 of 3 doubts", "4 doubts",
]

fn expect_drawn(tab: BrowserTab, meal: Dinner) {
  expect tab.count(css(".bay .plank")) == meal.story.lies.size
  for lie in meal.story.lies {
    name = if meal.hearsay.is_cracked(lie) {
      "{lie.label} (cracked)"
    } else if meal.story.is_worthless(lie) {
      "{lie.label} (worthless)"
    } else {
      lie.label
    }

    expect tab.count(css(".bay[aria-label=\"{name}\"] .plank")) == 1
  }

  gone = meal.story.lies.count(lie => lie.is_send_off)
  expect tab.count(css(".storey.gone")) == gone and tab.count(css(".figment.gone")) == gone

  // An unexplained noise is drawn as the chair itself, and not as a gap.
  gaps = meal.story.gaps().filter(gap => gap != :noise)
  asked = Detail.all.first_where(gap => gap != :noise and gap == meal.question()?.detail)
  expect tab.count(css(".gap:not(.closed)"))
    == gaps.size + (if meal.is_asking_after() { 1 } else { 0 })
  expect tab.texts(css(".asked text")).join(" ")
    == (asked.map(gap => wording_of(gap, meal.story.lies).label) else "")

  expect tab.count(css(".marker")) == (if meal.next_asked_after() is none { 0 } else { 1 })
  expect tab.texts(css(".answer .words")) == meal.answers().map(lie => lie.words)
  expect tab.texts(css(".height b")) == ["{meal.height()} ft"]
  expect tab.texts(css(".listening b"))
    == (meal.question()?.listeners else []).map(guest => "{guest.title}")
  for guest in Guest.all {
    // One answer can take a guest from two doubts to four, and a card has three dots.
    doubts = meal.hearsay.doubts(guest).size
    expect tab.count(css(".guest-{guest.name} .raised")) == min(doubts, 3)
    expect tab.name_of(css(".guest-{guest.name} .doubts")) == spoken_doubts[doubts]
  }

  // A hint is given just when it could be followed.
  hints = tab.texts(css(".lifelines li:not(.spent)"))
  expect hints.has("Pick a gap to change the subject") == gaps.any(gap => meal.can_steer_to(gap))
  expect hints.has("Pick a plank to confess it")
    == (meal.can_confess(:noise) and not meal.has_confessed)
}

// The last two of these dinners end with a guest who has four doubts.
test "the page draws a saved dinner as the rules have it, from start to end" with test_tabs {
  set_time_limit(120s)
  tab = open_tab("/")
  seed = each(0, 1, 2, 3, 4, 5, 34, 361)
  for turn in random_turns(seed) {
    store_save(tab, Record(seed, turn.moves))
    expect_drawn(tab, turn.after)
  }
}

fn expect_inspected(tab: BrowserTab, detail: Detail, meal: Dinner) {
  lie = meal.story.lie_about(detail)
  vacancy = if meal.story.has_gap(detail) {
    "A gap in your story"
  } else if meal.story.is_closed(detail) {
    "A closed gap"
  } else {
    "No longer in your story"
  }

  expect tab.texts(css("dialog h2")) == [lie?.label else vacancy]
  expect (tab.count(css("dialog .primary:enabled")) == 1)
    == (meal.can_confess(detail) or meal.can_steer_to(detail))
  expect tab.has_text(css("dialog"), "you can answer this") == meal.can_steer_to(detail)
  expect tab.has_text(css("dialog"), "Would ask") == meal.can_steer_to(detail)
}

// In these dinners the vet's name comes and goes, both as a gap and as a lie.
test "a closer look stays true to the story, whatever another tab plays" with test_tabs {
  set_time_limit(120s)
  tab = blame_the_dog()
  answer(tab, [2, 2])
  tab.click("the vet: Name?")
  seed = each(9, 12, 20)
  for turn in random_turns(seed) {
    store_save(tab, Record(seed, turn.moves))
    expect_inspected(tab, :vet_name, turn.after)
  }
}

// Picks the gap, changes the subject to it if that's allowed, and then puts the dinner back.
fn expect_quoted_truly(tab: BrowserTab, gap: Detail, meal: Dinner) {
  thing = gap.thing else return
  kept = save_text(tab)
  tab.press_in("{thing.title}: {wording_of(gap, meal.story.lies).label}", "enter")
  quote = tab.texts(css("dialog p"))
  tab.press_in(
    if meal.can_steer_to(gap) { "Change the subject to this" } else { "Leave it" },
    "enter",
  )
  asked = if meal.can_steer_to(gap) or meal.question()?.detail == gap {
    tab.texts(css(".talk .question span"))
  } else {
    [question_about(gap, meal.story.lies)]
  }

  expect quote == asked.map(words => "“{words}”")
  store_save_text(tab, kept)
}

test "a closer look at any gap quotes just what is asked, or then would be" with test_tabs {
  set_time_limit(120s)
  tab = dine(1, [])
  seed = each(1, 2, 3)
  for turn in random_turns(seed) {
    store_save(tab, Record(seed, turn.moves))
    meal = turn.after
    for gap in Detail.all {
      if meal.story.has_gap(gap) or meal.question()?.detail == gap {
        expect_quoted_truly(tab, gap, meal)
      }
    }
  }
}

test "two tabs that are both about to confess get one confession between them" with test_tabs {
  first = blame_the_dog()
  answer(first, [2, 2])
  second = open_tab("/")
  first.click("Little Keith (cracked)")
  second.click("The vet makes house calls (cracked)")
  expect second.is_enabled("Confess it")

  first.click("Confess it")
  expect second.is_disabled("Confess it")
  second.click("Leave it")
  answer(second, [2])
  expect first.count(css(".bay .plank")) == 3 and first.screen() == second.screen()
}

test "a move that's refused isn't saved" with test_tabs {
  tab = blame_the_dog()
  kept = save_text(tab)
  tab.press(each("c", "4"))
  expect save_text(tab) == kept
  tab.press("1")
  expect save_text(tab) != kept
}

test "each dinner draws a seed of its own" with test_tabs {
  tab = open_tab("/")
  tab.store(:local, "sound", "false")
  tab.click("Sit down")
  first = save_text(tab)
  for button in ["Start again", "Climb out", "Sit down"] { tab.click(button) }
  expect tab.is_visible("Good heavens. What was that?") and save_text(tab) != first
}

// The dog is Biscuit, the best score is 30 and the kicks are off.
fn name_him_biscuit() -> BrowserTab {
  tab = dine(1, [1, 1])
  tab.store(:local, "tallest", "30")
  tab.click("warning kicks")
  tab
}

test "a saved dinner comes back with no notice while the game is the same" with test_tabs {
  tab = name_him_biscuit()
  tab.reload()
  expect tab.texts(css(".plank text")) == ["It was my dog", "Biscuit"]
  expect tab.texts(css(".talk .question span")) == ["He sounds unwell. Does Biscuit see a vet?"]
  expect tab.count(css(".changed")) == 0
}

test "a dinner that was saved with the dog's names in another order is dropped" with test_tabs {
  tab = name_him_biscuit()

  // With the first two names swapped, Biscuit would have been saved as the second answer.
  kept = save_text(tab) else panic("the dinner is saved")
  store_save_text(tab, kept.replace(`{"answer":0}]`, `{"answer":1}]`))
  tab.reload()
  expect tab.texts(css(".plank text")) == []
  expect tab.texts(css(".changed"))
    == ["The game has changed since your last dinner, so that one has been cleared away."]
  expect not tab.is_checked("warning kicks") and tab.attribute("Sound", "aria-pressed") == "false"

  tab.click("Sit down")
  expect tab.count(css(".changed")) == 0
  answer(tab, [1])
  tab.click("It was my dog")
  tab.click("Admit that it was the chair")
  expect tab.is_visible("Your tallest tale to reach dessert: 30 ft")
  tab.click("Come to dinner again")
  expect tab.is_visible("Sit down") and tab.count(css(".changed")) == 0
}

// A test can't swap the game for another. But to the page, a game in which a save means something
// else is just like a save whose seed or moves have been changed.
fn misreadings(kept: Record) -> List<Record> {
  var found = List.filled_by(3, i => Record { ..kept, seed: kept.seed + i + 1 })
  for at, move in kept.moves {
    var other = copy kept
    other.moves[at] = match move {
      :answer(position) => :answer(if position == 0 { 1 } else { position - 1 })
      :carry_on => :answer(0)
      else => :carry_on
    }

    found.push(other)
  }

  found
}

test "however a save is misread, it shows as the same dinner or as none" with test_tabs {
  set_time_limit(120s)
  (seed, length) = each((1, 8), (2, 16), (3, 24), (4, 40))
  moves = random_moves(seed)
  kept = Record(seed, moves[..min(length, moves.size)])
  tab = open_tab("/")
  store_save(tab, kept)
  played = tab.screen()
  expect tab.count(css(".plank")) > 0
  for misread in misreadings(kept) {
    store_save(tab, misread)
    is_dropped = tab.count(css(".welcome .changed")) == 1 and tab.count(css(".plank")) == 0
    expect is_dropped or tab.screen() == played
  }
}

test "a save with no fingerprint, or that can't be read, gets the notice until you sit down"
    with test_tabs {
  tab = open_tab("/")
  tab.store(:local, "sound", "false")
  store_save_text(
    tab,
    each(
      `{"seed":1,"moves":["carry_on",{"answer":0},{"answer":0}]}`,
      `{"seed":1,"moves":["carry_on",{"answer":0},{"steer":"dog_breed"}],"fingerprint":"00"}`,
    ),
  )
  tab.reload()
  expect tab.count(css(".welcome .changed")) == 1 and tab.count(css(".plank")) == 0
  tab.click("Sit down")
  expect tab.count(css(".changed")) == 0 and tab.is_visible("Good heavens. What was that?")
  tab.reload()
  expect tab.count(css(".changed")) == 0 and tab.is_visible("Good heavens. What was that?")
}

test "there's no notice on a first visit, or if no dinner had begun" with test_tabs {
  tab = open_tab("/")
  expect tab.is_visible("Sit down") and tab.count(css(".changed")) == 0
  store_save_text(tab, `{"seed":0,"moves":[]}`)
  expect tab.is_visible("Sit down") and tab.count(css(".changed")) == 0
}

// The game saved both of these just after an accusation, before anyone pressed you.
test "an older save is dropped if you'd now have been pressed, and kept if not" with test_tabs {
  tab = open_tab("/")
  store_save_text(
    tab,
    `{"seed":1,"moves":["carry_on",{"answer":0},{"answer":1},{"answer":1}],"fingerprint":"a56fb88476389b5523f234f76e7a4f40222be6a26fcda857db0e2ebc4a70462e"}`,
  )
  expect tab.count(css(".welcome .changed")) == 1 and tab.count(css(".plank")) == 0

  store_save_text(
    tab,
    `{"seed":1,"moves":["carry_on",{"answer":2},{"answer":2},{"answer":0},{"answer":0},"carry_on","carry_on",{"answer":1}],"fingerprint":"657ff46636c0f63e30bed2f33cb25cecc27333ad60b72efb169efe75187fbdbc"}`,
  )
  expect tab.count(css(".changed")) == 0 and tab.texts(css(".talk .accusation b")) == ["Nan"]
}

// The game saved these before two lies were reworded. In each pair, the second is a move later, and
// has one of the two on offer.
test "an older save is dropped once a reworded lie was on offer, and kept until then"
    with test_tabs {
  (earlier, later) = each(
    (
      `{"seed":7,"moves":["carry_on",{"answer":1},{"answer":0}],"fingerprint":"46f7d0951d689b95b57b85cf5aef7162831225cadf14e1dbe5ed92cb5959cf76"}`,
      `{"seed":7,"moves":["carry_on",{"answer":1},{"answer":0},{"answer":0}],"fingerprint":"2284959185105722c5851eb4b542c054bd30f2438156a7de7a9c76d84445c979"}`,
    ),
    (
      `{"seed":7,"moves":["carry_on",{"answer":2},{"answer":1}],"fingerprint":"4f4809d6c45ff8a4c384b580d1d6946d68556757f222ee98a41161c6504d3315"}`,
      `{"seed":7,"moves":["carry_on",{"answer":2},{"answer":1},{"answer":0}],"fingerprint":"c9ad18a8585f9aaaf0c8fdecd1f36e403958083af77f137885dc3ced5d0a46d2"}`,
    ),
  )
  tab = open_tab("/")
  store_save_text(tab, earlier)
  expect tab.count(css(".changed")) == 0 and tab.count(css(".plank")) == 2
  store_save_text(tab, later)
  expect tab.count(css(".welcome .changed")) == 1 and tab.count(css(".plank")) == 0
}
