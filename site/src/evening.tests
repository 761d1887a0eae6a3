import test_tabs { BrowserTab, css, open_tab }
import ./helpers { answer, blame_the_dog, save_text, store_save }
import ./rules/guests { Guest }
import ./rules/player { random_turns }
import ./rules/things { Detail }
import ./script/names { wording_of }

const spoken_doubts: List<Text> = [
  "0 of 3 doubts", "1 of 3 doubts", "2 of 3 doubts", "3 of 3 doubts", "4 doubts",
]

fn expect_drawn(tab: BrowserTab, meal: Dinner) {
  expect tab.count(css(".bay .plank")) == meal.story.lies.size
  for lie in meal.story.lies {
    name = if meal.hearsay.is_cracked(lie) {
      "{lie.label} (cracked)"
    } else if meal.story.is_worthless(lie) {
      "{lie.label} (worthless)"
    } else {
      lie.label
    }

    expect tab.count(css(".bay[aria-label=\"{name}\"] .plank")) == 1
  }

  gone = meal.story.lies.count(lie => lie.is_send_off)
  expect tab.count(css(".storey.gone")) == gone and tab.count(css(".figment.gone")) == gone

  // An unexplained noise is drawn as the chair itself, and not as a gap.
  gaps = meal.story.gaps().filter(gap => gap != :noise)
  asked = Detail.all.first_where(gap => gap != :noise and gap == meal.question()?.detail)
  expect tab.count(css(".gap:not(.closed)"))
    == gaps.size + (if meal.is_asking_after() { 1 } else { 0 })
  expect tab.texts(css(".asked text")).join(" ")
    == (asked.map(gap => wording_of(gap, meal.story.lies).label) else "")

  expect tab.count(css(".marker")) == (if meal.next_asked_after() is none { 0 } else { 1 })
  expect tab.texts(css(".answer .words")) == meal.answers().map(lie => lie.words)
  expect tab.texts(css(".height b")) == ["{meal.height()} ft"]
  expect tab.texts(css(".listening b"))
    == (meal.question()?.listeners else []).map(guest => "{guest.title}")
  for guest in Guest.all {
    // One answer can take a guest from two doubts to four, and a card has three dots.
    doubts = meal.hearsay.doubts(guest).size
    expect tab.count(css(".guest-{guest.name} .raised")) == min(doubts, 3)
    expect tab.name_of(css(".guest-{guest.name} .doubts")) == spoken_doubts[doubts]
  }

  // A hint is given just when it could be followed.
  hints = tab.texts(css(".lifelines li:not(.spent)"))
  expect hints.has("Pick a gap to change the subject") == gaps.any(gap => meal.can_steer_to(gap))
  expect hints.has("Pick a plank to confess it")
    == (meal.can_confess(:noise) and not meal.has_confessed)
}

// The last two of these dinners end with a guest who has four doubts.
test "the page draws a saved dinner as the rules have it, from start to end" with test_tabs {
  set_time_limit(120s)
  tab = open_tab("/")
  seed = each(0, 1, 2, 3, 4, 5, 34, 361)
  for turn in random_turns(seed) {
    store_save(tab, Record(seed, turn.moves))
    expect_drawn(tab, turn.after)
  }
}

test "two tabs that are both about to confess get one confession between them" with test_tabs {
  first = blame_the_dog()
  answer(first, [2, 2])
  second = open_tab("/")
  first.click("Little Keith (cracked)")
  second.click("The vet makes house calls (cracked)")
  expect second.is_enabled("Confess it")

  first.click("Confess it")
  expect second.is_disabled("Confess it")
  second.click("Leave it")
  answer(second, [2])
  expect first.count(css(".bay .plank")) == 3 and first.screen() == second.screen()
}

test "each dinner draws a seed of its own" with test_tabs {
  tab = open_tab("/")
  tab.store(:local, "sound", "false")
  tab.click("Sit down")
  first = save_text(tab)
  for button in ["Start again", "Climb out", "Sit down"] { tab.click(button) }
  expect tab.is_visible("Good heavens. What was that?") and save_text(tab) != first
}
