import test_tabs { BrowserTab, css, open_tab }
import ./helpers { answer, blame_the_dog }
import ./rules/guests { Guest }
import ./rules/player { random_moves }

fn expect_drawn(tab: BrowserTab, meal: Dinner) {
  expect tab.count(css(".bay .plank")) == meal.story.lies.size
  for lie in meal.story.lies {
    name = if meal.hearsay.is_cracked(lie) { "{lie.label} (cracked)" } else { lie.label }
    expect tab.count(css(".bay[aria-label=\"{name}\"] .plank")) == 1
  }

  // An unexplained noise is drawn as the chair itself, and not as a gap.
  gaps = meal.story.gaps().filter(gap => gap != :noise)
  asked = gaps.first_where(gap => gap == meal.question()?.detail)
  expect tab.count(css(".gap")) == gaps.size
  expect tab.texts(css(".asked text")).join(" ") == (asked?.label else "")

  expect tab.texts(css(".answer .words")) == meal.answers().map(lie => lie.words)
  expect tab.texts(css(".height b")) == ["{meal.height()} ft"]
  expect tab.texts(css(".listening b"))
    == (meal.question()?.listeners else []).map(guest => "{guest.title}")
  for guest in Guest.all {
    expect tab.count(css(".guest-{guest.name} .raised")) == meal.hearsay.doubts(guest).size
  }
}

test "the page draws a saved dinner as the rules have it, from start to end" with test_tabs {
  set_time_limit(120s)
  seed = each(0..6)
  tab = open_tab("/")
  var meal = Dinner(seed), moves = List<Move>()
  for move in random_moves(seed) {
    earlier = copy meal
    meal.play(move)
    if meal == earlier { continue }
    moves.push(move)
    tab.store(:local, "dinner", json.encode(Record { seed, moves }))
    expect_drawn(tab, meal)
  }
}

test "two tabs that are both about to confess get one confession between them" with test_tabs {
  first = blame_the_dog()
  answer(first, [2, 2])
  second = open_tab("/")
  first.click("Little Keith (cracked)")
  second.click("The vet makes house calls (cracked)")
  expect second.is_enabled("Confess it")

  first.click("Confess it")
  expect second.is_disabled("Confess it")
  second.click("Leave it")
  answer(second, [2])
  expect first.count(css(".bay .plank")) == 3 and first.screen() == second.screen()
}

test "a move that's refused isn't saved" with test_tabs {
  tab = blame_the_dog()
  kept = tab.stored(:local, "dinner")
  tab.press(each("c", "4"))
  expect tab.stored(:local, "dinner") == kept
  tab.press("1")
  expect tab.stored(:local, "dinner") != kept
}

test "each dinner draws a seed of its own" with test_tabs {
  tab = open_tab("/")
  tab.store(:local, "sound", "false")
  tab.click("Sit down")
  first = tab.stored(:local, "dinner")
  for button in ["Start again", "Climb out", "Sit down"] { tab.click(button) }
  expect tab.is_visible("Good heavens. What was that?") and tab.stored(:local, "dinner") != first
}
