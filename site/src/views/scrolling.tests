import test_tabs { BrowserTab, css, wait }
import ../helpers { answer, blame_the_dog, dine, out_of_view, window_of }

with test_tabs

// Any room that's left over goes to what's above the question.
fn expect_ready_to_answer(tab: BrowserTab, width: Int, height: Int) {
  wait(1s)
  expect out_of_view(tab, ".talk .question, .answer, .story", window_of(width, height)) == []
  cards = tab.bounding_box(css(".answers"))
  is_at_the_top = tab.bounding_box(css(".app")).y == 0.0
  expect is_at_the_top or cards.y + cards.height > F64(height - 10)
}

fn scroll_the_page(tab: BrowserTab, pixels: F64) {
  tab.scroll_by(css(".story > header"), 0.0, pixels)
  wait(1s)
}

// A confession is left out, since the page then stays on the scaffold to show the planks falling.
test "on a phone, all that's said shows after each answer, pause and change of subject" {
  set_time_limit(120s)
  (width, height) = each((360, 560), (750, 340))
  tab = blame_the_dog()
  tab.set_reduced_motion(true)
  tab.resize(width, height)
  while tab.count(css(".farewell")) == 0 {
    if tab.count(css(".answer")) > 0 and tab.count(css(".spent")) == 0 {
      tab.tap(css(".bay:nth-last-child(1 of :has(.gap:not(.asked)))"))
      tab.tap("Change the subject to this")
    } else {
      tab.tap(css("#choices button:last-child"))
    }

    wait(1s)
    expect out_of_view(tab, ".talk", window_of(width, height)) == []
  }
}

test "on a phone, your last words show when you come clean" {
  set_time_limit(120s)
  (width, height) = each((360, 560), (750, 340))
  tab = blame_the_dog()
  tab.resize(width, height)
  tab.tap("It was my dog")
  tab.tap("Admit that it was the chair")
  wait(1s)
  expect out_of_view(tab, ".talk", window_of(width, height)) == []
  expect 0.0 <= tab.bounding_box(css(".farewell h2")).y < F64(height)
}

test "on a phone everything fits, and changing the subject brings the answers back into view" {
  set_time_limit(120s)
  tab = blame_the_dog()
  tab.resize(360, 640)
  answer(tab, [2, 2])
  expect not tab.overflows_horizontally(css("html"))

  tab.tap("the vet: Name?")
  tab.tap("Change the subject to this")
  expect tab.is_focused(css("#talk"))
  expect 0.0 <= tab.bounding_box(css("#choices")).y < 640.0

  tab.click("Who knows what")
  table = tab.bounding_box(css("table"))
  expect table.x + table.width <= 360.0
}

test "on a phone, the question shows once you've changed the subject to it" {
  set_time_limit(120s)
  tab = blame_the_dog()
  tab.resize(360, 560)
  answer(tab, [2, 2])
  tab.tap("the vet: Name?")
  tab.tap("Change the subject to this")
  wait(1s)
  expect 0.0 <= tab.bounding_box(css(".talk .question")).y < 560.0
}

test "at 1023 wide the page scrolls as on a phone, and at 1024 as on a laptop" {
  set_time_limit(120s)
  (width, cards_cut_off) = each((1023, 3), (1024, 0))
  tab = dine(1, [])
  tab.resize(width, 600)
  for key in ["1", "2", "2"] { tab.press(key) }
  wait(1s)
  expect out_of_view(tab, ".talk", window_of(width, 600)) == []
  cut_off = out_of_view(tab, ".answer", window_of(width, 600))
  expect cut_off.size == cards_cut_off and cut_off.all(card => card.y + card.height > 600.0)
}

test "on a small laptop, the question and its cards show whole, with both warnings on Piracy" {
  set_time_limit(120s)
  (width, height, shown) = each(
    (1366, 625, ".place-cards, .talk .accusation, .talk .question, .answer"),
    (1024, 600, ".talk .question, .answer"),
  )
  tab = blame_the_dog()
  tab.resize(width, height)
  for key in ["2", "2"] { tab.press(key) }
  wait(1s)
  expect tab.texts(css(".talk .accusation b, .talk .question b")) == ["Gerald", "Gerald"]
  expect out_of_view(tab, shown, window_of(width, height)) == []

  answer(tab, [2; 7])
  wait(1s)
  expect tab.texts(css(".talk .question b")) == ["Nan"]
  expect tab.has_text(css(".answer:nth-child(3)"), "Piracy")
  expect tab.count(css(".answer:nth-child(3) .kick")) == 2
  expect out_of_view(tab, ".talk .question, .answer, .kick", window_of(width, height)) == []

  tab.reload()
  wait(1s)
  expect out_of_view(tab, ".talk .question, .answer, .kick", window_of(width, height)) == []
}

test "on a laptop you can scroll away, and the cards come back whenever they may have moved" {
  set_time_limit(120s)
  tab = dine(1, [1, 2, 2, 2, 2, 2, 2, 2, 2, 2])
  tab.resize(1366, 625)
  expect_ready_to_answer(tab, 1366, 625)

  scroll_the_page(tab, -2000.0)
  expect tab.bounding_box(css(".app")).y == 0.0
  tab.reload()
  expect_ready_to_answer(tab, 1366, 625)

  for _ in 0..2 {
    scroll_the_page(tab, -2000.0)
    tab.click("warning kicks")
  }

  expect tab.count(css(".kick")) > 0
  expect_ready_to_answer(tab, 1366, 625)

  tab.resize(1024, 600)
  expect_ready_to_answer(tab, 1024, 600)
}
