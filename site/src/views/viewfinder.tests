import test_tabs { BrowserTab, css, wait }
import ../helpers { answer, blame_the_dog, dine, out_of_view, store_save, window_of }
import ../rules/player { random_moves }
import ../saving { Record }

with test_tabs

// With seed 183, these answers invent all twelve things, and the last one gets you found out.
const tallest_answers = [2, 1, 2, 2, 1, 2, 2, 3, 2, 2, 1, 3, 1, 1, 3, 2, 1, 1]

// The bay with the focus is inside the frame and the window, and isn't under a button.
fn expect_focus_in_view(tab: BrowserTab, width: Int = 1280, height: Int = 800) {
  expect out_of_view(tab, ".bay:focus", tab.bounding_box(css(".zoomable-frame"))) == []
  expect out_of_view(tab, ".bay:focus", window_of(width, height)) == []
  bay = tab.bounding_box(css(".bay:focus"))
  expect not tab.bounding_boxes(css(".sheet button")).any(button => button.overlaps(bay))
}

fn expect_all_in_frame(tab: BrowserTab) {
  frame = tab.bounding_box(css(".zoomable-frame"))
  expect out_of_view(tab, ".storey > *, .bay, .clamp", frame) == []
}

fn expect_all_in_any_window(tab: BrowserTab) {
  for (width, height) in [(1280, 800), (1280, 450), (920, 1400), (750, 340), (320, 560)] {
    tab.resize(width, height)
    expect_all_in_frame(tab)
  }
}

test "a finger on the scaffold still scrolls the page" {
  set_time_limit(120s)
  tab = blame_the_dog()
  tab.resize(360, 640)
  tab.hover("It was my dog")
  tab.finger_down(css(".sheet"), 100.0, 30.0)
  top = tab.bounding_box(css("h1")).y
  for y in [60.0, 110.0, 160.0] { tab.finger_move(css(".sheet"), 100.0, y) }
  tab.finger_up()
  expect tab.bounding_box(css("h1")).y > top
}

test "a plank can be picked while the scaffold is zoomed in" {
  set_time_limit(120s)
  tab = blame_the_dog()
  answer(tab, [2, 2])
  width = tab.bounding_box("The vet makes house calls (cracked)").width
  tab.click("Zoom in")
  wait(1s)
  expect tab.bounding_box("The vet makes house calls (cracked)").width > 1.5 * width
  tab.click("The vet makes house calls (cracked)")
  expect tab.is_enabled("Confess it")
}

test "zoomed in, each plank and gap comes into view as Tab reaches it" {
  set_time_limit(120s)
  tab = blame_the_dog()
  answer(tab, [2, 2])
  for _ in 0..2 { tab.click("Zoom in") }
  tab.focus(css(".zoomable-frame"))
  for _ in 0..10 {
    tab.press("tab")
    expect_focus_in_view(tab)
  }

  expect tab.is_focused("the vet: Her verdict?") and tab.is_disabled("Zoom in")
}

test "the bay with the focus shows at any zoom, in any window, going up or down" {
  set_time_limit(120s)
  (width, height, zooms, told) = each(
    (1280, 800, 2, 17),
    (1280, 600, 1, 1),
    (360, 560, 2, 9),
    (750, 340, 2, 4),
    (750, 340, 0, 4),
  )
  tab = dine(183, tallest_answers[..told])
  tab.resize(width, height)
  for _ in 0..zooms { tab.click("Zoom in") }
  wait(1s)
  tab.focus(css(".zoomable-frame"))
  bays = tab.count(css(".bay"))
  for step in 0..2 * bays - 1 {
    tab.press(if step < bays { "tab" } else { "shift+tab" })
    expect_focus_in_view(tab, width, height)
  }
}

test "the bay with the focus stays in view as the scaffold grows, and after a confession" {
  set_time_limit(120s)
  tab = dine(183, tallest_answers[..4])
  tab.set_frame_rate(4)
  for _ in 0..2 { tab.click("Zoom in") }
  tab.press_in("the goose: Name?", "tab")
  for key in ["c", "c", "1", "2", "2", "3", "2", "c", "c", "2", "1"] {
    tab.press(key)
    wait(2s)
    expect_focus_in_view(tab)
  }

  tab.press_in(css(".bay", showing: "Goose Lung"), "enter")
  tab.press_in("Confess it", "enter")
  wait(2s)
  expect_focus_in_view(tab)
}

test "on a phone, the top bay stays in view as the scaffold topples" {
  set_time_limit(120s)
  tab = dine(183, tallest_answers[..17])
  tab.set_frame_rate(4)
  tab.resize(360, 1600)
  for _ in 0..2 { tab.click("Zoom in") }
  tab.press_in("your nemesis: Name?", "tab")
  tab.press("1")
  wait(2s)
  expect tab.count(css(".toppled")) == 1
  expect_focus_in_view(tab, 360, 1600)
}

test "pressing a plank with the pointer doesn't move the zoomed picture" {
  set_time_limit(120s)
  tab = dine(1, [1, 2, 2])
  tab.click("Zoom in")
  wait(1s)
  picture = tab.bounding_box(css(".scaffold"))
  tab.click("The vet makes house calls (cracked)")
  tab.click("Leave it")
  wait(2s)
  expect tab.bounding_box(css(".scaffold")) == picture
}

test "the toppled scaffold isn't cut off" {
  set_time_limit(120s)
  tab = dine(1, [3, 3, 2, 3, 2, 3, 2, 3, 1, 2])
  expect tab.count(css(".toppled")) == 1
  expect_all_in_frame(tab)
}

test "zoomed out, all of the scaffold shows at any height, standing or toppled, in any window" {
  set_time_limit(120s)
  tab = dine(183, tallest_answers[..17])
  expect_all_in_any_window(tab)
  answer(tab, tallest_answers[17..])
  expect tab.count(css(".toppled .storey")) == 12
  expect_all_in_any_window(tab)

  for seed in 0..12 {
    store_save(tab, Record(seed, random_moves(seed)))
    if tab.count(css(".tower")) > 0 { expect_all_in_any_window(tab) }
  }
}
