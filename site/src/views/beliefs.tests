import test_tabs { BrowserTab, css }
import ../helpers { answer, blame_the_dog, dine, store_save }
import ../rules/player { random_moves }
import ../saving { Record }

with test_tabs

test "the table shows what each guest believes, and what they doubt" {
  tab = blame_the_dog()
  tab.click("Who knows what")
  expect tab.is_visible("You haven't let anything slip about yourself yet.")

  answer(tab, [2; 6])
  expect tab.texts(css("thead th")) == ["That you…", "Nan", "Margaret", "Gerald", "Kit"]
  expect tab.texts(css("tbody span")).chunks(5).map(row => row.join(" ")) == [
    "live on a houseboat doubts – doubts doubts",
    "live on the ninth floor doubts – doubts doubts",
    "are extremely rich – – – believes",
    "spent last summer in Peru believes – believes believes",
    "are up all night believes believes believes believes",
  ]
}

fn rows_on_the_cousin(tab: BrowserTab) -> List<Text> {
  lines = tab.texts(css("tbody span")).chunks(5).map(row => row.join(" "))
  lines.filter(line => line.contains("cousin"))
}

test "the table shows who knows of a send-off, and who knows of a later mention" {
  tab = dine(1, [1, 2, 1, 2, 3])
  tab.click("Who knows what")
  expect rows_on_the_cousin(tab)
    == ["had your cousin removed for good believes – believes believes"]

  answer(tab, [1, 1, 1, 2])
  expect rows_on_the_cousin(tab) == [
    "had your cousin removed for good believes – believes believes",
    "still have your cousin – believes – –",
  ]

  tab.click("Let them talk")
  expect rows_on_the_cousin(tab) == [
    "had your cousin removed for good believes doubts doubts believes",
    "still have your cousin – doubts doubts –",
  ]
}

// The panel is narrowest at 901, where it first stands beside the room.
fn expect_every_guest_in_full(tab: BrowserTab) {
  for width in [360, 600, 900, 901, 1024, 1100, 1101, 1280, 1920] {
    tab.resize(width, 600)
    panel = tab.bounding_box(css(".sheet"))
    cells = tab.bounding_boxes(css("th, td, td span"))
    expect cells.all(cell => panel.x < cell.x and cell.x + cell.width < panel.x + panel.width)
    expect not tab.overflows_horizontally(css("html, .sheet, .sheet div, th, td"))
  }
}

test "all four guests show beside a send-off's long row, from 360 wide upward" {
  set_time_limit(120s)
  tab = dine(1, [1, 2, 1, 2, 3])
  tab.click("Who knows what")
  expect tab.is_visible("had your cousin removed for good")
  expect_every_guest_in_full(tab)
}

test "all four guests show at the end of a dinner, when the table is at its fullest" {
  set_time_limit(120s)
  tab = blame_the_dog()
  tab.click("Who knows what")
  for seed in 1..=4 {
    store_save(tab, Record(seed, random_moves(seed)))
    expect tab.count(css(".doubted")) > 0
    expect_every_guest_in_full(tab)
  }
}
