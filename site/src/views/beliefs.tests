import test_tabs { BrowserTab, css }
import ../helpers { answer, blame_the_dog, dine }

with test_tabs

test "the table shows what each guest believes, and what they doubt" {
  tab = blame_the_dog()
  tab.click("Who knows what")
  expect tab.is_visible("You haven't let anything slip about yourself yet.")

  answer(tab, [2; 6])
  expect tab.texts(css("thead th")) == ["That you…", "Nan", "Margaret", "Gerald", "Kit"]
  expect tab.texts(css("tbody span")).chunks(5).map(row => row.join(" ")) == [
    "live on a houseboat doubts – doubts doubts",
    "live on the ninth floor doubts – doubts doubts",
    "are extremely rich – – – believes",
    "spent last summer in Peru believes – – believes",
    "are up all night believes believes believes believes",
  ]
}

fn rows_on_the_cousin(tab: BrowserTab) -> List<Text> {
  lines = tab.texts(css("tbody span")).chunks(5).map(row => row.join(" "))
  lines.filter(line => line.contains("cousin"))
}

test "the table shows who knows of a send-off, and who knows of a later mention" {
  tab = dine(1, [1, 2, 1, 2, 3])
  tab.click("Who knows what")
  expect rows_on_the_cousin(tab)
    == ["had your cousin removed for good believes – believes believes"]

  answer(tab, [1, 1, 1, 2])
  expect rows_on_the_cousin(tab) == [
    "had your cousin removed for good believes – believes believes",
    "still have your cousin – believes – –",
  ]

  tab.click("Let them talk")
  expect rows_on_the_cousin(tab) == [
    "had your cousin removed for good believes doubts doubts believes",
    "still have your cousin – doubts doubts –",
  ]
}
