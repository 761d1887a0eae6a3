import test_tabs { css }
import ../helpers { answer, blame_the_dog }

with test_tabs

test "the table shows what each guest believes, and what they doubt" {
  tab = blame_the_dog()
  tab.click("Who knows what")
  expect tab.is_visible("You haven't let anything slip about yourself yet.")

  answer(tab, [2; 6])
  expect tab.texts(css("thead th")) == ["That you…", "Nan", "Margaret", "Gerald", "Kit"]
  expect tab.texts(css("tbody span")).chunks(5).map(row => row.join(" ")) == [
    "live on a houseboat doubts – doubts doubts",
    "live on the ninth floor doubts – doubts doubts",
    "are extremely rich – – – believes",
    "spent last summer in Peru believes – – believes",
    "are up all night believes believes believes believes",
  ]
}
