import test_tabs { css }
import ../helpers { answer, blame_the_dog }

with test_tabs

test "once the plates are cleared, you aren't told to change the subject" {
  tab = blame_the_dog()
  answer(tab, [2; 3])
  expect tab.texts(css(".lifelines li:not(.spent)")) == ["Pick a plank to confess it"]
}
