import test_tabs { css }
import ../helpers { answer, blame_the_dog, carry_on, dine }

with test_tabs

test "the place cards say who will hear your answer, and who has gone to gossip" {
  tab = blame_the_dog()
  expect tab.texts(css(".attention"))
    == ["listening", "in the kitchen", "listening", "in headphones"]
  answer(tab, [2, 2])
  expect tab.texts(css(".attention")) == ["asleep", "in the kitchen", "listening", "listening"]
  answer(tab, [2])
  expect tab.texts(css(".attention"))
    == ["whispering", "at the table", "at the table", "whispering"]
  answer(tab, [2, 2])
  expect tab.texts(css(".attention"))
    == ["asleep", "in the kitchen", "at his crossword", "listening"]
}

test "each place card counts that guest's own doubts" {
  tab = blame_the_dog()
  answer(tab, [2; 10])
  expect Guest.all.map(guest => tab.count(css(".guest-{guest.name} .raised"))) == [2, 1, 1, 2]
  expect tab.name_of(css(".guest-kit .doubts")) == "2 of 3 doubts"
}

test "above three doubts, a screen reader is given just the count" {
  tab = dine(430, [4, 2, 3, 1, 1, 3, 3])
  carry_on(tab)
  expect Guest.all.map(guest => tab.name_of(css(".guest-{guest.name} .doubts")))
    == ["4 doubts", "1 of 3 doubts", "1 of 3 doubts", "4 doubts"]
}

test "each invention joins the party" {
  tab = blame_the_dog()
  expect tab.attribute(css(".figment"), "href") == "/things/dog.svg"
  answer(tab, [1, 1])
  expect tab.count(css(".figment")) == 2 and tab.count(css(".figment[href$='vet.svg']")) == 1
}

test "an invention that's sent off leaves a shadow and a card, and the others stay" {
  tab = dine(7, [3, 2, 1, 2])
  expect tab.count(css(".figment.gone, .notice")) == 0
  answer(tab, [3])
  expect tab.attribute(css(".figment.gone"), "href") == "/things/ghost.svg"
  expect tab.texts(css(".notice")) == ["Gone"] and tab.count(css(".figment:not(.gone)")) == 2
}
