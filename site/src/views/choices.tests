import test_tabs { BrowserTab, css }
import ../helpers { answer, blame_the_dog, carry_on, dine }
import ../rules/guests { Guest }

with test_tabs

// Only the excuse, two pieces of news and five fibs of one foot are left uncracked.
fn scrape_through_to_dessert(tab: BrowserTab) {
  answer(tab, [1; 17])
  carry_on(tab)
}

fn doubt_counts(tab: BrowserTab) -> List<Int> {
  Guest.all.map(guest => tab.count(css(".guest-{guest.name} .raised")))
}

test "at dessert the story is measured, and the record outlasts the next dinner" {
  tab = blame_the_dog()
  scrape_through_to_dessert(tab)
  expect tab.texts(css("[aria-current=step]")) == ["Dessert"]
  expect tab.texts(css(".height b")) == ["13 ft"]
  expect tab.texts(css(".farewell h2")) == ["Dessert! You built a small heap of fibs."]
  expect tab.has_text(css(".farewell"), "Nan is knitting a coat for Biscuit.")

  tab.click("Come to dinner again")
  expect tab.count(css(".plank")) == 0 and tab.count(css(".raised")) == 0
  tab.click("Sit down")
  answer(tab, [3])
  tab.click("I'm haunted")
  tab.click("Admit that it was the chair")
  expect tab.texts(css(".farewell h2")) == ["“It was the chair.”"]
  expect tab.is_visible("Your tallest tale to reach dessert: 13 ft")
}

test "a shorter story doesn't replace the record" {
  tab = blame_the_dog()
  tab.store(:local, "tallest", "40")
  scrape_through_to_dessert(tab)
  expect tab.is_visible("Your tallest tale to reach dessert: 40 ft")
}

test "a guest's third doubt ends the dinner, and it's then too late to confess" {
  tab = blame_the_dog()
  answer(tab, [2; 13])
  expect tab.texts(css(".farewell h2")) == ["Nan has found you out."]
  expect tab.has_text(
    css(".farewell"),
    "two accounts of where you live, your money and last summer.",
  )
  expect tab.stored(:local, "tallest") is none

  tab.click("Little Keith (cracked)")
  expect tab.texts(css("dialog button")) == ["Leave it"]
}

test "if one answer takes Margaret and Kit to three doubts, it's Margaret who finds you out" {
  tab = dine(1, [3, 3, 1, 2, 3, 1, 3, 2])
  expect doubt_counts(tab) is [_, 3, _, 3]
  expect tab.texts(css(".farewell h2, .farewell p"))[..2] == [
    "Margaret has found you out.",
    "Margaret brings down the pepper mill like a gavel, and asks you to rise.",
  ]
}

test "if gossip takes Gerald and Kit to three doubts, it's Gerald, though Kit spoke first" {
  tab = dine(10, [3, 1, 3, 1, 3, 2, 1, 3])
  expect tab.texts(css("[aria-current=step]")) == ["Roast"] and doubt_counts(tab) == [1, 2, 2, 1]

  tab.click("Let them talk")
  expect tab.texts(css(".talk .accusation b")) == ["Kit", "Gerald", "Kit"]
  expect doubt_counts(tab) == [1, 2, 3, 3]
  expect tab.texts(css(".farewell h2, .farewell p"))[..2] == [
    "Gerald has found you out.",
    "Gerald turns his crossword round. It has been a diagram all along.",
  ]
}

test "Sam warns of a clash, and says whether anyone listening would notice" {
  tab = blame_the_dog()
  answer(tab, [1; 6])
  expect tab.is_visible("After the fish, Margaret and Gerald will compare notes.")
  expect tab.texts(css(".kick")) == [
    "You said you are an only child. Keep this from Kit.",
    "You said you can't drive. Margaret will notice.",
  ]

  tab.click("warning kicks")
  tab.reload()
  expect tab.count(css(".answer")) == 3 and tab.count(css(".kick")) == 0
}

test "each answer says how tall it is, and whether what it mentions is new" {
  tab = blame_the_dog()
  answer(tab, [1; 5])
  expect tab.texts(css(".stakes b")) == ["+1 ft", "+3 ft", "+5 ft"]
  expect tab.texts(css(".mention"))
    == ["invents your cousin", "props up the vet", "invents your nemesis"]
}

test "Sam warns of a mention after a send-off, and the accusation says what's wrong" {
  tab = dine(7, [3, 2, 1, 2, 3])
  tab.click("the goose: Who's minding?")
  tab.click("Change the subject to this")
  expect tab.texts(css(".answer:nth-child(2) .kick"))
    == ["You said you saw the ghost go into the light. Kit will notice."]

  answer(tab, [2])
  expect tab.texts(css(".talk .accusation > *")) == [
    "Kit",
    "Oh, this is good. You saw the ghost go into the light, but you still have the ghost? Did she forget her handbag?",
    "Kit heard “Saw the light”, and heard “A ghost has it”.",
  ]
}

test "Sam says who to keep a mention from, if no listener knows of the send-off" {
  tab = dine(1, [1, 2, 1, 2, 3, 1, 1])
  expect tab.texts(css(".answer:nth-child(1) .kick"))
    == ["You said you had your cousin removed for good. Keep this from Nan, Gerald and Kit."]
}

test "the ending names an invention among the topics that you were found out over" {
  tab = dine(1, [4, 1, 3, 2, 3, 2])
  expect tab.texts(css(".farewell h2")) == ["Gerald has found you out."]
  expect tab.has_text(css(".farewell"), "two accounts of your driving, your nights and the ghost.")
}

test "a send-off's card says what it would cost, and a later mention's that it adds nothing" {
  tab = dine(7, [3, 2, 1, 2])
  carry_on(tab)
  expect tab.texts(css(".stakes > *"))
    == ["+3 ft", "+5 ft", "+0 ft", "sends the ghost off, which would cost 6 ft"]

  answer(tab, [3])
  tab.click("the goose: Who's minding?")
  tab.click("Change the subject to this")
  expect tab.texts(css(".stakes > *"))
    == ["+1 ft", "props up the vet", "+0 ft", "would add nothing, as the ghost is gone", "+5 ft"]
}
