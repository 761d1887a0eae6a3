import test_tabs { BrowserTab, css }
import ../helpers { answer, blame_the_dog, carry_on, dine }

with test_tabs

test "blaming the dog builds one storey, with three gaps" {
  tab = blame_the_dog()
  expect tab.texts(css(".storey text")) == ["the dog"]
  expect tab.texts(css(".plank text")) == ["It was my dog"]
  expect tab.texts(css(".gap text")) == ["Name?", "Sees a vet?", "Why invisible?"]
  expect tab.texts(css(".asked text")) == ["Name?"]
}

test "a storey shows its invention's name for as long as it has one" {
  tab = blame_the_dog()
  answer(tab, [1, 1])
  expect tab.texts(css(".storey text")) == ["Biscuit", "the vet"]
  tab.click("Biscuit")
  tab.click("Confess it")
  expect tab.texts(css(".storey text")) == ["the dog", "the vet"]
}

test "a spotted contradiction cracks both planks, and takes them out of the height" {
  tab = blame_the_dog()
  answer(tab, [2])
  expect tab.texts(css(".height b")) == ["5 ft"]
  answer(tab, [2])
  expect tab.texts(css(".storey text")) == ["Little Keith", "your cousin", "the vet"]
  expect tab.count(css(".pole")) == 3
  expect tab.texts(css(".cracked text")) == ["Little Keith", "The vet makes", "house calls"]
  expect tab.texts(css(".height b")) == ["2 ft"]
}

test "a contradiction that no one guest can see cracks nothing" {
  tab = blame_the_dog()

  // Kit thinks that you're an only child, and Margaret that you have six sisters.
  answer(tab, [1; 7])
  expect tab.count(css(".cracked")) == 0
  expect tab.texts(css(".height b")) == ["11 ft"]
  tab.click("Married my cousin")
  expect tab.texts(css("dd")) == ["1 ft", "Margaret", "“A gift from a cousin”", "no other lie"]
}

test "a pole is drawn from each plank up to the storey that it invented" {
  tab = blame_the_dog()
  answer(tab, [2])
  expect tab.attribute(css(".pole.thing-dog path"), "d") == "M280 -145L280 -191"
  expect tab.attribute(css(".pole.thing-cousin path"), "d") == "M237 -235L245 -269"
}

fn expect_marked(tab: BrowserTab, name: Str) {
  expect tab.texts(css(".marker")) == ["Asked after next"]
  expect tab.name_of(css(".marker")) == "Asked after next: {name}"
}

test "until the cheese is served, the invention that would be asked after next is marked" {
  tab = blame_the_dog()
  expect_marked(tab, "the dog")
  answer(tab, [1, 1, 1])
  expect_marked(tab, "the vet")

  // The vet is being asked after now. The dog and the goose share their latest lie.
  carry_on(tab)
  expect_marked(tab, "Biscuit")

  answer(tab, [1; 10])
  tab.click("Let them talk")
  expect_marked(tab, "Susan")
  tab.click("Bring on the cheese")
  expect tab.texts(css(".talk .question span")) == ["And is the goose behaving itself?"]
  expect tab.count(css(".marker")) == 0
}

test "the mark is on the deck of the invention that it names, and fits a phone" {
  set_time_limit(120s)
  tab = blame_the_dog()
  answer(tab, [1, 1, 1])
  tab.set_reduced_motion(true)
  tab.resize(360, 640)
  marker = tab.bounding_box(css(".marker"))
  expect tab.bounding_boxes(css(".deck")).map(deck => deck.overlaps(marker)) == [false, true, false]
  expect tab.bounding_boxes(css(".marker text, .storey text")).all(text => text.height >= 10.0)
}

test "a gone invention's storey, planks and gaps look it, until the send-off is confessed" {
  tab = dine(7, [3, 2, 1, 2, 3])
  expect tab.texts(css(".height b")) == ["3 ft"]
  expect tab.texts(css(".storey text")) == ["Maureen", "the goose", "the vet"]
  expect tab.texts(css(".storey.gone text")) == ["Maureen"]
  expect tab.texts(css(".epitaph")) == ["Gone"] and tab.name_of(css(".epitaph")) == "Gone: Maureen"
  expect tab.texts(css(".worthless text"))
    == ["I'm haunted", "Maureen", "Killed by", "my goose", "Saw the light"]
  expect tab.texts(css(".closed text")) == ["Wants what?"] and tab.count(css(".cracked")) == 0
  expect tab.count("the ghost: Wants what? (closed)") == 1

  tab.click("the goose: Who's minding?")
  tab.click("Change the subject to this")
  answer(tab, [2])
  expect tab.texts(css(".cracked text")) == ["Saw the light", "A ghost has it"]

  tab.click("Saw the light (cracked)")
  tab.click("Confess it")
  expect tab.texts(css(".height b")) == ["12 ft"]
  expect tab.count(css(".gone, .epitaph, .worthless, .closed, .cracked")) == 0
}
