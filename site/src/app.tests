import test_tabs { css, open_tab, wait }
import ./helpers { answer, blame_the_dog, dine, save_text }

with test_tabs

test "sitting down makes a noise, which has four excuses" {
  tab = open_tab("/")
  expect tab.count(css(".noise")) == 0
  tab.click("Sit down")
  expect tab.count(css(".noise")) == 1
  expect tab.texts(css(".talk .question span")) == ["Good heavens. What was that?"]
  expect tab.texts(css(".mention"))
    == ["invents the dog", "invents your condition", "invents the ghost", "invents your band"]
}

// dinner.tests plays it with any seed, which is too slow on the page.
test "README.md's first course goes as it says" {
  tab = dine(each(0, 1, 2, 999_999_999), [])
  expect tab.texts(css(".talk .question > *")) == ["Margaret", "Good heavens. What was that?"]

  tab.press("1")
  expect tab.texts(css(".height b, .plank text")) == ["2 ft", "It was my dog"]
  expect tab.texts(css(".gap text")) == ["Name?", "Sees a vet?", "Why invisible?"]
  for _ in 0..3 {
    expect tab.count(css(".asked")) == 1
    tab.press("1")
  }

  expect tab.has_text(css(".pause"), "The plates are cleared. Nan and Kit go")
  for _ in 0..2 { tab.press("c") }
  expect tab.has_text(css(".talk"), "The fish arrives")
}

test "once the dog has a name, the guests use it" {
  tab = blame_the_dog()
  expect tab.texts(css(".talk .question > *")) == ["Nan", "And what is this dog of yours called?"]
  answer(tab, [1])
  expect tab.texts(css(".talk .question > *"))
    == ["Gerald", "He sounds unwell. Does Biscuit see a vet?"]
}

test "a guest who missed the vet's name doesn't use it" {
  tab = blame_the_dog()
  answer(tab, [1; 6])
  expect tab.texts(css(".talk .question > *"))
    == ["Margaret", "However did you come across Dr. Spoon?"]
  answer(tab, [1])
  expect tab.texts(css(".talk .question > *")) == ["Nan", "And what did the vet say, last time?"]
}

test "only the guest who heard both lies objects, until the others compare notes" {
  tab = blame_the_dog()
  answer(tab, [2, 2])
  expect tab.texts(css(".talk .accusation > *")) == [
    "Gerald",
    "Hold on. You live on a houseboat, but you live on the ninth floor? That must have been quite a tide.",
    "Gerald heard “Little Keith”, and heard “The vet makes house calls”.",
  ]

  answer(tab, [2])
  expect tab.count(css(".talk .accusation")) == 0
  tab.click("Let them talk")
  expect tab.texts(css(".talk .aside")) == [
    "Nan tells Kit about “Little Keith”.",
    "Kit tells Nan about “The vet makes house calls” and “Faded by a rash”.",
  ]
  expect tab.texts(css(".talk .accusation small"))
    == ["Nan heard “Little Keith”, and got “The vet makes house calls” from Kit. Kit noticed too."]

  tab.click("Bring on the fish")
  expect tab.texts(css("[aria-current=step]")) == ["Fish"]
}

test "a double click gives one answer, and not two" {
  tab = blame_the_dog()
  tab.double_click(css(".answer:nth-child(1)"))
  expect tab.texts(css(".plank text")) == ["It was my dog", "Biscuit"]
}

test "what was said earlier can be read back" {
  tab = blame_the_dog()
  answer(tab, [1])
  expect tab.texts(css(".earlier span")) == [
    "Good heavens. What was that?",
    "That was my dog. He's under the table, and he's very sorry.",
    "And what is this dog of yours called?",
  ]
}

test "the sound stays off once it's turned off" {
  tab = open_tab("/")
  expect tab.attribute("Sound", "aria-pressed") == "true"
  tab.click("Sound")
  tab.reload()
  expect tab.attribute("Sound", "aria-pressed") == "false"
}

test "the keys play the game, and one that's held down answers only once" {
  tab = blame_the_dog()
  tab.key_down("3")
  tab.key_repeat("3")
  tab.key_up("3")
  tab.press("c")
  tab.press("4")
  expect tab.texts(css(".plank text")) == ["It was my dog", "Señor Trumpet"]

  for key in ["1", "1", "c", "c"] { tab.press(key) }
  expect tab.texts(css("[aria-current=step]")) == ["Fish"]
}

test "a key that's pressed in a dialog tells no lie" {
  tab = blame_the_dog()
  tab.click(each("How to play", "It was my dog", "Start again"))
  expect tab.count(css("dialog")) == 1
  tab.press("1")
  tab.press("escape")
  expect tab.count(css("dialog")) == 0 and tab.count(css(".plank")) == 1
}

test "starting again asks first" {
  tab = blame_the_dog()
  tab.click("Start again")
  tab.click("Stay")
  expect tab.count(css(".plank")) == 1
  tab.click("Start again")
  tab.click("Climb out")
  expect tab.count(css(".plank")) == 0 and tab.is_visible("Sit down")
}

test "once you're found out, starting again doesn't ask" {
  tab = dine(1, [3, 3, 2, 3, 3, 3])
  expect tab.texts(css(".farewell h2, .farewell p")) == [
    "Kit has found you out.",
    "Kit takes a microphone out of the flowers. “And that's our season finale.”",
    "You've given two accounts of your money, last summer and your driving. There will be no trifle.",
  ]

  tab.click("Start again")
  expect tab.is_visible("Sit down") and tab.count(css("dialog, .plank")) == 0
}

test "no run of clicks and reloads breaks the page" {
  set_time_limit(120s)
  tab = blame_the_dog()
  answer(tab, [2; 5])
  tab.run_random_steps(80)
  expect tab.count(css("#choices > *")) == 1
}

test "on a phone, the house rules open at their start" {
  set_time_limit(120s)
  tab = open_tab("/")
  tab.resize(360, 560)
  tab.click("How to play")
  wait(1s)
  expect tab.bounding_box(css("dialog h2")).y > 0.0
}

test "every dialog opens at its heading in a short window, and Enter there decides nothing" {
  set_time_limit(120s)
  tab = blame_the_dog()
  answer(tab, [2, 2])
  tab.resize(568, 260)
  kept = save_text(tab)
  for opener in ["Little Keith (cracked)", "the vet: Name?", "Start again", "How to play"] {
    tab.press_in(opener, "enter")
    wait(1s)
    expect tab.bounding_box(css("dialog h2")).y > tab.bounding_box(css("dialog")).y
    tab.press("enter")
    tab.press("escape")
    expect tab.count(css("dialog")) == 0 and save_text(tab) == kept
  }
}

test "the house rules tell of being pressed, of asking after, and of send-offs" {
  tab = blame_the_dog()
  tab.click("How to play")
  expect tab.texts(css("dialog .house-rules b"))[3..]
    == ["Expect to be pressed.", "Wriggle.", "Keep them alive.", "Or send them off."]
}
