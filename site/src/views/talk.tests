import test_tabs { BrowserTab, css, open_tab, role }
import ../helpers { answer, blame_the_dog, carry_on, dine }

with test_tabs

// Who speaks, and each aside, with the words of the question.
fn exchange(tab: BrowserTab) -> List<Text> {
  tab.texts(css(".talk .accusation b, .talk .aside, .talk .question > *"))
}

// The height of the frame that the earlier conversation scrolls in.
fn room_to_read_back(tab: BrowserTab) -> F64 {
  tab.click("Talk")
  tab.bounding_box(role(:tabpanel)).height
}

test "on a phone, what was said earlier can be read back" {
  set_time_limit(120s)
  tab = blame_the_dog()
  tab.resize(390, 750)
  answer(tab, [2, 2])
  expect room_to_read_back(tab) >= 200.0
  expect tab.texts(css(".transcript span")) == [
    "Good heavens. What was that?",
    "That was my dog. He's under the table, and he's very sorry.",
    "And what is this dog of yours called?",
    "Little Keith. My cousin named him, and then left him on my houseboat.",
    "He sounds unwell. Does Little Keith see a vet?",
    "The vet comes to us. We're on the ninth floor, so she brings a packed lunch.",
    "Hold on. You live on a houseboat, but you live on the ninth floor? That must have been quite a tide.",
    "I've looked everywhere. Why can't I see Little Keith?",
  ]
}

test "a window of any size has room to read the whole conversation, and it all fits across" {
  set_time_limit(120s)
  tab = blame_the_dog()
  answer(tab, [2; 4])
  sizes = [(320, 560), (750, 340), (820, 1100), (1280, 600), (1366, 650), (1920, 950)]
  for (width, height) in sizes {
    tab.resize(width, height)
    expect room_to_read_back(tab) >= 200.0
    expect not tab.overflows_horizontally(css("html, .story > header, [role=tablist]"))
  }
}

test "the transcript is empty until you sit down" {
  tab = open_tab("/")
  tab.click("Talk")
  expect tab.texts(css(".transcript p")) == ["Nothing has been said yet."]
}

test "the conversation shows who takes a question over after a change of subject" {
  tab = dine(3, [1, 1])
  tab.click("the vet: Name?")
  tab.click("Change the subject to this")
  expect tab.texts(css(".talk .aside, .talk .question > *")) == [
    "You knock over the salt, and the conversation rolls another way.",
    "Kit looks blank. Nan leans in, and takes over the question.",
    "Nan",
    "I know every vet in the county. Which is yours?",
  ]
  expect tab.texts(css(".listening b")) == ["Nan", "Gerald", "Kit"]
}

test "the conversation shows who takes a question over after a confession" {
  tab = dine(7, [4, 1, 2])
  tab.click("My cousin sings")
  tab.click("Confess it")
  expect tab.texts(css(".talk .aside, .talk .question > *")) == [
    "No other lie falls.",
    "Kit looks blank. Margaret comes in from the kitchen, and takes over the question.",
    "Margaret",
    "What does your cousin do for a living?",
  ]
  expect tab.texts(css(".listening b")) == ["Margaret", "Kit"]
}

test "nobody hunts for a dog who only sings in your band" {
  tab = dine(17, [4, 1, 2])
  expect tab.texts(css(".talk .question > *"))
    == ["Margaret", "Sam has never once seen the dog. Why not?"]
  expect tab.texts(css(".answer .words")) == [
    "He's learned to hide. I'm asleep by eight, and then my goose is in charge.",
    "He's faded. It's a rash that I brought back from my summer in Peru.",
    "Witness protection, until my trial. I'm too broke for guards, so I sit up all night.",
  ]
  expect tab.texts(css(".asked text")) == ["Why never seen?"]

  tab.click("the dog: Sees a vet?")
  expect tab.texts(css("dialog p")) == ["“I do hope he's looked after. Does the dog see a vet?”"]
  tab.click("Leave it")
  expect tab.count("the dog: Why never seen?") == 1
}

test "Gerald presses you in place of going back to his crossword, even once his doubt has gone" {
  tab = dine(1, [1, 2, 2])
  expect exchange(tab) == [
    "Gerald",
    "Gerald turns to a clean page in his notebook. He hasn't finished with you.",
    "Gerald",
    "I've looked everywhere. Why can't I see Little Keith?",
  ]
  expect tab.texts(css(".listening b")) == ["Gerald", "Kit"] and tab.count(css(".raised")) == 1

  tab.click("Little Keith (cracked)")
  tab.click("Confess it")
  expect exchange(tab)[1..] == ["Gerald", "I've looked everywhere. Why can't I see the dog?"]
  expect tab.texts(css(".listening b")) == ["Gerald", "Kit"] and tab.count(css(".raised")) == 0
}

test "Margaret presses you after both accusations, and Nan stays awake for it" {
  tab = dine(6, [2, 2, 1, 2, 2])
  expect exchange(tab)[..4] == [
    "Margaret",
    "Nan",
    "Margaret hasn't finished with you. The witness will remain seated.",
    "Margaret",
  ]
  expect tab.texts(css(".asked text")) == ["Caught how?"]
  expect tab.texts(css(".listening b")) == ["Nan", "Margaret", "Gerald", "Kit"]
}

test "Nan and Kit each press you in their own way, and an answer can get you pressed again" {
  expect exchange(dine(1, [1, 1, 1, 2, 1]))[1]
    == "Nan is suddenly wide awake. She hasn't finished with you, dear."

  tab = dine(1, [1; 11])
  still_here = "Kit slides her phone a little closer. She hasn't finished with you, listeners."
  expect exchange(tab)[..3] == ["Kit", still_here, "Kit"]
  expect tab.texts(css(".asked text")) == ["Name?"]
  answer(tab, [1])
  expect exchange(tab)[..3] == ["Kit", still_here, "Kit"]
  expect tab.count("Susan (cracked)") == 1 and tab.texts(css(".listening b")) == ["Kit"]
}

test "with nothing to press you on, Nan falls asleep between her accusation and the next question" {
  tab = dine(1, [3, 3, 1, 1, 2])
  expect tab.texts(css(".talk .accusation b, .talk .aside, .talk .question b"))
    == ["Nan", "Nan shakes her head, and is soon asleep.", "Kit"]
  expect tab.texts(css(".listening b")) == ["Margaret", "Kit"]
}

test "when the fish comes, Gerald asks after the vet, and the subject can't be changed" {
  tab = dine(1, [1, 1, 1, 1])
  carry_on(tab)
  expect tab.texts(css(".talk .question > *")) == ["Gerald", "And how is the vet getting on?"]
  expect tab.texts(css(".listening b")) == ["Nan", "Gerald", "Kit"]
  expect tab.texts(css(".spent")) == ["No subject to change just now"]
  expect tab.count(css("[aria-label='the vet: Any news?'] .asked")) == 1

  tab.click("the goose: Name?")
  expect tab.is_disabled("Change the subject to this")
  expect tab.texts(css("dialog small"))
    == ["You can't change the subject while a guest is asking after one of your inventions."]
  tab.click("Leave it")

  answer(tab, [1])
  expect tab.count("Has her arm back") == 1 and tab.count(css(".spent")) == 0
}

test "the conversation says that an invention is back, once its send-off is confessed" {
  tab = dine(7, [3, 2, 1, 2, 3])
  tab.click("Saw the light (worthless)")
  tab.click("Confess it")
  expect tab.texts(css(".talk .aside"))
    == ["No other lie falls. There is a small cheer for the return of Maureen."]
}
