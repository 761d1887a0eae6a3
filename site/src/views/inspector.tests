import test_tabs { BrowserTab, css, open_tab }
import ../helpers { answer, blame_the_dog, carry_on, dine, save_text, store_save, store_save_text }
import ../rules/dinner { Dinner }
import ../rules/player { random_turns }
import ../saving { Record }
import ../script/names { wording_of }

with test_tabs

fn expect_foretold(tab: BrowserTab, gap: Str, asker: Str, listeners: Str) {
  tab.click(gap)
  expect tab.texts(css("dialog dl > *")) == ["Would ask", asker, "Would hear", listeners]
  tab.click("Change the subject to this")
  expect tab.texts(css(".talk .question b")) == [asker]
  expect in_a_list(tab.texts(css(".listening b"))) == listeners
}

fn expect_refused(tab: BrowserTab, bay: Str, button: Str, reason: Str) {
  tab.click(bay)
  expect tab.texts(css("dialog small")) == [reason] and tab.is_disabled(button)
  tab.click("Leave it")
}

fn worth_and_clashes(tab: BrowserTab, plank: Str) -> (Text, Text) {
  tab.click(plank)
  shown = tab.texts(css("dd"))
  tab.click("Leave it")
  (shown[0], shown[2])
}

fn expect_inspected(tab: BrowserTab, detail: Detail, meal: Dinner) {
  lie = meal.story.lie_about(detail)
  vacancy = if meal.story.has_gap(detail) {
    "A gap in your story"
  } else if meal.story.is_subject_gone(detail) {
    "A closed gap"
  } else {
    "No longer in your story"
  }

  expect tab.texts(css("dialog h2")) == [lie?.label else vacancy]
  expect (tab.count(css("dialog .primary:enabled")) == 1)
    == (meal.can_confess(detail) or meal.can_steer_to(detail))
  expect tab.has_text(css("dialog"), "you can answer this") == meal.can_steer_to(detail)
  expect tab.has_text(css("dialog"), "Would ask") == meal.can_steer_to(detail)
}

// Picks the gap, changes the subject to it if that's allowed, and then puts the dinner back.
fn expect_quoted_truly(tab: BrowserTab, gap: Detail, meal: Dinner) {
  thing = gap.thing else return
  kept = save_text(tab)
  tab.press_in("{thing.title}: {wording_of(gap, meal.story.lies).label}", "enter")
  quote = tab.texts(css("dialog p"))
  tab.press_in(
    if meal.can_steer_to(gap) { "Change the subject to this" } else { "Leave it" },
    "enter",
  )
  asked = if meal.can_steer_to(gap) or meal.question()?.detail == gap {
    tab.texts(css(".talk .question span"))
  } else {
    [question_about(gap, meal.story.lies)]
  }

  expect quote == asked.map(words => "“{words}”")
  store_save_text(tab, kept)
}

test "a plank says who knows it, what it clashes with and what rests on it alone" {
  tab = blame_the_dog()
  answer(tab, [2; 8])
  tab.click("Little Keith (cracked)")
  expect tab.texts(css("dd")) == [
    "nothing while it's cracked, and 3 ft if mended",
    "Nan, Gerald and Kit (from Nan)",
    "“The vet makes house calls” and “Won a camel”",
    "“Won a camel”, “Also Gerald”, “Knocks for a medium” and “He's on my jury”",
  ]
}

test "confessing the cousin takes the medium and the trial too, and clears every doubt" {
  set_time_limit(120s)
  tab = blame_the_dog()
  answer(tab, [2; 8])
  tab.hover("Little Keith (cracked)")
  expect tab.count(css(".plank.at-risk")) == 4

  tab.click("Little Keith (cracked)")
  tab.click("Confess it")
  expect tab.texts(css(".storey text"))
    == ["the dog", "the vet", "Banker's Bloom", "the specialist"]
  expect tab.count(css(".bay .plank")) == 4 and tab.count(css(".figment")) == 4
  expect tab.texts(css(".height b")) == ["11 ft"]
  expect tab.texts(css(".debris text"))
    == ["Little Keith", "Also Gerald", "Knocks for", "a medium", "He's on my jury", "Won a camel"]
  expect tab.count(css(".raised")) == 0
  expect tab.has_text(
    css(".talk"),
    "There is a short silence for Also Gerald, the medium and the trial.",
  )

  tab.click("Faded by a rash")
  expect tab.is_disabled("Confess it")
}

test "the rash keeps its name when only one of the two lies that mention it is confessed" {
  tab = blame_the_dog()

  // The last of these is "Avoiding my rash".
  answer(tab, [2, 2, 2, 2, 2, 2, 2, 1])
  tab.click("Faded by a rash")
  tab.click("Confess it")
  expect tab.texts(css(".talk .aside")) == ["No other lie falls."]
  expect tab.count(css(".bay .plank")) == 8 and tab.count("Banker's Bloom") == 1
}

test "a crack that the gossips have just found can be confessed before the next course" {
  tab = blame_the_dog()
  answer(tab, [2; 3])
  tab.click("Let them talk")
  expect tab.count(css(".raised")) == 3

  tab.click("Little Keith (cracked)")
  tab.click("Confess it")
  expect tab.count(css(".raised")) == 0 and tab.is_visible("Bring on the fish")
}

test "between courses you can confess once, and can still admit that it was the chair" {
  tab = dine(1, [1, 1, 1, 1])
  expect_refused(
    tab,
    "the vet: Name?",
    "Change the subject to this",
    "Nobody is asking you anything just now.",
  )

  tab.click("Biscuit")
  tab.click("Confess it")
  expect tab.texts(css(".height b")) == ["4 ft"]
  expect tab.texts(css(".lifelines li"))[0] == "No confession left in this course"
  expect_refused(
    tab,
    "Takes the bus to the vet",
    "Confess it",
    "You've already confessed during this course.",
  )

  tab.click("Let them talk")
  expect tab.texts(css(".talk .aside"))
    == ["Nan has nothing new for Kit.", "Kit tells Nan about “Takes the bus to the vet”."]

  tab.click("It was my dog")
  expect tab.texts(css("dialog small"))
    == ["Everything rests on this one, so confessing it ends the dinner."]
  tab.click("Admit that it was the chair")
  expect tab.texts(css(".talk .yours span")) == ["Stop. None of it is true. It was the chair."]
  expect tab.texts(css(".height b")) == ["0 ft"]
  expect tab.texts(css(".culprit text")) == ["The chair has no comment."]
  expect tab.texts(css(".farewell p"))[0]
    .starts_with("Gerald sits on it eleven times, from a range of heights.")
}

test "thinking better of a confession costs nothing" {
  tab = blame_the_dog()
  answer(tab, [1])
  tab.press_in("Biscuit", "enter")
  tab.press("escape")
  tab.click("Biscuit")
  tab.click("Leave it")
  tab.click("Biscuit")
  expect tab.is_enabled("Confess it")
}

test "a gap can be answered in place of the question, once in a course" {
  tab = blame_the_dog()
  tab.click("the dog: Why invisible?")
  tab.click("Change the subject to this")
  expect tab.texts(css(".talk .question span"))
    == ["I've looked everywhere. Why can't I see the dog?"]
  expect tab.texts(css(".spent")) == ["No change of subject left in this course"]
  tab.click("the dog: Name?")
  expect tab.is_disabled("Change the subject to this")
}

test "once the subject has been changed, each gap says why it can't be picked" {
  change = "Change the subject to this"
  tab = dine(5, [1, 2])
  tab.click("your cousin: Can we meet?")
  tab.click(change)
  expect tab.texts(css(".talk .aside")).last()
    == "Margaret looks blank. Nan wakes with a start, and takes over the question."

  expect_refused(
    tab,
    "your cousin: Can we meet?",
    change,
    "This is what you're being asked right now.",
  )
  expect_refused(
    tab,
    "your cousin: His job?",
    change,
    "You've already changed the subject during this course.",
  )
}

test "a gap says who would ask and who would hear, and that's what happens" {
  expect_foretold(dine(5, [1, 2]), "your cousin: Can we meet?", "Nan", "Nan and Margaret")
  expect_foretold(dine(21, [1, 2]), "the vet: Her verdict?", "Gerald", "Gerald and Kit")
  expect_foretold(dine(2, [4]), "your band: Who sings?", "Nan", "Nan, Margaret and Kit")
}

test "a gap whose answers have all been confessed says why it can't be picked" {
  set_time_limit(120s)
  tab = blame_the_dog()
  for name in ["Biscuit", "Little Keith", "Señor Trumpet"] {
    if tab.texts(css(".asked text")) == ["Any news?"] { answer(tab, [1]) }
    if tab.count(css("[aria-label='the dog: Name?'] .asked")) == 0 {
      tab.click("the dog: Name?")
      tab.click("Change the subject to this")
    }

    while tab.count(css(".answer")) > 0 { answer(tab, [1]) }
    tab.click(css(".bay", text: name))
    tab.click("Confess it")
    carry_on(tab)
  }

  tab.click("the dog: Name?")
  expect tab.is_disabled("Change the subject to this")
  expect tab.texts(css("dialog small")) == ["You've confessed every answer that you had for this."]
}

test "a gap that's confessed away in another tab is no longer offered" {
  first = blame_the_dog()
  answer(first, [2, 2])
  second = open_tab("/")
  second.click("the vet: Name?")
  first.click("The vet makes house calls (cracked)")
  first.click("Confess it")
  expect second.texts(css("dialog h2")) == ["No longer in your story"]
  expect second.texts(css("dialog button")) == ["Leave it"]
}

test "a closer look shows what a send-off has made worthless, and what clashes with it" {
  tab = dine(1, [1, 2, 1, 2, 3, 1, 1, 1, 2])
  tab.click("Let them talk")
  expect worth_and_clashes(tab, "Little Keith (worthless)")
    == ("nothing while your cousin is gone, and otherwise 3 ft", "nothing")
  expect worth_and_clashes(tab, "Married my cousin (cracked)")
    == ("nothing while it's cracked or your cousin is gone, and otherwise 1 ft", "“Twice removed”")
  expect worth_and_clashes(tab, "Twice removed (cracked)")
    == ("nothing, and confessing it brings your cousin back", "“Married my cousin”")

  answer(tab, [3])
  expect worth_and_clashes(tab, "Little Keith (worthless)").0
    == "nothing while the dog is gone or your cousin is gone, and otherwise 3 ft"
}

test "a closed gap says why it can't be picked" {
  tab = dine(7, [3, 2, 1, 2, 3])
  tab.click("the ghost: Wants what? (closed)")
  expect tab.texts(css("dialog p")) == [
    "Nobody will ask about this while the ghost is gone, and you can't change the subject to it.",
  ]
  expect tab.texts(css("dialog button")) == ["Leave it"]
}

test "a gap quotes Gerald, who never heard Biscuit's name, and he then asks just that" {
  tab = dine(4, [1, 1])
  tab.click("the dog: Why invisible?")
  expect tab.texts(css("dialog p")) == ["“I've looked everywhere. Why can't I see the dog?”"]
  expect tab.texts(css("dialog dl > *"))[..2] == ["Would ask", "Gerald"]
  tab.click("Change the subject to this")
  expect tab.texts(css(".talk .question > *"))
    == ["Gerald", "I've looked everywhere. Why can't I see the dog?"]
}

test "the gap that's being asked about quotes the conversation" {
  tab = dine(4, [1, 1])
  expect tab.texts(css(".talk .question > *"))
    == ["Gerald", "He sounds unwell. Does the dog see a vet?"]
  tab.click("the dog: Sees a vet?")
  expect tab.texts(css("dialog p")) == ["“He sounds unwell. Does the dog see a vet?”"]
}

// In these dinners the vet's name comes and goes, both as a gap and as a lie.
test "a closer look stays true to the story, whatever another tab plays" {
  set_time_limit(120s)
  tab = blame_the_dog()
  answer(tab, [2, 2])
  tab.click("the vet: Name?")
  seed = each(9, 12, 20)
  for turn in random_turns(seed) {
    store_save(tab, Record(seed, turn.moves))
    expect_inspected(tab, :vet_name, turn.after)
  }
}

test "a closer look at any gap quotes just what is asked, or then would be" {
  set_time_limit(120s)
  tab = dine(1, [])
  seed = each(1, 2, 3)
  for turn in random_turns(seed) {
    store_save(tab, Record(seed, turn.moves))
    meal = turn.after
    for gap in Detail.all {
      if meal.story.has_gap(gap) or meal.question()?.detail == gap {
        expect_quoted_truly(tab, gap, meal)
      }
    }
  }
}
