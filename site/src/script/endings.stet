// How the evening is remembered.
import ../rules/dinner { Dinner, Ending }
import ../rules/things { Thing }
import ./lists { in_a_list }
import ./names { name_of }
import ./voices { voice_of }

pub data Epilogue { headline: Text, paragraphs: List<Text> }

const most_consequences = 4

table rank(feet: Int) -> Str {
  0..=14  => "a small heap of fibs"
  15..=29 => "a serviceable lean-to"
  30..=44 => "a handsome folly"
  45..=57 => "a local landmark"
  else    => "a hazard to aircraft"
}

pub fn epilogue(ending: Ending, meal: Dinner) -> Epilogue {
  match ending {
    :dessert => Epilogue {
      headline: "Dessert! You built {rank(meal.height())}.",
      paragraphs: consequences(meal) + [
        "As you leave, Margaret sinks into your chair. It makes the noise. She looks you in the eye. “That,” she says, “was my horse.”",
      ],
    }
    :exposed(guest) => {
      topics = meal.hearsay.doubts(guest).map(doubt => "{doubt.topic.title()}")
      Epilogue {
        headline: "{guest.title} has found you out.",
        paragraphs: [
          voice_of(guest).denunciation,
          "You've given two accounts of {in_a_list(topics)}. There will be no trifle.",
        ],
      }
    }
    :came_clean => Epilogue {
      headline: "“It was the chair.”",
      paragraphs: [
        "Gerald sits on it eleven times, from a range of heights. It doesn't make a sound.",
        "It's the first true thing that you've said all evening, and nobody will ever believe it.",
      ],
    }
  }
}

// One paragraph about the things that are still about, or none if they've all gone.
fn consequences(meal: Dinner) -> List<Text> {
  var things = meal.story.things().filter(thing => not meal.story.is_gone(thing))
  if things.is_empty() { return [] }
  things.truncate(most_consequences)
  [
    things
      .map(thing => thing.words().consequence.replace("%", name_of(thing, meal.story.lies)))
      .join(" "),
  ]
}
