import json { Json }

pub table Guest | title: Str | distraction: Str {
  nan           | "Nan"      | "asleep"
  margaret      | "Margaret" | "in the kitchen"
  gerald        | "Gerald"   | "at his crossword"
  kit           | "Kit"      | "in headphones"
}

pub Guest is Json
