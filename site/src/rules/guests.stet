pub table Guest | title: Str | role: Str                                    | distraction: Str {
  nan           | "Nan"      | "Sam's grandmother, who has heard it all"    | "asleep"
  margaret      | "Margaret" | "Sam's mother, a magistrate"                 | "in the kitchen"
  gerald        | "Gerald"   | "Sam's father, a fraud investigator"         | "at his crossword"
  kit           | "Kit"      | "Sam's sister, who has a true crime podcast" | "in headphones"
}
