import ./guests { Guest }

// After each course, its two gossips go off together and compare notes.
pub table Course | title: Str | questions: Int | gossips: (Guest, Guest) | errand: Str {
  soup           | "Soup"     | 4              | (:nan, :kit)            | "go to look for Nan's glasses"
  fish           | "Fish"     | 4              | (:margaret, :gerald)    | "go to check on the roast"
  roast          | "Roast"    | 4              | (:gerald, :kit)         | "go to take the bins out"
  cheese         | "Cheese"   | 3              | (:nan, :margaret)       | "go to fetch the trifle"
}

claim every course: Course { course.gossips.0 != course.gossips.1 }

// Dessert has no questions, so it isn't counted as a course.
pub fn Course.next(self) -> Course? {
  claim if result is some(next) { Int(next) == Int(self) + 1 } else { self == :cheese }

  Course.all.get(Int(self) + 1)
}

expect Course.soup.next() == :fish
expect Course.cheese.next() is none
