// Joins names into a list, as they'd be spoken.
import ../rules/guests { Guest }
import ../rules/lies { Lie }

pub fn guest_list(some_guests: [Guest]) -> Text {
  in_a_list(some_guests.map(guest => "{guest.title}"))
}

pub fn quoted(lies: [Lie]) -> Text { in_a_list(lies.map(lie => "“{lie.label}”")) }

pub fn in_a_list(names: [Text]) -> Text {
  if names.size < 2 { return names.join("") }
  last = names.size - 1
  "{names[..last].join(", ")} and {names[last]}"
}

expect in_a_list([]) == ""
expect in_a_list(["Nan"]) == "Nan"
expect in_a_list(["Nan", "Gerald", "Kit"]) == "Nan, Gerald and Kit"
