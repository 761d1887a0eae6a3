// What things are called, which changes once they've been given a name.
import ../rules/guests { Guest }
import ../rules/lies { Lie }
import ../rules/things { Detail, Thing }

table naming_detail(thing: Thing) -> Detail? {
  :dog        => :dog_name
  :condition  => :condition_name
  :ghost      => :ghost_name
  :band       => :band_name
  :vet        => :vet_name
  :specialist => :specialist_name
  :cousin     => :cousin_name
  :nemesis    => :nemesis_name
  :medium     => :medium_name
  :goose      => :goose_name
  :rash       => :rash_name
  :trial      => none
}

pub fn name_of(thing: Thing, told: [Lie]) -> Text {
  naming = told.first_where(lie => lie.detail == naming_detail(thing)) else return thing.title
  if naming.label.strip_prefix("The ") is some(rest) { "the {rest}" } else { naming.label }
}

// The asker uses a name only if it's among the lies that they know.
pub fn question_about(detail: Detail, known: [Lie]) -> Text {
  thing = detail.thing else return detail.question
  detail.question.replace("%", name_of(thing, known))
}

pub fn guest_list(some_guests: [Guest]) -> Text {
  in_a_list(some_guests.map(guest => "{guest.title}"))
}

pub fn quoted(lies: [Lie]) -> Text { in_a_list(lies.map(lie => "“{lie.label}”")) }

pub fn in_a_list(names: [Text]) -> Text {
  if names.size < 2 { return names.join("") }
  last = names.size - 1
  "{names[..last].join(", ")} and {names[last]}"
}

expect in_a_list([]) == ""
expect in_a_list(["Nan"]) == "Nan"
expect in_a_list(["Nan", "Gerald", "Kit"]) == "Nan, Gerald and Kit"
