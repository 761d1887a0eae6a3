// What things and their gaps are called, which depends on what's been said about them.
import ../rules/guests { Guest }
import ../rules/lies { Lie }
import ../rules/things { Detail, Thing }

table naming_detail(thing: Thing) -> Detail? {
  :dog        => :dog_name
  :condition  => :condition_name
  :ghost      => :ghost_name
  :band       => :band_name
  :vet        => :vet_name
  :specialist => :specialist_name
  :cousin     => :cousin_name
  :nemesis    => :nemesis_name
  :medium     => :medium_name
  :goose      => :goose_name
  :rash       => :rash_name
  :trial      => none
}

pub fn name_of(thing: Thing, told: [Lie]) -> Text {
  naming = told.first_where(lie => lie.detail == naming_detail(thing)) else return thing.title
  if naming.label.strip_prefix("The ") is some(rest) { "the {rest}" } else { naming.label }
}

// These follow the word "you". The first is what a send-off says, and the second is what a later
// mention implies.
pub table parting(thing: Thing) -> Str {
  :dog        => "sent the dog to a farm"
  :condition  => "are cured of your condition"
  :ghost      => "saw the ghost go into the light"
  :band       => "split up with your band"
  :vet        => "lost the vet to the Antarctic"
  :specialist => "lost the specialist to the hills"
  :cousin     => "had your cousin removed for good"
  :nemesis    => "were dumped by your nemesis"
  :medium     => "lost the medium when she closed down"
  :goose      => "waved the goose off for good"
  :rash       => "are rid of the rash"
  :trial      => "had the trial called off"
}

pub table lingering(thing: Thing) -> Str {
  :dog        => "still have the dog"
  :condition  => "still have your condition"
  :ghost      => "still have the ghost"
  :band       => "are still in your band"
  :vet        => "still see the vet"
  :specialist => "still see the specialist"
  :cousin     => "still have your cousin"
  :nemesis    => "still have your nemesis"
  :medium     => "still use the medium"
  :goose      => "still have the goose"
  :rash       => "still have the rash"
  :trial      => "still face the trial"
}

pub data Wording { label: Text, question: Text }

// Only a thing that's blamed for the noise is known to be in the room.
table wording_if_blamed(detail: Detail) -> Wording? {
  :dog_vet    => Wording { label: "Sees a vet?", question: "He sounds unwell. Does % see a vet?" }
  :dog_unseen => Wording { label: "Why invisible?", question: "I've looked everywhere. Why can't I see %?" }
  else        => none
}

pub fn wording_of(detail: Detail, told: [Lie]) -> Wording {
  is_blamed = told.any(lie => lie.detail == :noise and lie.mentions == detail.thing)
  if is_blamed and wording_if_blamed(detail) is some(wording) { return wording }
  Wording { label: detail.label, question: detail.question }
}

// The asker uses a name only if it's among the lies that they know.
pub fn question_about(detail: Detail, known: [Lie]) -> Text {
  thing = detail.thing else return detail.question
  wording_of(detail, known).question.replace("%", name_of(thing, known))
}

pub fn guest_list(some_guests: [Guest]) -> Text {
  in_a_list(some_guests.map(guest => "{guest.title}"))
}

pub fn quoted(lies: [Lie]) -> Text { in_a_list(lies.map(lie => "“{lie.label}”")) }

pub fn in_a_list(names: [Text]) -> Text {
  if names.size < 2 { return names.join("") }
  last = names.size - 1
  "{names[..last].join(", ")} and {names[last]}"
}

expect in_a_list([]) == ""
expect in_a_list(["Nan"]) == "Nan"
expect in_a_list(["Nan", "Gerald", "Kit"]) == "Nan, Gerald and Kit"
