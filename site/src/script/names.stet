// What things and their gaps are called, which depends on what's been said about them.
import ../rules/lies { Lie }
import ../rules/things { Detail, Thing }

pub fn name_of(thing: Thing, told: [Lie]) -> Text {
  naming = told.first_where(lie => lie.detail == thing.naming) else return thing.title
  if naming.label.strip_prefix("The ") is some(rest) { "the {rest}" } else { naming.label }
}

pub data Wording { label: Text, question: Text }

// Only a thing that's blamed for the noise is known to be in the room.
table wording_if_blamed(detail: Detail) -> Wording? {
  :dog_vet    => Wording { label: "Sees a vet?", question: "He sounds unwell. Does % see a vet?" }
  :dog_unseen => Wording { label: "Why invisible?", question: "I've looked everywhere. Why can't I see %?" }
  else        => none
}

pub fn wording_of(detail: Detail, told: [Lie]) -> Wording {
  is_blamed = told.any(lie => lie.detail == :noise and lie.mentions == detail.thing)
  if is_blamed and wording_if_blamed(detail) is some(wording) { return wording }
  Wording { label: detail.label, question: detail.question }
}

// The asker uses a name only if it's among the lies that they know.
pub fn question_about(detail: Detail, known: [Lie]) -> Text {
  thing = detail.thing else return detail.question
  wording_of(detail, known).question.replace("%", name_of(thing, known))
}
