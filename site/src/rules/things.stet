// What can be invented over dinner, and what the guests will want to know about each invention.
import json { Json }

pub table Thing | title: Str {
  dog           | "the dog"
  condition     | "your condition"
  ghost         | "the ghost"
  band          | "your band"
  vet           | "the vet"
  specialist    | "the specialist"
  cousin        | "your cousin"
  nemesis       | "your nemesis"
  medium        | "the medium"
  goose         | "the goose"
  rash          | "the rash"
  trial         | "the trial"
}

pub Thing is Json

// The noise is the one thing that really happened, so it belongs to no invention. In a question,
// % stands for whatever the thing is called by then. These words have to fit however the thing came
// up, and names.stet has others for when it's the excuse.
pub table Detail    | thing: Thing? | label: Str        | question: Str {
  noise             | none          | "The noise?"      | "Good heavens. What was that?"
  dog_name          | :dog          | "Name?"           | "And what is this dog of yours called?"
  dog_vet           | :dog          | "Sees a vet?"     | "I do hope he's looked after. Does % see a vet?"
  dog_unseen        | :dog          | "Why never seen?" | "Sam has never once seen %. Why not?"
  condition_name    | :condition    | "Name?"           | "Does this condition have a name?"
  condition_doctor  | :condition    | "Who treats it?"  | "Are you seeing anyone about %?"
  condition_cause   | :condition    | "Caught how?"     | "How does a person come down with %?"
  ghost_name        | :ghost        | "Name?"           | "This ghost. Who was she?"
  ghost_death       | :ghost        | "Died how?"       | "If it isn't rude to ask, how did % die?"
  ghost_wish        | :ghost        | "Wants what?"     | "But what does % want from you?"
  band_name         | :band         | "Name?"           | "Would I have heard of this band?"
  band_singer       | :band         | "Who sings?"      | "Who does the singing in %?"
  band_gig          | :band         | "Last gig?"       | "When did % last play in public?"
  vet_name          | :vet          | "Name?"           | "I know every vet in the county. Which is yours?"
  vet_meeting       | :vet          | "Met how?"        | "However did you come across %?"
  vet_verdict       | :vet          | "Her verdict?"    | "And what did % say, last time?"
  specialist_name   | :specialist   | "Name?"           | "I may play golf with this specialist. Who is he?"
  specialist_cure   | :specialist   | "Prescribes?"     | "What has % got you on?"
  specialist_record | :specialist   | "Qualified?"      | "Is % properly qualified?"
  cousin_name       | :cousin       | "Name?"           | "Sam never mentioned a cousin. What's his name?"
  cousin_job        | :cousin       | "His job?"        | "What does % do for a living?"
  cousin_absence    | :cousin       | "Can we meet?"    | "You must bring % to lunch. Is he free on Sunday?"
  nemesis_name      | :nemesis      | "Name?"           | "Sorry, you have a nemesis? Who?"
  nemesis_feud      | :nemesis      | "Began how?"      | "How did it all start, with %?"
  nemesis_plot      | :nemesis      | "Latest move?"    | "And what is % up to now?"
  medium_name       | :medium       | "Name?"           | "Which medium do you use?"
  medium_fee        | :medium       | "Her fee?"        | "What does % charge for that sort of thing?"
  medium_vision     | :medium       | "Foresees what?"  | "What does % see in your future?"
  goose_name        | :goose        | "Name?"           | "Going back a bit. Does the goose have a name?"
  goose_origin      | :goose        | "Got how?"        | "How did you come to own %?"
  goose_sitter      | :goose        | "Who's minding?"  | "So who is looking after % tonight?"
  rash_name         | :rash         | "Name?"           | "I'm only asking as we're eating. What is this rash?"
  rash_spread       | :rash         | "Catching?"       | "You passed me the bread. Is % catching?"
  rash_shape        | :rash         | "Looks like?"     | "What does % look like? Don't show me."
  trial_charge      | :trial        | "The charge?"     | "About this trial. What exactly is the charge?"
  trial_lawyer      | :trial        | "Your lawyer?"    | "Who is representing you at %?"
  trial_witness     | :trial        | "Star witness?"   | "Will anyone speak up for you at %?"
  dog_news          | :dog          | "Any news?"       | "And how is % these days?"
  condition_news    | :condition    | "Any news?"       | "And how is % coming along?"
  ghost_news        | :ghost        | "Any news?"       | "And how is % keeping, if that's the word?"
  band_news         | :band         | "Any news?"       | "And how are things with %?"
  vet_news          | :vet          | "Any news?"       | "And how is % getting on?"
  specialist_news   | :specialist   | "Any news?"       | "And how is % bearing up?"
  cousin_news       | :cousin       | "Any news?"       | "And what news of %?"
  nemesis_news      | :nemesis      | "Any news?"       | "And is % keeping well?"
  medium_news       | :medium       | "Any news?"       | "And is % in good spirits?"
  goose_news        | :goose        | "Any news?"       | "And is % behaving itself?"
  rash_news         | :rash         | "Any news?"       | "And how is % now? Don't scratch."
  trial_news        | :trial        | "Any news?"       | "And is there any news of %?"
}

pub Detail is Json

// The detail that's settled when a guest asks after this thing.
pub table news_of(thing: Thing) -> Detail {
  :dog        => :dog_news
  :condition  => :condition_news
  :ghost      => :ghost_news
  :band       => :band_news
  :vet        => :vet_news
  :specialist => :specialist_news
  :cousin     => :cousin_news
  :nemesis    => :nemesis_news
  :medium     => :medium_news
  :goose      => :goose_news
  :rash       => :rash_news
  :trial      => :trial_news
}

claim every thing: Thing { news_of(thing).thing == thing }

pub fn Detail.is_news(self) -> Bool { @thing is some(thing) and news_of(thing) == self }
