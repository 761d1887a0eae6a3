// What can be invented over dinner, and all that's said of each invention, apart from your lies.
//
// To add an invention:
// 1. In this file, give it a row in `Thing`, its `words`, and three gaps and its news in `Detail`.
// 2. In facts.stet, give it a row in `Topic`.
// 3. In script/, write the answers to its gaps and its news, and a lie that mentions it.
// 4. Draw it in public/things/, and give it a `spot` in figments.stet and a color in scaffold.css.
// 5. Run `stet accept`, since a saved move can name a `Detail`.
import json { Json }

// `news` is the detail that's settled when a guest asks after the thing, and `naming` the one that
// gives it a name.
pub table Thing | title: Str       | news: Detail     | naming: Detail? {
  dog           | "the dog"        | :dog_news        | :dog_name
  condition     | "your condition" | :condition_news  | :condition_name
  ghost         | "the ghost"      | :ghost_news      | :ghost_name
  band          | "your band"      | :band_news       | :band_name
  vet           | "the vet"        | :vet_news        | :vet_name
  specialist    | "the specialist" | :specialist_news | :specialist_name
  cousin        | "your cousin"    | :cousin_news     | :cousin_name
  nemesis       | "your nemesis"   | :nemesis_news    | :nemesis_name
  medium        | "the medium"     | :medium_news     | :medium_name
  goose         | "the goose"      | :goose_news      | :goose_name
  rash          | "the rash"       | :rash_news       | :rash_name
  trial         | "the trial"      | :trial_news      | none
}

claim every thing: Thing { thing.news.thing == thing }

pub Thing is Json

pub data ThingWords {
  // These two follow the word "you". The first is what its send-off says, and the second is what a
  // later mention implies.
  parting: Literal,
  lingering: Literal,
  // What a guest adds on catching you in both.
  retort: Literal,
  // What comes of it after dessert. As in a question, % stands for its name.
  consequence: Literal,
}

pub table Thing.words(self) -> ThingWords {
  :dog        => ThingWords {
    parting: "sent the dog to a farm",
    lingering: "still have the dog",
    retort: "Does he commute?",
    consequence: "Nan is knitting a coat for %.",
  }
  :condition  => ThingWords {
    parting: "are cured of your condition",
    lingering: "still have your condition",
    retort: "That was a brisk relapse.",
    consequence: "Gerald is running a marathon in aid of %.",
  }
  :ghost      => ThingWords {
    parting: "saw the ghost go into the light",
    lingering: "still have the ghost",
    retort: "Did she forget her handbag?",
    consequence: "A place will be laid for % at Christmas.",
  }
  :band       => ThingWords {
    parting: "split up with your band",
    lingering: "are still in your band",
    retort: "Even the Eagles waited longer.",
    consequence: "Margaret has booked % for her ruby wedding.",
  }
  :vet        => ThingWords {
    parting: "lost the vet to the Antarctic",
    lingering: "still see the vet",
    retort: "And how were the penguins?",
    consequence: "The family cat is being transferred to %.",
  }
  :specialist => ThingWords {
    parting: "lost the specialist to the hills",
    lingering: "still see the specialist",
    retort: "They can't have been very big hills.",
    consequence: "Gerald would like % to look at his knee.",
  }
  :cousin     => ThingWords {
    parting: "had your cousin removed for good",
    lingering: "still have your cousin",
    retort: "Who put him back?",
    consequence: "Nan has a friend who'd be perfect for %.",
  }
  :nemesis    => ThingWords {
    parting: "were dumped by your nemesis",
    lingering: "still have your nemesis",
    retort: "You mustn't keep taking him back.",
    consequence: "Kit is making a six-part series about %.",
  }
  :medium     => ThingWords {
    parting: "lost the medium when she closed down",
    lingering: "still use the medium",
    retort: "Who do you go through to reach her?",
    consequence: "Nan wants % to ask Grandad where the stopcock is.",
  }
  :goose      => ThingWords {
    parting: "waved the goose off for good",
    lingering: "still have the goose",
    retort: "Was it a return ticket?",
    consequence: "You're sent home with leftovers for %.",
  }
  :rash       => ThingWords {
    parting: "are rid of the rash",
    lingering: "still have the rash",
    retort: "And you've been handling the napkins.",
    consequence: "Your napkin has been burned, on account of %.",
  }
  :trial      => ThingWords {
    parting: "had the trial called off",
    lingering: "still face the trial",
    retort: "Has anyone woken the judge?",
    consequence: "Margaret has asked to preside at %.",
  }
}

// The noise is the one thing that really happened, so it belongs to no invention. In a question,
// % stands for whatever the thing is called by then. These words have to fit however the thing came
// up, and names.stet has others for when it's the excuse.
pub table Detail    | thing: Thing? | label: Str        | question: Str {
  noise             | none          | "The noise?"      | "Good heavens. What was that?"
  dog_name          | :dog          | "Name?"           | "And what is this dog of yours called?"
  dog_vet           | :dog          | "Sees a vet?"     | "I do hope he's looked after. Does % see a vet?"
  dog_unseen        | :dog          | "Why never seen?" | "Sam has never once seen %. Why not?"
  condition_name    | :condition    | "Name?"           | "Does this condition have a name?"
  condition_doctor  | :condition    | "Who treats it?"  | "Are you seeing anyone about %?"
  condition_cause   | :condition    | "Caught how?"     | "How does a person come down with %?"
  ghost_name        | :ghost        | "Name?"           | "This ghost. Who was she?"
  ghost_death       | :ghost        | "Died how?"       | "If it isn't rude to ask, how did % die?"
  ghost_wish        | :ghost        | "Wants what?"     | "But what does % want from you?"
  band_name         | :band         | "Name?"           | "Would I have heard of this band?"
  band_singer       | :band         | "Who sings?"      | "Who does the singing in %?"
  band_gig          | :band         | "Last gig?"       | "When did % last play in public?"
  vet_name          | :vet          | "Name?"           | "I know every vet in the county. Which is yours?"
  vet_meeting       | :vet          | "Met how?"        | "However did you come across %?"
  vet_verdict       | :vet          | "Her verdict?"    | "And what did % say, last time?"
  specialist_name   | :specialist   | "Name?"           | "I may play golf with this specialist. Who is he?"
  specialist_cure   | :specialist   | "Prescribes?"     | "What has % got you on?"
  specialist_record | :specialist   | "Qualified?"      | "Is % properly qualified?"
  cousin_name       | :cousin       | "Name?"           | "Sam never mentioned a cousin. What's his name?"
  cousin_job        | :cousin       | "His job?"        | "What does % do for a living?"
  cousin_absence    | :cousin       | "Can we meet?"    | "You must bring % to lunch. Is he free on Sunday?"
  nemesis_name      | :nemesis      | "Name?"           | "Sorry, you have a nemesis? Who?"
  nemesis_feud      | :nemesis      | "Began how?"      | "How did it all start, with %?"
  nemesis_plot      | :nemesis      | "Latest move?"    | "And what is % up to now?"
  medium_name       | :medium       | "Name?"           | "Which medium do you use?"
  medium_fee        | :medium       | "Her fee?"        | "What does % charge for that sort of thing?"
  medium_vision     | :medium       | "Foresees what?"  | "What does % see in your future?"
  goose_name        | :goose        | "Name?"           | "Going back a bit. Does the goose have a name?"
  goose_origin      | :goose        | "Got how?"        | "How did you come to own %?"
  goose_sitter      | :goose        | "Who's minding?"  | "So who is looking after % tonight?"
  rash_name         | :rash         | "Name?"           | "I'm only asking as we're eating. What is this rash?"
  rash_spread       | :rash         | "Catching?"       | "You passed me the bread. Is % catching?"
  rash_shape        | :rash         | "Looks like?"     | "What does % look like? Don't show me."
  trial_charge      | :trial        | "The charge?"     | "About this trial. What exactly is the charge?"
  trial_lawyer      | :trial        | "Your lawyer?"    | "Who is representing you at %?"
  trial_witness     | :trial        | "Star witness?"   | "Will anyone speak up for you at %?"
  dog_news          | :dog          | "Any news?"       | "And how is % these days?"
  condition_news    | :condition    | "Any news?"       | "And how is % coming along?"
  ghost_news        | :ghost        | "Any news?"       | "And how is % keeping, if that's the word?"
  band_news         | :band         | "Any news?"       | "And how are things with %?"
  vet_news          | :vet          | "Any news?"       | "And how is % getting on?"
  specialist_news   | :specialist   | "Any news?"       | "And how is % bearing up?"
  cousin_news       | :cousin       | "Any news?"       | "And what news of %?"
  nemesis_news      | :nemesis      | "Any news?"       | "And is % keeping well?"
  medium_news       | :medium       | "Any news?"       | "And is % in good spirits?"
  goose_news        | :goose        | "Any news?"       | "And is % behaving itself?"
  rash_news         | :rash         | "Any news?"       | "And how is % now? Don't scratch."
  trial_news        | :trial        | "Any news?"       | "And is there any news of %?"
}

pub Detail is Json

pub fn Detail.is_news(self) -> Bool { @thing is some(thing) and thing.news == self }
