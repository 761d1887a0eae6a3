// What you can be doubted over. Each topic of your own life has two facts that a lie can let slip,
// which can't both be true. Each invention is a topic too, once it's been sent off.
import json { Json }
import ./things { Thing }

pub table Topic | thing: Thing? | title: Str       | retort: Str {
  home          | none          | "where you live" | "That must have been quite a tide."
  money         | none          | "your money"     | "I should like a word with your accountant."
  family        | none          | "your family"    | "Do your sisters know?"
  summer        | none          | "last summer"    | "Remind me which part of Peru Leeds is in."
  driving       | none          | "your driving"   | "Then who has been driving the hearse?"
  nights        | none          | "your nights"    | "Eight in the morning, is it?"
  dog           | :dog          | "the dog"        | "Does he commute?"
  condition     | :condition    | "your condition" | "That was a brisk relapse."
  ghost         | :ghost        | "the ghost"      | "Did she forget her handbag?"
  band          | :band         | "your band"      | "Even the Eagles waited longer."
  vet           | :vet          | "the vet"        | "And how were the penguins?"
  specialist    | :specialist   | "the specialist" | "They can't have been very big hills."
  cousin        | :cousin       | "your cousin"    | "Who put him back?"
  nemesis       | :nemesis      | "your nemesis"   | "You mustn't keep taking him back."
  medium        | :medium       | "the medium"     | "Who do you go through to reach her?"
  goose         | :goose        | "the goose"      | "Was it a return ticket?"
  rash          | :rash         | "the rash"       | "And you've been handling the napkins."
  trial         | :trial        | "the trial"      | "Has anyone woken the judge?"
}

claim every thing: Thing { Topic.all.count(topic => topic.thing == thing) == 1 }

// A phrase follows the word "you".
pub table Fact | topic: Topic | phrase: Str {
  houseboat    | :home        | "live on a houseboat"
  ninth_floor  | :home        | "live on the ninth floor"
  rich         | :money       | "are extremely rich"
  broke        | :money       | "are flat broke"
  only_child   | :family      | "are an only child"
  sisters      | :family      | "have six sisters"
  peru         | :summer      | "spent last summer in Peru"
  leeds        | :summer      | "spent last summer in Leeds"
  hearse       | :driving     | "drive a hearse"
  no_driving   | :driving     | "can't drive"
  early_bed    | :nights      | "are asleep by eight"
  sleepless    | :nights      | "are up all night"
}

pub Fact is Json

pub fn Fact.contradicts(self, other: Fact) -> Bool { @topic == other.topic and self != other }

claim every fact: Fact {
  any other: Fact { fact.contradicts(other) }
}

claim every fact: Fact { fact.topic.thing is none }

expect Topic.all.all(topic => topic.thing is none or topic.title == topic.thing?.title)
expect Fact.houseboat.contradicts(:ninth_floor)
expect not Fact.houseboat.contradicts(:houseboat)
expect not Fact.houseboat.contradicts(:broke)
