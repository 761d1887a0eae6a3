// What you can be doubted over. Each topic of your own life has two facts that a lie can let slip,
// which can't both be true. Each invention is a topic too, once it's been sent off.
import json { Json }
import ./things { Thing }

// An invention's title and retort are with its other words, in things.stet.
pub table Topic | thing: Thing? | own_title: Str = "" | own_retort: Str = "" {
  home          | none          | "where you live"    | "That must have been quite a tide."
  money         | none          | "your money"        | "I should like a word with your accountant."
  family        | none          | "your family"       | "Do your sisters know?"
  summer        | none          | "last summer"       | "Remind me which part of Peru Leeds is in."
  driving       | none          | "your driving"      | "Then who has been driving the hearse?"
  nights        | none          | "your nights"       | "Eight in the morning, is it?"
  dog           | :dog
  condition     | :condition
  ghost         | :ghost
  band          | :band
  vet           | :vet
  specialist    | :specialist
  cousin        | :cousin
  nemesis       | :nemesis
  medium        | :medium
  goose         | :goose
  rash          | :rash
  trial         | :trial
}

claim every thing: Thing { Topic.all.count(topic => topic.thing == thing) == 1 }

pub fn Topic.title(self) -> Str { @thing?.title else @own_title }

// What a guest adds to an accusation over this topic.
pub fn Topic.retort(self) -> Str {
  if @thing is some(thing) { thing.words().retort } else { @own_retort }
}

// A phrase follows the word "you".
pub table Fact | topic: Topic | phrase: Str {
  houseboat    | :home        | "live on a houseboat"
  ninth_floor  | :home        | "live on the ninth floor"
  rich         | :money       | "are extremely rich"
  broke        | :money       | "are flat broke"
  only_child   | :family      | "are an only child"
  sisters      | :family      | "have six sisters"
  peru         | :summer      | "spent last summer in Peru"
  leeds        | :summer      | "spent last summer in Leeds"
  hearse       | :driving     | "drive a hearse"
  no_driving   | :driving     | "can't drive"
  early_bed    | :nights      | "are asleep by eight"
  sleepless    | :nights      | "are up all night"
}

pub Fact is Json

pub fn Fact.contradicts(self, other: Fact) -> Bool { @topic == other.topic and self != other }

claim every fact: Fact {
  any other: Fact { fact.contradicts(other) }
}

claim every fact: Fact { fact.topic.thing is none }

expect Topic.all.all(topic => topic.thing is none or topic.title() == topic.thing?.title)
expect Topic.all.all(topic => topic.title() != "" and topic.retort() != "")
expect Fact.houseboat.contradicts(:ninth_floor)
expect not Fact.houseboat.contradicts(:houseboat)
expect not Fact.houseboat.contradicts(:broke)
