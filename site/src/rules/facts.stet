// What a lie lets slip about your own life. Each topic has two facts, which can't both be true.
import json { Json }

pub table Topic | title: Str       | retort: Str {
  home          | "where you live" | "That must have been quite a tide."
  money         | "your money"     | "I should like a word with your accountant."
  family        | "your family"    | "Do your sisters know?"
  summer        | "last summer"    | "Remind me which part of Peru Leeds is in."
  driving       | "your driving"   | "Then who has been driving the hearse?"
  nights        | "your nights"    | "Eight in the morning, is it?"
}

// A phrase follows the word "you".
pub table Fact | topic: Topic | phrase: Str {
  houseboat    | :home        | "live on a houseboat"
  ninth_floor  | :home        | "live on the ninth floor"
  rich         | :money       | "are extremely rich"
  broke        | :money       | "are flat broke"
  only_child   | :family      | "are an only child"
  sisters      | :family      | "have six sisters"
  peru         | :summer      | "spent last summer in Peru"
  leeds        | :summer      | "spent last summer in Leeds"
  hearse       | :driving     | "drive a hearse"
  no_driving   | :driving     | "can't drive"
  early_bed    | :nights      | "are asleep by eight"
  sleepless    | :nights      | "are up all night"
}

pub Fact is Json

pub fn Fact.contradicts(self, other: Fact) -> Bool { @topic == other.topic and self != other }

claim every fact: Fact {
  any other: Fact { fact.contradicts(other) }
}

expect Fact.houseboat.contradicts(:ninth_floor)
expect not Fact.houseboat.contradicts(:houseboat)
expect not Fact.houseboat.contradicts(:broke)
