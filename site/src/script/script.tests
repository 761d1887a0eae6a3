import ../rules/facts { Fact }
import ../rules/things { Thing }

test "each excuse invents something different" {
  expect answers(:noise).filter_map(lie => lie.mentions) == [:dog, :condition, :ghost, :band]
}

test "no lie contradicts itself, or holds itself up" {
  for lie in all_lies {
    expect not lie.clashes(lie)
    expect lie.mentions != lie.detail.thing
  }
}

test "no two lies share a label" {
  expect Set.of(all_lies.map(lie => lie.label)).size == all_lies.size
}

test "every follow-up has a fib, a stretch and a whopper" {
  for detail in Detail.all {
    if detail != :noise {
      expect answers(detail).map(lie => Int(lie.feet)) == [1, 3, 5]
    }
  }
}

test "every thing can be invented" {
  for thing in Thing.all { expect all_lies.any(lie => lie.mentions == thing) }
}

table giveaway(fact: Fact) -> Str {
  :houseboat   => "houseboat"
  :ninth_floor => "ninth floor"
  :rich        => "rich"
  :broke       => "broke"
  :only_child  => "only child"
  :sisters     => "sisters"
  :peru        => "Peru"
  :leeds       => "Leeds"
  :hearse      => "hearse"
  :no_driving  => "can't drive"
  :early_bed   => "eight"
  :sleepless   => "up all night"
}

// A player must never be caught over something that they didn't say, or get away with what they
// did.
test "a lie's words give away just the facts that it's held to, and name what it invents" {
  for lie in all_lies {
    for fact in Fact.all {
      expect lie.words.contains(giveaway(fact)) == lie.facts.has(fact)
    }

    if lie.mentions is some(thing) { expect lie.words.contains(thing.name) }
  }
}
