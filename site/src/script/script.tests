import ../rules/facts { Fact }
import ../rules/things { Thing }

test "each excuse invents something different" {
  expect answers(:noise).filter_map(lie => lie.mentions) == [:dog, :condition, :ghost, :band]
}

test "no lie contradicts itself, or holds itself up" {
  for lie in all_lies {
    expect not lie.facts_clash(lie)
    expect lie.mentions != lie.detail.thing
  }
}

test "no two lies share a label" {
  expect Set.of(all_lies.map(lie => lie.label)).size == all_lies.size
}

test "every gap has a fib, a stretch and a whopper" {
  for detail in Detail.all {
    if detail != :noise and not detail.is_news() {
      expect answers(detail).map(lie => Int(lie.feet)) == [1, 3, 5]
    }
  }
}

// Three fibs can then give a guest only one doubt, which README.md's first course relies on.
test "every answer to a gap gives something away, and a fib just one fact" {
  for lie in all_lies.filter(lie => lie.detail != :noise and not lie.detail.is_news()) {
    expect if lie.feet == 1 { lie.facts.size == 1 } else { lie.facts.size >= 1 }
  }
}

test "every thing has news, big news and a send-off, each with its feet and its facts" (
  thing: Thing,
) {
  told = answers(thing.news)
  expect told.map(lie => (Int(lie.feet), lie.facts.size)) == [(3, 1), (5, 2), (0, 0)]
  expect told.all(lie => lie.mentions is none)
  expect all_lies.filter(lie => lie.is_send_off and lie.detail.thing == thing) == [told[2]]
}

test "every thing can be invented" {
  for thing in Thing.all { expect all_lies.any(lie => lie.mentions == thing) }
}

// Every rule takes a detail's thing on trust, so a wrong one would have guests ask about the wrong
// invention.
test "each thing has three gaps and its news, which are the ones named after it" {
  for thing in Thing.all {
    own = Detail.all.filter(detail => detail.thing == thing)
    expect own.map(detail => detail.is_news()) == [false, false, false, true]
    expect own == Detail.all.filter(detail => detail.name.starts_with("{thing.name}_"))
  }
}

table giveaway(fact: Fact) -> Str {
  :houseboat   => "houseboat"
  :ninth_floor => "ninth floor"
  :rich        => "rich"
  :broke       => "broke"
  :only_child  => "only child"
  :sisters     => "sisters"
  :peru        => "Peru"
  :leeds       => "Leeds"
  :hearse      => "hearse"
  :no_driving  => "can't drive"
  :early_bed   => "eight"
  :sleepless   => "up all night"
}

// Whole words are compared, in any case, so that "Rich" counts and "husband" isn't a band.
fn says(lie: Lie, phrase: Str) -> Bool { spaced(lie.words).contains(spaced(phrase)) }

fn spaced(text: Str) -> List<u8> {
  " {text} ".lower_ascii().bytes.map(byte => if byte is 'a'..='z' { byte } else { ' ' })
}

expect says(Lie(:noise, 1, "", [], "Goose, obviously."), "goose")
expect not says(Lie(:noise, 1, "", [], "My husband's bandage."), "band")

// A player must never be caught over something that they didn't say, or get away with what they
// did.
test "a lie's words give away just the facts that it's held to" {
  for lie in all_lies {
    for fact in Fact.all { expect says(lie, giveaway(fact)) == lie.facts.has(fact) }
  }
}

test "a guest quotes each fact by the words that gave it away" {
  for fact in Fact.all { expect fact.phrase.contains(giveaway(fact)) }
}

// A thing that's only in the words would get no gaps, and one that's only in `mentions` would be
// asked about out of nowhere.
test "apart from its own subject, a lie's words name just the thing that it mentions" {
  for thing in Thing.all {
    others = all_lies.filter(lie => lie.detail.thing != thing)
    expect others.filter(lie => speaks_of(lie, thing) != (lie.mentions == thing)) == []
  }
}

fn speaks_of(lie: Lie, thing: Thing) -> Bool { says(lie, thing.name) or says(lie, plural(thing)) }

fn plural(thing: Thing) -> Text {
  match thing {
    :goose => "geese"
    :nemesis => "nemeses"
    :rash => "rashes"
    else => "{thing.name}s"
  }
}

// Words that would answer the question. A name needs none, since its answers' labels count too.
table telltales(detail: Detail) -> List<Text> {
  :noise             => []
  :dog_name          => []
  :dog_vet           => ["checkup", "jabs"]
  :dog_unseen        => ["invisible", "hides", "hiding", "faded"]
  :condition_name    => []
  :condition_doctor  => ["treats", "treated", "treating"]
  :condition_cause   => ["caught", "came down", "began", "born with"]
  :ghost_name        => []
  :ghost_death       => ["died", "killed", "drowned", "murdered"]
  :ghost_wish        => ["wants", "wishes", "demands"]
  :band_name         => []
  :band_singer       => ["sing", "sings", "singer", "vocals"]
  :band_gig          => ["gig", "played", "toured", "concert"]
  :vet_name          => []
  :vet_meeting       => ["met", "came across", "introduced"]
  :vet_verdict       => ["said", "says", "diagnosed"]
  :specialist_name   => []
  :specialist_cure   => ["prescribed", "prescribes", "pills"]
  :specialist_record => ["qualified", "struck off", "degree"]
  :cousin_name       => []
  :cousin_job        => ["job", "works", "for a living"]
  :cousin_absence    => ["Sunday", "Sundays", "abroad", "emigrated"]
  :nemesis_name      => []
  :nemesis_feud      => ["began", "started", "fell out"]
  :nemesis_plot      => ["plotting", "planning", "plans"]
  :medium_name       => []
  :medium_fee        => ["fee", "charges", "pay", "paid"]
  :medium_vision     => ["future", "foresees", "foresaw", "predicts"]
  :goose_name        => []
  :goose_origin      => ["bought", "paid", "won", "present", "gift", "inherited", "chose", "followed"]
  :goose_sitter      => ["tonight", "minding", "looking after"]
  :rash_name         => []
  :rash_spread       => ["caught", "catching", "contagious", "spreads"]
  :rash_shape        => ["looks", "shape", "shaped"]
  :trial_charge      => ["charge", "charged", "accused"]
  :trial_lawyer      => ["lawyer", "barrister", "representing"]
  :trial_witness     => ["testify", "swear", "vouch"]
  else               => []
}

// The rules take each lie to settle one detail, and leave the others as gaps to be asked about.
test "a lie that mentions a thing, or gives news of it, answers no other question about it" {
  var slips = List<(Text, Detail)>()
  for lie in all_lies {
    thing = (if lie.detail.is_news() { lie.detail.thing } else { lie.mentions }) else continue
    for gap in Detail.all.filter(detail => detail.thing == thing and detail != lie.detail) {
      phrases = telltales(gap) + answers(gap).map(answer => answer.label)
      if phrases.any(phrase => says(lie, phrase)) { slips.push((lie.label, gap)) }
    }
  }

  expect slips == []
}

// There are too many ways to say how you came by a thing for keywords to catch them.
const beginnings: List<Detail> = [:condition_cause, :vet_meeting, :nemesis_feud, :goose_origin]

// These ask who does a job for you now, so whoever is named is already in your life.
const regular_jobs: List<Detail> = [:dog_vet, :condition_doctor, :goose_sitter, :trial_witness]

test "if a guest can ask how you came by a thing, a lie that mentions it takes it as yours already" {
  var slips = List<(Text, Detail)>()
  for lie in all_lies.filter(lie => not regular_jobs.has(lie.detail)) {
    thing = lie.mentions else continue
    gap = beginnings.first_where(detail => detail.thing == thing) else continue
    if not says(lie, "my {thing.name}") { slips.push((lie.label, gap)) }
  }

  expect slips == []
}
