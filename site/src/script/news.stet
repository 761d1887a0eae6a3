// What can be said when a guest asks after an invention. Each answer has to fit whatever else has
// been said about it, and mentions no other.
import ../rules/lies { Lie }

pub const answers: List<Lie> = [
  Lie(
    :dog_news,
    3,
    "Passed his test",
    [:no_driving],
    "Thriving. He's passed his driving test, which is awkward, as I can't drive.",
  ),
  Lie(
    :dog_news,
    5,
    "To be a father",
    [:peru, :sisters],
    "He's to be a father. They met during my summer in Peru. My six sisters are knitting.",
  ),

  Lie(
    :condition_news,
    3,
    "Worse at night",
    [:early_bed],
    "Worse at night, I'm told. I'm asleep by eight, so it goes on without me.",
  ),
  Lie(
    :condition_news,
    5,
    "A cover star",
    [:rich, :hearse],
    "It made the cover of the Lancet. I'm rich from the posters, and drive a hearse to save time.",
  ),

  Lie(
    :ghost_news,
    3,
    "Had a nasty fall",
    [:ninth_floor],
    "Shaken. She walked through the wrong wall, and I live on the ninth floor.",
  ),
  Lie(
    :ghost_news,
    5,
    "Has found work",
    [:broke, :sisters],
    "I'm flat broke, so she's found work on a ghost train. She beat my six sisters to it.",
  ),

  Lie(
    :band_news,
    3,
    "A deeper sound",
    [:houseboat],
    "We've found a deeper sound. We practice on my houseboat, and it's sinking.",
  ),
  Lie(
    :band_news,
    5,
    "Number one",
    [:peru, :no_driving],
    "We're number one in Peru, where I spent last summer. They've sent a car. I can't drive.",
  ),

  Lie(
    :vet_news,
    3,
    "Has her arm back",
    [:leeds],
    "She's got her arm back. It was in a cow for the whole of my summer in Leeds.",
  ),
  Lie(
    :vet_news,
    5,
    "Is adopting me",
    [:only_child, :rich],
    "She's adopting me. I'm an only child, extremely rich, and already microchipped.",
  ),

  Lie(
    :specialist_news,
    3,
    "Much calmer",
    [:hearse],
    "Much calmer, now that I park my hearse round the back. It was putting people off.",
  ),
  Lie(
    :specialist_news,
    5,
    "Has moved in",
    [:houseboat, :broke],
    "He's moved onto my houseboat, to be nearer the bill. I'm flat broke, so it may be years.",
  ),

  Lie(
    :cousin_news,
    3,
    "Grew a beard",
    [:sisters],
    "He's grown a beard. My six sisters have seen a photo, and voted four to two against.",
  ),
  Lie(
    :cousin_news,
    5,
    "Won a camel",
    [:ninth_floor, :sleepless],
    "He's won a camel, and had it sent to my ninth floor flat. I'm up all night, mucking out.",
  ),

  Lie(
    :nemesis_news,
    3,
    "Put his back out",
    [:only_child],
    "He's put his back out, lurking. I sent soup. An only child can't afford to lose an enemy.",
  ),
  Lie(
    :nemesis_news,
    5,
    "Knighted",
    [:leeds, :early_bed],
    "He's been knighted, for ruining my summer in Leeds. I missed it, being asleep by eight.",
  ),

  Lie(
    :medium_news,
    3,
    "Next week's cold",
    [:no_driving],
    "She's laid up with next week's cold. I'd go out for grapes, but I can't drive.",
  ),
  Lie(
    :medium_news,
    5,
    "Got through to Elvis",
    [:hearse, :peru],
    "She's got Elvis, on the radio in my hearse. He says that he saw me last summer in Peru.",
  ),

  Lie(
    :goose_news,
    3,
    "Took up mugging",
    [:broke],
    "It's taken up mugging. I don't approve, but I'm flat broke, and we need the bread.",
  ),
  Lie(
    :goose_news,
    5,
    "Hatched eleven",
    [:houseboat, :only_child],
    "It's hatched eleven more, in my bunk on the houseboat. It's a lot, for an only child.",
  ),

  Lie(
    :rash_news,
    3,
    "On the move",
    [:sleepless],
    "It's on the move. I'm up all night, trying to head it off at the knee.",
  ),
  Lie(
    :rash_news,
    5,
    "Sold to the Tate",
    [:rich, :ninth_floor],
    "The Tate has bought it, so I'm very rich. Viewings are at my flat, on the ninth floor.",
  ),

  Lie(
    :trial_news,
    3,
    "No late sittings",
    [:early_bed],
    "We've agreed on no late sittings. I'm asleep by eight, and the judge soon after lunch.",
  ),
  Lie(
    :trial_news,
    5,
    "Soon a musical",
    [:leeds, :sleepless],
    "It's going to be a musical. I'm up all night, finding rhymes for my summer in Leeds.",
  ),
]
