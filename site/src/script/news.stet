// What can be said when a guest asks after an invention. Each answer has to fit whatever else has
// been said about it, and mentions no other.
import ../rules/lies { Lie }

pub const answers: List<Lie> = [
  Lie(
    :dog_news,
    3,
    "Passed his test",
    [:no_driving],
    "Thriving. He's passed his driving test, which is awkward, as I can't drive.",
  ),
  Lie(
    :dog_news,
    5,
    "To be a father",
    [:peru, :sisters],
    "He's to be a father. They met during my summer in Peru. My six sisters are knitting.",
  ),
  Lie.send_off(
    :dog_news,
    "Gone to a farm",
    "He's gone to live on a farm. It was very sudden. They came for him between courses.",
  ),

  Lie(
    :condition_news,
    3,
    "Worse at night",
    [:early_bed],
    "Worse at night, I'm told. I'm asleep by eight, so it goes on without me.",
  ),
  Lie(
    :condition_news,
    5,
    "A cover star",
    [:rich, :hearse],
    "It made the cover of the Lancet. I'm rich from the posters, and drive a hearse to save time.",
  ),
  Lie.send_off(
    :condition_news,
    "Suddenly cured",
    "Cured. It went just now, between two mouthfuls. It must be something in the cooking.",
  ),

  Lie(
    :ghost_news,
    3,
    "Had a nasty fall",
    [:ninth_floor],
    "Shaken. She walked through the wrong wall, and I live on the ninth floor.",
  ),
  Lie(
    :ghost_news,
    5,
    "Has found work",
    [:broke, :sisters],
    "I'm flat broke, so she's found work on a ghost train. She beat my six sisters to it.",
  ),
  Lie.send_off(
    :ghost_news,
    "Saw the light",
    "She's just gone into the light, for good. It was your fridge, but it's done the trick.",
  ),

  Lie(
    :band_news,
    3,
    "A deeper sound",
    [:houseboat],
    "We've found a deeper sound. We practice on my houseboat, and it's sinking.",
  ),
  Lie(
    :band_news,
    5,
    "Number one",
    [:peru, :no_driving],
    "We're number one in Peru, where I spent last summer. They've sent a car. I can't drive.",
  ),
  Lie.send_off(
    :band_news,
    "Split up",
    "We've just split up, by text. Musical differences: one of us heard the music.",
  ),

  Lie(
    :vet_news,
    3,
    "Has her arm back",
    [:leeds],
    "She's got her arm back. It was in a cow for most of my summer in Leeds.",
  ),
  Lie(
    :vet_news,
    5,
    "Is adopting me",
    [:only_child, :rich],
    "She's adopting me. I'm an only child, extremely rich, and already microchipped.",
  ),
  Lie.send_off(
    :vet_news,
    "Posted to the Antarctic",
    "She's just left for the Antarctic, for good. Somebody has to worm the penguins.",
  ),

  Lie(
    :specialist_news,
    3,
    "Much calmer",
    [:hearse],
    "Much calmer, now that I park my hearse round the back. It was putting people off.",
  ),
  Lie(
    :specialist_news,
    5,
    "Has moved in",
    [:houseboat, :broke],
    "He's moved onto my houseboat, to be nearer the bill. I'm flat broke, so it may be years.",
  ),
  Lie.send_off(
    :specialist_news,
    "Took to the hills",
    "I've just heard that he reread my notes, put on his hat, and walked off into the hills.",
  ),

  Lie(
    :cousin_news,
    3,
    "Grew a beard",
    [:sisters],
    "He's grown a beard. My six sisters have seen a photo, and voted four to two against.",
  ),
  Lie(
    :cousin_news,
    5,
    "Won a camel",
    [:ninth_floor, :sleepless],
    "He's won a camel, and had it sent to my ninth floor flat. I'm up all night, mucking out.",
  ),
  Lie.send_off(
    :cousin_news,
    "Twice removed",
    "He was my cousin once removed. I've just heard that he's been removed again, for good.",
  ),

  Lie(
    :nemesis_news,
    3,
    "Put his back out",
    [:only_child],
    "He's put his back out, lurking. I sent soup. An only child can't afford to lose an enemy.",
  ),
  Lie(
    :nemesis_news,
    5,
    "Knighted",
    [:leeds, :early_bed],
    "He's been knighted, for ruining my summer in Leeds. I missed it, being asleep by eight.",
  ),
  Lie.send_off(
    :nemesis_news,
    "Left me for another",
    "It's over. He's just texted to say that he's been thwarting somebody else.",
  ),

  Lie(
    :medium_news,
    3,
    "Next week's cold",
    [:no_driving],
    "She's laid up with next week's cold. I'd go out for grapes, but I can't drive.",
  ),
  Lie(
    :medium_news,
    5,
    "Got through to Elvis",
    [:hearse, :peru],
    "She's got Elvis, on the radio in my hearse. He says that he saw me last summer in Peru.",
  ),
  Lie.send_off(
    :medium_news,
    "Closed down",
    "She's just closed down and left the country, owing to unforeseen circumstances.",
  ),

  Lie(
    :goose_news,
    3,
    "Took up mugging",
    [:broke],
    "It's taken up mugging. I don't approve, but I'm flat broke, and we need the bread.",
  ),
  Lie(
    :goose_news,
    5,
    "Hatched eleven",
    [:houseboat, :only_child],
    "It's hatched eleven more, in my bunk on the houseboat. It's a lot, for an only child.",
  ),
  Lie.send_off(
    :goose_news,
    "Flown south",
    "It's just flown south, for good. I'm told that it went business class.",
  ),

  Lie(
    :rash_news,
    3,
    "On the move",
    [:sleepless],
    "It's on the move. I'm up all night, trying to head it off at the knee.",
  ),
  Lie(
    :rash_news,
    5,
    "Sold to the Tate",
    [:rich, :ninth_floor],
    "The Tate has bought it, so I'm very rich. Viewings are at my flat, on the ninth floor.",
  ),
  Lie.send_off(
    :rash_news,
    "Cleared up",
    "It's cleared up. I had a look just now, under my napkin, and there's only me.",
  ),

  Lie(
    :trial_news,
    3,
    "No late sittings",
    [:early_bed],
    "We've agreed on no late sittings. I'm asleep by eight, and the judge soon after lunch.",
  ),
  Lie(
    :trial_news,
    5,
    "Soon a musical",
    [:leeds, :sleepless],
    "It's going to be a musical. I'm up all night, finding rhymes for my summer in Leeds.",
  ),
  Lie.send_off(
    :trial_news,
    "Called off",
    "It's just been called off for good. The judge read the file, and had to go and lie down.",
  ),
]
