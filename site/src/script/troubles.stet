// All that can be said about the goose, the rash and the trial.
import ../rules/lies { Lie }

pub const answers: List<Lie> = [
  Lie(:goose_name, 1, "Susan", [:sisters], "Susan. So are all six of my sisters. It saves time."),
  Lie(
    :goose_name,
    3,
    "Exhibit B",
    [:hearse],
    "Exhibit B, until after my trial. Exhibit A is the hearse that I drive.",
    mentions: :trial,
  ),
  Lie(
    :goose_name,
    5,
    "The Landlord",
    [:broke, :houseboat],
    "The Landlord. I'm flat broke, and technically it owns the houseboat I live on.",
  ),
  Lie(
    :goose_origin,
    1,
    "A gift from a cousin",
    [:only_child],
    "It was a present from my cousin, who felt that an only child needs a rival.",
    mentions: :cousin,
  ),
  Lie(
    :goose_origin,
    3,
    "It followed me home",
    [:no_driving],
    "It followed me home. I can't drive, so there was no getaway. Even my vet hides from it.",
    mentions: :vet,
  ),
  Lie(
    :goose_origin,
    5,
    "Won from my nemesis",
    [:leeds, :sleepless],
    "I won it from my nemesis, over a summer of poker in Leeds. I'm up all night, regretting it.",
    mentions: :nemesis,
  ),
  Lie(
    :goose_sitter,
    1,
    "The vet has it",
    [:rich],
    "The vet. I'm extremely rich, so I can afford the danger money.",
    mentions: :vet,
  ),
  Lie(
    :goose_sitter,
    3,
    "A ghost has it",
    [:ninth_floor],
    "A ghost, at my flat on the ninth floor. It can't do any more to her.",
    mentions: :ghost,
  ),
  Lie(
    :goose_sitter,
    5,
    "It's waiting outside",
    [:hearse, :early_bed],
    "It's outside in my hearse, with the engine running. It likes me asleep by eight.",
  ),

  Lie(
    :rash_name,
    1,
    "Bargee's Elbow",
    [:houseboat],
    "Bargee's Elbow. You get it from living on a houseboat. It isn't on the elbow.",
  ),
  Lie(
    :rash_name,
    3,
    "Banker's Bloom",
    [:rich],
    "Banker's Bloom. My specialist says that it comes of being so very rich.",
    mentions: :specialist,
  ),
  Lie(
    :rash_name,
    5,
    "The Yorkshire Pox",
    [:leeds, :no_driving],
    "The Yorkshire Pox. I can't drive, so I was stuck in Leeds all summer.",
  ),
  Lie(
    :rash_spread,
    1,
    "Only to dogs",
    [:sisters],
    "Only to my dog. I've tried it on all six of my sisters.",
    mentions: :dog,
  ),
  Lie(
    :rash_spread,
    3,
    "Ask my specialist",
    [:ninth_floor],
    "My specialist says not. I live on the ninth floor, and he shouts it from the street.",
    mentions: :specialist,
  ),
  Lie(
    :rash_spread,
    5,
    "Only to the dead",
    [:hearse, :only_child],
    "Only to the dead. A ghost caught it in my hearse. An only child likes to share.",
    mentions: :ghost,
  ),
  Lie(
    :rash_shape,
    1,
    "A map of Peru",
    [:peru],
    "A map of Peru. It was a great help when I spent last summer there.",
  ),
  Lie(
    :rash_shape,
    3,
    "It spells out words",
    [:early_bed],
    "It spells out words. I'm asleep by eight, so my medium takes them down.",
    mentions: :medium,
  ),
  Lie(
    :rash_shape,
    5,
    "My nemesis's face",
    [:broke, :sleepless],
    "The face of my nemesis. I'm too broke for cream, so we're up all night, glaring.",
    mentions: :nemesis,
  ),

  Lie(
    :trial_charge,
    1,
    "Noise, with a band",
    [:sleepless],
    "Noise. I'm up all night with my band, and the law isn't ready for us.",
    mentions: :band,
  ),
  Lie(
    :trial_charge,
    3,
    "Aiding a goose",
    [:hearse],
    "Aiding and abetting my goose. All I did was drive the hearse.",
    mentions: :goose,
  ),
  Lie(
    :trial_charge,
    5,
    "Piracy",
    [:houseboat, :leeds],
    "Piracy. I live on a houseboat, and I spent last summer blockading Leeds.",
  ),
  Lie(
    :trial_lawyer,
    1,
    "My cousin, for free",
    [:broke],
    "I'm flat broke, so my cousin. He has his own wig.",
    mentions: :cousin,
  ),
  Lie(
    :trial_lawyer,
    3,
    "A dead barrister",
    [:rich],
    "I'm rich enough for the best. He died in 1911, so it's all through my medium.",
    mentions: :medium,
  ),
  Lie(
    :trial_lawyer,
    5,
    "Myself, in a hat",
    [:only_child, :ninth_floor],
    "Myself, in a hat. An only child on the ninth floor learns to play all the parts.",
  ),
  Lie(
    :trial_witness,
    1,
    "The vet will testify",
    [:early_bed],
    "The vet. She'll swear that I'm always asleep by eight, as she fires the dart.",
    mentions: :vet,
  ),
  Lie(
    :trial_witness,
    3,
    "A doctor's note",
    [:no_driving],
    "I have a note about my condition. It's also why I can't drive.",
    mentions: :condition,
  ),
  Lie(
    :trial_witness,
    5,
    "Six sisters, in unison",
    [:sisters, :peru],
    "My six sisters. They'll say that I was in Peru all summer, in close harmony.",
  ),
]
