// The four excuses for the noise, and all that can be said about each of them.
import ../rules/lies { Lie }

pub const answers: List<Lie> = [
  Lie(
    :noise,
    2,
    "It was my dog",
    [],
    "That was my dog. He's under the table, and he's very sorry.",
    mentions: :dog,
  ),
  Lie(
    :noise,
    2,
    "It's medical",
    [],
    "That was my condition. I'd rather not talk about it.",
    mentions: :condition,
  ),
  Lie(
    :noise,
    2,
    "I'm haunted",
    [],
    "That was the ghost who follows me about. She likes your curtains.",
    mentions: :ghost,
  ),
  Lie(
    :noise,
    2,
    "It was my band",
    [],
    "That was my ringtone. It's my band's new single.",
    mentions: :band,
  ),

  Lie(
    :dog_name,
    1,
    "Biscuit",
    [:broke],
    "Biscuit. I'm flat broke, so I named him after something I miss.",
  ),
  Lie(
    :dog_name,
    3,
    "Little Keith",
    [:houseboat],
    "Little Keith. My cousin named him, and then left him on my houseboat.",
    mentions: :cousin,
  ),
  Lie(
    :dog_name,
    5,
    "Señor Trumpet",
    [:sisters, :peru],
    "Señor Trumpet. My six sisters voted on it while I spent the summer in Peru.",
  ),
  Lie(
    :dog_vet,
    1,
    "Takes the bus to the vet",
    [:no_driving],
    "Every month. I can't drive, so he goes to the vet by bus.",
    mentions: :vet,
  ),
  Lie(
    :dog_vet,
    3,
    "The vet makes house calls",
    [:ninth_floor],
    "The vet comes to us. We're on the ninth floor, so she brings a packed lunch.",
    mentions: :vet,
  ),
  Lie(
    :dog_vet,
    5,
    "Has a vet on staff",
    [:rich, :hearse],
    "I'm so rich that he has a vet on staff. I drive her to work in my hearse.",
    mentions: :vet,
  ),
  Lie(
    :dog_unseen,
    1,
    "Hiding from my goose",
    [:early_bed],
    "He's learned to hide. I'm asleep by eight, and then my goose is in charge.",
    mentions: :goose,
  ),
  Lie(
    :dog_unseen,
    3,
    "Faded by a rash",
    [:peru],
    "He's faded. It's a rash that I brought back from my summer in Peru.",
    mentions: :rash,
  ),
  Lie(
    :dog_unseen,
    5,
    "In witness protection",
    [:broke, :sleepless],
    "Witness protection, until my trial. I'm too broke for guards, so I sit up all night.",
    mentions: :trial,
  ),

  Lie(
    :condition_name,
    1,
    "Trumpeter's Knee",
    [:ninth_floor],
    "Trumpeter's Knee. It's common among those of us who live on the ninth floor.",
  ),
  Lie(
    :condition_name,
    3,
    "Goose Lung",
    [:only_child],
    "Goose Lung. I'm an only child, so I grew very close to my goose.",
    mentions: :goose,
  ),
  Lie(
    :condition_name,
    5,
    "Bagpipe Syndrome",
    [:rich, :leeds],
    "Bagpipe Syndrome. Only the very rich get it. I took the waters in Leeds all summer.",
  ),
  Lie(
    :condition_doctor,
    1,
    "Sees a cheap specialist",
    [:broke],
    "A specialist. I'm flat broke, so I see him in the car park.",
    mentions: :specialist,
  ),
  Lie(
    :condition_doctor,
    3,
    "A specialist rows out",
    [:houseboat],
    "A specialist rows out to my houseboat on Tuesdays, and listens from there.",
    mentions: :specialist,
  ),
  Lie(
    :condition_doctor,
    5,
    "Sees a vet for it",
    [:no_driving, :sleepless],
    "A vet. I can't drive and she's nearest. Also, we're both up all night.",
    mentions: :vet,
  ),
  Lie(
    :condition_cause,
    1,
    "Caught from a cousin",
    [:sisters],
    "My cousin gave it to my six sisters, and it was handed down.",
    mentions: :cousin,
  ),
  Lie(
    :condition_cause,
    3,
    "Began as a rash",
    [:hearse],
    "It began as a rash, from the upholstery in my hearse.",
    mentions: :rash,
  ),
  Lie(
    :condition_cause,
    5,
    "Poisoned by a nemesis",
    [:peru, :early_bed],
    "My nemesis poisoned me, last summer in Peru. Easily done, as I'm asleep by eight.",
    mentions: :nemesis,
  ),

  Lie(
    :ghost_name,
    1,
    "Maureen",
    [:ninth_floor],
    "Maureen. She came with my flat on the ninth floor, like the fridge.",
  ),
  Lie(
    :ghost_name,
    3,
    "Nanny Gusset",
    [:only_child],
    "Nanny Gusset, says my medium. I'm an only child, so she has nobody else to raise.",
    mentions: :medium,
  ),
  Lie(
    :ghost_name,
    5,
    "Queen Victoria",
    [:hearse, :rich],
    "Queen Victoria. I'm very rich and I drive a hearse, so she assumed I was for her.",
  ),
  Lie(
    :ghost_death,
    1,
    "Of embarrassment",
    [:sisters],
    "Of embarrassment, at a dinner like this. My six sisters looked it up.",
  ),
  Lie(
    :ghost_death,
    3,
    "Killed by my goose",
    [:leeds],
    "She met my goose. I spent the summer in Leeds, apologizing to the family.",
    mentions: :goose,
  ),
  Lie(
    :ghost_death,
    5,
    "A matter for the jury",
    [:houseboat, :broke],
    "I can't say until after my trial. The bills have left me broke, apart from my houseboat.",
    mentions: :trial,
  ),
  Lie(
    :ghost_wish,
    1,
    "A medium is asking",
    [:early_bed],
    "My medium is looking into it. I'm asleep by eight, so I miss the haunting.",
    mentions: :medium,
  ),
  Lie(
    :ghost_wish,
    3,
    "To join my band",
    [:sleepless],
    "To join my band. I'm up all night, every night, hearing her audition.",
    mentions: :band,
  ),
  Lie(
    :ghost_wish,
    5,
    "Revenge on my nemesis",
    [:no_driving, :peru],
    "Revenge on my nemesis. I can't drive, so we chased him round Peru all summer on foot.",
    mentions: :nemesis,
  ),

  Lie(
    :band_name,
    1,
    "Soft Furnishings",
    [:early_bed],
    "Soft Furnishings. We only do matinees, as I'm asleep by eight.",
  ),
  Lie(
    :band_name,
    3,
    "Bilge",
    [:houseboat],
    "Bilge. My cousin thought of it while he was bailing out my houseboat.",
    mentions: :cousin,
  ),
  Lie(
    :band_name,
    5,
    "The Beatles",
    [:rich, :leeds],
    "The Beatles. There's to be a trial. I'm very rich, but I hid in Leeds all summer.",
    mentions: :trial,
  ),
  Lie(
    :band_singer,
    1,
    "My cousin sings",
    [:only_child],
    "My cousin. I'm an only child, so there was nobody closer to bully into it.",
    mentions: :cousin,
  ),
  Lie(
    :band_singer,
    3,
    "My dog sings",
    [:broke],
    "My dog. I'm flat broke, and he works for ham.",
    mentions: :dog,
  ),
  Lie(
    :band_singer,
    5,
    "A ghost sings",
    [:hearse, :sleepless],
    "A ghost. She came with my hearse, and we're both up all night anyway.",
    mentions: :ghost,
  ),
  Lie(
    :band_gig,
    1,
    "Unplugged by a nemesis",
    [:sisters],
    "In May, to my six sisters, until my nemesis pulled the plug out.",
    mentions: :nemesis,
  ),
  Lie(
    :band_gig,
    3,
    "Played a séance",
    [:no_driving],
    "At a séance. I can't drive, so my medium gave us a lift.",
    mentions: :medium,
  ),
  Lie(
    :band_gig,
    5,
    "Toured with a goose",
    [:peru, :ninth_floor],
    "We toured Peru all summer, with my goose on drums. It practices in my ninth floor flat.",
    mentions: :goose,
  ),
]
