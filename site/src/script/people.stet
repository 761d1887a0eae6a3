// All that can be said about the people who get invented along the way.
import ../rules/lies { Lie }

pub const answers: List<Lie> = [
  Lie(
    :vet_name,
    1,
    "Dr. Spoon",
    [:no_driving],
    "Dr. … Spoon. You won't know her. I can't drive, so she's extremely local.",
  ),
  Lie(
    :vet_name,
    3,
    "Dr. Gravy-Boat",
    [:rich],
    "Dr. Gravy-Boat. She only sees the very rich, such as me and my nemesis.",
    mentions: :nemesis,
  ),
  Lie(
    :vet_name,
    5,
    "La Doctora",
    [:peru, :only_child],
    "La Doctora. I'm an only child, but after our summer in Peru she's like family.",
  ),
  Lie(
    :vet_meeting,
    1,
    "Married my cousin",
    [:sisters],
    "She was briefly married to my cousin. My six sisters were the bridesmaids.",
    mentions: :cousin,
  ),
  Lie(
    :vet_meeting,
    3,
    "She removed my goose",
    [:leeds],
    "She got my goose off a bishop, during my summer in Leeds.",
    mentions: :goose,
  ),
  Lie(
    :vet_meeting,
    5,
    "I ran her over",
    [:hearse, :houseboat],
    "I reversed my hearse into her, outside my houseboat. It'll come up at my trial.",
    mentions: :trial,
  ),
  Lie(
    :vet_verdict,
    1,
    "More fresh air",
    [:ninth_floor],
    "More fresh air all round. I live on the ninth floor, so I've opened a window.",
  ),
  Lie(
    :vet_verdict,
    3,
    "It's me with the rash",
    [:sleepless],
    "She was more worried about my rash. It glows, so I'm up all night.",
    mentions: :rash,
  ),
  Lie(
    :vet_verdict,
    5,
    "Send for a medium",
    [:broke, :early_bed],
    "She screamed, and sent for a medium. I'm too broke for lights, so I'm in bed by eight.",
    mentions: :medium,
  ),

  Lie(
    :specialist_name,
    1,
    "Mr. Napkin",
    [:leeds],
    "Mr. … Napkin. I spent all last summer in Leeds, in his waiting room.",
  ),
  Lie(
    :specialist_name,
    3,
    "Professor Cruet",
    [:sisters],
    "Professor Cruet. My cousin found him. He's proposed to all six of my sisters.",
    mentions: :cousin,
  ),
  Lie(
    :specialist_name,
    5,
    "Big Alan",
    [:broke, :hearse],
    "Big Alan. I'm flat broke, so I pay him by driving his other patients in my hearse.",
  ),
  Lie(
    :specialist_cure,
    1,
    "An ointment",
    [:early_bed],
    "An ointment, and asleep by eight. The ointment has given me a rash.",
    mentions: :rash,
  ),
  Lie(
    :specialist_cure,
    3,
    "Stairs, with my goose",
    [:ninth_floor],
    "Stairs. I live on the ninth floor, and twice daily he has my goose chase me up them.",
    mentions: :goose,
  ),
  Lie(
    :specialist_cure,
    5,
    "The trombone",
    [:houseboat, :sleepless],
    "The trombone. I'm up all night on my houseboat, so I've started a band.",
    mentions: :band,
  ),
  Lie(
    :specialist_record,
    1,
    "Has a lanyard",
    [:no_driving],
    "He has a lanyard. I can't drive, so I'm in no position to ask for licenses.",
  ),
  Lie(
    :specialist_record,
    3,
    "Qualified for dogs",
    [:rich],
    "Only for dogs. Luckily I'm very rich, so I bought a dog and we go together.",
    mentions: :dog,
  ),
  Lie(
    :specialist_record,
    5,
    "My co-defendant",
    [:peru, :only_child],
    "That's for our trial to decide. An only child, a summer in Peru… I was easily led.",
    mentions: :trial,
  ),

  Lie(
    :cousin_name,
    1,
    "Colin Flower",
    [:only_child],
    "Colin. Colin Flower. I'm an only child, so he's all I've got.",
  ),
  Lie(
    :cousin_name,
    3,
    "Also Gerald",
    [:sleepless],
    "Also Gerald, oddly. I'm up all night with my medium, asking what it means.",
    mentions: :medium,
  ),
  Lie(
    :cousin_name,
    5,
    "The Archduke",
    [:rich, :ninth_floor],
    "The Archduke. We're all extremely rich. I live on the ninth floor of his castle.",
  ),
  Lie(
    :cousin_job,
    1,
    "Walks my dog",
    [:early_bed],
    "He walks my dog in the evenings, since I'm asleep by eight.",
    mentions: :dog,
  ),
  Lie(
    :cousin_job,
    3,
    "Knocks for a medium",
    [:hearse],
    "He does the knocking for my medium. I drop him off in my hearse.",
    mentions: :medium,
  ),
  Lie(
    :cousin_job,
    5,
    "Spies on my nemesis",
    [:sisters, :leeds],
    "He spies on my nemesis. My six sisters and I spent the summer in Leeds as decoys.",
    mentions: :nemesis,
  ),
  Lie(
    :cousin_absence,
    1,
    "Avoiding my rash",
    [:houseboat],
    "He can't face my rash. We tow him behind my houseboat, in a dinghy.",
    mentions: :rash,
  ),
  Lie(
    :cousin_absence,
    3,
    "He's on my jury",
    [:broke],
    "He's on the jury at my trial. I'm flat broke, so he's doing it as a favor.",
    mentions: :trial,
  ),
  Lie(
    :cousin_absence,
    5,
    "Left up a mountain",
    [:peru, :no_driving],
    "I left him up a mountain, last summer in Peru. I'd fetch him, but I can't drive.",
  ),

  Lie(
    :nemesis_name,
    1,
    "Neil",
    [:ninth_floor],
    "Neil. I live on the ninth floor. He lives on the tenth, in clogs.",
  ),
  Lie(
    :nemesis_name,
    3,
    "The Admiral",
    [:houseboat],
    "The Admiral. He rams my houseboat daily, and he's turned my cousin against me.",
    mentions: :cousin,
  ),
  Lie(
    :nemesis_name,
    5,
    "The Tooth Fairy",
    [:broke, :sleepless],
    "He calls himself the Tooth Fairy. I'm flat broke, and up all night with my mouth shut.",
  ),
  Lie(
    :nemesis_feud,
    1,
    "Over a parking space",
    [:hearse],
    "A parking space. I drive a hearse, so really two parking spaces.",
  ),
  Lie(
    :nemesis_feud,
    3,
    "Fired from my band",
    [:sisters],
    "I threw him out of my band, to make room for my six sisters.",
    mentions: :band,
  ),
  Lie(
    :nemesis_feud,
    5,
    "My goose ate his visa",
    [:rich, :peru],
    "Last summer in Peru, my goose ate his visa. I'm very rich, so I tipped it.",
    mentions: :goose,
  ),
  Lie(
    :nemesis_plot,
    1,
    "Taking me to court",
    [:no_driving],
    "He's having me put on trial, miles from a bus stop. He knows I can't drive.",
    mentions: :trial,
  ),
  Lie(
    :nemesis_plot,
    3,
    "Sent me a ghost",
    [:leeds],
    "He had a ghost put in, while I was in Leeds for the summer.",
    mentions: :ghost,
  ),
  Lie(
    :nemesis_plot,
    5,
    "Posing as my twin",
    [:only_child, :early_bed],
    "Posing as my twin to my specialist. I'm an only child! He starts at eight, when I sleep.",
    mentions: :specialist,
  ),

  Lie(
    :medium_name,
    1,
    "Mystic Pam",
    [:broke],
    "Mystic Pam. She knew that I was flat broke, just from my card being declined.",
  ),
  Lie(
    :medium_name,
    3,
    "Madame Parsnip",
    [:no_driving],
    "Madame Parsnip. I can't drive, so she sends her messages by ghost.",
    mentions: :ghost,
  ),
  Lie(
    :medium_name,
    5,
    "The Large",
    [:sisters, :houseboat],
    "The Large. She's been promoted. She lives on my houseboat with me and my six sisters.",
  ),
  Lie(
    :medium_fee,
    1,
    "One goose egg",
    [:early_bed],
    "An egg a week, from my goose. It's off-peak, since I'm asleep by eight.",
    mentions: :goose,
  ),
  Lie(
    :medium_fee,
    3,
    "A solo in my band",
    [:ninth_floor],
    "A tambourine solo in my band. I live on the ninth floor, so the signal's good.",
    mentions: :band,
  ),
  Lie(
    :medium_fee,
    5,
    "One kidney",
    [:rich, :leeds],
    "A kidney. I'm very rich, so I spent the summer in Leeds while a specialist found one.",
    mentions: :specialist,
  ),
  Lie(
    :medium_vision,
    1,
    "A tall, dark rash",
    [:only_child],
    "That I'd stay an only child, and meet a tall, dark rash. Right on both counts.",
    mentions: :rash,
  ),
  Lie(
    :medium_vision,
    3,
    "Guilty on all counts",
    [:sleepless],
    "How my trial ends. I've been up all night ever since, learning the harmonica.",
    mentions: :trial,
  ),
  Lie(
    :medium_vision,
    5,
    "This very dinner",
    [:peru, :hearse],
    "This dinner. I drove my hearse to Peru for the summer, but you can't outrun fate.",
  ),
]
