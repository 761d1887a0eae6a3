// Dinners that the game really saved, at one time or another. Their fingerprints can't be made
// again, so if one of these is dropped, so are players' saves.
import test_tabs { css, open_tab }
import ./helpers { store_save_text }
import ./saving { Record }

// The game saved these before anyone pressed you. Each reaches dessert by way of confessions and
// changes of subject, and its only accusations come from gossip.
test "a dinner in which no answer draws an accusation goes just as it always did" {
  kept = each(
    Record {
      seed: 425,
      moves: [
        :carry_on, :answer(3), :answer(1), :confess(:band_name), :steer(:band_gig), :answer(0),
        :answer(0), :carry_on, :carry_on, :answer(1), :steer(:nemesis_feud), :confess(:band_gig),
        :answer(0), :answer(0), :answer(0), :answer(0), :carry_on, :carry_on, :confess(:cousin_job),
        :answer(0), :answer(0), :steer(:medium_vision), :answer(0), :answer(0), :answer(0),
        :carry_on, :carry_on, :answer(2), :steer(:rash_name), :answer(0), :answer(0),
        :confess(:medium_name), :answer(0), :carry_on, :carry_on,
      ],
      fingerprint: "b50f93ed634a5785cb2a97c7f0cfb5963b7dfb8652518f1810f46171b2b51dda",
    },
    Record {
      seed: 398,
      moves: [
        :carry_on, :answer(2), :answer(2), :answer(1), :steer(:medium_vision), :answer(0),
        :confess(:medium_vision), :carry_on, :carry_on, :answer(0), :steer(:medium_fee),
        :confess(:ghost_death), :answer(0), :answer(0), :answer(0), :answer(0), :carry_on,
        :carry_on, :answer(2), :answer(1), :carry_on, :carry_on, :answer(0), :carry_on, :carry_on,
      ],
      fingerprint: "3b25dd1c37ec85dfc79ea2c7e4e3311f165b816e86876700782c3259600919ca",
    },
  )
  expect kept.replays_truly()
}

// The game saved both of these just after an accusation, before anyone pressed you.
test "an older save is dropped if you'd now have been pressed, and kept if not" with test_tabs {
  tab = open_tab("/")
  store_save_text(
    tab,
    `{"seed":1,"moves":["carry_on",{"answer":0},{"answer":1},{"answer":1}],"fingerprint":"a56fb88476389b5523f234f76e7a4f40222be6a26fcda857db0e2ebc4a70462e"}`,
  )
  expect tab.count(css(".welcome .changed")) == 1 and tab.count(css(".plank")) == 0

  store_save_text(
    tab,
    `{"seed":1,"moves":["carry_on",{"answer":2},{"answer":2},{"answer":0},{"answer":0},"carry_on","carry_on",{"answer":1}],"fingerprint":"657ff46636c0f63e30bed2f33cb25cecc27333ad60b72efb169efe75187fbdbc"}`,
  )
  expect tab.count(css(".changed")) == 0 and tab.texts(css(".talk .accusation b")) == ["Nan"]
}

// The game saved these before two lies were reworded. In each pair, the second is a move later, and
// has one of the two on offer.
test "an older save is dropped once a reworded lie was on offer, and kept until then"
    with test_tabs {
  (earlier, later) = each(
    (
      `{"seed":7,"moves":["carry_on",{"answer":1},{"answer":0}],"fingerprint":"46f7d0951d689b95b57b85cf5aef7162831225cadf14e1dbe5ed92cb5959cf76"}`,
      `{"seed":7,"moves":["carry_on",{"answer":1},{"answer":0},{"answer":0}],"fingerprint":"2284959185105722c5851eb4b542c054bd30f2438156a7de7a9c76d84445c979"}`,
    ),
    (
      `{"seed":7,"moves":["carry_on",{"answer":2},{"answer":1}],"fingerprint":"4f4809d6c45ff8a4c384b580d1d6946d68556757f222ee98a41161c6504d3315"}`,
      `{"seed":7,"moves":["carry_on",{"answer":2},{"answer":1},{"answer":0}],"fingerprint":"c9ad18a8585f9aaaf0c8fdecd1f36e403958083af77f137885dc3ced5d0a46d2"}`,
    ),
  )
  tab = open_tab("/")
  store_save_text(tab, earlier)
  expect tab.count(css(".changed")) == 0 and tab.count(css(".plank")) == 2
  store_save_text(tab, later)
  expect tab.count(css(".welcome .changed")) == 1 and tab.count(css(".plank")) == 0
}

test "a save with a pressing, a change of subject, a confession and a send-off comes back"
    with test_tabs {
  tab = open_tab("/")
  store_save_text(
    tab,
    `{"seed":1,"moves":["carry_on",{"answer":0},{"answer":1},{"answer":1},{"steer":"vet_name"},{"answer":0},"carry_on",{"confess":"dog_name"},"carry_on",{"answer":2}],"fingerprint":"24989a387ab819ea6c78ec6396fdd38b25a3d00e8f833832beeb1ac730479306"}`,
  )
  tab.reload()
  expect tab.count(css(".changed")) == 0 and tab.texts(css(".height b")) == ["1 ft"]
  expect tab.texts(css(".storey.gone text")) == ["the dog"]
  expect tab.texts(css(".talk .question > *"))
    == ["Gerald", "However did you come across Dr. Spoon?"]
}
