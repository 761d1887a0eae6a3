// Most of the page tests play one dinner. If the dog is blamed, and the middle answer is always
// given, it goes like this. The excuse is 2 feet tall, the news is 5, and the other lies are 3.
//
//   Lie                         Gives away    Heard by
//   Little Keith                houseboat     Nan, Gerald
//   The vet makes house calls   ninth floor   Gerald, Kit
//   Faded by a rash             Peru          Gerald, Kit (Gerald presses)
//     (Nan and Kit compare notes.)
//   Won a camel (news)          ninth floor,  Nan, Gerald, Kit
//                               sleepless
//   Also Gerald                 sleepless     Margaret, Gerald
//   Banker's Bloom              rich          Kit
//   Knocks for a medium         hearse        Margaret
//   He's on my jury             broke         Nan, Kit
//     (Margaret and Gerald compare notes.)
//   Is adopting me (news)       only child,   everyone
//                               rich
//   Aiding a goose              hearse        everyone (Nan presses)
//   Madame Parsnip              can't drive   Gerald
//   A solo in my band           ninth floor   Gerald (Gerald presses)
//   She removed my goose        Leeds         Nan, Kit
import json
import test_tabs { BoundingBox, BrowserTab, css, open_tab }
import ./saving { Record }

pub fn blame_the_dog() -> BrowserTab { dine(1, [1]) }

// Sits down to the dinner that has this seed, and gives the answers that have these numbers. The
// sound is off, since the simulated browser has none. Other tests play it in Chromium.
pub fn dine(seed: Int, numbers: [Int]) -> BrowserTab {
  tab = open_tab("/")
  tab.store(:local, "sound", "false")
  store_save(tab, Record(seed, [:carry_on]))
  answer(tab, numbers)
  tab
}

// Gives the answers that have these numbers, and carries on through any pause that comes first.
pub fn answer(tab: BrowserTab, numbers: [Int]) {
  for number in numbers {
    carry_on(tab)
    tab.click(css(".answer:nth-child({number})"))
  }
}

pub fn carry_on(tab: BrowserTab) {
  while tab.count(css(".pause")) > 0 { tab.click(css(".pause button")) }
}

// The page hears of this as it would of a move in another tab.
pub fn store_save(tab: BrowserTab, save: Record) { store_save_text(tab, json.encode(save)) }

pub fn store_save_text(tab: BrowserTab, text: Str?) { tab.store(:local, "dinner", text) }

pub fn save_text(tab: BrowserTab) -> Text? { tab.stored(:local, "dinner") }

pub fn window_of(width: Int, height: Int) -> BoundingBox {
  BoundingBox { x: 0.0, y: 0.0, width: F64(width), height: F64(height) }
}

// The matches that don't show whole in the frame. A pixel is allowed, since scrolling goes by whole
// pixels and layout doesn't.
pub fn out_of_view(tab: BrowserTab, selector: Str, frame: BoundingBox) -> List<BoundingBox> {
  boxes = tab.bounding_boxes(css(selector))
  expect not boxes.is_empty()
  boxes.filter(
    box => box.x <= frame.x - 1.0
      or box.y <= frame.y - 1.0
      or box.x + box.width >= frame.x + frame.width + 1.0
      or box.y + box.height >= frame.y + frame.height + 1.0
  )
}
