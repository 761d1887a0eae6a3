// Where each part of the scaffold goes. The floor is at y = 0, and up is negative.
import ../rules/lies { Lie }
import ../rules/story { Story }
import ../rules/things { Detail, Thing }

pub const width = 560
pub const plank_width = 128
pub const plank_height = 42
pub const deck_width = 490
pub const deck_height = 22
pub const storey_height = 78

// News goes on a shelf above the other planks. A fourth abreast would be too small for a phone.
pub const shelf_height = 52

// The excuse balances on the chair, below the first storey.
const excuse_corner = Point { x: (width - plank_width) / 2, y: -148 }
const first_deck_y = -196
const portrait_width = 74
const bay_width = 138
const least_height = 560

// Each storey is shoved a little to one side, since nobody planned this building.
const shoves = [0, -14, 10, -6, 16, -12, 6]

// The building leans about the back of the chair.
pub const pivot = Point { x: width / 2, y: -106 }

// The room at each side of an upright building, past the furthest deck and a clamp on its end.
const side_room = 14

pub data Point { x: Int, y: Int }

// Each invention gets a storey. `at` is the left end of its deck.
pub data Storey { key thing: Thing, at: Point, has_shelf: Bool }

// Each detail gets a bay, which holds a lie or is still a gap. `at` is its top left corner.
pub data Bay { key detail: Detail, lie: Lie?, at: Point }

// A pole runs from a lie to the deck of the thing that it mentions.
pub data Pole { key detail: Detail, thing: Thing, from: Point, to: Point }

// `top` is the y at which the next deck would go.
pub data Layout { height: Int, top: Int, storeys: List<Storey>, bays: List<Bay>, poles: List<Pole> }

// News gets a bay only while it stands, or is what's being `asked`.
pub fn Layout.new(story: Story, asked: Detail? = none) -> Layout {
  var storeys = List<Storey>(), top = first_deck_y
  for level, thing in story.things() {
    has_shelf = asked == thing.news or story.lie_about(thing.news) is not none
    at = Point { x: (width - deck_width) / 2 + shoves[level % shoves.size], y: top }
    storeys.push(Storey { thing, at, has_shelf })
    top -= storey_height + (if has_shelf { shelf_height } else { 0 })
  }

  excuse = Bay { detail: :noise, lie: story.lie_about(:noise), at: excuse_corner }
  bays = [excuse] + storeys.flat_map(storey => bays_on(storey, story))
  poles = bays.filter_map(bay => pole_from(bay, storeys))
  Layout { height: max(least_height, 24 - top), top, storeys, bays, poles }
}

// How much wider the picture has to be on each side, to hold the building at this lean either way.
pub fn Layout.overhang(self, degrees: F64) -> F64 {
  reach = F64(pivot.y - @top)
  max(0.0, (reach * degrees.to_radians().sin()).ceil() - F64(side_room))
}

fn bays_on(storey: Storey, story: Story) -> List<Bay> {
  var bays = List<Bay>()
  for i, detail in Detail.all.filter(it => it.thing == storey.thing and not it.is_news()) {
    at = Point { x: storey.at.x + portrait_width + i * bay_width, y: storey.at.y - plank_height }
    bays.push(Bay { detail, lie: story.lie_about(detail), at })
  }

  if storey.has_shelf {
    detail = storey.thing.news
    at = Point { x: bays[0].at.x, y: bays[0].at.y - shelf_height }
    bays.push(Bay { detail, lie: story.lie_about(detail), at })
  }

  bays
}

fn pole_from(bay: Bay, storeys: [Storey]) -> Pole? {
  thing = try bay.lie?.mentions
  deck = try storeys.first_where(storey => storey.thing == thing)

  // A pole climbs the crack beside its plank, and leans so that two in one crack can be told apart.
  x = if bay.detail == :noise { width / 2 } else { bay.at.x + plank_width }
  lean = if bay.detail == :noise { 0 } else { 2 + Int(thing) % 4 * 3 }
  from = Point { x, y: bay.at.y + 3 }
  Pole {
    detail: bay.detail,
    thing,
    from,
    to: Point { x: min(x + lean, deck.at.x + deck_width), y: deck.at.y + 5 },
  }
}

// SVG doesn't wrap text, so a long label is broken at the space that's nearest to its middle.
pub fn label_lines(label: Str) -> List<Text> {
  if label.size <= 15 { return [label] }
  spaces = List.filled_by(label.size, i => i).filter(i => label[i] == ' ')
  at = spaces.min_by(i => (2 * i - label.size).abs()) else return [label]
  [label[..at], label[at + 1..]]
}

expect label_lines("Biscuit") == ["Biscuit"]
expect label_lines("The vet makes house calls") == ["The vet makes", "house calls"]
