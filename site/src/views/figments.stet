// Whatever you invent turns up in the dining room, and stays for as long as it's in the story.
// One that's been sent off leaves a gray shadow, and a card to say so.
import ../evening
import ../rules/things { Thing }

const table_top = 192

// The middle of the figure's base.
table spot(thing: Thing) -> (Int, Int) {
  :dog        => (144, 232)
  :goose      => (432, 232)
  :condition  => (576, 232)
  :band       => (288, 234)
  :vet        => (144, 150)
  :cousin     => (288, 150)
  :specialist => (432, 150)
  :nemesis    => (576, 150)
  :medium     => (44, 58)
  :ghost      => (288, 62)
  :trial      => (432, 60)
  :rash       => (682, 56)
}

pub view Figments(is_in_front: Bool) {
  for thing in evening.now.story.things() {
    (x, y) = spot(thing)
    if (y > table_top) == is_in_front {
      <image
        class="figment"
        class.gone={evening.now.story.is_gone(thing)}
        href="/things/{thing.name}.svg"
        x={x - 34}
        y={y - 68}
        width="68"
        height="68"
      />
    }

    // The card is always in front, or Gerald's newspaper could hide it.
    if is_in_front and evening.now.story.is_gone(thing) {
      <g class="notice" transform="translate({x} {y - 30}) rotate(-8)">
        <rect x="-31" y="-14" width="62" height="28" rx="3"/>
        <text y="8">"Gone"</text>
      </g>
    }
  }
}
