// Whatever you invent turns up in the dining room, and stays for as long as it's in the story.
import ../evening
import ../rules/things { Thing }

const table_top = 192

// The middle of the figure's base.
table spot(thing: Thing) -> (Int, Int) {
  :dog        => (144, 232)
  :goose      => (432, 232)
  :condition  => (576, 232)
  :band       => (288, 234)
  :vet        => (144, 150)
  :cousin     => (288, 150)
  :specialist => (432, 150)
  :nemesis    => (576, 150)
  :medium     => (44, 58)
  :ghost      => (288, 62)
  :trial      => (432, 60)
  :rash       => (682, 56)
}

pub view Figments(is_in_front: Bool) {
  for thing in evening.now.story.things() {
    (x, y) = spot(thing)
    if (y > table_top) == is_in_front {
      <image
        class="figment"
        href="/things/{thing.name}.svg"
        x={x - 34}
        y={y - 68}
        width="68"
        height="68"
      />
    }
  }
}
