// The story as a building: a storey for each invention, and a plank for each lie.
import ../evening
import ../rules/lies { Lie }
import ./layout { Bay, Layout, Pole, Storey, deck_width, label_lines, plank_height, plank_width }

const floor_depth = 16

pub view Scaffold() {
  live plan = Layout(evening.now.story)
  live cracks = evening.now.story.lies.count(lie => evening.now.hearsay.is_cracked(lie))

  <svg
    class="scaffold"
    viewBox="0 {-@plan.height} {layout.width} {@plan.height + floor_depth}"
    preserveAspectRatio="xMidYMax meet"
    role="group"
    aria-label="Your lies"
  >
    <rect class="floor" x="-2000" width="5000" height={floor_depth}/>
    <image href="/chair.svg" x={layout.width / 2 - 56} y="-110" width="112" height="112"/>
    <g class="tower" style.--sway="{0.2 + F64(@cracks) * 0.12}deg">
      for storey in @plan.storeys { <Deck storey={storey}/> }
      for pole in @plan.poles { <Support pole={pole}/> }
      for bay in @plan.bays { <BayView bay={bay}/> }
      for pole in @plan.poles {
        <circle class="clamp thing-{pole.thing.name}" cx={pole.from.x} cy={pole.from.y} r="6"/>
      }
    </g>
  </svg>
}

view Deck(storey: Storey) {
  <g
    class="storey thing-{storey.thing.name}"
    style.transform="translate({storey.at.x}px, {storey.at.y}px)"
  >
    <path
      class="bracing"
      d="M69 0v-64l138 64v-64l138 64v-64l138 64v-64M69 0l138-64M207 0l138-64M345 0l138-64"
    />
    <image href="/things/{storey.thing.name}.svg" x="6" y="-59" width="60" height="60"/>
    <rect class="deck" width={deck_width} height="15" rx="3"/>
    <text x="8" y="11.5">{storey.thing.title}</text>
  </g>
}

view Support(pole: Pole) {
  <g class="pole thing-{pole.thing.name}">
    <path d="M{pole.from.x} {pole.from.y}L{pole.to.x} {pole.to.y}" pathLength="1"/>
    <circle class="clamp" cx={pole.to.x} cy={pole.to.y + 2} r="4"/>
  </g>
}

view BayView(bay: Bay) {
  <g class="bay" style.transform="translate({bay.at.x}px, {bay.at.y}px)">
    if bay.lie is some(lie) {
      <Plank lie={lie}/>
    } else {
      <g class="gap" class.asked={evening.now.question()?.detail == bay.detail}>
        <rect width={plank_width} height={plank_height - 2} rx="4"/>
        <Label text={bay.detail.label}/>
      </g>
    }
  </g>
}

view Plank(lie: Lie) {
  live is_cracked = evening.now.hearsay.is_cracked(lie)

  <g class="plank" class.cracked={@is_cracked}>
    <rect width={plank_width} height={plank_height} rx="4"/>
    <path class="grain" d="M8 5h30M70 38h46M6 37h14"/>
    if @is_cracked {
      <path
        class="crack"
        d="M14 0l-5 10 5 5-7 14 12-15-5-5 8-9zM112 42l6-9-3-5 8-10-3 10 3 5-4 9z"
      />
    }
    <Label text={lie.label}/>
  </g>
}

view Label(text: Str) {
  lines = label_lines(text)

  for i, line in lines key i {
    <text x={plank_width / 2} y={34 - 8 * lines.size + 16 * i}>{line}</text>
  }
}
