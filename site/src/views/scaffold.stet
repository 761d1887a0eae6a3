// The story as a building: a storey for each invention, and a plank for each lie.
import ../evening
import ../rules/dinner { Dinner }
import ../rules/lies { Lie }
import ../rules/things { Detail }
import ../script/names { name_of, wording_of }
import ./culprit { Culprit }
import ./layout { Bay, Layout, Pole, Storey, deck_width, label_lines, plank_height, plank_width }

const floor_depth = 16
const toppled_lean = 4.0

pub view Scaffold(on.inspect: Detail) {
  live plan = Layout(evening.now.story, asked: evening.now.question()?.detail)
  live is_toppled = evening.now.stage is :over(:exposed(_))
  live cracks = evening.now.story.lies.count(lie => evening.now.hearsay.is_cracked(lie))
  live lean = if @is_toppled { toppled_lean } else { 0.2 + F64(@cracks) * 0.1 }
  live overhang = @plan.overhang(@lean)

  <svg
    class="scaffold"
    viewBox="{-@overhang} {-@plan.height} {F64(layout.width) + 2.0 * @overhang} {@plan.height + floor_depth}"
    preserveAspectRatio="xMidYMax meet"
    role="group"
    aria-label="Your lies"
  >
    // The floor runs on past the picture, to fill a frame of any shape.
    <rect class="floor" x="-2000" width="5000" height="1000"/>
    if evening.now.story.lies.is_empty() {
      <Culprit/>
    } else {
      <image href="/chair.svg" x={layout.width / 2 - 56} y="-110" width="112" height="112"/>
      <Tower plan={@plan} lean={@lean} is_toppled={@is_toppled} on.inspect={on.inspect(value)}/>
    }
    if evening.now.event is :confessed(_, _) { <Debris key={evening.turn}/> }
  </svg>
}

// It leans no more than `lean` degrees. Pointing at a plank fades the ones that would fall with it.
view Tower(plan: Layout, lean: F64, is_toppled: Bool, on.inspect: Detail) {
  var pointed_at: Detail? = none
  live next_asked_after = evening.now.next_asked_after()
  live at_risk = @pointed_at.map(detail => evening.now.story.dependents(detail)) else []

  <g
    class="tower"
    class.toppled={is_toppled}
    style.--lean="{lean}deg"
    style.transform-origin="{layout.pivot.x}px {layout.pivot.y}px"
  >
    for storey in plan.storeys { <Deck storey={storey}/> }
    for pole in plan.poles { <Support pole={pole}/> }
    for bay in plan.bays {
      <BayButton
        bay={bay}
        is_at_risk={@at_risk.any(lie => lie.detail == bay.detail)}
        on.point={@pointed_at = if value { bay.detail } else { none }}
        on.press={on.inspect(bay.detail)}
      />
    }
    for pole in plan.poles {
      <circle class="clamp thing-{pole.thing.name}" cx={pole.from.x} cy={pole.from.y} r="6"/>
    }
    for storey in plan.storeys {
      if storey.thing == @next_asked_after {
        <Sign storey={storey} kind="marker" words="Asked after next"/>
      } else if evening.now.story.is_gone(storey.thing) {
        <Sign storey={storey} kind="epitaph" words="Gone"/>
      }
    }
  </g>
}

view Deck(storey: Storey) {
  <g
    class="storey thing-{storey.thing.name}"
    class.gone={evening.now.story.is_gone(storey.thing)}
    style.transform="translate({storey.at.x}px, {storey.at.y}px)"
  >
    <path
      class="bracing"
      d="M69 0v-64l138 64v-64l138 64v-64l138 64v-64M69 0l138-64M207 0l138-64M345 0l138-64"
    />
    if storey.has_shelf {
      <path class="shelf" d="M69 0v-{layout.shelf_height - 2}h138V0"/>
    }
    <image href="/things/{storey.thing.name}.svg" x="8" y="-55" width="56" height="56"/>
    <rect class="deck" width={deck_width} height={layout.deck_height} rx="3"/>
    <text x="8" y="17">{name_of(storey.thing, evening.now.story.lies)}</text>
  </g>
}

// It's drawn over the poles, which would otherwise cross its words.
view Sign(storey: Storey, kind: Literal, words: Str) {
  <g
    class="sign {kind}"
    role="img"
    aria-label="{words}: {name_of(storey.thing, evening.now.story.lies)}"
    style.transform="translate({storey.at.x + deck_width}px, {storey.at.y}px)"
  >
    <path d="M-200 11l16-12h166v24h-166z"/>
    <text x="-102" y="17">{words}</text>
  </g>
}

view Support(pole: Pole) {
  <g class="pole thing-{pole.thing.name}">
    <path d="M{pole.from.x} {pole.from.y}L{pole.to.x} {pole.to.y}" pathLength="1"/>
    <circle class="clamp" cx={pole.to.x} cy={pole.to.y + 2} r="4"/>
  </g>
}

// A crack matters more than worthlessness, since it stands for a doubt.
table Status | remark: Str {
  sound      | ""
  cracked    | " (cracked)"
  worthless  | " (worthless)"
  closed     | " (closed)"
}

fn status_of(bay: Bay, now: Dinner) -> Status {
  lie = bay.lie else return if now.story.is_subject_gone(bay.detail) { :closed } else { :sound }
  if now.hearsay.is_cracked(lie) { return :cracked }
  if now.story.is_worthless(lie) { :worthless } else { :sound }
}

view BayButton(bay: Bay, is_at_risk: Bool, on.point: Bool, on.press) {
  live status = status_of(bay, evening.now)
  live label = bay.lie?.label else wording_of(bay.detail, evening.now.story.lies).label
  live name = if bay.lie is none and bay.detail.thing is some(thing) {
    "{thing.title}: {@label}"
  } else {
    @label
  }

  <g
    class="bay"
    role="button"
    tabindex="0"
    aria-label="{@name}{@status.remark}"
    style.transform="translate({bay.at.x}px, {bay.at.y}px)"
    on.click={on.press()}
    on.keydown.enter.prevent={on.press()}
    on.keydown.space.prevent={on.press()}
    on.pointerenter={on.point(true)}
    on.pointerleave={on.point(false)}
  >
    if bay.lie is not none {
      <Plank label={@label} status={@status} is_at_risk={is_at_risk}/>
    } else {
      <g
        class="gap"
        class.asked={evening.now.question()?.detail == bay.detail}
        class.closed={@status == :closed}
      >
        <rect width={plank_width} height={plank_height - 2} rx="4"/>
        <Label text={@label}/>
      </g>
    }
  </g>
}

// A confession takes effect at once, and what it withdrew is drawn again here so that it can fall.
view Debris() {
  <g aria-hidden="true">
    for i, bay in Layout(evening.before.story, asked: evening.before.question()?.detail).bays {
      lie = bay.lie else continue
      if evening.now.story.lies.has(lie) { continue }
      <g transform="translate({bay.at.x} {bay.at.y})">
        <g class="debris" style.--spin="{i * 47 % 160 - 80}deg"><Plank label={lie.label}/></g>
      </g>
    }
  </g>
}

view Plank(label: Str, status: Status = :sound, is_at_risk: Bool = false) {
  <g class="plank {status.name}" class.at-risk={is_at_risk}>
    <rect width={plank_width} height={plank_height} rx="4"/>
    <path class="grain" d="M8 5h30M70 38h46M6 37h14"/>
    if status == :cracked {
      <path class="crack" d="M9 0l-4 7 3 3-5 10 10-11-3-3 7-6zM112 42l7-6-2-3 8-8-3 8 3 3-5 6z"/>
    }
    <Label text={label}/>
  </g>
}

view Label(text: Str) {
  lines = label_lines(text)

  for i, line in lines key i {
    <text x={plank_width / 2} y={34 - 8 * lines.size + 16 * i}>{line}</text>
  }
}
