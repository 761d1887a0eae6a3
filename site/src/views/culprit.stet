// The chair by itself, for as long as nothing has been built on it.
import ../evening

pub view Culprit() {
  live is_sounding = evening.now.stage is :asking(_)

  <g class="culprit" aria-hidden="true">
    <linearGradient id="beam" x2="0" y2="1">
      <stop offset="0.5" stop-color="#ffe2a3" stop-opacity="0"/>
      <stop offset="1" stop-color="#ffe2a3" stop-opacity="0.18"/>
    </linearGradient>
    <path fill="url(#beam)" d="M280-1100l-215 1100h430z"/>
    <image
      class.sounding={@is_sounding}
      href="/chair.svg"
      x="110"
      y="-335"
      width="340"
      height="340"
    />
    if @is_sounding {
      <text class="noise" x="280" y="-400" rotate="-12 8 -6 10 -8 6 -10 9 -5 7 -9 12 -4">
        "Pfffrrrrrrt?"
      </text>
      <path
        class="waves"
        d="M160-160q-20 35 0 70M130-180q-30 55 0 110M400-160q20 35 0 70M430-180q30 55 0 110"
      />
    } else if evening.now.stage == :arriving {
      <text x="280" y="-420">"This is your chair."</text>
      <text x="280" y="-385">"It looks perfectly innocent."</text>
    } else {
      <text x="280" y="-385">"The chair has no comment."</text>
    }
  </g>
}
