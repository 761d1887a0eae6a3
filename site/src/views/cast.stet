// The family, drawn from the chest up. Each one's origin is the middle of the face.
import ../rules/guests { Guest }

pub table Mood | brows: Literal                   | mouth: Literal {
  pleasant     | "M-18-14q6-4 12-1M6-15q6-3 12 1" | "M-8 16q8 7 16 0"
  curious      | "M-18-17q6-5 12-2M6-19q6-3 12 2" | "M-4 19a4 5 0 1 0 8 0a4 5 0 1 0-8 0"
  puzzled      | "M-18-11l12 1M6-17q6-7 13 0"     | "M-7 19l14-2"
  suspicious   | "M-19-13l14 6M5-7l14-6"          | "M-8 21q8-7 16 0"
  worried      | "M-18-11l12-6M6-17l12 6"         | "M-9 19q3-4 6 0t6 0t6 0"
  absent       | "M-18-12q6-3 12-1M6-13q6-2 12 1" | "M-4 18q4 2 8 0"
}

pub view Diner(guest: Guest, mood: Mood) {
  match guest {
    :nan => <Nan mood={mood}/>
    :margaret => if mood != :absent { <Margaret mood={mood}/> }
    :gerald => <Gerald mood={mood}/>
    :kit => <Kit mood={mood}/>
  }
}

view Body(color: Literal) {
  <path d="M-46 95q-2-58 34-60h24q36 2 34 60z" fill={color}/>
  <path d="M-9 24v13q9 9 18 0v-13z" fill="#dda07c"/>
}

view Face(mood: Mood) {
  <path d="M-27-4a6 7 0 1 0 0 13M27-4a6 7 0 1 1 0 13" fill="#efb994"/>
  <ellipse rx="28" ry="31" fill="#efb994"/>
  <path d="M-18 11h.1M18 11h.1" stroke="#e2766a" stroke-width="10" opacity="0.4"/>
  if mood == :absent {
    <path d="M-17-2q5 5 11 0M6-2q6 5 11 0"/>
  } else {
    <g class="eyes">
      <path d="M-11-2h.1M11-2h.1" stroke="white" stroke-width="12"/>
      <path d="M-11-2h.1M11-2h.1" stroke-width="5.5"/>
    </g>
  }
  <path d="M1 1q5 8-3 8"/>
  <path d={mood.brows} stroke-width="3"/>
  <path d={mood.mouth} fill={if mood == :curious { "#7a2530" } else { "none" }}/>
}

view Nan(mood: Mood) {
  <g transform="translate(0 10)">
    <Body color="#a887d4"/>
    <path d="M-24 37l24 30 24-30l-13-2-11 10-11-10z" fill="#f3e9ff"/>
    <g class="head" class.nodding={mood == :absent}>
      <circle cy="-40" r="14" fill="#eeeaf2"/>
      <Face mood={mood}/>
      <path d="M-29-2q-8-36 29-34q37-2 29 34q-4-20-29-26q-25 6-29 26z" fill="#eeeaf2"/>
      <path d="M-2-2a9 9 0 1 0 0 .1h4a9 9 0 1 0 0-.1" stroke="#7d5a1e"/>
    </g>
    if mood == :absent { <text class="drifting" x="34" y="-28">"z z Z"</text> }
  </g>
}

view Margaret(mood: Mood) {
  <path d="M-38 24q-12-68 38-68t38 68q-38 10-76 0z" fill="#8c4a32"/>
  <Body color="#d4566b"/>
  <path d="M-16 39q16 24 32 0" stroke="white" stroke-width="6" stroke-dasharray="0 7"/>
  <Face mood={mood}/>
  <path d="M-30-4q-2-36 32-33q30 2 28 33q-6-16-18-24q-18 10-34 8z" fill="#8c4a32"/>
  <path d="M-30 12h.1M30 12h.1" stroke="white" stroke-width="7"/>
}

view Gerald(mood: Mood) {
  <Body color="#4f86b8"/>
  <path d="M-15 35l15 30 15-30l-15 8z" fill="white"/>
  <path d="M0 43l-5 7 5 22 5-22z" fill="#b3302a"/>
  <path d="M-24-20q-16 2-8 22h64q8-20-8-22z" fill="#b9b4b0"/>
  <Face mood={mood}/>
  <path d="M-8-30q2-9 9-8M0-31q4-6 10-4"/>
  <path d="M0 9q-12-3-17 8q10 1 17-3q7 4 17 3q-5-11-17-8z" fill="#b9b4b0" stroke-width="1.5"/>
  if mood == :absent {
    <g class="newspaper">
      <path d="M-52-14l52 6 52-6v80l-52 6-52-6zM0-8v80" fill="#e9e2d2"/>
      <path d="M-44 0l36 4" stroke-width="6"/>
      <path d="M-44 14l36 4M-44 24l36 4M-44 34l36 4M-44 44l24 3M10 52l34-4" stroke="#9a917f"/>
      <path d="M10 4h33v33h-33zM21 4v33M32 4v33M10 15h33M10 26h33" stroke-width="1"/>
      <path d="M10 4h11v11h11v11h11v11h-11v-11h-11v-11h-11z" fill="#2b1d1f" stroke="none"/>
      <path d="M-52 36h.1M52 36h.1" stroke="#efb994" stroke-width="14"/>
    </g>
  }
}

view Kit(mood: Mood) {
  <g transform="translate(0 8)">
    <Body color="#e9b52f"/>
    <path d="M-22 36q22 24 44 0M-8 48v16M8 48v14"/>
    <g class="head" class.bopping={mood == :absent}>
      <circle cx="-25" cy="-31" r="12" fill="#38404f"/>
      <circle cx="25" cy="-31" r="12" fill="#38404f"/>
      <Face mood={mood}/>
      <path d="M-29 2q-6-38 29-37t29 37l-6-23h-46z" fill="#38404f"/>
      if mood == :absent {
        <path d="M-33 0q-2-42 33-42t33 42" stroke="#4fd0c0" stroke-width="5"/>
        <path d="M-32-4v12M32-4v12" stroke="#4fd0c0" stroke-width="14"/>
      }
    </g>
    if mood == :absent { <text class="drifting" x="42" y="-24">"♪ ♫"</text> }
  </g>
}

pub view Sam(mood: Mood) {
  <Body color="#6fb386"/>
  <path d="M-38 56h76M-43 72h86" stroke="#e9f6e4" stroke-width="5"/>
  <Face mood={mood}/>
  <path
    d="M-29-4q-12-14 0-22q0-16 16-13q10-11 22-2q18-3 18 13q14 8 2 24q-2-14-10-18q-8 4-16-2q-10 6-20 1q-10 5-12 19z"
    fill="#8c4a32"
  />
  if mood == :worried {
    <path class="drifting" d="M38-14q-8 12 0 12t0-12z" fill="#bfe6ff" stroke="none"/>
  }
}
