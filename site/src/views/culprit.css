text { fill: var(--paper); font: italic 27px var(--font-heading); text-anchor: middle; }

.noise { fill: var(--gold); font-size: 84px; font-weight: 700; transform-origin: 280px -130px; animation: swell 1.3s ease-out; }
.waves { fill: none; stroke: var(--gold); stroke-linecap: round; stroke-width: 6; }
.sounding, .waves { animation: shudder 0.07s 21 alternate; }

@media (forced-colors: active) {
  text, .noise { fill: CanvasText; }
}

@keyframes swell {
  from { opacity: 0; scale: 0.1; }
}

@keyframes shudder {
  from { translate: -4px 0; }
  to { translate: 4px -2px; }
}
