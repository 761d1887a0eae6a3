.scaffold { display: block; width: 100%; height: 100%; overflow: visible; user-select: none; }
.floor { fill: #3d2622; }

.thing-dog { --thing: #f2b872; }
.thing-condition { --thing: #9fe0cf; }
.thing-ghost { --thing: #d5e4ff; }
.thing-band { --thing: #ff9d8f; }
.thing-vet { --thing: #6fd6a8; }
.thing-specialist { --thing: #86c3f5; }
.thing-cousin { --thing: #ff9f5e; }
.thing-nemesis { --thing: #b8a0f5; }
.thing-medium { --thing: #ee9be0; }
.thing-goose { --thing: #c9e67a; }
.thing-rash { --thing: #ff8fa8; }
.thing-trial { --thing: #f6d85c; }

/* The whole building rocks on the back of the chair, and rocks harder with each crack. It holds
   still for the keyboard, or it could carry the bay with the focus out of a zoomed frame. */
.tower { animation: sway 2.8s ease-in-out infinite alternate; }
.tower:not(.toppled):has(:focus-visible) { animation-play-state: paused; }
.toppled { rotate: var(--lean); animation: topple 1.4s; }

.storey, .bay, .sign { animation: appear 0.6s; transition: transform 0.5s; }
.storey text { fill: var(--ink); font-size: 17px; font-weight: 700; }
.deck { fill: var(--thing); }
.shelf { fill: none; stroke: var(--thing); stroke-linejoin: round; stroke-width: 4; }
.bracing { fill: none; stroke: #ffffff24; stroke-width: 2; }

.storey.gone { --thing: #565a72; }
.gone text { fill: #f0f1f8; font-style: italic; }
.gone image { filter: grayscale(1); opacity: 0.3; }

.marker { --sign: var(--gold); }
.epitaph { --sign: #d5d8e6; }
.sign path { fill: var(--night); stroke: var(--sign); stroke-linejoin: round; stroke-width: 2; }
.sign text { fill: var(--sign); font-size: 17px; font-weight: 700; text-anchor: middle; }

.pole path { stroke: var(--thing); stroke-dasharray: 1; stroke-width: 5; animation: extend 0.7s; }
.clamp { fill: var(--thing); stroke: var(--ink); stroke-width: 2; }

.bay { outline: none; cursor: pointer; }
.bay:is(:hover, :focus-visible) rect { stroke: white; stroke-width: 3; }
:is(.gap, .plank) text { font: 700 15px var(--font-heading); text-anchor: middle; }

.gap rect { fill: #1e2447d9; stroke: #929ccf; stroke-dasharray: 5 4; stroke-width: 1.5; }
.gap text { fill: #c3caf0; font-style: italic; font-weight: 400; }
.closed rect { fill: #1e2447a0; stroke: #565a72; stroke-dasharray: none; }
.closed text { fill: #a2a8cc; text-decoration: line-through; }
.asked rect { stroke: var(--gold); stroke-width: 3; animation: march 1s linear infinite; }
.asked text { fill: var(--gold); font-weight: 700; }

.plank { animation: land 0.45s ease-in; }
.plank rect { fill: #f3d9a4; stroke: var(--ink); stroke-width: 1.5; }
.plank text { fill: var(--ink); }
.grain { stroke: #00000026; stroke-linecap: round; stroke-width: 1.5; }
.worthless rect { fill: #aeb1c0; }
.cracked rect { fill: var(--alarm); }
.cracked text { fill: white; }
.crack { fill: var(--ink); }
.at-risk { opacity: 0.45; }

.debris { transform-origin: 64px 21px; opacity: 0; pointer-events: none; animation: fall 1.6s ease-in; }

@keyframes fall {
  0%, 80% { opacity: 1; }
  100% { translate: 0 800px; rotate: var(--spin); }
}

/* The picture has room for --lean either way, and no more. */
@keyframes sway {
  from { rotate: calc(-1 * var(--lean)); }
  to { rotate: var(--lean); }
}

@keyframes topple {
  0% { rotate: 0deg; }
  30% { rotate: calc(-1 * var(--lean)); }
  65% { rotate: var(--lean); }
  82% { rotate: calc(0.6 * var(--lean)); }
}

@keyframes extend {
  from { stroke-dashoffset: 1; }
}

@keyframes march {
  to { stroke-dashoffset: -9; }
}

@keyframes land {
  from { opacity: 0; translate: 0 -50px; }
}
