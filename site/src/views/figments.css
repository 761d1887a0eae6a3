.figment {
  filter: drop-shadow(0 0 5px #9fe3ff);
  opacity: 0.8;
  animation: appear 0.9s, hover 2.6s 0.9s ease-in-out infinite alternate;
}

.gone { filter: grayscale(1); opacity: 0.35; animation: none; }
.notice rect { fill: var(--paper); }
.notice text { fill: var(--ink); stroke: none; font: 700 23px var(--font-heading); text-anchor: middle; }

@keyframes hover {
  to { translate: 0 -4px; opacity: 0.62; }
}
