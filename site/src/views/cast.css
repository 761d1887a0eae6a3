.head { transition: rotate 0.6s; }
.nodding { rotate: 14deg; }
.bopping { animation: bop 0.5s ease-in-out infinite alternate; }
.eyes { animation: blink 5s infinite; }
.newspaper { animation: appear 0.4s; }
.drifting { animation: drift 2s ease-in-out infinite alternate; }

text { fill: var(--paper); stroke: none; font: italic 17px var(--font-heading); }

@keyframes bop {
  from { rotate: -4deg; }
  to { rotate: 4deg; }
}

@keyframes blink {
  0%, 96%, 100% { scale: 1; }
  98% { scale: 1 0.1; }
}

@keyframes drift {
  to { translate: 0 -6px; opacity: 0.6; }
}
