@import "stet/look";

@palette { color: #f0b848; gray: warm }

:root {
  --font-heading: "Iowan Old Style", "Palatino Linotype", Palatino, Georgia, "Liberation Serif", serif;
  --night: #1d1519;
  --paper: #fbf1da;
  --ink: #2b1d1f;
  --faded: #d3c1ae;
  --gold: #f0b848;
  --alarm: #b3302a;
}

html, body, .app { background: var(--night); }

.guest-nan { --guest: #d3b8f0; }
.guest-margaret { --guest: #f5a9b0; }
.guest-gerald { --guest: #a5cdee; }
.guest-kit { --guest: #f6d571; }

.app { max-width: clamp(1100px, 175dvh, 1500px); margin: auto; padding: 0 1rem 1rem; color: var(--paper); }

main { --height: calc(100dvh - 4.5rem); display: grid; grid-template-columns: minmax(0, 4fr) minmax(0, 3fr); gap: 1rem; }
.room { display: flex; flex-direction: column; gap: 0.6rem; min-height: var(--height); }

.paper { padding: 1rem 1.2rem; border-radius: 0.7rem; background: var(--paper); color: var(--ink); }
.paper h2 { margin: 0; font: 700 1.8rem/1.15 var(--font-heading); }
.paper p { margin: 0; color: inherit; font: 1.05rem/1.4 var(--font-heading); }
.paper button.primary { height: auto; padding: 0.7rem 1.4rem; background: var(--ink); color: var(--paper); font-size: 1rem; }
dialog.paper[open] { display: grid; gap: 0.9rem; padding: 1.5rem; }
dialog.paper > * { margin-block: 0; }
.paper :focus-visible { outline-color: var(--ink); }

/* A dialog's heading takes the focus, so that a long one opens at its top. */
dialog.paper h2 { outline: none; }

@keyframes appear {
  from { opacity: 0; translate: 0 0.5rem; }
}

@media (max-width: 900px) {
  main { grid-template-columns: minmax(0, 1fr); }
  .room { min-height: 0; }
}

@media (prefers-reduced-motion: reduce) {
  * { animation: none !important; transition: none !important; }
}
