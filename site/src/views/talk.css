.earlier > div, .talk, .transcript { display: flex; flex-direction: column; gap: 0.5rem; }
.talk { outline: none; }
p { margin: 0; }
.talk p { animation: appear 0.35s both; }

/* A reversed column stays scrolled to its end as it grows. */
.earlier {
  display: flex;
  flex: 1 1 0;
  flex-direction: column-reverse;
  min-height: 0;
  overflow-y: auto;
  mask-image: linear-gradient(transparent, #000b 2rem);
  scrollbar-width: thin;
}

.earlier > div { padding-top: 2rem; }
:is(.earlier, .transcript) .bubble { background: #ffffff0d; }
:is(.earlier, .transcript) b { color: var(--guest, #ff9d8f); }

.aside { color: var(--faded); font: italic 1rem/1.4 var(--font-heading); }

.bubble { position: relative; align-self: start; padding: 0.5rem 0.9rem; border-radius: 0.2rem 1rem 1rem; }
.bubble b { margin-right: 0.6rem; font-size: 0.72rem; letter-spacing: 0.08em; text-transform: uppercase; }
.bubble span { font: 1rem/1.35 var(--font-heading); }
.bubble small { display: block; color: inherit; opacity: 0.85; }

.yours { align-self: end; max-width: 88%; border-radius: 1rem 1rem 0.2rem; background: #ffffff14; }
.talk .accusation { background: var(--alarm); color: white; animation-delay: 0.15s; }
.talk .accusation ~ .aside { animation-delay: 0.2s; }

.talk .question { background: var(--guest); color: var(--ink); animation-delay: 0.25s; }
.talk .question span { font-size: 1.3rem; }

@media (max-width: 900px) {
  .earlier { display: none; }
}
