header { display: flex; flex-wrap: wrap; align-items: center; justify-content: space-between; gap: 0 1rem; min-height: 3.5rem; }
h1 { margin: 0; color: var(--gold); font: italic 700 1.7rem var(--font-heading); }
.tools { display: flex; gap: 0.2rem; }

.courses { display: flex; flex: 1; margin: 0; padding: 0; list-style: none; }
.courses li { margin: 0; padding: 0.15rem 0.7rem; border-radius: 1rem; color: var(--faded); font: 1rem var(--font-heading); }
.courses li[aria-current="step"] { background: var(--paper); color: var(--ink); }
.courses li:has(~ [aria-current="step"]) { text-decoration: line-through; }

/* Left to itself, the browser would put a patch of the page's own color behind the word. */
@media (forced-colors: active) {
  .courses li[aria-current="step"] { background: CanvasText; color: Canvas; forced-color-adjust: none; }
}

@media (max-width: 760px) {
  header { padding: 0.3rem 0 0.6rem; }
  h1 { font-size: 1.4rem; }
  .courses { flex-basis: 100%; flex-wrap: wrap; order: 1; justify-content: space-between; }
  .courses li { padding-inline: 0.5rem; }
}
