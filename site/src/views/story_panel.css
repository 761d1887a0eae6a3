.story {
  position: sticky;
  top: 1rem;
  display: flex;
  flex-direction: column;
  height: var(--height);
  min-height: 28rem;
  overflow: hidden;
  border-radius: 0.7rem;
  background: linear-gradient(#141834, #262a58 55%, #5a3a63);
}

header { display: flex; flex-wrap: wrap; align-items: center; justify-content: space-between; padding: 0.5rem 1rem 0; }
header :global([role="tablist"]) { flex-wrap: wrap; row-gap: 0; }
.height { margin: 0; color: var(--faded); font: italic 1rem var(--font-heading); }
.height b { color: var(--gold); font: 700 1.8rem var(--font-heading); }

.lifelines { display: flex; flex-wrap: wrap; gap: 0.3rem; margin: 0.3rem 1rem 0; padding: 0; list-style: none; }
.lifelines li { margin: 0; padding: 0.1rem 0.6rem; border: 1px solid #f0b84880; border-radius: 1rem; font-size: 0.78rem; }
.lifelines .spent { border-color: #ffffff26; color: #a2a8cc; }

.sheet { flex: 1; min-height: 0; margin: 0; padding: 0; }
.sheet-beliefs, .sheet-transcript { overflow: auto; padding: 0.8rem 1rem; }
.sheet-beliefs { --border: #ffffff26; container-type: inline-size; }
.sheet-beliefs :global(:is(div, table, thead, tr, th, td)) { background: none; }
.sheet-beliefs :global(:is(th, td)) { white-space: normal; }

/* The picture jumps to the focus, so that the page can be scrolled at once to where it ends up. */
.sheet :global(.zoomable-picture:has(:focus-visible)) { transition: none; }

/* Under the conversation, the panel grows with the scaffold. */
@media (max-width: 900px) {
  .story { position: static; height: auto; min-height: 0; }
  .sheet { flex: none; }
  .sheet-scaffold { height: calc((100vw - 2rem) * var(--tallness)); }
}

/* Beside the room on a small laptop, the panel is hardly wider than on a phone. */
@media (max-width: 1100px) {
  /* The table's frame reaches this far past each side. */
  .sheet-beliefs { padding-inline: 0.625rem; }
  .sheet-beliefs :global(:is(th, td)) { padding-inline: 0.2rem; font-size: 0.75rem; }
}

/* Larger text leaves as little room in a wider window. */
@container (max-width: 28em) {
  .sheet-beliefs :global(:is(th, td)) { padding-inline: 0.2rem; font-size: 0.75rem; }
}

/* When five columns won't fit, what you said gets a line of its own above the four guests. */
@container (max-width: 18rem) {
  .sheet-beliefs :global(tr) { display: grid; grid-template-columns: repeat(4, 1fr); height: auto; }
  .sheet-beliefs :global(:is(th, td)) { height: auto; padding: 0.2rem 0; }
  .sheet-beliefs :global(:is(th, td):first-child) { grid-column: 1 / -1; border: 0; box-shadow: none; }
}
