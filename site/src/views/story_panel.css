.story {
  position: sticky;
  top: 1rem;
  display: flex;
  flex-direction: column;
  height: var(--height);
  min-height: 28rem;
  overflow: hidden;
  border-radius: 0.7rem;
  background: linear-gradient(#141834, #262a58 55%, #5a3a63);
}

header { display: flex; flex-wrap: wrap; align-items: center; justify-content: space-between; padding: 0.5rem 1rem 0; }
header :global([role="tablist"]) { flex-wrap: wrap; row-gap: 0; }
.height { margin: 0; color: var(--faded); font: italic 1rem var(--font-heading); }
.height b { color: var(--gold); font: 700 1.8rem var(--font-heading); }

.lifelines { display: flex; flex-wrap: wrap; gap: 0.3rem; margin: 0.3rem 1rem 0; padding: 0; list-style: none; }
.lifelines li { margin: 0; padding: 0.1rem 0.6rem; border: 1px solid #f0b84880; border-radius: 1rem; font-size: 0.78rem; }
.lifelines .spent { border-color: #ffffff26; color: #a2a8cc; }

.sheet { flex: 1; min-height: 0; margin: 0; padding: 0; }
.sheet-beliefs, .sheet-transcript { overflow: auto; }
.sheet-transcript { padding: 0.8rem 1rem; }

/* The picture jumps to the focus, so that the page can be scrolled at once to where it ends up. */
.sheet :global(.zoomable-picture:has(:focus-visible)) { transition: none; }

/* Under the conversation, the panel grows with the scaffold. */
@media (max-width: 900px) {
  .story { position: static; height: auto; min-height: 0; }
  .sheet { flex: none; }
  .sheet-scaffold { height: calc((100vw - 2rem) * var(--tallness)); }
}
