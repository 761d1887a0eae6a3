.beliefs { --border: #ffffff26; container-type: inline-size; padding: 0.8rem 1rem; }
.beliefs :global(:is(div, table, thead, tr, th, td)) { background: none; }

.believed { color: #9fe0b5; }
.doubted { padding: 0.1rem 0.3rem; border-radius: 0.3rem; background: var(--alarm); color: white; }

/* The cells are tight, since on a small laptop the panel is hardly wider than on a phone. */
.beliefs :global(:is(th, td)) { padding-inline: 0.2rem; font-size: 0.75rem; white-space: normal; }

@media (width <= 1100px) {
  /* The table's frame reaches this far past each side. */
  .beliefs { padding-inline: 0.625rem; }
}

/* In a wider window they go back to the table's own sizes, unless larger text takes up the room. */
@media (width > 1100px) {
  @container (width > 28em) {
    .beliefs :global(:is(th, td)) { padding-inline: revert-layer; font-size: revert-layer; }
  }
}

/* When five columns won't fit, what you said gets a line of its own above the four guests. */
@container (width <= 18rem) {
  .beliefs :global(tr) { display: grid; grid-template-columns: repeat(4, 1fr); height: auto; }
  .beliefs :global(:is(th, td)) { height: auto; padding: 0.2rem 0; }
  .beliefs :global(:is(th, td):first-child) { grid-column: 1 / -1; border: 0; box-shadow: none; }
}
