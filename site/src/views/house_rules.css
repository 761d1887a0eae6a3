.house-rules {
  display: grid;
  grid-template-columns: repeat(auto-fit, minmax(min(17rem, 100%), 1fr));
  gap: 0.7rem 1.5rem;
  width: 100%;
  margin: 0;
  padding: 0;
  list-style: none;
  font-size: 0.88rem;
  line-height: 1.4;
}

li { margin: 0; }
b { display: block; color: var(--alarm); font: italic 700 1.1rem var(--font-heading); }
