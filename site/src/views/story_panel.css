.story {
  position: sticky;
  top: 1rem;
  display: flex;
  flex-direction: column;
  height: var(--height);
  min-height: 28rem;
  overflow: hidden;
  border-radius: 0.7rem;
  background: linear-gradient(#141834, #262a58 55%, #5a3a63);
}

header { display: flex; flex-wrap: wrap; align-items: center; justify-content: space-between; padding: 0.5rem 1rem 0; }
.height { margin: 0; color: var(--faded); font: italic 1rem var(--font-heading); }
.height b { color: var(--gold); font: 700 1.8rem var(--font-heading); }

.drawing { flex: 1; min-height: 0; }
