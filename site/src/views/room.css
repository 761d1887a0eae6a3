.scene { flex: none; overflow: hidden; border-radius: 0.7rem; background: var(--paper); }

svg {
  display: block;
  width: 100%;
  fill: none;
  stroke: var(--ink);
  stroke-linecap: round;
  stroke-linejoin: round;
  stroke-width: 2;
}

.sinking { transition: translate 1.2s; }

.place-cards { display: grid; grid-template-columns: repeat(5, minmax(0, 1fr)); margin: 0; padding: 0 0 0.4rem; list-style: none; }

.place-cards li {
  display: flex;
  flex-wrap: wrap;
  place-content: start center;
  align-items: center;
  gap: 0 0.4rem;
  margin: 0 4%;
  padding: 0.15rem;
  border-radius: 0.4rem;
  color: var(--ink);
  font-size: 0.78rem;
  line-height: 1.3;
  text-align: center;
  transition: background 0.3s;
}

.place-cards b { font: 700 1rem var(--font-heading); }
.place-cards li > :last-child { width: 100%; }
.place-cards .listening, .place-cards .gossiping { background: var(--guest); }
.place-cards .distracted { color: #75684f; }

.place-cards label { display: flex; justify-content: center; align-items: center; gap: 0.3rem; min-height: 0; color: inherit; font: inherit; }
.place-cards input { margin: 0; }

.forecast { margin: 0; padding: 0.2rem; background: #eadcb9; color: var(--ink); font: italic 0.92rem var(--font-heading); text-align: center; }

.doubts { display: flex; gap: 2px; }
.doubts i { width: 0.6rem; height: 0.6rem; border: 1px solid; border-radius: 50%; }
.doubts .raised { border-color: var(--alarm); background: var(--alarm); }

@media (forced-colors: active) {
  .doubts .raised { background: CanvasText; }
}

@media (max-width: 640px) {
  .place-cards li { font-size: 0.68rem; }
  .place-cards b { width: 100%; font-size: 0.85rem; }
}
