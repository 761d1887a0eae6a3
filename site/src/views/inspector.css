dl { display: grid; grid-template-columns: auto 1fr; gap: 0.35rem 1rem; margin: 0; font-size: 0.92rem; }
dt { color: #66593f; }
dd { margin: 0; }
footer { display: flex; flex-wrap: wrap; align-items: center; justify-content: end; gap: 0.6rem; }
