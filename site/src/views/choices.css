#choices { display: grid; outline: none; scroll-margin-bottom: 0.5rem; }
#choices:has(.welcome) { flex: 1000; margin-top: -1rem; }

.welcome { display: grid; justify-items: start; align-content: space-evenly; gap: 0.8rem; padding: 1.2rem 1.6rem; }
.welcome p { font-size: 1.15rem; }
.changed { padding: 0.4rem 0.7rem; border-radius: 0.35rem; background: #f7dc94; font-size: 0.9rem; }
.farewell { display: grid; gap: 0.6rem; animation: appear 0.6s; }
.farewell footer { display: flex; flex-wrap: wrap; align-items: center; gap: 0.4rem 1rem; }
.pause { display: flex; flex-wrap: wrap; align-items: center; gap: 1rem; }
.pause p { flex: 1 1 16rem; }

.answers { display: grid; grid-auto-columns: 1fr; grid-auto-flow: column; gap: 0.6rem; }

.answer {
  display: flex;
  flex-direction: column;
  align-items: stretch;
  gap: 0.45rem;
  height: auto;
  padding: 0.75rem 0.8rem 0.6rem;
  border-radius: 0.6rem;
  background: var(--paper);
  box-shadow: 0 4px 0 #b9a77f;
  color: var(--ink);
  text-align: start;
  white-space: normal;
  transition: translate 0.12s, background 0.12s;
}

.answer:hover { background: white; translate: 0 -3px; }
.words { flex: 1; font: 1rem/1.3 var(--font-heading); }
.kick { padding: 0.25rem 0.45rem; border-radius: 0.35rem; background: #f7dc94; font-size: 0.75rem; line-height: 1.25; }
.kick.sharp { background: var(--alarm); color: white; }
.stakes { display: flex; align-items: baseline; gap: 0.5rem; color: #66593f; font-size: 0.75rem; }
.stakes b { color: var(--ink); white-space: nowrap; }
.loss { color: var(--alarm); font-weight: 600; }

@media (max-width: 640px) {
  .answers { grid-auto-flow: row; }
}
