h2 { font-size: 1.5rem; font-weight: 500; outline: none }
p, span { color: var(--dim) }
.formats { display: grid; grid-template-columns: 1fr 1fr; gap: 0.5rem }
.formats label { margin: 0; padding: 0.7rem 1rem; border: 1px solid var(--rule); border-radius: 0.75rem; background: var(--night); cursor: pointer }
.formats label:has(:checked) { border-color: var(--amber) }
.terms { font-size: 0.85rem; line-height: 1.35 }
.rivals { display: grid; gap: 0.5rem }

.rival {
  display: grid;
  grid-template-columns: 5.5rem 1fr;
  align-items: center;
  min-height: 3.75rem;
  padding: 0.5rem 1rem;
  border: 1px solid var(--rule);
  border-radius: 0.75rem;
  background: var(--night);
  text-align: start;
  white-space: normal;
}

.rival:hover { border-color: var(--blue) }
.rival b { color: var(--blue); font: 500 1.25rem var(--font-heading) }
.record { display: block; color: var(--ink); font-size: 0.8rem }
.clear { margin-inline-end: auto }
