.scoreboard { display: grid; grid-template-columns: 1fr 1fr; gap: 0.6rem }
h2, p { margin: 0 }

.match { grid-column: 1 / -1; padding: 0 0.2rem; line-height: 1.25rem; white-space: nowrap }
.match p { display: flex; justify-content: space-between; gap: 0.9rem }
.practice { display: block; padding: 0 0.45rem; border-radius: 1rem; background: var(--rule); font-size: 0.75rem }
.totals > :first-child { flex: 1; color: var(--dim) }
.total { color: var(--tone) }
.total b { font-variant-numeric: tabular-nums }

.player {
  display: grid;
  grid-template-columns: 1fr auto;
  gap: 0.3rem 0.5rem;
  align-items: center;
  padding: 0.6rem 0.85rem 0.75rem;
  border: 1px solid var(--rule);
  border-radius: 0.75rem;
  background: var(--panel);
  transition: border-color 0.3s, box-shadow 0.3s;
}

.player.to-move { border-color: var(--tone); box-shadow: 0 0 1.5rem -0.6rem var(--tone) }
h2 { color: var(--tone); font-size: 1.4rem; font-weight: 500 }
.score { font: 500 2.3rem / 1 var(--font-heading); font-variant-numeric: lining-nums; animation: count 0.6s }
.worth { grid-column: 1 / -1; color: var(--dim); white-space: nowrap }
.worth b { color: var(--ink) }
.worth .planned { color: var(--tone) }

.spare { grid-column: 1 / -1; display: flex; align-items: center; gap: 0.25rem; color: var(--dim); font-size: 0.75rem; line-height: 1 }
.spare i { width: 0.6rem; height: 0.6rem; border-radius: 50%; background: var(--tone) }
.spare i:last-of-type { margin-right: 0.2rem }

.rounds { display: flex; gap: 0.6rem; line-height: 1.15rem }
.rounds ol { flex: 1; display: flex; gap: 0.1rem; margin: 0; padding: 0; list-style: none }
.legend { display: grid; padding: 0.2rem 0 0.2rem 0.2rem; font-size: 0.8rem }
.legend span { color: var(--tone) }
.rounds li { flex: 1; display: grid; margin: 0; padding: 0.2rem 0; border-radius: 0.5rem; text-align: center }
.rounds li[aria-current] { background: var(--panel); box-shadow: inset 0 0 0 1px var(--rule) }
.rounds small { color: var(--dim); font-size: 0.75rem; line-height: inherit }
.points { color: var(--tone) }
.points:empty::before { content: "·"; opacity: 0.5 }

@keyframes count { from { color: var(--tone); scale: 1.4 } }
