section { padding: 0.65rem 0.6rem 0.5rem; border: 1px solid var(--rule); border-radius: 0.75rem; background: var(--panel) }
header { display: flex; align-items: baseline; justify-content: space-between; gap: 0.5rem; padding: 0 0.25rem }
h2 { margin: 0; font-size: 1.25rem; font-weight: 500; white-space: nowrap }
p { margin: 0; color: var(--dim); font-size: 0.8rem }

ol { display: flex; justify-content: center; margin: 0.5rem 0 0; padding: 0; list-style: none }
li { flex: 0 1 3.2rem; min-width: 0; margin: 0; animation: appear 0.5s }

.string { display: grid; grid-template-columns: 100%; gap: 0.2rem; width: 100%; min-width: 0; padding: 0.2rem 0; border-radius: 0.4rem; color: var(--tone); text-align: center }
.string:hover { background: #ffffff0d }
.ends { display: grid; font-size: 0.72rem; line-height: 1.15; font-variant-numeric: tabular-nums }

/* The strings hang from one bar, and each has its note at its foot. */
.span { height: clamp(6rem, 100dvh - 41.4rem, 18rem); padding-bottom: 1.3rem; border-top: 2px solid #3a3e5e }
.wire { position: relative; display: block; transition: height 0.4s }
.note { position: absolute; inset: 100% 0 auto; padding-top: 0.2rem; font-size: 0.8rem }

/* A pair of curves, which narrow and widen, looks like a string in motion. */
.wire::before {
  content: "";
  position: absolute;
  inset: 0 calc(50% - 5px);
  border-inline: 1.5px solid var(--tone);
  border-radius: 50%;
  background: color-mix(in oklab, var(--tone) 80%, transparent);
  box-shadow: 0 0 0.7rem var(--tone);
  scale: 0.7 1;
  animation: quiver ease-in-out infinite alternate;
  animation-duration: inherit;
}

.shared .wire::before { inset-inline: calc(50% - 3px); box-shadow: none }

/* A string that a move would break is faint, and crossed off at the bar. */
.breaking .wire::before { opacity: 0.3; box-shadow: none }
.breaking .wire::after { content: "×"; position: absolute; inset: -0.65rem 0 auto; color: var(--ink); font-size: 1.4rem; line-height: 1.4rem }

/* New arcs are dashed, as on the stage. Their row keeps its height when it's empty, so that nothing moves. */
.new-arcs { display: flex; align-items: center; justify-content: center; gap: 0.4rem; height: 3.1rem; margin-top: 0.3rem }
.new-arcs ol { flex: 0 1 auto; gap: 0.15rem; min-width: 0; margin: 0 }
.new-arc { flex: 0 1 auto; width: 2.4rem; padding: 0.1rem 0; border: 1px dashed; border-radius: 0.4rem; color: var(--tone); text-align: center; animation: none }
.new-arc b { display: block; font-size: 0.8rem; line-height: 1.2 }

@keyframes quiver { from { scale: 0.35 1 } to { scale: 1 1 } }
@keyframes appear { from { flex-basis: 0; opacity: 0 } }
