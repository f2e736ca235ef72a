p { margin: 0 }

/* These keep their height as their words change, so that nothing moves under the pointer. */
.prompt {
  display: flex;
  align-items: center;
  justify-content: space-between;
  min-height: 4.1rem;
  padding: 0 0.85rem;
  border-radius: 0.75rem;
  background: color-mix(in oklab, var(--tone) 13%, var(--night));
  font-size: 1rem;
  line-height: 1.35;
}

.risky { color: #ff8f80 }

.log { display: grid; align-content: start; gap: 0.3rem; min-height: 5.4rem; padding: 0.65rem 0.2rem 0; color: var(--dim); line-height: 1.35 }
.primer b { color: var(--tone); font-weight: inherit }
.turn { position: relative; padding-left: 1rem }
.turn:last-child { color: var(--ink) }

.turn::before {
  content: "";
  position: absolute;
  top: 0.45em;
  left: 0;
  width: 0.45rem;
  height: 0.45rem;
  border-radius: 50%;
  background: var(--tone);
}
