.verdict {
  display: grid;
  gap: 0.6rem;
  padding: 0.7rem 0.85rem 0.85rem;
  border: 1px solid var(--tone);
  border-radius: 0.75rem;
  background: color-mix(in oklab, var(--tone) 13%, var(--night));
}

h2 { margin: 0; color: var(--tone); font-size: 1.6rem; font-weight: 500 }
ul { margin: 0; padding: 0; list-style: none }
li, p { margin: 0 }
.row { --gap: 0.4rem }

.banner {
  position: absolute;
  inset: 0;
  display: grid;
  place-items: center;
  margin: 0;
  background: radial-gradient(50% 28%, #07070ff5 60%, transparent);
  color: var(--tone);
  font: 500 clamp(2.5rem, 7vw, 5.5rem) var(--font-heading);
  text-align: center;
  text-shadow: 0 0 2rem color-mix(in oklab, var(--tone) 60%, transparent);
  opacity: 0;
  pointer-events: none;
  animation: flash 3.2s 1.1s ease-out;
}

@keyframes flash {
  0% { scale: 0.9 }
  12%, 70% { opacity: 1 }
}
