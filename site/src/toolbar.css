.toolbar { display: flex; gap: 0.15rem }
button[aria-pressed="true"] { background: none; color: var(--amber) }

@media (max-width: 860px), (min-width: 560px) and (max-width: 1000px) and (max-height: 500px) {
  .toolbar { width: 100% }
  button { flex: 1; flex-direction: column; gap: 0.1rem; height: auto; padding: 0.35rem 0; font-size: 0.75rem }
}
