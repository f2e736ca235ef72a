.toolbar { display: flex; gap: 0.15rem }
button[aria-pressed="true"] { background: none; color: var(--amber) }
