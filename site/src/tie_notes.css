.ties { text-wrap: wrap; min-height: 2.6rem; margin: 0; padding: 0.5rem 0.2rem 0; color: var(--dim); font-size: 0.8rem; line-height: 1.35 }
.tie, .room { display: inline-block; min-width: 16.2ch }
.tie { color: var(--ink); white-space: nowrap }
.tie b { color: var(--tone) }
