.page { max-width: 88rem; min-height: 100dvh; margin: auto; padding: 0.9rem 1.5rem }
h1 { margin: 0; font-size: 1.6rem; font-weight: 500 }
main { width: min(100%, (100dvh - 6rem) * 920 / 820) }
