.rules { width: min(46rem, 100% - 1.5rem); max-width: none }
h2 { font-size: 1.5rem; font-weight: 500; outline: none }
h3 { margin: 0 0 0.2rem; color: var(--amber); font-size: 1.25rem; font-weight: 500 }
.parts { display: grid; grid-template-columns: repeat(auto-fit, minmax(15rem, 1fr)); gap: 1.1rem 2rem }
.parts > :last-child { grid-column: 1 / -1 }
details { border-bottom: 0 }
.parts p { margin: 0 }
