@import "stet/look";

@palette { color: #ffb547; gray: cool }

:root {
  color-scheme: dark;
  background: var(--night);
  --night: #07070f;
  --panel: #10111f;
  --rule: #262941;
  --ink: #ecebf7;
  --dim: #9a9db9;
  --amber: #ffb547;
  --blue: #52c7ff;
  --shared: #a79fce;
  --secondary: light-dark(#f4f4fa, #262941);
  --accent: light-dark(#f4f4fa, #1b1d33);
  --border: var(--rule);
  --font-heading: "Iowan Old Style", "Palatino Linotype", Palatino, Georgia, serif;
}

/* Here the page's width places the stage, so a scroll bar mustn't come and go with a preview's ties. */
@media (max-width: 860px) { :root { overflow-y: scroll } }

body {
  background: var(--night);
  color: var(--ink);
}

h1, h2, h3 { font-family: var(--font-heading); font-variant-numeric: lining-nums; letter-spacing: 0 }
dialog { border: 1px solid var(--rule); background: var(--panel); color: var(--ink) }

/* Whatever has one of these classes is drawn in its owner's color. */
.amber { --tone: var(--amber) }
.blue { --tone: var(--blue) }
.shared { --tone: var(--shared) }

@media (prefers-reduced-motion: reduce) {
  *, ::before, ::after { animation: none !important; transition: none !important }
}
