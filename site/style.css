@import "stet/look";
@import "./layouts.css";

@palette { color: #ffb547; gray: cool }

:root {
  color-scheme: dark;
  background: var(--night);
  --night: #07070f;
  --panel: #10111f;
  --rule: #262941;
  --ink: #ecebf7;
  --dim: #9a9db9;
  --amber: #ffb547;
  --blue: #52c7ff;
  --shared: #a79fce;
  --secondary: light-dark(#f4f4fa, #262941);
  --accent: light-dark(#f4f4fa, #1b1d33);
  --border: var(--rule);
  --font-heading: "Iowan Old Style", "Palatino Linotype", Palatino, Georgia, serif;

  /* These are width, height, step and row_height in picture.stet, in the picture's own units. */
  --picture-width: 920;
  --picture-height: 820;
  --picture-step: 80;
  --picture-row-height: 69.28;
}

body {
  background: var(--night);
  color: var(--ink);
}

h1, h2, h3 { font-family: var(--font-heading); font-variant-numeric: lining-nums; letter-spacing: 0 }
dialog { border: 1px solid var(--rule); background: var(--panel); color: var(--ink) }

/* Whatever has one of these classes is drawn in its owner's color. */
.amber { --tone: var(--amber) }
.blue { --tone: var(--blue) }
.shared { --tone: var(--shared) }

@media (prefers-reduced-motion: reduce) {
  *, ::before, ::after { animation: none !important; transition: none !important }
}
