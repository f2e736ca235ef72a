/* Every rule that depends on the window's size is in this sheet. There are four layouts, and where
   a window fits several, the later one wins.

     wide           the stage has the rest beside it    any window
     stacked        one column                          up to 860 wide
     short upright  the rounds follow the prompt        up to 430 wide and 800 high
     sideways       even the title is beside the stage  560 to 1000 wide, and up to 500 high

   CSS can't name a media query, so each is headed by the layouts that it stands for. A size that
   changes has to change under each such heading, and in README.md and layout.tests.

   Selectors begin with .page, so that they outrank those in the views' own sheets. */

/* Wide. A preview's ties can bring a scroll bar. The stage is placed by vw, which that doesn't change. */
.page { max-width: 96rem; margin-left: max(0px, 50vw - 48rem); padding: 0.8rem 1.5rem }
.page > header { display: flex; align-items: center; justify-content: space-between; gap: 0.5rem }
.page h1 { margin: 0; font-size: 1.7rem; font-weight: 500 }

.page main {
  display: grid;
  grid-template:
    "stage scores" auto
    "stage strip" auto
    "stage talk" auto
    "stage chord" 1fr
    / calc(min(100vw, 96rem) - 30rem) minmax(0, 1fr);
  gap: 0.75rem 2rem;
  margin-top: 0.75rem;
}

.page .scores { grid-area: scores }
.page .strip { grid-area: strip; margin-top: -0.15rem }
.page .talk { grid-area: talk }
.page .chord { grid-area: chord }

.page .stage {
  grid-area: stage;
  place-self: start center;
  width: min(100%, max(26rem, (100dvh - 5.5rem) * var(--picture-width) / var(--picture-height)));
}

/* Stacked. */
@media (max-width: 860px) {
  /* Here the page's width places the stage, so a scroll bar mustn't come and go with a preview's ties. */
  :root { overflow-y: scroll }

  .page { max-width: 42rem; margin: auto; padding: 0.6rem 0.75rem 2rem }
  .page > header { flex-direction: column; gap: 0.1rem }
  .page h1 { font-size: 1.4rem }
  .page main { grid-template: "scores" "strip" "stage" "talk" "chord" / minmax(0, 1fr); gap: 0.6rem }
  .page .strip { margin-top: 0 }
  .page .string .span { height: 8rem }
}

/* Short upright. The stage has the height that the prompt and the parts above it don't need. */
@media (max-width: 430px) and (max-height: 800px) {
  .page { padding-top: 0.3rem }
  .page h1 { font-size: 1.1rem; line-height: 1.2 }
  .page main { grid-template-areas: "scores" "stage" "talk" "strip" "chord"; gap: 0.3rem; margin-top: 0.3rem }
  .page .stage { width: min(100%, max(300px, (100svh - 17rem) * var(--picture-width) / var(--picture-height))) }
}

/* Sideways. The stage has the whole height. */
@media (min-width: 560px) and (max-width: 1000px) and (max-height: 500px) {
  .page {
    display: grid;
    grid-template:
      "stage title" auto
      "stage scores" auto
      "stage strip" auto
      "stage talk" 1fr
      "chord chord" auto
      / min(54%, (100svh - 0.6rem) * var(--picture-width) / var(--picture-height)) minmax(0, 1fr);
    gap: 0.3rem 0.6rem;
    max-width: none;
    padding: 0.3rem 0.5rem 1rem;
  }

  .page > header { grid-area: title; flex-direction: column; gap: 0 }
  .page h1 { font-size: 1.1rem; line-height: 1.2 }
  .page main { display: contents }
  .page .strip { margin-top: -0.1rem }
  .page .stage { width: 100% }
  .page .prompt { padding: 0 0.6rem; font-size: 0.875rem; line-height: 1.15 }
  .page .log { font-size: 0.875rem }
}

/* Stacked or sideways: the toolbar fills its row, and a match's verdict is small, since it has more
   to say and the totals have taken some of its room. */
@media (max-width: 860px), (min-width: 560px) and (max-width: 1000px) and (max-height: 500px) {
  .page .toolbar { width: 100% }
  .page .toolbar button { flex: 1; flex-direction: column; gap: 0.1rem; height: auto; padding: 0.35rem 0; font-size: 0.75rem }
  .page .in-match { gap: 0.25rem; padding: 0.35rem 0.6rem 0.5rem; font-size: 0.8rem; line-height: 1.2 }
  .page .in-match h2 { font-size: 1.1rem }
}

/* Short upright or sideways: the scores are small. */
@media (max-width: 430px) and (max-height: 800px), (min-width: 560px) and (max-width: 1000px) and (max-height: 500px) {
  .page .scoreboard { gap: 0.2rem 0.4rem }
  .page .match { font-size: 0.75rem; line-height: 0.9rem }
  .page .player { gap: 0.1rem 0.2rem; padding: 0.25rem 0.4rem 0.35rem }
  .page .player h2 { font-size: 1.1rem }
  .page .score { font-size: 1.5rem }
  .page .worth { font-size: 0.75rem }
  .page .spare { gap: 0.1rem; font-size: 0.7rem; white-space: nowrap }
  .page .spare i { width: 0.45rem; height: 0.45rem }
  .page .rounds { line-height: 0.9rem }
}

/* Up to 600 wide, or sideways: the stage is small, so its numbers are drawn larger. */
@media (max-width: 600px), (min-width: 560px) and (max-width: 1000px) and (max-height: 500px) {
  .page .socket circle { r: 22px }
  .page .socket text { font-size: 22px }
  .page .coil text, .page .tag text { font-size: 25px }
}

/* On the narrowest phones, the prompt can take three lines. */
@media (max-width: 374px) { .page .prompt { line-height: 1.2 } }
