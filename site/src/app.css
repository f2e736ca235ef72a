/* A preview's ties can bring a scroll bar. The stage is placed by vw, which that doesn't change. */
.page { max-width: 96rem; margin-left: max(0px, 50vw - 48rem); padding: 0.8rem 1.5rem }
header { display: flex; align-items: center; justify-content: space-between; gap: 0.5rem }
h1 { margin: 0; font-size: 1.7rem; font-weight: 500 }

main {
  display: grid;
  grid-template:
    "stage scores" auto
    "stage strip" auto
    "stage talk" auto
    "stage chord" 1fr
    / calc(min(100vw, 96rem) - 30rem) minmax(0, 1fr);
  gap: 0.75rem 2rem;
  margin-top: 0.75rem;
}

.scores { grid-area: scores }
.strip { grid-area: strip; margin-top: -0.15rem }
.talk { grid-area: talk }
.chord { grid-area: chord }
.stage { grid-area: stage; place-self: start center; width: min(100%, max(26rem, (100dvh - 5.5rem) * 920 / 820)) }

@media (max-width: 860px) {
  .page { max-width: 42rem; margin: auto; padding: 0.6rem 0.75rem 2rem }
  header { flex-direction: column; gap: 0.1rem }
  h1 { font-size: 1.4rem }
  main { grid-template: "scores" "strip" "stage" "talk" "chord" / minmax(0, 1fr); gap: 0.6rem }
  .strip { margin-top: 0 }
}

/* A short phone that's held upright leaves the rounds until after the prompt. The stage has the
   height that the prompt and the parts above it don't need. */
@media (max-width: 430px) and (max-height: 800px) {
  .page { padding-top: 0.3rem }
  h1 { font-size: 1.1rem; line-height: 1.2 }
  main { grid-template-areas: "scores" "stage" "talk" "strip" "chord"; gap: 0.3rem; margin-top: 0.3rem }
  .stage { width: min(100%, max(300px, (100svh - 17rem) * 920 / 820)) }
}

/* On a phone that's held sideways, even the title goes beside the stage, to leave it the whole height. */
@media (min-width: 560px) and (max-width: 1000px) and (max-height: 500px) {
  .page {
    display: grid;
    grid-template:
      "stage title" auto
      "stage scores" auto
      "stage strip" auto
      "stage talk" 1fr
      "chord chord" auto
      / min(54%, (100svh - 0.6rem) * 920 / 820) minmax(0, 1fr);
    gap: 0.3rem 0.6rem;
    max-width: none;
    padding: 0.3rem 0.5rem 1rem;
  }

  .page > header { grid-area: title; flex-direction: column; gap: 0 }
  h1 { font-size: 1.1rem; line-height: 1.2 }
  main { display: contents }
  .strip { margin-top: -0.1rem }
  .stage { width: 100% }
}
