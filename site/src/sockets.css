div { position: absolute; inset: 0 }

/* Each button is a step wide and a row high, so that together they cover the stage with no gaps. */
button {
  position: absolute;
  width: calc(100% * var(--picture-step) / var(--picture-width));
  height: calc(100% * var(--picture-row-height) / var(--picture-height));
  min-width: 0;
  min-height: 0;
  padding: 0;
  translate: -50% -50%;
  border: 0;
  background: none;
  touch-action: manipulation;
  -webkit-tap-highlight-color: transparent;
}

button.hinted { border: 2px dashed var(--ink); border-radius: 40% }
button.own { cursor: grab; touch-action: none }
button:focus-visible { outline: 2px solid var(--ink); outline-offset: -2px; border-radius: 40% }
