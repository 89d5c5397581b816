.page {
  position: relative;
  isolation: isolate;
  display: grid;
  grid-template: auto 1fr / minmax(0, 1fr);
  min-height: 100dvh;
  padding: 12px 20px 16px;
  overflow: clip;
  background: linear-gradient(var(--snow) 40%, var(--snow-shade));
}

main {
  display: grid;
  grid-template: 1fr auto / minmax(0, 1fr);
  gap: 4px;
}

/* The nest is as large as the window's height allows, and the penguins stand on either side. */
.colony {
  display: grid;
  grid-template-columns: minmax(190px, 290px) minmax(0, clamp(340px, 100dvh - 180px, 820px)) minmax(190px, 290px);
  gap: 0 16px;
  place-content: center;
  align-items: center;
}

.nest { grid-area: 1 / 2 / span 2 }

/* On a small tablet, the penguins stand in a row under the nest. */
@media (600px < width <= 860px) and (height > 500px) {
  .page { padding: 8px }

  .colony { display: flex; flex-wrap: wrap; align-content: start; align-items: stretch; gap: 0 }
  .nest { width: 100% }
  .nest > :global(#board) { max-width: max(300px, 100dvh - 440px); margin: auto }
}

/* On a phone, the page is just as tall as the screen. The words get rows of a fixed height and the
   nest has what's left, so it stays put whatever is said. The views' sheets have the same queries. */
@media (width <= 600px) or (height <= 500px) {
  .page { grid-template-rows: auto minmax(0, 1fr); height: 100dvh; min-height: 31rem; padding: 4px 6px }
  main { grid-template-rows: minmax(0, 1fr) auto; gap: 2px }

  .colony {
    --penguin-height: max(8em, 14dvh);
    grid-template: minmax(0, 1fr) repeat(2, var(--penguin-height)) / repeat(2, minmax(0, 1fr));
    align-items: stretch;
    gap: 2px 4px;
    font-size: max(0.75rem, min(3.2vw, 1.8dvh));
  }

  .nest { grid-area: 1 / 1 / auto / -1; display: grid; place-items: center; container-type: size }
  .nest > :global(#board) { width: calc(100cqmin - 6px) }
}

/* Here the longest squawks take a fifth line. */
@media (width < 360px) {
  .colony { --penguin-height: 9.2em }
}

/* Sideways, the penguins go back beside the nest. */
@media (height <= 500px) and (orientation: landscape) {
  .page { min-height: 18.5rem }

  .colony {
    grid-template: repeat(2, minmax(0, 1fr)) / minmax(0, 1fr) min(100dvh - 5rem, 100vw - 24.5rem) minmax(0, 1fr);
    gap: 2px 8px;
    font-size: max(0.75rem, min(1.6vw, 3.5dvh));
  }

  .nest { grid-area: 1 / 2 / span 2 }
}
