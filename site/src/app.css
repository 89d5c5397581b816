.page {
  position: relative;
  isolation: isolate;
  display: grid;
  grid-template: auto 1fr / minmax(0, 1fr);
  min-height: 100dvh;
  padding: 12px 20px 16px;
  overflow: clip;
  background: linear-gradient(var(--snow) 40%, var(--snow-shade));
}

main {
  display: grid;
  grid-template: 1fr auto / minmax(0, 1fr);
  gap: 4px;
}

/* The nest is as large as the window's height allows, and the penguins stand on either side. */
.colony {
  display: grid;
  grid-template-columns: minmax(190px, 290px) minmax(0, clamp(340px, 100dvh - 180px, 820px)) minmax(190px, 290px);
  gap: 0 16px;
  place-content: center;
  align-items: center;
}

.nest { grid-area: 1 / 2 / span 2 }

/* On a narrow screen, the penguins stand in a row under the nest. */
@media (width <= 860px) {
  .page { padding: 8px }

  .colony { display: flex; flex-wrap: wrap; align-content: start; align-items: stretch; gap: 0 }
  .nest { width: 100% }
  .nest > :global(#board) { max-width: max(300px, 100dvh - 440px); margin: auto }
}
