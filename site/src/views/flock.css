.claimant {
  --slot: clamp(24px, 4.2dvh, 36px);
  position: relative;
  display: grid;
  grid-template-columns: minmax(0, 1fr);
  justify-items: center;
  align-items: center;
  gap: 10px 4px;
  padding: 8px;
  border-radius: 24px;
  user-select: none;
}

.remark {
  position: relative;
  grid-column: 1 / -1;
  display: grid;
  place-items: center;
  width: 100%;
  min-height: 3.7em;
  margin: 0;
  padding: 0.4em 0.7em;
  border: 2px solid var(--tone);
  border-radius: 1.1em;
  background: var(--paper);
  font-size: 0.95rem;
  font-weight: 600;
  line-height: 1.25;
  text-align: center;
  text-wrap: balance;
}

.remark::after {
  content: "";
  position: absolute;
  top: calc(100% - 5px);
  left: var(--tail, calc(50% - 6px));
  box-sizing: border-box;
  width: 12px;
  height: 12px;
  border: solid var(--tone);
  border-width: 0 2px 2px 0;
  background: inherit;
  rotate: 45deg;
}

.remark-short { --tone: #e9796a }
.remark-overloaded { --tone: #e3b23c }
.remark-content { --tone: #47ab62 }

.figure { display: grid; justify-items: center; width: min(100%, 180px, 24dvh) }

.name {
  padding: 1px 12px;
  border-radius: 1em;
  background: var(--scarf);
  color: #fff;
  font-weight: 700;
}

.tallies { display: grid; gap: 3px }
.tally { display: flex; flex-wrap: wrap; align-items: center; gap: 2px }

.slot {
  display: grid;
  width: var(--slot);
  height: var(--slot);
  border: 1.5px dashed light-dark(#8fa9bd, #9db2c9);
  border-radius: 50%;
}

.slot :global(svg) { opacity: 0.65; scale: 0.55; transition: scale 0.2s, opacity 0.2s }
.filled { border-color: transparent }
.filled :global(svg) { opacity: 1; scale: 1.2 }
.extra { width: 1.7em; color: light-dark(#b3331f, #ffb4a8); font-size: calc(var(--slot) * 0.58) }
.score { display: none }

@media (width > 860px) and (height > 500px) {
  /* A penguin with a side to itself stands halfway down it. */
  .claimant:nth-of-type(-n + 2):nth-last-of-type(-n + 2) { grid-row: span 2 }

  /* Where two share a side, their tallies go beside them. */
  :global(.crowded) .claimant { --tail: 22%; --slot: 24px; grid-template-columns: 1fr 1fr }
  :global(.crowded) .figure { width: min(100%, 17dvh) }
}

/* While an arc is held, this covers each penguin who could have it. */
.drop-target {
  position: absolute;
  inset: 0;
  height: auto;
  border: 2px dashed var(--scarf);
  border-radius: inherit;
  background: none;
  box-shadow: none;
  cursor: pointer;
}

.drop-target:hover, .drop-target.aimed-at {
  border-style: solid;
  background: color-mix(in srgb, var(--scarf) 12%, transparent);
}

@media (600px < width <= 860px) and (height > 500px) {
  .claimant { --slot: 18px; flex: 1 1 0; grid-template-rows: 1fr; min-width: 0; gap: 6px 2px; padding: 3px }
  .remark { min-height: 4.9em; padding-inline: 0.3em; font-size: 0.8rem }
  .figure { width: min(100%, max(84px, 12vw)) }
  .name { padding: 0 8px; font-size: 0.8rem }
  .tallies { gap: 1px }

  :global(.colony:not(.crowded)) .claimant { --tail: 22%; grid-template-columns: 1fr 1fr }
  :global(.crowded) .claimant { --slot: 16px }
  :global(.crowded) .remark { min-height: 6.2em; font-size: 0.72rem }
  :global(.crowded) .figure { width: max(58px, 12vw) }
}

@media (width <= 600px) or (height <= 500px) {
  .claimant { grid-template-rows: 4.8em minmax(0, 1fr) auto; align-self: center; gap: 2px; padding: 2px; border-radius: 14px }
  .remark { min-height: 100%; padding: 0 0.25em; border-radius: 0.9em; font-size: 1em; line-height: 1.15 }
  .figure { width: 6.2em }
  .name { padding: 0 0.5em; line-height: 1.3 }

  .tallies { display: flex; justify-content: space-evenly; gap: 0; width: 100%; border-radius: 0.7em; background: var(--snow) }
  .slot, .extra { display: none }
  .score { display: grid; justify-items: center; line-height: 1.1 }
  .score :global(svg) { width: 1.2em }
  .exact { color: light-dark(#17692f, #8fe0a5); font-weight: 700 }
  .over { color: light-dark(#b3331f, #ffb4a8); font-weight: 700 }

  :global(.colony:not(.crowded)) .claimant { grid-row: span 2; height: calc(2 * var(--penguin-height)) }

  /* With more than two, each stands beside its squawk and its tallies. */
  :global(.crowded) .claimant {
    grid-template: minmax(0, 1fr) auto / clamp(3.9em, 26%, 5.2em) minmax(0, 1fr);
    height: var(--penguin-height);
  }

  :global(.crowded) .figure { grid-area: 1 / 1 / span 2; width: 100% }
  :global(.crowded) .remark { grid-column: 2 }
  :global(.crowded) .remark::after { top: calc(50% - 4px); left: -5px; width: 8px; height: 8px; rotate: 135deg }
}
