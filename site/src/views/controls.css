.controls {
  display: flex;
  align-items: center;
  gap: 6px 16px;
  justify-self: center;
  width: min(100%, 1040px);
  min-height: 64px;
  padding: 8px 12px 8px 22px;
  border: 2px solid transparent;
  border-radius: 22px;
  background: var(--paper);
  box-shadow: 0 4px 16px #17324a1c;
}

#advice { flex: 1; margin: 0; font-size: 1rem; line-height: 1.3 }
.buttons { display: flex; gap: 4px; outline: none }

.won { border-color: #47ab62; background: light-dark(#effbef, #163a2c) }
.won #advice { font-weight: 700 }

@media (600px < width <= 860px) and (height > 500px) {
  .controls { flex-direction: column; gap: 2px; padding: 6px 8px }
  #advice { flex: none; align-content: center; min-height: 2.6em; font-size: 0.85rem; text-align: center }
  .buttons { flex-wrap: wrap; justify-content: center; gap: 0 }
  .buttons > * { padding-inline: 8px; font-size: 0.8rem }
}

@media (width <= 600px) or (height <= 500px) {
  .controls { flex-direction: column; gap: 0; height: 4.4rem; min-height: 0; padding: 1px 6px; border-radius: 16px }
  #advice { align-content: center; font-size: 0.8rem; line-height: 1.2; text-align: center }
  .buttons { gap: 0 }
  .buttons > * { gap: 4px; height: 2rem; min-height: 0; padding: 0 8px; font-size: 0.8rem }
}

@media (height <= 500px) and (orientation: landscape) {
  .controls { flex-direction: row; gap: 8px; height: 2.375rem; padding: 1px 2px 1px 12px }
  #advice { text-align: start }
}

/* A narrow bar makes room for Pin by leaving out the other buttons' icons. */
@media (width < 410px) or ((width < 700px) and (height <= 500px)) {
  #pin ~ * > :global(svg) { display: none }
}

@media (width < 360px) or ((width <= 600px) and (height <= 500px)) {
  #pin, #pin ~ * { padding-inline: 5px }
}
