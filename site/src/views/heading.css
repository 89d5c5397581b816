header {
  display: grid;
  grid-template-columns: 1fr auto 1fr;
  align-items: start;
  gap: 6px 16px;
  margin-bottom: 8px;
}

h1, h2, p { margin: 0 }
h1 { font-size: 0.85rem; line-height: 1.15 }
h1 span { display: block; font-size: 1.7em; white-space: nowrap }
hgroup { text-align: center }
h2 { font-size: 1.45rem }
#goal { margin-top: 4px; color: var(--ink); font-size: 1rem }

strong {
  padding: 2px 10px;
  border-radius: 1em;
  background: #14557c;
  color: #fff;
  white-space: nowrap;
}

@media (width <= 1000px) {
  header { grid-template-columns: 1fr auto; margin-bottom: 4px }
  hgroup { grid-area: 2 / 1 / auto / -1 }
  h1 { font-size: 0.7rem }
  h2 { font-size: 1.05rem }
  #goal { margin-top: 2px; font-size: 0.8rem }
  strong { padding: 1px 7px }
}

@media (width <= 600px) or (height <= 500px) {
  header { align-items: center; gap: 0 8px; margin-bottom: 2px }
  h1 { font-size: 0.75rem; line-height: 1.1 }
  h1 span { font-size: 1.4em }
  h2 { font-size: 1rem; line-height: 1.15 }
  #goal { margin: 0; font-size: 0.75rem; line-height: 1.35 }
}

@media (height <= 500px) and (orientation: landscape) {
  header { grid-template-columns: 1fr auto 1fr }
  hgroup { grid-area: auto }
}
