nav { display: flex; justify-content: end; gap: 6px }
button { background: var(--paper); color: var(--ink) }
button:hover { background: var(--snow) }

@media (width <= 520px) or ((width <= 800px) and (height <= 500px)) {
  nav { gap: 4px }
  span { display: none }
}

@media (width <= 600px) or (height <= 500px) {
  button { height: 2rem; min-height: 0; font-size: 0.8rem }
}
