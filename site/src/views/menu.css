nav { display: flex; justify-content: end; gap: 6px }
button { background: var(--paper); color: var(--ink) }
button:hover { background: var(--snow) }

@media (width <= 520px) {
  nav { gap: 4px }
  span { display: none }
}
