.panel {
  width: min(100vw - 20px, 780px);
  max-width: none;
  background: var(--paper);
  color: var(--ink);
}

header { display: flex; align-items: center; justify-content: space-between }
h3 { margin: 0; font-size: 1.3rem }

@media (width <= 600px) or (height <= 500px) {
  .panel :global(kbd) { font-size: 0.75rem }
}
