@import "stet/look";

@palette { color: #14648f }

:root {
  --radius: 14px;
  --font-heading: ui-rounded, "Hiragino Maru Gothic ProN", "Arial Rounded MT Bold", system-ui, sans-serif;
  --ink: light-dark(#17324a, #e9f3fb);
  --paper: light-dark(#fff, #17293f);
  --snow: light-dark(#f3f9fd, #35506f);
  --snow-shade: light-dark(#d5e7f4, #263d59);
  --hint: light-dark(#d96b00, #ffd15c);
}

body {
  color: var(--ink);
  background: var(--snow-shade);
}

/* A penguin's scarf is the color of its arcs. None of these is a pebble's color. */
.owner-pip { --scarf: #0b8791 }
.owner-mabel { --scarf: #d63a8c }
.owner-gus { --scarf: #c9610a }
.owner-tilly { --scarf: #8455dd }

/* On a phone, a notice has only the heading's top row to stand in, so they take turns. The newest
   toast is first. Stet's own, in #notices, are last, since they stay until they're dismissed. */
@media (width <= 600px) or (height <= 500px) {
  .toast:has(~ .toast), :root:has(.toast) #notices, #notices > :not(:last-child) { display: none }

  /* Stet would make room for its own at the foot of the page. */
  body { padding-bottom: 0 }

  .toasts, #notices { width: fit-content; max-width: calc(100vw - 12px); margin: 0; padding: 0 }
  .toasts { --toasts-inset: 2px auto auto 6px }
  #notices { inset: 2px auto auto 6px }

  /* A toast would otherwise rise into place, from over the ring. */
  .toast, #notices > * {
    gap: 4px;
    width: auto;
    min-height: 2.125rem;
    margin: 0;
    padding: 0 0 0 10px;
    font-size: 0.8rem;
    line-height: 1.2;
    animation: none;
  }

  :is(.toast, #notices) button { flex: none; align-self: stretch; width: auto; height: auto; padding: 0 12px }
}
