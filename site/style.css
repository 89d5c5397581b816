@import "stet/look";

@palette { color: #14648f }

:root {
  --radius: 14px;
  --font-heading: ui-rounded, "Hiragino Maru Gothic ProN", "Arial Rounded MT Bold", system-ui, sans-serif;
  --ink: light-dark(#17324a, #e9f3fb);
  --paper: light-dark(#fff, #17293f);
  --snow: light-dark(#f3f9fd, #35506f);
  --snow-shade: light-dark(#d5e7f4, #263d59);
  --hint: light-dark(#d96b00, #ffd15c);
}

body {
  color: var(--ink);
  background: var(--snow-shade);
}

/* A penguin's scarf is the color of its arcs. None of these is a pebble's color. */
.owner-pip { --scarf: #0b8791 }
.owner-mabel { --scarf: #d63a8c }
.owner-gus { --scarf: #c9610a }
.owner-tilly { --scarf: #8455dd }
