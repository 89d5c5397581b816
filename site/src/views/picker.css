.nests { display: grid; grid-template-columns: repeat(auto-fill, minmax(145px, 1fr)); gap: 8px }

a {
  display: grid;
  justify-items: center;
  padding: 8px 2px;
  border: 2px solid transparent;
  border-radius: 16px;
  background: var(--snow);
  color: inherit;
  text-align: center;
  text-decoration: none;
}

a:hover { background: var(--snow-shade) }
a[aria-current] { border-color: var(--primary-text) }
.standing-helped { color: light-dark(#217a3c, #8fe0a5); font-weight: 700 }
.standing-unaided { color: light-dark(#a35a00, #ffd15c); font-weight: 700 }

h4 { margin: 16px 0 0; font-size: 1.1rem }
p { margin: 4px 0 12px }
#explore h4 { margin: 0 0 6px }

/* Hundreds of pictures would take over a second to lay out, so those that are out of sight wait. */
.picture { width: 104px; height: 104px; content-visibility: auto }
