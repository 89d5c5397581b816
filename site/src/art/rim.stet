import ../rules/layout { Layout, polar }
import ../rules/ring { Color }
import ./pebble { Pebble }

// A ring of pebbles round the origin.
pub view Rim(pebbles: [Color]) {
  <g class="pebbles" aria-hidden="true" pointer-events="none">
    for at, color in pebbles key at {
      <g transform={placement(at, pebbles.size)}><Pebble color={color}/></g>
    }
  </g>
}

// The transform that puts a pebble in its place. Each lies at its own tilt, as if a beak had put it
// there.
pub fn placement(pebble: Int, pebble_count: Size) -> Text {
  layout = Layout { pebble_count }
  center = polar(layout.radius(), layout.pebble_angle(pebble))
  tilt = pebble * 37 % 50 - 25
  "translate({center.text()}) rotate({tilt}) scale({layout.band_width() / 128.0})"
}
