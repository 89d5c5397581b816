// What the page tests do to the board, and read back from it.
import test_tabs { BrowserTab, css }

pub fn knob(marker: Int) -> Text { css("#marker-{marker} text") }

// The gap that each marker is in.
pub fn gaps(tab: BrowserTab) -> List<Int> {
  List.filled_by(tab.count(css(".marker")), at => {
    tab.attribute(css("#marker-{at + 1}"), "aria-valuenow")?.to_int() else panic("it has no gap")
  })
}

// Drags a marker to a point of the picture, whose origin is the ring's center, and keeps hold of
// it.
pub fn pull_marker(tab: BrowserTab, marker: Int, x: F64, y: F64) {
  tab.hover(knob(marker))
  tab.pointer_down()
  tab.point_at(css("#board"), x, y)
}

pub fn place_marker(tab: BrowserTab, marker: Int, gap: Int) {
  tab.click(knob(marker))
  tab.click(css("#gap-{gap}"))
}
