// Where things go in the picture of a ring. The origin is the ring's center, and angles are in
// degrees, clockwise from the top, where gap 0 is.
must not panic

import math { pi }
import ./division { Division }

pub data Point { x: F64, y: F64 }

pub fn Point.text(self) -> Text { "{@x.to_fixed(1)} {@y.to_fixed(1)}" }

pub fn polar(radius: F64, degrees: F64) -> Point {
  radians = degrees * pi / 180.0
  Point { x: radius * radians.sin(), y: -radius * radians.cos() }
}

pub data Layout { pebble_count: Size }

// A short ring is drawn tighter and with larger pebbles, so that it still looks like a rim.
pub fn Layout.radius(self) -> F64 { min(150.0 + 6.0 * F64(@pebble_count), 272.0) }

pub fn Layout.band_width(self) -> F64 {
  min(0.9 * 2.0 * pi * @radius() / F64(@pebble_count), 116.0)
}

pub fn Layout.inner_radius(self) -> F64 { @radius() - @band_width() / 2.0 }
pub fn Layout.outer_radius(self) -> F64 { @radius() + @band_width() / 2.0 }
pub fn Layout.knob_radius(self) -> F64 { @outer_radius() + 32.0 }

// The picture leaves room round the ring for the markers' knobs.
pub fn Layout.view_box(self) -> Text {
  half = @knob_radius() + 30.0
  "{-half} {-half} {2.0 * half} {2.0 * half}"
}

pub fn Layout.gap_angle(self, gap: Int) -> F64 { 360.0 * F64(gap) / F64(@pebble_count) }

pub fn Layout.pebble_angle(self, pebble: Int) -> F64 { @arc_angle(pebble, 1) }

// The angle of an arc's middle.
pub fn Layout.arc_angle(self, start: Int, length: Int) -> F64 {
  @gap_angle(start) + @gap_angle(length) / 2.0
}

// An SVG path from the middle of an arc's first pebble to the middle of its last.
pub fn Layout.arc_path(self, start: Int, length: Size) -> Text {
  radius = @radius()

  // A browser leaves out an arc that ends where it began, so one pebble's gets a little length.
  sweep = @gap_angle(length - 1) + 0.1
  from = polar(radius, @pebble_angle(start))
  to = polar(radius, @pebble_angle(start) + sweep)
  "M {from.text()} A {radius} {radius} 0 {Int(sweep > 180.0)} 1 {to.text()}"
}

pub fn Point.degrees(self) -> F64 { @x.atan2(-@y) * 180.0 / pi }

// The shorter turn from one angle to another, which is negative if it's counterclockwise.
pub fn turn_between(from: F64, to: F64) -> F64 { to - from - 360.0 * ((to - from) / 360.0).round() }

// Where a marker lands if it's let go at this angle: the nearest gap that no other marker has.
pub fn landing_gap(division: Division, marker: Size, degrees: F64) -> Size {
  require marker < division.markers.size
  claim result < division.ring.pebbles.size
  claim result == division.markers[marker].gap or not division.is_cut_at(result)

  layout = Layout { pebble_count: division.ring.pebbles.size }
  choices = [division.markers[marker].gap] + division.free_gaps()
  choices.min_by(gap => turn_between(degrees, layout.gap_angle(gap)).abs()) else never
}
