// Where things are in the picture of the pond.

pub const width = 640.0
pub const height = 520.0

// The lily pads float on this line, and heights are measured up from it.
pub const pad_line = 326.0

const side_margin = 66.0
const highest_leap = 252.0

pub data Point { x: F64, y: F64 }

// A leap's path, which is a parabola from one pad to another.
pub data Arc { from_x: F64, to_x: F64, rise: F64 }

// Home is pad 0, at the left. There's a pad for each leap, and the last leap's is home again.
pub fn pad_x(pad: Int, leap_count: Int) -> F64 {
  side_margin + (width - 2.0 * side_margin) * F64(pad % leap_count) / F64(leap_count - 1)
}

pub fn rise(edits: Int, leap_count: Int) -> F64 { highest_leap * F64(edits) / F64(leap_count) }

// The path of the leap with this number, counting from 1, if it were this many edits high.
pub fn arc(number: Int, edits: Int, leap_count: Int) -> Arc {
  Arc {
    from_x: pad_x(number - 1, leap_count),
    to_x: pad_x(number, leap_count),
    rise: rise(edits, leap_count),
  }
}

// The point that's this fraction of the way through the leap.
pub fn Arc.at(self, fraction: F64) -> Point {
  Point { x: mix(@from_x, @to_x, fraction), y: pad_line - @rise * hump(fraction) }
}

// The SVG path of the leap's first part.
pub fn Arc.path(self, fraction: F64 = 1.0) -> Text {
  control = Point { x: mix(@from_x, @to_x, fraction / 2.0), y: pad_line - 2.0 * @rise * fraction }
  "M {@at(0.0).spelled()} Q {control.spelled()} {@at(fraction).spelled()}"
}

pub fn Point.spelled(self) -> Text { "{@x.to_fixed(1)} {@y.to_fixed(1)}" }

pub fn mix(from: F64, to: F64, fraction: F64) -> F64 { from + (to - from) * fraction }

// Goes from 0 up to 1 and back, as a thrown thing does.
pub fn hump(fraction: F64) -> F64 { 4.0 * fraction * (1.0 - fraction) }
