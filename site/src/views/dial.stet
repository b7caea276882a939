// The geometry of a ring. Home is at the top, pitch rises clockwise, and the center is at (0, 0).
import math { tau }
import ../music/ring { Place, Ring, octave, place_of }

pub data Point { x: F64, y: F64 }

pub fn point_at(place: Int, radius: F64) -> Point {
  angle = tau * F64(place) / F64(octave)
  Point { x: radius * angle.sin(), y: -radius * angle.cos() }
}

pub fn Point.text(self) -> Text { "{@x.to_fixed(1)},{@y.to_fixed(1)}" }

// The place that's in a point's direction from the center.
pub fn Point.place(self) -> Place {
  place_of((@x.atan2(-@y) / tau * F64(octave)).round().to_int_clamped(-octave, octave))
}

// The corners of the shape that a ring's pegs make.
pub fn shape_of(ring: Ring, radius: F64) -> Text {
  ring.places().map(place => point_at(place, radius).text()).join(" ")
}

// A line that spirals out from one place to another, so it never cuts across the middle.
pub fn spiral(from: Int, inner: F64, to: Int, outer: F64) -> Text {
  steps = 12
  points = List.filled_by(steps + 1, step => {
    part = F64(step) / F64(steps)
    angle = tau * (F64(from) + F64(to - from) * part) / F64(octave)
    radius = inner + (outer - inner) * part
    Point { x: radius * angle.sin(), y: -radius * angle.cos() }.text()
  })

  points.join(" ")
}

test "each place's point is in its direction" {
  for place in 0..octave { expect point_at(place, 50.0).place() == place }
  expect point_at(3, 10.0).x == 10.0 and Point { x: -1.0, y: -40.0 }.place() == 0
}
