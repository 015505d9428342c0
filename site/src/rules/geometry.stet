// Points and shapes in the sky, which is drawn 1600 wide and 900 high, with y pointing down.
import math { pi, tau }

pub data Vector { x: F64 = 0.0, y: F64 = 0.0 }
pub Vector is vector

pub fn at(x: F64, y: F64) -> Vector { Vector { x, y } }

// The vector of length 1 with this heading, in radians clockwise from the right.
pub fn along(heading: F64) -> Vector { at(heading.cos(), heading.sin()) }

pub fn Vector.length(self) -> F64 { (@x * @x + @y * @y).sqrt() }
pub fn Vector.heading(self) -> F64 { @y.atan2(@x) }
pub fn Vector.distance_to(self, other: Vector) -> F64 { (other - self).length() }

pub fn Vector.distance_to_segment(self, from: Vector, to: Vector) -> F64 {
  (span, offset) = (to - from, self - from)
  share = (offset.x * span.x + offset.y * span.y) / max(span.x * span.x + span.y * span.y, 1e-9)
  @distance_to(from + span * share.clamp(0.0, 1.0))
}

// The shorter turn from one heading to another, which is positive if it's clockwise.
pub fn turn_between(from: F64, to: F64) -> F64 { (to - from + pi).floor_mod(tau) - pi }

pub fn mix(from: F64, to: F64, share: F64) -> F64 { from + (to - from) * share }

pub data Circle { center: Vector, radius: F64 }

// How far a point is outside the circle. It's negative inside.
pub fn Circle.gap_to(self, point: Vector) -> F64 { @center.distance_to(point) - @radius }

expect at(5.0, 3.0).distance_to_segment(at(0.0, 0.0), at(10.0, 0.0)) == 3.0
expect at(13.0, 4.0).distance_to_segment(at(0.0, 0.0), at(10.0, 0.0)) == 5.0
expect turn_between(3.0, -3.0).is_near(tau - 6.0, 1e-9)
