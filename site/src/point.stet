// Points in a drawing, where y runs down the page.
import math

pub data Point { x: F64 = 0.0, y: F64 = 0.0 }

// A point on an ellipse round the origin. `turn` runs clockwise, from 0 at the top to 1.
pub fn on_ellipse(turn: F64, half_width: F64, half_height: F64) -> Point {
  angle = turn * 2.0 * math.pi
  Point { x: angle.sin() * half_width, y: -angle.cos() * half_height }
}

pub fn Point.distance_to(self, other: Point) -> F64 { (other.x - @x).hypot(other.y - @y) }

// The point that's this share of the way to another.
pub fn Point.mix(self, other: Point, share: F64) -> Point {
  Point { x: @x + (other.x - @x) * share, y: @y + (other.y - @y) * share }
}

// Faces another point, and steps `forward` and then to the `right`.
pub fn Point.toward(self, other: Point, forward: F64, right: F64 = 0.0) -> Point {
  distance = @distance_to(other)
  (dx, dy) = ((other.x - @x) / distance, (other.y - @y) / distance)
  Point { x: @x + dx * forward - dy * right, y: @y + dy * forward + dx * right }
}

// The point as it's written in an SVG path.
pub fn Point.svg(self) -> Text { "{@x.to_fixed(1)} {@y.to_fixed(1)}" }
