pub data Point { x: F64, y: F64 }

pub fn point(x: F64, y: F64) -> Point { Point { x, y } }

pub fn Point.moved(self, x: F64, y: F64) -> Point { point(@x + x, @y + y) }

pub fn Point.distance_to(self, other: Point) -> F64 { (@x - other.x).hypot(@y - other.y) }

pub fn Point.toward(self, other: Point, share: F64) -> Point {
  point(blend(@x, other.x, share), blend(@y, other.y, share))
}

pub fn blend(from: F64, to: F64, share: F64) -> F64 { from + (to - from) * share }

// Goes from 0 to 1 as `share` does, but starts and ends gently.
pub fn ease(share: F64) -> F64 { share * share * (3.0 - 2.0 * share) }
