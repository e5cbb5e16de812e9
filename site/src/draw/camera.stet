// Where things on the river fall on the canvas. The river is measured in meters, with x along the
// course and y to starboard.
import ../rules/boat { Seat, seats }
import ./geometry { Point, point }

pub const half_boat = 8.6
pub const seat_spacing = 1.55

// The middle of the picture is level with the middle of the boat, which is at `center`, and is
// `across` meters to starboard of the middle of the lane.
pub data Camera { width: F64, height: F64, center: F64, across: F64 = 0.0 }

// `distance` is how far the bow is past the start.
pub fn Camera.new(width: F64, height: F64, distance: F64) -> Camera {
  Camera { width, height, center: distance - half_boat }
}

// The boat at the start is level and straight, in the middle of the picture.
pub fn at_start(width: F64, height: F64) -> Camera { Camera(width, height, 0.0) }

pub fn Camera.scale(self) -> F64 { min(@width / 18.5, @height / 10.4) }

pub fn Camera.to_screen(self, place: Point) -> Point {
  point(
    @width / 2.0 + (place.x - @center) * @scale(),
    @height / 2.0 + (place.y - @across) * @scale(),
  )
}

// The numbers of the things that are in view, of a row that has one every `spacing` meters.
pub fn Camera.in_view(self, spacing: F64) -> List<Int> {
  reach = @width / 2.0 / @scale() + 3.0
  first = ((@center - reach) / spacing).floor().to_int_clamped()
  last = ((@center + reach) / spacing).ceil().to_int_clamped()
  List.filled_by(last - first + 1, index => first + index)
}

// How far a seat is from the middle of the boat, toward the bow.
pub fn seat_x(seat: Seat) -> F64 { (F64(seat) - 3.4) * seat_spacing }

// The seat whose rower, oar or name is at this pixel, in a picture of the start that has this size.
pub fn seat_at_start(width: F64, height: F64, pixel: Point) -> Seat? {
  scale = at_start(width, height).scale()
  (along, across) = ((pixel.x - width / 2.0) / scale, (pixel.y - height / 2.0) / scale)
  if across.abs() > 4.0 { return none }
  seats.first_where(seat => (seat_x(seat) - along).abs() <= seat_spacing / 2.0)
}
