// Keeps the watch, the rowers' names and the rivals' flags in view and off each other. The watch is
// fixed and the names go with the boat, so the camera and the flags make room.
import ../rules/boat { bow_seat, stroke_seat }
import ../rules/rower { Seated }
import ./camera { Camera, seat_spacing, seat_x }
import ./geometry { Point, point }
import ./pose { Pose }

// The watch is `.readout` in course.css. It lies over the top left corner, and ends here when it's
// one line high. In a wide window it's a narrow column, which the tests allow for too.
const watch_corner = point(232.0, 28.0)

// The two rows of names are this many meters from the middle of the boat.
const names_across = 3.5

pub const flag_height = 19.0
const flag_gap = 2.0

// A flag and its gap take up this much of a row. The longest words just fit the narrowest.
const widest_slot = 109.0
const narrowest_slot = 100.0

// The camera stays over the middle of the lane if it can. It follows a boat that's off course just
// far enough to keep the names in the picture, and below the watch and any flags at the top.
pub fn race_camera(width: F64, height: F64, lie: Pose) -> Camera {
  level = Camera(width, height, lie.distance)
  reach = reach_of_names(lie.heading, level.scale())
  room_above = (height / 2.0 - headroom(width)) / level.scale()
  room_below = height / 2.0 / level.scale()
  across = min(max(lie.drift + reach - room_below, 0.0), lie.drift - reach + room_above)
  Camera { ..level, across }
}

// `center` is in meters from the middle of the boat, and the other two are in pixels.
pub data Name { center: Point, size: F64, widest: F64 }

// On a small screen, a long name is narrowed so that it doesn't run into the next on its side.
pub fn place_name(seated: Seated, crew: [Seated], scale: F64) -> Name {
  has_neighbor = crew.any(it => it.side == seated.side and (it.seat - seated.seat).abs() == 1)
  Name {
    center: point(seat_x(seated.seat) - 0.1, F64(seated.side.sign) * names_across),
    size: name_size(scale),
    widest: seat_spacing * scale * (if has_neighbor { 1.0 } else { 2.0 }) - 2.0,
  }
}

// `scale` is in pixels to a meter, so that a name stays readable on a small screen.
fn name_size(scale: F64) -> F64 { (0.38 * scale).clamp(9.5, 15.0) }

// How far a place is outside the two rows of names. No name is over four times as wide as its size.
pub fn gap_to_names(place: Point, scale: F64) -> F64 {
  size = name_size(scale) / scale
  along = max(seat_x(stroke_seat) - place.x, place.x - seat_x(bow_seat)) - 2.0 * size
  across = (place.y.abs() - names_across).abs() - 0.6 * size
  max(along, across)
}

// How far to either side of the boat's middle the names reach, once it has turned by `heading`
// degrees.
fn reach_of_names(heading: F64, scale: F64) -> F64 {
  size = name_size(scale) / scale
  names_across + 0.6 * size + (seat_x(bow_seat) + 2.0 * size) * heading.to_radians().sin().abs()
}

pub data Flag { center: Point, width: F64 }

// The flags stand side by side, as near their lines as the picture's edges and each other allow.
// Both lists begin with gold, whose line is always the furthest right.
pub fn place_flags(camera: Camera, lie: Pose, lines: [F64]) -> List<Flag> {
  start = row_start(camera, lie)
  slot = min((camera.width - start.x - flag_gap) / 3.0, widest_slot)
  margin = (slot + flag_gap) / 2.0
  (left, right) = (start.x + margin, camera.width - margin)
  silver = max(min(lines[1], right - slot), left + slot)
  gold = max(min(lines[0], right), silver + slot)
  bronze = min(max(lines[2], left), silver - slot)
  [gold, silver, bronze].map(x => Flag { center: point(x, start.y), width: slot - flag_gap })
}

// The row is at the foot, unless a boat that's far to starboard has brought its names down there.
fn row_start(camera: Camera, lie: Pose) -> Point {
  reach = lie.drift + reach_of_names(lie.heading, camera.scale())
  foot = camera.height - flag_gap - flag_height
  if camera.to_screen(point(0.0, reach)).y <= foot { return point(0.0, foot + flag_height / 2.0) }
  top_row_start(camera.width)
}

// It's beside the watch if there's room, and otherwise under it.
fn top_row_start(width: F64) -> Point {
  middle = flag_height / 2.0
  if width - watch_corner.x >= 3.0 * narrowest_slot {
    point(watch_corner.x, flag_gap + middle)
  } else {
    point(0.0, watch_corner.y + middle)
  }
}

// How far down the picture the watch and a row of flags at the top reach.
fn headroom(width: F64) -> F64 {
  max(watch_corner.y, top_row_start(width).y + flag_height / 2.0)
}
