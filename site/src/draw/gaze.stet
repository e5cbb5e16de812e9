// Names and lines of sight, over the boat. The pen measures in meters from the middle of the boat.
import browser

import ../rules/boat { Seat, bow_seat, stroke_seat }
import ../rules/rower { Seated }
import ./camera { seat_spacing, seat_x }
import ./colors
import ./geometry { Point, point }
import ./pen { Pen }

// Each line bows out on the side of the oar that's being watched.
pub fn draw_gaze(pen: Pen, watcher: Seated, target: Seated) {
  side = F64(target.side.sign)
  from = point(seat_x(watcher.seat) - 0.1, side * 0.45)
  to = point(seat_x(target.seat) + 0.15, side * 0.6)
  bend = from.toward(to, 0.5).moved(0.0, side * (0.5 + 0.55 * F64(watcher.seat - target.seat)))
  pen.arrow(from, bend, to, 0.075, colors.shirts[watcher.id])
}

const names_across = 3.5

// `scale` is in pixels to a meter, so that a name stays readable on a small screen.
fn name_size(scale: F64) -> F64 { (0.38 * scale).clamp(9.5, 15.0) }

// On a small screen, a long name is narrowed so that it doesn't run into the next on its side.
pub fn draw_name(pen: Pen, seated: Seated, crew: [Seated], scale: F64) {
  has_neighbor = crew.any(it => it.side == seated.side and (it.seat - seated.seat).abs() == 1)
  room = seat_spacing * scale * (if has_neighbor { 1.0 } else { 2.0 }) - 2.0
  pen.layer(() => {
    pen.context.translate(seat_x(seated.seat) - 0.1, F64(seated.side.sign) * names_across)
    pen.context.scale(1.0 / scale, 1.0 / scale)
    pen.label(
      seated.rower.name,
      point(0.0, 0.0),
      colors.shirts[seated.id],
      size: name_size(scale),
      widest: room,
    )
  })
}

// How far a place is outside the two rows of names. No name is over four times as wide as its size.
pub fn gap_to_names(place: Point, scale: F64) -> F64 {
  size = name_size(scale) / scale
  along = max(seat_x(stroke_seat) - place.x, place.x - seat_x(bow_seat)) - 2.0 * size
  across = (place.y.abs() - names_across).abs() - 0.6 * size
  max(along, across)
}

// How far to either side of the boat's middle the names reach, once it has turned by `heading`
// degrees.
pub fn reach_of_names(heading: F64, scale: F64) -> F64 {
  size = name_size(scale) / scale
  names_across + 0.6 * size + (seat_x(bow_seat) + 2.0 * size) * heading.to_radians().sin().abs()
}

// Lights up what a rower can see, and darkens what's behind their back.
pub fn draw_field_of_view(pen: Pen, seat: Seat) {
  eye = point(seat_x(seat), 0.0)
  pen.box(eye.moved(seat_spacing / 2.0, -50.0), 100.0, 100.0, "#06141acc")
  pen.polygon([eye, eye.moved(-40.0, -22.0), eye.moved(-40.0, 22.0)], "#fff3c426")
}

pub fn draw_halo(pen: Pen, seat: Seat) {
  pen.ring(point(seat_x(seat), 0.0), 0.68, 0.07, colors.ink)
}
