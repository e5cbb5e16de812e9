// Names and lines of sight, over the boat. The pen measures in meters from the middle of the boat.
import browser

import ../rules/boat { Seat }
import ../rules/rower { Seated }
import ./camera { seat_spacing, seat_x }
import ./colors
import ./framing
import ./geometry { point }
import ./pen { Pen }

// Each line bows out on the side of the oar that's being watched.
pub fn draw_gaze(pen: Pen, watcher: Seated, target: Seated) {
  side = F64(target.side.sign)
  from = point(seat_x(watcher.seat) - 0.1, side * 0.45)
  to = point(seat_x(target.seat) + 0.15, side * 0.6)
  bend = from.toward(to, 0.5).moved(0.0, side * (0.5 + 0.55 * F64(watcher.seat - target.seat)))
  pen.arrow(from, bend, to, 0.075, colors.shirts[watcher.id])
}

pub fn draw_name(pen: Pen, seated: Seated, crew: [Seated], scale: F64) {
  name = framing.place_name(seated, crew, scale)
  color = colors.shirts[seated.id]
  pen.layer(() => {
    pen.context.translate(name.center.x, name.center.y)
    pen.context.scale(1.0 / scale, 1.0 / scale)
    pen.label(seated.rower.name, point(0.0, 0.0), color, size: name.size, widest: name.widest)
  })
}

// Lights up what a rower can see, and darkens what's behind their back.
pub fn draw_field_of_view(pen: Pen, seat: Seat) {
  eye = point(seat_x(seat), 0.0)
  pen.box(eye.moved(seat_spacing / 2.0, -50.0), 100.0, 100.0, "#06141acc")
  pen.polygon([eye, eye.moved(-40.0, -22.0), eye.moved(-40.0, 22.0)], "#fff3c426")
}

pub fn draw_halo(pen: Pen, seat: Seat) {
  pen.ring(point(seat_x(seat), 0.0), 0.68, 0.07, colors.ink)
}
