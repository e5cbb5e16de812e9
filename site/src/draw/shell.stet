// The boat and its crew, from above. The pen measures in meters from the middle of the boat.
import browser

import ../rules/rower { Seated }
import ./camera { half_boat, seat_x }
import ./colors
import ./geometry { Point, point }
import ./pen { Pen }
import ./pose { Oar, Pose }

const skins: List<Literal> = ["#f0c8a0", "#8d5a3b", "#d9a273", "#f5d5b8", "#6b422a"]
const hair: List<Literal> = ["#3b2a20", "#17130f", "#a9642c", "#2b2320"]

pub fn draw_shell(pen: Pen, crew: [Seated], pose: Pose) {
  // From above, a roll shows as everything high up leaning toward the low side.
  lean = pose.roll * 0.03
  pen.polygon(hull_outline(0.5, point(0.15, 0.22 - lean)), "#00000038")
  for seated in crew { draw_rigger(pen, seated) }
  pen.polygon(hull_outline(0.5, point(0.0, 0.0)), "#a86a32")
  pen.polygon(hull_outline(0.42, point(0.0, lean / 2.0)), "#f3dfb4")
  pen.line([point(-6.4, lean / 2.0), point(5.9, lean / 2.0)], 0.42, "#4a3020")
  pen.disc(point(half_boat, 0.0), 0.1, colors.ink)

  cox = point(-6.7, lean)
  pen.oval(cox, 0.2, 0.3, "#27384a")
  pen.disc(cox, 0.15, colors.ink)
  for seated in crew { draw_oar(pen, seated, pose.oars[seated.seat]) }
  for seated in crew { draw_rower(pen, seated, pose.oars[seated.seat], lean) }
}

fn hull_outline(half_width: F64, middle: Point) -> List<Point> {
  List.filled_by(48, index => {
    along = F64((index - 24).abs()) / 12.0 - 1.0
    across = half_width * (1.0 - along.powi(4))
    middle.moved(along * half_boat, if index < 24 { across } else { -across })
  })
}

fn oarlock(seated: Seated) -> Point {
  point(seat_x(seated.seat) - 0.4, F64(seated.side.sign) * 0.9)
}

// The point that's this many meters outboard of the oarlock.
pub fn along_oar(seated: Seated, oar: Oar, meters: F64) -> Point {
  angle = (8.0 + 40.0 * oar.reach).to_radians()
  oarlock(seated).moved(meters * angle.sin(), meters * angle.cos() * F64(seated.side.sign))
}

fn draw_rigger(pen: Pen, seated: Seated) {
  pin = oarlock(seated)
  pen.line([point(pin.x - 0.5, 0.0), pin, point(pin.x + 0.5, 0.0)], 0.05, "#b9c7cc")
}

fn draw_oar(pen: Pen, seated: Seated, oar: Oar) {
  (neck, tip) = (along_oar(seated, oar, 1.65), along_oar(seated, oar, 2.1))
  if oar.is_buried { pen.disc(neck.toward(tip, 0.5), 0.42, "#ffffff30") }
  pen.line([along_oar(seated, oar, -1.0), neck], 0.075, "#f1ece0")
  pen.line([neck, tip], if oar.is_buried { 0.16 } else { 0.28 }, colors.of_side(seated.side))
}

fn draw_rower(pen: Pen, seated: Seated, oar: Oar, lean: F64) {
  body = point(seat_x(seated.seat) - 0.4 * oar.reach, lean)
  shoulder = 0.3 + 0.02 * F64(seated.rower.strength)
  skin = skins[seated.id % skins.size]
  outboard = F64(seated.side.sign)
  for (side, grip) in [(outboard, -0.65), (-outboard, -0.95)] {
    foot = point(seat_x(seated.seat) - 0.85, side * 0.1 + lean / 2.0)
    pen.line([foot, body.moved(0.0, side * 0.12)], 0.15, "#1c2b3a")
    pen.line([body.moved(0.0, side * (shoulder - 0.08)), along_oar(seated, oar, grip)], 0.11, skin)
  }

  pen.oval(body, 0.28, shoulder + 0.06, colors.shirts[seated.id])
  head = body.moved(-0.1 * oar.reach, lean / 3.0)
  pen.disc(head.moved(-0.07, 0.0), 0.16, skin)
  pen.disc(head, 0.16, hair[seated.id % hair.size])
}
