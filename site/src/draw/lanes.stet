// Every chart has a lane for each seat, which lines up with that seat's row in the crew list.
import ../rules/boat { Seat }
import ../rules/rower { Seated }
import ./colors
import ./geometry { point }
import ./pen { Pen }

pub const top = 26.0
pub const left = 72.0
pub const right_margin = 18.0
const lane_height = 40.0

pub fn middle(seat: Seat) -> F64 { top + (F64(seat) + 0.5) * lane_height }

pub fn draw(pen: Pen, crew: [Seated]) {
  for seated in crew {
    y = middle(seated.seat)
    if seated.seat % 2 == 0 {
      pen.box(point(0.0, y - lane_height / 2.0), pen.width, lane_height, "#14303a")
    }

    pen.label(seated.rower.name, point(12.0, y), colors.shirts[seated.id], align: :left)
  }
}

// A line down all the lanes, with its label above them.
pub fn draw_rule(pen: Pen, x: F64, label: Str, color: Str = colors.rule) {
  pen.line([point(x, top), point(x, pen.height)], 1.0, color)
  pen.label(label, point(x, top / 2.0), colors.soft, size: 11.0)
}
