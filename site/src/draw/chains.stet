// The warm-up's chart, where each rower sits as far from the beat as their catch does.
import ../rules/rower { Seated }
import ../rules/stroke { Clash }
import ../rules/trace { tolerance }
import ../words
import ./colors
import ./geometry { Point, blend, point }
import ./lanes
import ./pen { Pen }
import ./splashes { draw_burst }

// This leaves room for a figure beside the outermost rower.
const margin = 64.0

data Axis { earliest: F64, latest: F64, width: F64 }

fn Axis.x_of(self, lateness: F64) -> F64 {
  blend(lanes.left + 20.0, @width - margin, (lateness - @earliest) / (@latest - @earliest))
}

// `lateness` has the milliseconds of each seat.
pub fn draw(pen: Pen, crew: [Seated], lateness: [F64], clashes: [Clash]) {
  axis = Axis {
    earliest: min(lateness.min() else 0.0, -100.0),
    latest: max(lateness.max() else 0.0, 300.0),
    width: pen.width,
  }

  places = crew.map(it => point(axis.x_of(lateness[it.seat]), lanes.middle(it.seat)))

  lanes.draw(pen, crew)
  draw_axis(pen, axis)
  for seated in crew {
    sight = seated.sight else continue
    draw_link(pen, places[seated.seat], places[sight.target], colors.shirts[seated.id])
  }

  for clash in clashes {
    for seat in [clash.earlier, clash.later] { draw_burst(pen, places[seat], 18.0, colors.clash) }
  }

  for seated in crew {
    place = places[seated.seat]
    figure = words.signed(lateness[seated.seat].round().to_int_clamped())
    pen.disc(place, 9.0, colors.shirts[seated.id])
    if seated.sight is not none {
      pen.line([place.moved(26.0, 0.0), place.moved(50.0, 0.0)], 16.0, "#0b1d24c0")
      pen.label(figure, place.moved(38.0, 0.0), colors.ink, size: 11.0)
    }
  }
}

// The band around the beat is what counts as on time.
fn draw_axis(pen: Pen, axis: Axis) {
  (from, to) = (axis.x_of(-F64(tolerance)), axis.x_of(F64(tolerance)))
  pen.box(point(from, lanes.top), to - from, pen.height, "#5fe0a014")

  step = 100 * (70.0 / (to - from)).ceil().to_int_clamped(1, 50)
  for mark in axis.earliest.to_int_clamped() / step..=axis.latest.to_int_clamped() / step {
    if mark != 0 {
      lanes.draw_rule(pen, axis.x_of(F64(mark * step)), "{words.signed(mark * step)} ms")
    }
  }

  lanes.draw_rule(pen, axis.x_of(0.0), "the beat", color: "#5fe0a0a0")
}

fn draw_link(pen: Pen, from: Point, to: Point, color: Str) {
  bend = from.toward(to, 0.5).moved((to.y - from.y) * 0.22, 0.0)
  pen.arrow(from, bend, to.toward(bend, 11.0 / to.distance_to(bend)), 2.0, color)
}
