// The things that start an error: wash on the river, and a wandering mind.
import ../rules/race { Race, Wave }
import ./camera { half_boat, seat_x }
import ./colors
import ./geometry { point }
import ./pen { Pen }

// Each wave lies where the boat will be when it's hit. The pen measures in the river's meters.
pub fn draw_wash(pen: Pen, race: Race, wave: Wave) {
  middle = F64(race.strokes[wave.stroke].distance) / 1000.0 - half_boat
  for crest in 0..6 {
    line = List.filled_by(24, index => {
      y = (F64(index) - 11.5) * 0.42
      point(middle + F64(crest) + 0.7 * y + 0.12 * (3.0 * y + F64(crest)).sin(), y)
    })

    pen.line(line.map(it => it.moved(0.25, 0.0)), 0.4, "#06141a30")
    pen.line(line, 0.12, "#e6faff70")
  }
}

// A thought bubble shows around the missed beat. The pen measures from the middle of the boat.
pub fn draw_daydreams(pen: Pen, race: Race, time: F64) {
  for seated in race.crew {
    is_dreaming =
      seated.rower.daydreams.any(stroke => (F64(race.strokes[stroke].beat()) - time).abs() < 900.0)
    if not is_dreaming { continue }

    away = -F64(seated.side.sign)
    for (x, y, radius) in [
      (0.0, 0.7, 0.07), (0.1, 0.98, 0.12), (-0.1, 1.55, 0.3), (0.25, 1.6, 0.4), (0.62, 1.55, 0.28),
    ] {
      pen.disc(point(seat_x(seated.seat) + x, away * y), radius, colors.ink)
    }
  }
}
