// What the oars leave behind them.
import math { tau }

import ../rules/race { Race }
import ../rules/rower { Seated }
import ./camera { half_boat }
import ./colors
import ./geometry { Point }
import ./pen { Pen }
import ./pose { Oar, Pose, pose_at }
import ./shell { along_oar }

const puddle_ms = 2400.0
const burst_ms = 650.0
const middle_of_blade = 1.9

// The pen has to be measuring in the river's meters.
pub fn draw_puddles(pen: Pen, race: Race, time: F64) {
  for stroke in race.strokes {
    for seated in race.crew {
      caught = F64(stroke.catches[seated.seat].time())
      age = (time - caught) / puddle_ms
      if not (0.0 <= age < 1.0) { continue }

      then = pose_at(race, caught)
      center = along_oar(seated, Oar { reach: 1.0 }, middle_of_blade)
        .moved(then.distance - half_boat, then.drift)
      radius = 0.2 + 0.6 * age.sqrt()
      pen.disc(center, radius, "rgb(230 250 255 / {0.4 * (1.0 - age).powi(4)})")
      pen.ring(center, radius, 0.05, "rgb(230 250 255 / {0.4 * (1.0 - age)})")
    }
  }
}

// The pen has to be measuring from the middle of the boat.
pub fn draw_clashes(pen: Pen, race: Race, lie: Pose, time: F64) {
  for stroke in race.strokes {
    for clash in stroke.clashes(race.rig) {
      age = (time - F64(stroke.catches[clash.later].time())) / burst_ms
      if not (0.0 <= age < 1.0) { continue }

      draw_hit(pen, [race.crew[clash.earlier], race.crew[clash.later]], lie, 1.0 - age * age)
    }
  }
}

// Lights up both oars, with a burst on each blade and a line from one to the other.
fn draw_hit(pen: Pen, pair: [Seated], lie: Pose, size: F64) {
  blades = pair.map(it => along_oar(it, lie.oars[it.seat], middle_of_blade))
  pen.line(blades, 0.1 * size, colors.clash)
  for i, seated in pair {
    pen.line([along_oar(seated, lie.oars[seated.seat], 0.0), blades[i]], 0.16 * size, colors.clash)
    draw_burst(pen, blades[i], 0.58 * size, colors.clash)
    draw_burst(pen, blades[i], 0.3 * size, colors.ink)
  }
}

pub fn draw_burst(pen: Pen, center: Point, radius: F64, color: Str) {
  corners = List.filled_by(14, index => {
    reach = if index % 2 == 0 { radius } else { radius / 2.0 }
    angle = F64(index) * tau / 14.0
    center.moved(reach * angle.sin(), -reach * angle.cos())
  })

  pen.polygon(corners, color)
}
