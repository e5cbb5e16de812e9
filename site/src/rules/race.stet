// A whole race, rowed in advance. The page only plays it back, so a replay can't differ from it.
import random

import ./boat { Rig, seat_count }
import ./hull { Hull }
import ./lineup { Lineup }
import ./rower { Crew, Seated, seat_crew }
import ./stroke { Clash, Stroke }
import ./timing { Catch, Motion, Upset, next_catch }

pub const course_meters = 250
pub const first_catch = 600

// A rower whose mind has wandered catches this many milliseconds late.
pub const daydream = 160

const course = course_meters * 1000
const largest_wobble = 12

// Wash that rolls the boat on one stroke, by tenths of a degree.
pub data Wave { stroke: Int, roll: Int }

// `time` is when the bow crossed the line.
pub data Race { crew: List<Seated>, rig: Rig, strokes: List<Stroke>, time: Int }

pub fn row(rowers: Crew, lineup: Lineup, waves: [Wave]) -> Race {
  crew = seat_crew(rowers, lineup)
  var strokes = List<Stroke>(), before = Hull {}
  var stroke = Stroke { catches: List.filled(seat_count, Catch { due: first_catch }) }
  loop {
    wave = waves.first_where(it => it.stroke == strokes.size)?.roll else 0
    stroke.hull = before.after(stroke.pulls(crew, lineup.rig), wave)
    before = stroke.hull
    strokes.push(stroke)

    next = follow(stroke, crew, strokes.size)
    if next.distance >= course {
      time = stroke.surge() + (course - stroke.distance) * 1000 / stroke.hull.speed
      return Race { crew, rig: lineup.rig, strokes, time }
    }

    stroke = next
  }
}

fn follow(last: Stroke, crew: [Seated], number: Int) -> Stroke {
  motion = Motion { surge: last.surge(), roll: last.hull.roll }
  var next = Stroke {
    catches: crew.map(seated => next_catch(seated, last.catches, motion, slip(seated, number))),
  }

  next.distance = last.distance + last.hull.speed * (next.surge() - motion.surge) / 1000
  next
}

// A rower makes the same slips in every race and every seat, so only the lineup changes a result.
fn slip(seated: Seated, number: Int) -> Upset {
  if seated.rower.daydreams.has(number) { return daydream }
  var rng = random.new(number * seat_count + seated.id)
  rng.below(2 * largest_wobble + 1) - largest_wobble
}

pub data Incident { stroke: Int, clash: Clash }

// Every clash, in the order of the strokes.
pub fn Race.incidents(self) -> List<Incident> {
  var found = List<Incident>()
  for number, stroke in @strokes {
    for clash in stroke.clashes(@rig) { found.push(Incident { stroke: number, clash }) }
  }

  found
}

pub fn Race.average_spread(self) -> Int { @strokes.sum(it => it.spread()) / @strokes.size }
pub fn Race.worst_roll(self) -> Int { @strokes.map(it => it.hull.roll.abs()).max() else 0 }
pub fn Race.worst_drift(self) -> Int { @strokes.map(it => it.hull.drift.abs()).max() else 0 }

// The latest stroke whose beat has come, or else the first.
pub fn Race.stroke_at(self, time: Int) -> Int {
  @strokes.find_last_where(it => it.beat() <= time) else 0
}
