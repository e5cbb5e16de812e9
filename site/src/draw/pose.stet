// How the boat and its oars lie at one moment. Lengths are in meters and angles in degrees.
import ../rules/boat { Seat, seat_count, seats }
import ../rules/hull { Hull }
import ../rules/race { Race, course_meters, first_catch }
import ./geometry { blend, ease }

// `reach` is 1 at the catch, and -1 when the blade comes out.
pub data Oar { reach: F64 = 0.0, is_buried: Bool = false }

pub data Pose {
  oars: List<Oar>,
  distance: F64 = 0.0,
  drift: F64 = 0.0,
  heading: F64 = 0.0,
  roll: F64 = 0.0,
}

pub const at_rest = Pose { oars: List.filled(seat_count, Oar {}) }

// The blade is in the water for this share of a stroke.
const drive = 0.4
const usual_stroke = 1700.0

// `time` is in milliseconds from the start.
pub fn pose_at(race: Race, time: F64) -> Pose {
  oars = seats.map(seat => oar_at(race, seat, time))
  number = race.strokes.find_last_where(it => F64(it.surge()) <= time) else return Pose { oars }
  stroke = race.strokes[number]
  before = if number == 0 { Hull {} } else { race.strokes[number - 1].hull }
  elapsed = time - F64(stroke.surge())

  // A roll comes with the drive, while a turn takes most of the stroke.
  (rolled, turned) = (ease(min(elapsed / 700.0, 1.0)), ease(min(elapsed / 1400.0, 1.0)))
  Pose {
    oars,
    distance: (F64(stroke.distance) + F64(stroke.hull.speed) * elapsed / 1000.0) / 1000.0,
    drift: blend(F64(before.drift), F64(stroke.hull.drift), turned) / 1000.0,
    heading: blend(F64(before.heading), F64(stroke.hull.heading), turned) / 100.0,
    roll: blend(F64(before.roll), F64(stroke.hull.roll), rolled) / 10.0,
  }
}

pub fn oar_at(race: Race, seat: Seat, time: F64) -> Oar {
  taken = race.strokes.partition_point(it => F64(it.catches[seat].time()) <= time)
  if taken == 0 { return Oar { reach: ease(time / catch_time(race, seat, 0)) } }

  last = catch_time(race, seat, taken - 1)
  next = if taken < race.strokes.size { catch_time(race, seat, taken) } else { last + usual_stroke }
  share = min((time - last) / (next - last), 1.0)
  if share < drive {
    return Oar { reach: blend(1.0, -1.0, ease(share / drive)), is_buried: true }
  }

  Oar { reach: blend(-1.0, 1.0, ease((share - drive) / (1.0 - drive))) }
}

fn catch_time(race: Race, seat: Seat, stroke: Int) -> F64 {
  F64(race.strokes[stroke].catches[seat].time())
}

// How far a rival has come who will finish at `finish_time`. It gathers speed as the crew does.
pub fn rival_distance(finish_time: Int, time: F64) -> F64 {
  F64(course_meters) * time_at_full_speed(time) / time_at_full_speed(F64(finish_time))
}

fn time_at_full_speed(time: F64) -> F64 {
  rowing = max(time - F64(first_catch), 0.0)
  rowing - usual_stroke * (1.0 - (-rowing / usual_stroke).exp())
}
