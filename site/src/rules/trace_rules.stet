// The words that the claims about a trace are written in. They call none of trace.stet's code,
// so that one slip can't change both.
import ./boat { Seat }
import ./race { Race }
import ./trace { Cause, Fault, Reason, Spot }

pub spec fn could_pass(race: Race, from: Spot, to: Spot) -> Bool {
  from.stroke == to.stroke - 1
    and (from.seat == to.seat or race.crew.get(to.seat)?.sight?.target == from.seat)
}

pub spec fn was_already_off(race: Race, fault: Fault, spot: Spot) -> Bool {
  before = race.strokes.get(spot.stroke - 1) else return false
  lateness = before.lateness(spot.seat)
  if fault == :late { lateness >= 50 } else { lateness <= -50 }
}

// Whether this step is the catch at which the trace first reached its rower.
pub spec fn is_arrival(path: [Spot], step: Int) -> Bool {
  step == 0 or path[step - 1].seat != path[step].seat
}

pub spec fn arrivals(path: [Spot]) -> [Spot] {
  spot = path.last() else return []
  arrivals(path[..path.size - 1]) + if is_arrival(path, path.size - 1) { [spot] } else { [] }
}

// How far off the beat a catch was, in the direction of the fault. It's 0 if there's no such catch.
pub spec fn off_by(race: Race, fault: Fault, number: Int, seat: Seat) -> Int {
  catches = race.strokes.get(number)?.catches else return 0
  caught = catches.get(seat) else return 0
  lateness = caught.due + caught.slip + caught.lurch - catches[0].due
  if fault == :late { lateness } else { -lateness }
}

// Whose catch in the stroke before a trace goes to. README.md has this as "Where a trace ends".
pub spec fn next_seat(race: Race, fault: Fault, spot: Spot, has_just_arrived: Bool) -> Seat? {
  off = off_by(race, fault, spot.stroke, spot.seat)
  held = off_by(race, fault, spot.stroke - 1, spot.seat)
  if held >= 50 and not has_just_arrived { return spot.seat }

  cause = main_cause(race, fault, spot)
  if cause == :daydream { return none }
  if race.crew.get(spot.seat)?.sight is some(sight) {
    seen = off_by(race, fault, spot.stroke - 1, sight.target)
    if seen >= 50 and seen * sight.hold / 100 >= off / 3 { return sight.target }
  }

  if held < 50 or (cause == :lurch and held < off * 2 / 3) { none } else { spot.seat }
}

// A daydream explains a late catch. Otherwise it's whatever pushed furthest, and a tie goes to the
// one that's named first. If nothing pushed it that way, it's unexplained.
pub spec fn main_cause(race: Race, fault: Fault, spot: Spot) -> Cause {
  if fault == :late
      and race.crew.get(spot.seat) is some(seated)
      and seated.rower.daydreams.has(spot.stroke) {
    return :daydream
  }

  var furthest = Cause.unexplained
  for cause in [Cause.reaction, :view, :pace, :lurch, :overcorrection, :copying] {
    if push(race, fault, spot, cause) > push(race, fault, spot, furthest) { furthest = cause }
  }

  furthest
}

// Whether it's a daydream, or else none of the six causes pushed the catch further.
pub spec fn is_outweighed_by_nothing(race: Race, fault: Fault, reason: Reason) -> Bool {
  reason.cause == :daydream or every other: Cause {
    push(race, fault, reason.spot, other) <= push(race, fault, reason.spot, reason.cause)
  }
}

// How many milliseconds one cause moved a catch, in the direction of the fault.
spec fn push(race: Race, fault: Fault, spot: Spot, cause: Cause) -> Int {
  seated = race.crew.get(spot.seat) else return 0
  caught = race.strokes.get(spot.stroke)?.catches.get(spot.seat) else return 0
  previous = race.strokes.get(spot.stroke - 1)?.catches else return 0
  last = previous.get(spot.seat) else return 0
  hold = seated.sight?.hold else 0
  later_by = match cause {
    :reaction => seated.rower.reaction * hold / 100
    :view => (seated.sight?.delay else 0) * hold / 100
    :pace => 60_000 / seated.rower.pace - 60_000 / race.crew[0].rower.pace
    :lurch => caught.lurch
    // With the 12% that comes from the boat, a hold of over 88% makes up more than the whole gap.
    :overcorrection if hold > 88 => (previous[0].due - last.due) * (hold - 88) / 100
    :copying if seated.sight is some(sight) =>
      off_by(race, :late, spot.stroke - 1, sight.target) * hold / 100
    else => 0
  }

  if fault == :late { later_by } else { -later_by }
}

// Whether what the coach says of a rower is so, and could have put the catch off in this direction.
pub spec fn is_true_of(race: Race, fault: Fault, reason: Reason) -> Bool {
  spot = reason.spot
  seated = race.crew.get(spot.seat) else return false
  if reason.cause != :copying and reason.copied is not none { return false }

  is_late = fault == :late
  match reason.cause {
    :daydream => is_late and seated.rower.daydreams.has(spot.stroke)
    :reaction => is_late and seated.sight is not none and seated.rower.reaction > 0
    :view => is_late and seated.sight is some(sight) and sight.delay > 0
    :pace => leans(fault, race.crew[0].rower.pace - seated.rower.pace)
    :lurch => leans(fault, race.strokes.get(spot.stroke)?.catches.get(spot.seat)?.lurch else 0)
    :overcorrection => {
      // In the stroke before, they meant to catch on the other side of the beat.
      previous = race.strokes.get(spot.stroke - 1)?.catches else return false
      previous.get(spot.seat) is some(last) and leans(fault, previous[0].due - last.due)
    }
    :copying => {
      // It's the watched crewmate's catch in the stroke before, which was off by just that much.
      copied = reason.copied else return false
      seated.sight?.target == copied.spot.seat
        and copied.spot.stroke == spot.stroke - 1
        and copied.off == off_by(race, fault, copied.spot.stroke, copied.spot.seat)
        and copied.off > 0
    }
    :unexplained => true
  }
}

// A rower who's said to have daydreamed did slip by a daydream's 160 ms.
pub spec fn has_slip_for(race: Race, reason: Reason) -> Bool {
  reason.cause != :daydream
    or race.strokes.get(reason.spot.stroke)?.catches.get(reason.spot.seat)?.slip == 160
}

spec fn leans(fault: Fault, toward_late: Int) -> Bool {
  if fault == :late { toward_late > 0 } else { toward_late < 0 }
}
