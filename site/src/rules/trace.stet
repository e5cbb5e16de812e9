// Follows a clash back along the chains of attention, to the late catch that began it.
import ./boat { Seat }
import ./race { Incident, Race, is_rowed }
import ./timing
import ./trace_rules {
  arrivals, could_pass, is_arrival, is_outweighed_by_nothing, is_true_of, main_cause, next_seat,
  off_by, was_already_off,
}

// A catch counts as late once it's this far off the beat.
pub const tolerance = 50

// A clash is traced through early catches only if neither of its oars was late.
pub table Fault | sign: Int {
  late          | 1
  early         | -1
}

// One rower's catch in one stroke.
pub data Spot { stroke: Int, seat: Seat }

pub type Cause = daydream | reaction | view | pace | lurch | overcorrection | unexplained

// `path` begins at the clash and goes back a stroke at a time. `cause` explains where it ends.
// No other file can build or change one, so a trace that the page shows came from trace_back.
pub type Trace {
  pub readonly incident: Incident,
  pub readonly fault: Fault,
  pub readonly path: List<Spot>,
  pub readonly cause: Cause,
}

pub fn Trace.origin(self) -> Spot {
  claim @path.last() == result

  @path[@path.size - 1]
}

// The catch at which the error first reached each rower, from its origin on.
pub fn Trace.handovers(self) -> List<Spot> {
  claim result == arrivals(@path.reversed())

  var found = List<Spot>()
  forward = @path.reversed()
  for at, spot in forward {
    invariant at == 0 or found.last()?.seat == forward[at - 1].seat

    if found.last()?.seat != spot.seat { found.push(spot) }
  }

  found
}

pub fn trace_back(race: Race, incident: Incident) -> Trace {
  spec steps = result.path
  spec last = steps.size - 1
  spec later = Spot { stroke: incident.stroke, seat: incident.clash.later }
  spec earlier = Spot { stroke: incident.stroke, seat: incident.clash.earlier }

  // It starts at the clash's later oar if that was late, and otherwise at the one that rushed.
  claim result.incident == incident and steps.size >= 1
  claim (result.fault == :late) == (off_by(race, :late, later.stroke, later.seat) >= 50)
  claim steps[0] == if result.fault == :late { later } else { earlier }

  // Each step is the one that the rules call for, and it ends just where they call for none.
  claim every i in 1..steps.size {
    next_seat(race, result.fault, steps[i - 1], is_arrival(steps, i - 1)) == steps[i].seat
  }

  claim next_seat(race, result.fault, steps[last], is_arrival(steps, last)) is none

  // The blame only passes to the stroke before, and to the same rower or the one they watched.
  claim every i in 1..steps.size { could_pass(race, steps[i], steps[i - 1]) }

  // No catch that was on time is ever drawn into it.
  claim every i, spot in steps {
    if i > 0 or race.has_incident(incident) {
      off_by(race, result.fault, spot.stroke, spot.seat) >= 50
    }
  }

  // It only passes to a crewmate where it reached a rower, or at the first catch of their run.
  claim every i in 1..steps.size {
    steps[i].seat == steps[i - 1].seat
      or is_arrival(steps, i - 1)
      or not was_already_off(race, result.fault, steps[i - 1])
  }

  // The cause is that of the catch where it ends.
  claim result.cause == main_cause(race, result.fault, steps[last])

  // The player isn't sent to mend a small cause while a larger one goes unnamed.
  claim is_outweighed_by_nothing(race, result.fault, steps[last], result.cause)

  // The named cause did push the catch that way.
  claim is_true_of(race, result.fault, steps[last], result.cause)
  claim if is_rowed(race) and race.has_incident(incident) and result.cause == :daydream {
    race.strokes[steps[last].stroke].catches[steps[last].seat].slip == 160
  }

  // Whoever is blamed wasn't already off one stroke earlier, unless it's for a daydream or a roll
  // at the very catch where the trace reached them.
  claim not was_already_off(race, result.fault, result.origin())
    or (is_arrival(result.path, result.path.size - 1) and result.cause is :daydream | :lurch)

  claim terminates

  var fault = Fault.late, start = Spot { stroke: incident.stroke, seat: incident.clash.later }
  if error(race, fault, start) < tolerance {
    fault = :early
    start.seat = incident.clash.earlier
  }

  path = path_from(race, fault, start)
  cause = cause_of(race, fault, path[path.size - 1])
  Trace { incident, fault, path, cause }
}

// How far off the beat a catch was, in the direction of the fault.
fn error(race: Race, fault: Fault, spot: Spot) -> Int {
  race.strokes[spot.stroke].lateness(spot.seat) * fault.sign
}

fn path_from(race: Race, fault: Fault, start: Spot) -> List<Spot> {
  var path: List<Spot> = [start], spot = start, is_lingering = false
  while source_of(race, fault, spot, is_lingering) is some(source) {
    invariant path.size >= 1 and path[0] == start and path[path.size - 1] == spot
    invariant is_lingering != is_arrival(path, path.size - 1)

    is_lingering = source.seat == spot.seat
    path.push(source)
    spot = source
  }

  path
}

// The catch in the stroke before that this error came from. Once an error is found to have lingered
// with one rower, it's followed to the first catch of their run before anything else is blamed.
fn source_of(race: Race, fault: Fault, spot: Spot, is_lingering: Bool) -> Spot? {
  claim result?.seat == next_seat(race, fault, spot, not is_lingering)

  if spot.stroke == 0 { return none }
  own = held_over(race, fault, spot)
  if is_lingering and own is not none { return own }

  if is_daydream(race, fault, spot) { return none }
  if copied(race, fault, spot) is some(seen) { return seen }
  if is_thrown(race, fault, spot) { none } else { own }
}

// The watched catch is to blame if it accounts for a third of the error.
fn copied(race: Race, fault: Fault, spot: Spot) -> Spot? {
  sight = try race.crew[spot.seat].sight
  source = Spot { stroke: spot.stroke - 1, seat: sight.target }
  seen = error(race, fault, source)
  if seen < tolerance or seen * sight.grip / 100 < error(race, fault, spot) / 3 { return none }
  source
}

// The rower's own last catch, if it's in the same run: an unbroken series of catches that are off.
fn held_over(race: Race, fault: Fault, spot: Spot) -> Spot? {
  source = Spot { stroke: spot.stroke - 1, seat: spot.seat }
  if error(race, fault, source) < tolerance { none } else { source }
}

// The boat's roll isn't to blame if the rower's last catch already had two thirds of the error.
fn is_thrown(race: Race, fault: Fault, spot: Spot) -> Bool {
  held = error(race, fault, Spot { stroke: spot.stroke - 1, seat: spot.seat })
  held < error(race, fault, spot) * 2 / 3 and cause_of(race, fault, spot) == :lurch
}

fn is_daydream(race: Race, fault: Fault, spot: Spot) -> Bool {
  fault == :late and race.crew[spot.seat].rower.daydreams.has(spot.stroke)
}

// Whatever pushed the catch furthest off the beat. The crew starts together, so a catch that's off
// always has a stroke before it.
fn cause_of(race: Race, fault: Fault, spot: Spot) -> Cause {
  claim result == main_cause(race, fault, spot)

  if is_daydream(race, fault, spot) { return :daydream }

  seated = race.crew[spot.seat]
  (before, stroke) = (race.strokes[spot.stroke - 1], race.strokes[spot.stroke])
  grip = seated.sight?.grip else 0
  was_off = before.catches[spot.seat].due - before.beat()
  shares: List<(Cause, Int)> = [
    (:reaction, seated.rower.reaction * grip / 100),
    (:view, (seated.sight?.delay else 0) * grip / 100),
    (:pace, seated.rower.period() - race.crew[boat.stroke_seat].rower.period()),
    (:lurch, stroke.catches[spot.seat].lurch),
    (:overcorrection, -was_off * max(grip + timing.feel - 100, 0) / 100),
  ]
  (cause, largest) =
    shares.max_by(((_, share)) => share * fault.sign) else panic("there are five shares")

  // A wobble and a crewmate who's nearly on time can put a catch off without any of these.
  if largest * fault.sign > 0 { cause } else { :unexplained }
}
