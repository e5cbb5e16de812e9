// Follows a clash back along the chains of attention, to the late catch that began it.
import ./boat { Seat }
import ./race { Incident, Race, is_rowed }
import ./timing
import ./trace_rules {
  arrivals, could_pass, has_slip_for, is_arrival, is_outweighed_by_nothing, is_true_of, main_cause,
  next_seat, off_by, was_already_off,
}

// A catch counts as late once it's this far off the beat.
pub const tolerance = 50

// A clash is traced through early catches only if neither of its oars was late.
pub table Fault | sign: Int {
  late          | 1
  early         | -1
}

// One rower's catch in one stroke.
pub data Spot { stroke: Int, seat: Seat }

pub type Cause = daydream | reaction | view | pace | lurch | overcorrection | copying | unexplained

// A watched crewmate's catch, and how far off the beat it was in the direction of the fault.
pub data Copied { spot: Spot, off: Int }

// Why one catch was off. It has a `copied` just when its cause is copying.
pub data Reason { spot: Spot, cause: Cause, copied: Copied? }

// `path` begins at the clash and goes back a stroke at a time. `reason` explains where it ends. If
// that's copying, `crewmates_reason` explains the catch that was copied, which isn't in the path.
// No other file can build or change one, so a trace that the page shows came from trace_back.
pub type Trace {
  pub readonly incident: Incident,
  pub readonly fault: Fault,
  pub readonly path: List<Spot>,
  pub readonly reason: Reason,
  pub readonly crewmates_reason: Reason?,
}

pub fn Trace.origin(self) -> Spot {
  claim @path.last() == result

  @path[@path.size - 1]
}

// The catch at which the error first reached each rower, from its origin on.
pub fn Trace.handovers(self) -> List<Spot> {
  claim result == arrivals(@path.reversed())

  var found = List<Spot>()
  forward = @path.reversed()
  for at, spot in forward {
    invariant at == 0 or found.last()?.seat == forward[at - 1].seat

    if found.last()?.seat != spot.seat { found.push(spot) }
  }

  found
}

pub fn trace_back(race: Race, incident: Incident) -> Trace {
  spec steps = result.path
  spec last = steps.size - 1
  spec reasons = [result.reason]
    + if result.crewmates_reason is some(second) { [second] } else { [] }
  spec later = Spot { stroke: incident.stroke, seat: incident.clash.later }
  spec earlier = Spot { stroke: incident.stroke, seat: incident.clash.earlier }

  // It starts at the clash's later oar if that was late, and otherwise at the one that rushed.
  claim result.incident == incident and steps.size >= 1
  claim (result.fault == :late) == (off_by(race, :late, later.stroke, later.seat) >= 50)
  claim steps[0] == if result.fault == :late { later } else { earlier }

  // Each step is the one that the rules call for, and it ends just where they call for none.
  claim every i in 1..steps.size {
    next_seat(race, result.fault, steps[i - 1], is_arrival(steps, i - 1)) == steps[i].seat
  }

  claim next_seat(race, result.fault, steps[last], is_arrival(steps, last)) is none

  // The blame only passes to the stroke before, and to the same rower or the one they watched.
  claim every i in 1..steps.size { could_pass(race, steps[i], steps[i - 1]) }

  // No catch that was on time is ever drawn into it.
  claim every i, spot in steps {
    if i > 0 or race.has_incident(incident) {
      off_by(race, result.fault, spot.stroke, spot.seat) >= 50
    }
  }

  // It only passes to a crewmate where it reached a rower, or at the first catch of their run.
  claim every i in 1..steps.size {
    steps[i].seat == steps[i - 1].seat
      or is_arrival(steps, i - 1)
      or not was_already_off(race, result.fault, steps[i - 1])
  }

  // It explains the catch where it ends, and then the one that was copied, if there is one.
  claim result.reason.spot == steps[last]
  claim result.crewmates_reason?.spot == result.reason.copied?.spot
  claim every reason in reasons { reason.cause == main_cause(race, result.fault, reason.spot) }

  // The player isn't sent to mend a small cause while a larger one goes unnamed.
  claim every reason in reasons { is_outweighed_by_nothing(race, result.fault, reason) }

  // A named cause did push the catch that way.
  claim every reason in reasons { is_true_of(race, result.fault, reason) }
  claim if is_rowed(race) and race.has_incident(incident) {
    every reason in reasons { has_slip_for(race, reason) }
  }

  // Whoever is blamed wasn't already off one stroke earlier, unless it's for a daydream or a roll
  // at the very catch where the trace reached them.
  claim not was_already_off(race, result.fault, result.origin())
    or (is_arrival(result.path, result.path.size - 1) and result.reason.cause is :daydream | :lurch)

  claim terminates

  var fault = Fault.late, start = Spot { stroke: incident.stroke, seat: incident.clash.later }
  if error(race, fault, start) < tolerance {
    fault = :early
    start.seat = incident.clash.earlier
  }

  path = path_from(race, fault, start)
  reason = reason_for(race, fault, path[path.size - 1])
  crewmates_reason = reason.copied.map(it => reason_for(race, fault, it.spot))
  Trace { incident, fault, path, reason, crewmates_reason }
}

// How far off the beat a catch was, in the direction of the fault.
fn error(race: Race, fault: Fault, spot: Spot) -> Int {
  race.strokes[spot.stroke].lateness(spot.seat) * fault.sign
}

fn path_from(race: Race, fault: Fault, start: Spot) -> List<Spot> {
  var path: List<Spot> = [start], spot = start, is_lingering = false
  while source_of(race, fault, spot, is_lingering) is some(source) {
    invariant path.size >= 1 and path[0] == start and path[path.size - 1] == spot
    invariant is_lingering != is_arrival(path, path.size - 1)

    is_lingering = source.seat == spot.seat
    path.push(source)
    spot = source
  }

  path
}

// The catch in the stroke before that this error came from. Once an error is found to have lingered
// with one rower, it's followed to the first catch of their run before anything else is blamed.
fn source_of(race: Race, fault: Fault, spot: Spot, is_lingering: Bool) -> Spot? {
  claim result?.seat == next_seat(race, fault, spot, not is_lingering)

  if spot.stroke == 0 { return none }
  own = held_over(race, fault, spot)
  if is_lingering and own is not none { return own }

  if is_daydream(race, fault, spot) { return none }
  if passed_on(race, fault, spot) is some(seen) { return seen }
  if is_thrown(race, fault, spot) { none } else { own }
}

// The watched crewmate's last catch, and how far copying it pushed the watcher's next.
data Copying { seen: Copied, push: Int }

// This is none for Stroke, who copies nobody.
fn copying_at(race: Race, fault: Fault, spot: Spot) -> Copying? {
  sight = try race.crew[spot.seat].sight
  source = Spot { stroke: spot.stroke - 1, seat: sight.target }
  off = error(race, fault, source)
  Copying { seen: Copied { spot: source, off }, push: off * sight.hold / 100 }
}

// The trace passes to the watched catch if that was off too, and accounts for a third of the error.
fn passed_on(race: Race, fault: Fault, spot: Spot) -> Spot? {
  Copying { seen, push } = try copying_at(race, fault, spot)
  if seen.off < tolerance or push < error(race, fault, spot) / 3 { none } else { seen.spot }
}

// The rower's own last catch, if it's in the same run: an unbroken series of catches that are off.
fn held_over(race: Race, fault: Fault, spot: Spot) -> Spot? {
  source = Spot { stroke: spot.stroke - 1, seat: spot.seat }
  if error(race, fault, source) < tolerance { none } else { source }
}

// The boat's roll isn't to blame if the rower's last catch already had two thirds of the error.
fn is_thrown(race: Race, fault: Fault, spot: Spot) -> Bool {
  held = error(race, fault, Spot { stroke: spot.stroke - 1, seat: spot.seat })
  held < error(race, fault, spot) * 2 / 3 and cause_of(race, fault, spot) == :lurch
}

fn is_daydream(race: Race, fault: Fault, spot: Spot) -> Bool {
  fault == :late and race.crew[spot.seat].rower.daydreams.has(spot.stroke)
}

fn reason_for(race: Race, fault: Fault, spot: Spot) -> Reason {
  claim is_true_of(race, fault, result)
  claim if is_rowed(race) and off_by(race, fault, spot.stroke, spot.seat) > 0 {
    has_slip_for(race, result)
  }

  cause = cause_of(race, fault, spot)
  copied = if cause == :copying { copying_at(race, fault, spot)?.seen } else { none }
  Reason { spot, cause, copied }
}

// Whatever pushed the catch furthest off the beat. The crew starts together, so a catch that's off
// always has a stroke before it.
fn cause_of(race: Race, fault: Fault, spot: Spot) -> Cause {
  claim result == main_cause(race, fault, spot)

  if is_daydream(race, fault, spot) { return :daydream }

  seated = race.crew[spot.seat]
  (before, stroke) = (race.strokes[spot.stroke - 1], race.strokes[spot.stroke])
  hold = seated.sight?.hold else 0
  was_off = before.catches[spot.seat].due - before.beat()

  // Each share is how much later it made the catch, whichever way the trace goes.
  shares: List<(Cause, Int)> = [
    (:reaction, seated.rower.reaction * hold / 100),
    (:view, (seated.sight?.delay else 0) * hold / 100),
    (:pace, seated.rower.period() - race.crew[boat.stroke_seat].rower.period()),
    (:lurch, stroke.catches[spot.seat].lurch),
    (:overcorrection, -was_off * max(hold + timing.feel - 100, 0) / 100),
    (:copying, copying_at(race, :late, spot)?.push else 0),
  ]
  (cause, largest) =
    shares.max_by(((_, share)) => share * fault.sign) else panic("there are six shares")

  // A wobble and the boat's surge can put a catch off without any of these.
  if largest * fault.sign > 0 { cause } else { :unexplained }
}
