// When things happen in a race's replay. All times are in milliseconds from the start.
import ./boat { Seat }
import ./race { Incident, Race }
import ./trace { Trace }

// The blades meet as the later one goes in.
pub fn clash_time(race: Race, incident: Incident) -> Int {
  race.strokes[incident.stroke].catches[incident.clash.later].time()
}

// A clash is shown a moment after the blades meet.
pub fn clash_pause(race: Race, incident: Incident) -> Int { clash_time(race, incident) + 150 }

pub fn replay_end(race: Race) -> Int {
  // A replay reaches the line, and the pause after every clash.
  claim result >= race.time
  claim every incident: Incident {
    if race.has_incident(incident) {
      result >= race.strokes[incident.stroke].catches[incident.clash.later].time() + 150
    }
  }

  // The last stroke's stragglers may clash after the bow has crossed the line.
  max(race.time, race.incidents().map(it => clash_pause(race, it)).max() else 0)
}

// A finished race's chart goes on past `replay_end`, which is only as far as the clock goes. It has
// the last stroke's stragglers, whether or not they clash, and the close-up shows about a second
// ahead of the clock. 1.5 s allows for either: a long search found no catch 0.6 s after the line.
pub fn chart_end(race: Race) -> Int { race.time + 1500 }

// How many catches a rower has made so far.
pub fn catches_by(race: Race, seat: Seat, time: Int) -> Int {
  race.strokes.count(it => it.catches[seat].time() <= time)
}

// The clashes so far, in the order that they happened.
pub fn clashes_by(race: Race, time: Int) -> List<Incident> {
  race.incidents().filter(it => clash_time(race, it) <= time).sorted_by(it => clash_time(race, it))
}

// The position in a trace's path of the catch that has the error now. A rower has it from the beat
// that they miss, or from their catch if they rush.
pub fn step_at(race: Race, trace: Trace, time: Int) -> Int? {
  clash = trace.incident
  if race.stroke_at(time) > clash.stroke and time > clash_pause(race, clash) { return none }

  trace.path.find_where(spot => {
    stroke = race.strokes[spot.stroke]
    min(stroke.beat(), stroke.catches[spot.seat].time()) <= time
  })
}
