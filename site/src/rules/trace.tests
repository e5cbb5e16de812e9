import ./fixtures { coached, lineup_of, stroke_with, twins }
import ./heats { Heat }
import ./lineup { Lineup }
import ./rower { Crew }
import ./timing
import ./stroke

fn first_trace(rowed: Race) -> Trace { trace_back(rowed, rowed.incidents()[0]) }

fn steps(found: Trace) -> List<(Int, Int)> { found.path.map(spot => (spot.stroke, Int(spot.seat))) }

// A race whose catches are off by just these amounts, after a clean first stroke.
fn staged(crew: Crew, lineup: Lineup, slips: List<List<timing.Upset>>) -> Race {
  var strokes: List<stroke.Stroke> = [stroke_with([0, 0, 0, 0, 0, 0, 0, 0])]
  for row in slips { strokes.push(stroke_with(row)) }
  Race { crew: rower.seat_crew(crew, lineup), rig: lineup.rig, strokes, time: 0 }
}

const own_side = lineup_of(:standard, [0, 1, 2, 3, 4, 5, 6, 7], [0, 0, 1, 2, 3, 4, 5])

test "a clash is traced up the chain, past a later oar that nobody in it watched" {
  found = first_trace(staged(twins(), own_side, [
    [0, 0, 60, 0, 0, 0, 0, 0],
    [0, 0, 0, 0, 90, 120, 0, 0],
    [0, 0, 0, 0, 0, 0, 140, 0],
  ]))
  expect found.fault == :late and steps(found) == [(3, 6), (2, 4), (1, 2)]
}

test "a rower who has long been late doesn't pass the blame to a crewmate's passing slip" {
  found = first_trace(staged(twins(), own_side, [
    [0, 0, 0, 0, 0, 0, 110, 0],
    [0, 0, 0, 0, 100, 0, 110, 0],
    [0, 0, 0, 0, 0, 0, 120, 0],
    [0, 0, 0, 0, 0, 0, 140, 0],
  ]))
  expect steps(found) == [(4, 6), (3, 6), (2, 6), (1, 6)]
}

test "a slightly late crewmate isn't blamed for a large error" {
  found =
    first_trace(staged(twins(), own_side, [[0, 0, 0, 0, 55, 0, 0, 0], [0, 0, 0, 0, 0, 0, 250, 0]]))
  expect steps(found) == [(2, 6)]
}

test "every clash in a daydream's wake is traced to the daydream" {
  var crew = twins()
  crew[2].daydreams = [10]
  rowed = race.row(crew, own_side, [])
  expect rowed.incidents().any(incident => incident.stroke == 12)
  for incident in rowed.incidents() {
    found = trace_back(rowed, incident)
    expect found.origin() == Spot { stroke: 10, seat: 2 } and found.cause == :daydream
  }
}

test "the cause is the rower's own weakness" {
  (pace, reaction, fault, cause) =
    each((40, 190, Fault.late, Cause.reaction), (35, 0, Fault.late, Cause.pace))
  var crew = twins()
  crew[6].pace = pace
  crew[6].reaction = reaction
  found = first_trace(race.row(crew, own_side, []))
  expect (found.origin().seat, found.fault, found.cause) == (6, fault, cause)
}

test "the cause can be a distant oar, or a wave" {
  distant = lineup_of(:standard, own_side.rowers, [0, 0, 1, 2, 3, 4, 0])
  expect first_trace(race.row(twins(), distant, [])).cause == :view
  expect first_trace(race.row(twins(), Lineup(), [race.Wave { stroke: 3, roll: 90 }])).cause
    == :lurch
}

test "when neither oar was late, the one that rushed is traced" {
  var crew = twins()
  for seat in 0..7 { crew[seat].pace = 35 }
  found = first_trace(race.row(crew, own_side, []))
  expect (found.fault, found.cause) == (:early, :pace) and steps(found) == [(1, 7)]
}

test "every clash has a trace, and all of its catches were off" (
  heat: Heat,
  orders: List<(Seat, Seat)>,
  rig: boat.Rig,
) {
  rowed = heat.row(coached(rig, orders))
  for incident in rowed.incidents() {
    found = trace_back(rowed, incident)
    expect found.path.all(spot => rowed.strokes[spot.stroke].lateness(spot.seat).abs() >= 50)
  }
}
