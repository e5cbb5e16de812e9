import ./fixtures { coached, lineup_of, stroke_with, twins }
import ./heats { Heat }
import ./lineup { Lineup }
import ./rower { Crew }
import ./timing
import ./stroke

fn first_trace(rowed: Race) -> Trace { trace_back(rowed, rowed.incidents()[0]) }

fn steps(found: Trace) -> List<(Int, Int)> { found.path.map(spot => (spot.stroke, Int(spot.seat))) }

// A race whose catches are off by just these amounts, after a clean first stroke.
fn staged(crew: Crew, lineup: Lineup, slips: List<List<timing.Miss>>) -> Race {
  var strokes: List<stroke.Stroke> = [stroke_with([0, 0, 0, 0, 0, 0, 0, 0])]
  for row in slips { strokes.push(stroke_with(row)) }
  Race { crew: rower.seat_crew(crew, lineup), rig: lineup.rig, strokes, time: 0 }
}

const own_side = lineup_of(:standard, [0, 1, 2, 3, 4, 5, 6, 7], [0, 0, 1, 2, 3, 4, 5])

test "a clash is traced up the chain, past a later oar that nobody in it watched" {
  found = first_trace(staged(twins(), own_side, [
    [0, 0, 60, 0, 0, 0, 0, 0],
    [0, 0, 0, 0, 90, 120, 0, 0],
    [0, 0, 0, 0, 0, 0, 140, 0],
  ]))
  expect found.fault == :late and steps(found) == [(3, 6), (2, 4), (1, 2)]
}

test "a rower who has long been late doesn't pass the blame to a crewmate's passing slip" {
  found = first_trace(staged(twins(), own_side, [
    [0, 0, 0, 0, 0, 0, 110, 0],
    [0, 0, 0, 0, 100, 0, 110, 0],
    [0, 0, 0, 0, 0, 0, 120, 0],
    [0, 0, 0, 0, 0, 0, 140, 0],
  ]))
  expect steps(found) == [(4, 6), (3, 6), (2, 6), (1, 6)]
}

test "a slightly late crewmate isn't blamed for a large error" {
  found =
    first_trace(staged(twins(), own_side, [[0, 0, 0, 0, 55, 0, 0, 0], [0, 0, 0, 0, 0, 0, 250, 0]]))
  expect steps(found) == [(2, 6)]
}

test "a run is followed however it swings, and takes in 50 ms but not 49" {
  fault = each(Fault.late, Fault.early)
  (dip, first) = each((50, 1), (49, 3))
  slips: List<List<timing.Miss>> =
    [60, dip, 125, 55, 280].map(ms => [0, 0, 0, 0, 0, 0, ms * fault.sign, 0])
  found = first_trace(staged(twins(), own_side, slips))
  expect found.fault == fault and found.origin() == Spot { stroke: first, seat: 6 }
}

test "a run is followed past a daydream, a roll and a late crewmate, and then passed on" {
  var crew = twins()
  crew[6].daydreams = [6]
  var rowed = staged(crew, own_side, [
    [0, 0, 0, 0, 60, 0, 0, 0],
    [0, 0, 0, 0, 90, 0, 55, 0],
    [0, 0, 0, 0, 0, 0, 125, 0],
    [0, 0, 0, 0, 0, 0, 55, 0],
    [0, 0, 0, 0, 0, 0, 0, 0],
    [0, 0, 0, 0, 0, 0, 125, 0],
    [0, 0, 0, 0, 0, 0, 140, 0],
  ])
  rowed.strokes[5].catches[6].lurch = 125
  expect steps(first_trace(rowed)) == [(7, 6), (6, 6), (5, 6), (4, 6), (3, 6), (2, 6), (1, 4)]
  expect first_trace(rowed).handovers()
    == [Spot { stroke: 1, seat: 4 }, Spot { stroke: 2, seat: 6 }]
}

test "a daydream that begins a run is blamed, and not a crewmate who was late before it" {
  var crew = twins()
  crew[6].daydreams = [2]
  found = first_trace(staged(crew, own_side, [
    [0, 0, 0, 0, 60, 0, 0, 0],
    [0, 0, 0, 0, 0, 0, 60, 0],
    [0, 0, 0, 0, 0, 0, 200, 0],
  ]))
  expect steps(found) == [(3, 6), (2, 6)] and found.reason.cause == :daydream
}

test "a roll at the clash is blamed, unless the rower already had two thirds of the error" {
  fault = each(Fault.late, Fault.early)
  (held, first) = each((99, 2), (100, 1))
  var rowed =
    staged(twins(), own_side, [[0, 0, 0, 0, 0, 0, held * fault.sign, 0], [0, 0, 0, 0, 0, 0, 0, 0]])
  rowed.strokes[2].catches[6].lurch = 150 * fault.sign
  found = first_trace(rowed)
  expect found.origin() == Spot { stroke: first, seat: 6 }
  expect (found.reason.cause == :lurch) == (first == 2)
}

test "a roll is blamed at the catch that a run's first catch copied" {
  var rowed = staged(twins(), own_side, [
    [0, 0, 0, 0, 55, 0, 0, 0],
    [0, 0, 0, 0, 0, 0, 0, 0],
    [0, 0, 0, 0, 0, 0, 100, 0],
    [0, 0, 0, 0, 0, 0, 200, 0],
  ])
  rowed.strokes[2].catches[4].lurch = 120
  found = first_trace(rowed)
  expect steps(found) == [(4, 6), (3, 6), (2, 4)] and found.reason.cause == :lurch
}

test "every clash of the uncoached hares goes back to a slower pace in the second stroke" {
  rowed = Heat.hares.row(Lineup())
  traces = rowed.incidents().map(incident => trace_back(rowed, incident))
  expect traces.size == 243
  expect traces.count(
    it => it.origin().stroke == 1 and (it.fault, it.reason.cause) == (:late, :pace)
  ) == 243

  blamed = traces.map(it => rowed.crew[it.origin().seat].rower.name)
  expect blamed.count(it => it == "Tomas") == 238 and blamed.count(it => it == "Uma") == 5
}

test "every clash in a daydream's wake is traced to the daydream" {
  var crew = twins()
  crew[2].daydreams = [10]
  rowed = race.row(crew, own_side, [])
  expect rowed.incidents().any(incident => incident.stroke == 12)
  for incident in rowed.incidents() {
    found = trace_back(rowed, incident)
    expect found.origin() == Spot { stroke: 10, seat: 2 } and found.reason.cause == :daydream
  }
}

test "the cause is the rower's own weakness" {
  (pace, reaction, fault, cause) =
    each((40, 190, Fault.late, Cause.reaction), (35, 0, Fault.late, Cause.pace))
  var crew = twins()
  crew[6].pace = pace
  crew[6].reaction = reaction
  found = first_trace(race.row(crew, own_side, []))
  expect (found.origin().seat, found.fault, found.reason.cause) == (6, fault, cause)
}

test "the cause can be a distant oar, or a wave" {
  distant = lineup_of(:standard, own_side.rowers, [0, 0, 1, 2, 3, 4, 0])
  expect first_trace(race.row(twins(), distant, [])).reason.cause == :view
  expect first_trace(race.row(twins(), Lineup(), [race.Wave { stroke: 3, roll: 90 }])).reason.cause
    == :lurch
}

// Right behind an oar, a rower makes up 132% of a gap. So one of 200 ms is overshot by 64.
test "an overcorrection is blamed once it pushes further than the roll" {
  fault = each(Fault.late, Fault.early)
  (lurch, cause) = each((63, Cause.overcorrection), (64, Cause.lurch))
  var rowed =
    staged(twins(), coached(:battleship, []), [[0, 0, 0, 0, 0, 0, 0, 0], [0, 0, 0, 0, 0, 0, 0, 0]])
  rowed.strokes[1].catches[7].due -= 200 * fault.sign
  rowed.strokes[2].catches[7].due += 64 * fault.sign
  rowed.strokes[2].catches[7].lurch = lurch * fault.sign
  found = trace_back(rowed, rowed.incidents()[1])
  expect (found.fault, found.reason.cause) == (fault, cause) and steps(found) == [(2, 7)]
}

test "a trace starts at the later oar if it's 50 ms late, and at the earlier one if it's 49" {
  (later, fault, seat) = each((50, Fault.late, 4), (49, Fault.early, 6))
  found = first_trace(staged(twins(), own_side, [[0, 0, 0, 0, later, 0, -200, 0]]))
  expect found.fault == fault and steps(found) == [(1, seat)]
}

// Jonas has a perfect view of an oar that's 46 ms early, and wobbles by 8 ms. The boat is level,
// and his reaction and his pace can't make him early.
test "a crewmate who was only a little off is named, but the trace doesn't pass to them" {
  rowed = Heat.final.row(lineup_of(:italian, [5, 6, 2, 0, 1, 4, 3, 7], [0, 0, 0, 3, 4, 5, 1]))
  found = trace_back(rowed, rowed.incidents()[4])
  expect steps(found) == [(12, 5), (11, 4)]
  expect (found.fault, found.reason.cause) == (:early, :copying)
  expect found.reason.copied == Copied { spot: Spot { stroke: 10, seat: 3 }, off: 46 }
  expect found.crewmates_reason?.cause == :pace
}

// The watched oar was off to the other side, so copying it only helped.
test "a catch that none of the causes pushed isn't blamed on one of them" {
  fault = each(Fault.late, Fault.early)
  found = first_trace(staged(twins(), own_side, [
    [0, 0, 0, 0, -40 * fault.sign, 0, 0, 0],
    [0, 0, 0, 0, 0, 0, 140 * fault.sign, 0],
  ]))
  expect (found.fault, found.reason.cause) == (fault, :unexplained)
  expect found.reason.copied is none and found.crewmates_reason is none
}

// Three seats back and across the boat, the hold is 70%. So 48 ms push 33, and 49 push 34.
test "copying is rounded down and loses a tie, and a roll that it beats doesn't end a run" {
  fault = each(Fault.late, Fault.early)
  (seen, first) = each((48, 2), (49, 1))
  lineup = lineup_of(:standard, own_side.rowers, [0, 0, 1, 2, 3, 3, 5])
  var rowed = staged(twins(), lineup, [
    [0, 0, 0, seen * fault.sign, 0, 0, 60 * fault.sign, 0],
    [0, 0, 0, 0, 0, 0, 120 * fault.sign, 0],
  ])
  rowed.strokes[2].catches[6].lurch = 33 * fault.sign
  found = first_trace(rowed)
  expect found.fault == fault and found.origin() == Spot { stroke: first, seat: 6 }
  expect (found.reason.cause == :lurch) == (first == 2)
}

test "a daydream explains a copied catch if that was late, but not if it was early" {
  (fault, cause) = each((Fault.late, Cause.daydream), (Fault.early, Cause.unexplained))
  var crew = twins()
  crew[4].daydreams = [1]
  found = first_trace(staged(crew, own_side, [
    [0, 0, 0, 0, 40 * fault.sign, 0, 0, 0],
    [0, 0, 0, 0, 0, 0, 140 * fault.sign, 0],
  ]))
  expect steps(found) == [(2, 6)] and found.reason.cause == :copying
  expect found.crewmates_reason == Reason { spot: Spot { stroke: 1, seat: 4 }, cause, copied: none }
}

test "when neither oar was late, the one that rushed is traced" {
  var crew = twins()
  for seat in 0..7 { crew[seat].pace = 35 }
  found = first_trace(race.row(crew, own_side, []))
  expect (found.fault, found.reason.cause) == (:early, :pace) and steps(found) == [(1, 7)]
}

test "every clash has a trace, and all of its catches were off" (
  heat: Heat,
  orders: List<(Seat, Seat)>,
  rig: boat.Rig,
) {
  rowed = heat.row(coached(rig, orders))
  for incident in rowed.incidents() {
    found = trace_back(rowed, incident)
    expect found.path.all(spot => rowed.strokes[spot.stroke].lateness(spot.seat).abs() >= 50)
  }
}

// Times a catch again with one cause taken away. It's none if the rower was correcting as hard as
// they could, since taking a cause away may then change nothing.
fn time_without(rowed: Race, spot: Spot, cause: Cause) -> Int? {
  before = rowed.strokes[spot.stroke - 1]
  var seated = copy rowed.crew[spot.seat], previous = copy before.catches
  var motion = timing.Motion { surge: before.surge(), roll: before.hull.roll }
  match cause {
    :reaction => seated.rower.reaction = 0
    :view => if edit seated.sight is some(sight) { sight.delay = 0 }
    :pace => seated.rower.pace = rowed.crew[0].rower.pace
    :lurch => motion.roll = 0
    :overcorrection if (seated.sight?.hold else 0) + timing.feel > 100 =>
      previous[spot.seat].due = before.beat()
    :copying if seated.sight is some(sight) => previous[sight.target] = timing.Catch {
      due: before.beat(),
    }
    else => {}
  }

  caught = timing.next_catch(seated, previous, motion, 0)
  correction = caught.due - previous[spot.seat].due - seated.rower.period()
  if correction.abs() == 300 { none } else { caught.time() }
}

fn expect_best_help(rowed: Race, fault: Fault, reason: Reason) {
  spot = reason.spot
  if reason.cause == :daydream {
    expect rowed.strokes[spot.stroke].catches[spot.seat].slip == 160
    return
  }

  mended = time_without(rowed, spot, reason.cause) else return
  for other in Cause.all {
    rival = time_without(rowed, spot, other) else continue

    // A correction has two parts, and each is rounded to a millisecond.
    expect (mended - rival) * fault.sign <= 2
  }
}

test "taking the named cause away would have helped its catch the most" (
  heat: Heat,
  orders: List<(Seat, Seat)>,
  rig: boat.Rig,
) {
  rowed = heat.row(coached(rig, orders))
  for incident in rowed.incidents() {
    found = trace_back(rowed, incident)
    expect_best_help(rowed, found.fault, found.reason)
    if found.crewmates_reason is some(second) { expect_best_help(rowed, found.fault, second) }
  }
}
