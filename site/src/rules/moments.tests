import ./boat { Rig }
import ./fixtures { coached }
import ./heats { Heat }
import ./trace { trace_back }

test "each catch and each clash is known from its own moment, and not before" (
  heat: Heat,
  orders: List<(Seat, Seat)>,
  rig: Rig,
) {
  rowed = heat.row(coached(rig, orders))
  for number, stroke in rowed.strokes {
    for seat in boat.seats {
      time = stroke.catches[seat].time()
      expect catches_by(rowed, seat, time - 1) == number
      expect catches_by(rowed, seat, time) == number + 1
    }

    for clash in stroke.clashes(rig) {
      (incident, time) = (Incident { stroke: number, clash }, stroke.catches[clash.later].time())
      expect not clashes_by(rowed, time - 1).has(incident)

      // The newest call comes last.
      so_far = clashes_by(rowed, time)
      expect so_far.has(incident) and clash_time(rowed, so_far[so_far.size - 1]) == time
    }
  }
}

test "a finished race's chart has every catch, and goes as far as the replay does" (
  heat: Heat,
  orders: List<(Seat, Seat)>,
  rig: Rig,
) {
  rowed = heat.row(coached(rig, orders))
  expect boat.seats.all(seat => catches_by(rowed, seat, chart_end(rowed)) == rowed.strokes.size)
  expect replay_end(rowed) <= chart_end(rowed)
}

test "a traced error is with each rower as they catch, and at the clash when that's shown" (
  heat: Heat,
  orders: List<(Seat, Seat)>,
  rig: Rig,
) {
  rowed = heat.row(coached(rig, orders))
  for incident in rowed.incidents() {
    found = trace_back(rowed, incident)
    for step, spot in found.path {
      expect step_at(rowed, found, rowed.strokes[spot.stroke].catches[spot.seat].time()) == step
    }

    pause = clash_pause(rowed, incident)
    expect step_at(rowed, found, pause) == 0
    expect step_at(rowed, found, rowed.strokes[found.origin().stroke - 1].beat()) is none
    if rowed.strokes.get(incident.stroke + 1) is some(next) {
      expect step_at(rowed, found, max(next.beat(), pause + 1)) is none
    }
  }
}
