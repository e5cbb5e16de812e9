import ../rules/boat { Rig, Seat }
import ../rules/fixtures { coached }
import ../rules/heats { Heat }

test "any clash is at most two clicks on its mark away, whichever one is being traced" (
  heat: Heat,
  orders: List<(Seat, Seat)>,
  rig: Rig,
  scope: Scope,
  picks: (u8, u8),
) {
  rowed = heat.row(coached(rig, orders))
  incidents = rowed.incidents()
  if incidents.is_empty() { return }
  (traced, wanted) = (Int(picks.0) % incidents.size, Int(picks.1) % incidents.size)
  spot = Spot { stroke: incidents[wanted].stroke, seat: incidents[wanted].clash.later }
  line = Timeline(scope, rowed, F64(rowed.strokes[spot.stroke].beat()), 344.0)
  mark = line.place(rowed, spot)

  first = line.clash_at(rowed, mark, traced) else panic("there's a mark here")
  second = line.clash_at(rowed, mark, first) else panic("there's a mark here")
  expect wanted == first or wanted == second
  for found in [incidents[first], incidents[second]] {
    expect Spot { stroke: found.stroke, seat: found.clash.later } == spot
  }
}
