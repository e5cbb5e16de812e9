import ../rules/heats { Heat }
import ../rules/lineup { Lineup }

test "each blade enters the water at its own catch" {
  rowed = Heat.caterpillar.row(Lineup())
  for stroke in rowed.strokes {
    for seat in seats {
      time = F64(stroke.catches[seat].time())
      expect not oar_at(rowed, seat, time - 1.0).is_buried
      expect oar_at(rowed, seat, time) == Oar { reach: 1.0, is_buried: true }
    }
  }
}

test "the bow is on the line at the race's time, and so is a rival's" {
  rowed = Heat.caterpillar.row(Lineup())
  expect pose_at(rowed, 0.0) == at_rest
  expect pose_at(rowed, F64(rowed.time)).distance.is_near(250.0, 0.01)
  expect rival_distance(50_000, 0.0) == 0.0
  expect rival_distance(50_000, 50_000.0).is_near(250.0, 0.001)
}

test "the boat comes to lie as the stroke left it" {
  var rowed = Heat.caterpillar.row(Lineup())
  rowed.strokes[0].hull = Hull { roll: -45, heading: 120, drift: 800 }
  lie = pose_at(rowed, 2000.0)
  expect (lie.roll, lie.heading, lie.drift) == (-4.5, 1.2, 0.8)
}
