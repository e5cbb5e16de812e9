import ./boat { Rig, seats }

fn even_pulls(rig: Rig) -> List<Pull> {
  seats.map(seat => Pull { seat, side: rig.side(seat), force: 1200 })
}

test "even pulls keep a balanced rig level and straight" {
  rig = each(Rig.german, Rig.italian, Rig.battleship)
  expect Hull { speed: 5000 }.after(even_pulls(rig), 0) == Hull { speed: 5240 }
}

test "even pulls turn the standard rig a little to port" {
  hull = Hull {}.after(even_pulls(:standard), 0)
  expect (hull.roll, hull.heading, hull.drift) == (0, -32, -48)
}

test "a harder pull to port tips and turns the boat to starboard" {
  var pulls = even_pulls(:italian)
  pulls[0].force += 480
  hull = Hull {}.after(pulls, 0)
  expect (hull.roll, hull.heading, hull.drift) == (8, 27, 40)
}

test "a late pull drops its own side" {
  var pulls = even_pulls(:italian)
  pulls[0].lateness = 300
  expect Hull {}.after(pulls, 0).roll == -10
}

test "a wave slows the boat, which then swings back past level" {
  pulls = even_pulls(:italian)
  hit = Hull { speed: 5000 }.after(pulls, 50)
  expect (hit.roll, hit.speed) == (50, 5090)
  expect hit.after(pulls, 0).roll == -10
}
