import ./boat { Seat, seats }
import ./fixtures { coached, stroke_with, twins }
import ./heats { Heat }
import ./lineup { RowerId }
import ./rower { Rower }

fn dreaming_at(seat: Seat, stroke: Int) -> Race {
  var crew = twins()
  crew[seat].daydreams = [stroke]
  row(crew, Lineup(), [])
}

test "a late catch travels toward the bow, one link of the chain in each stroke" {
  calm = row(twins(), Lineup(), [])
  upset = dreaming_at(2, 10)
  for link in 0..5 {
    (before, after) = (calm.strokes[10 + link], upset.strokes[10 + link])
    expect seats.max_by(seat => after.lateness(seat) - before.lateness(seat)) == 2 + link
  }
}

test "a rower whom nobody watches reaches the others only faintly, through the boat" {
  calm = row(twins(), Lineup(), []).strokes[11]
  upset = dreaming_at(7, 10).strokes[11]
  expect seats.all(seat => (upset.catches[seat].due - calm.catches[seat].due).abs() <= 3)
}

test "slow reactions and rough water both cost time" {
  calm = row(twins(), Lineup(), [])
  expect row(twins(reaction: 60), Lineup(), []).time > calm.time
  expect row(twins(), Lineup(), [Wave { stroke: 5, roll: 70 }]).time > calm.time
}

test "any lineup finishes, during its last stroke" (orders: List<(Seat, Seat)>, rig: Rig) {
  var crew = twins(reaction: 90)
  crew[3].pace = 30
  crew[5].daydreams = [3, 4, 9]
  race = row(crew, coached(rig, orders), [Wave { stroke: 6, roll: -90 }])
  last = race.strokes[race.strokes.size - 1]
  expect last.distance < 250_000
  expect last.surge() <= race.time < last.surge() + 2500
}

test "a race's figures take in every stroke, and both sides" {
  var strokes: List<Stroke> = [
    stroke_with([0, 20, 0, 0, 0, 0, 0, 0]),
    stroke_with([0, 0, 0, 0, 0, 0, 0, 140]),
  ]
  strokes[0].hull = Hull { roll: -30, drift: 100 }
  strokes[1].hull = Hull { roll: 20, drift: -400 }
  race = Race { crew: seat_crew(twins(), Lineup()), rig: :standard, strokes, time: 0 }
  expect (race.average_spread(), race.worst_roll(), race.worst_drift()) == (80, 30, 400)
  expect race.incidents()
    == [Incident { stroke: 1, clash: Clash { earlier: 5, later: 7, gap: 140 } }]
}

// Worked out apart from the race, and from nothing but the rower and the stroke.
fn own_slip(who: Rower, id: RowerId, number: Int) -> Miss {
  var rng = random.new(number * 8 + id)
  if who.daydreams.has(number) { 160 } else { rng.below(25) - 12 }
}

// Times each catch again, with the other rowers' catches hidden.
fn expect_own_cues_alone(race: Race, rowers: Crew, lineup: Lineup) {
  for seat, id in lineup.rowers {
    sight = lineup.watched[seat].map(target => rower.sight(lineup.rig, seat, target))
    seated = Seated { seat, id, rower: rowers[id], side: lineup.rig.side(seat), sight }
    for number in 1..race.strokes.size {
      last = race.strokes[number - 1]
      surge = last.catches.sum(it => it.due + it.slip + it.lurch) / 8
      motion = Motion { surge, roll: last.hull.roll }
      known = seats.map(it => if it == seat or lineup.watched[seat] == it {
        last.catches[it]
      } else {
        Catch { due: 0 }
      })

      expect race.strokes[number].catches[seat]
        == next_catch(seated, known, motion, own_slip(rowers[id], id, number))
    }
  }
}

test "each catch of a race follows from the watched oar and the boat alone" (
  strangers: Crew,
  orders: List<(Seat, Seat)>,
  rig: Rig,
) {
  lineup = coached(rig, orders)
  for rowers in [twins(reaction: 40), strangers] {
    expect_own_cues_alone(row(rowers, lineup, [Wave { stroke: 6, roll: 60 }]), rowers, lineup)
  }
}

test "each catch of a heat follows from the watched oar and the boat alone" (
  orders: List<(Seat, Seat)>,
  rig: Rig,
) {
  lineup = coached(rig, orders)
  for heat in Heat.all { expect_own_cues_alone(heat.row(lineup), heat.crew(), lineup) }
}
