import ./boat { Rig, Seat }
import ./lineup { Lineup, RowerId }
import ./rower { Crew, Rower }
import ./stroke { Stroke }
import ./timing { Catch }

// Eight of the same rower, who takes 1,500 ms over a stroke.
pub fn twins(reaction: rower.Delay = 0) -> Crew {
  List.filled(8, Rower { name: "Twin", pace: 40, strength: 5, reaction })
}

pub fn stroke_with(slips: [timing.Miss]) -> Stroke {
  Stroke { catches: slips.map(slip => Catch { due: 1000, slip }) }
}

// `watched` begins with the seat behind Stroke.
pub fn lineup_of(rig: Rig, rowers: [RowerId], watched: [Seat]) -> Lineup {
  var lineup = Lineup()
  lineup.set_rig(rig)
  for seat, id in rowers {
    lineup.swap(seat, lineup.rowers.find(id) else panic("no such rower"))
  }

  for index, target in watched {
    if not lineup.watch(index + 1, target) { panic("that seat can't be seen") }
  }

  lineup
}

// Each order is a line of sight if it can be, and otherwise a swap.
pub fn coached(rig: Rig, orders: [(Seat, Seat)]) -> Lineup {
  var lineup = Lineup()
  lineup.set_rig(rig)
  for (first, second) in orders {
    if not lineup.watch(first, second) { lineup.swap(first, second) }
  }

  lineup
}
