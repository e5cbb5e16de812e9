import ./fixtures { coached, lineup_of }

test "a rower can watch anyone in front, and nobody else" {
  var lineup = Lineup()
  expect lineup.watch(5, 0)
  expect not lineup.watch(3, 4) and not lineup.watch(3, 3) and not lineup.watch(0, 1)
  expect lineup.watched == [none, 0, 1, 2, 3, 0, 5, 6]
}

test "a move is the same as taking a rower out and putting them back in" (from: Seat, to: Seat) {
  var lineup = Lineup()
  var expected = copy lineup.rowers
  rower = expected.remove(from)
  expected.insert(to, rower)

  lineup.move(from, to)
  expect lineup.rowers == expected
  expect lineup.watched == Lineup().watched
}

// Each pair is a rower and the crewmate whom they watch.
fn pairs(lineup: Lineup) -> List<(RowerId, RowerId)> {
  lineup.rowers[1..].map(rower => {
    seat = lineup.rowers.find(rower) else panic("no such rower")
    (rower, lineup.rowers[lineup.watched[seat] else panic("only Stroke watches nobody")])
  })
}

test "any swap or move carries each order whose crewmate is still in front, and changes no other" (
  rig: Rig,
  orders: List<(Seat, Seat)>,
  from: Seat,
  to: Seat,
  is_swap: Bool,
) {
  before = coached(rig, orders)
  var moved = copy before
  if is_swap { moved.swap(from, to) } else { moved.move(from, to) }
  var carried = copy moved
  carried.carry_orders(before)

  expect carried.rowers == moved.rowers and carried.rig == rig
  expect pairs(carried) == pairs(moved).map(by_seat => {
    in_front = moved.rowers[..moved.rowers.find(by_seat.0) else panic("no such rower")]
    pairs(before).first_where(it => it.0 == by_seat.0 and in_front.has(it.1)) else by_seat
  })

  // A change of seats takes just those steps, and names whoever has another crewmate, or none.
  change: SeatChange = if is_swap { :swap(from, to) } else { :move(from, to) }
  given_new_orders = carried.rowers.filter(rower => {
    pairs(carried).filter(it => it.0 == rower) != pairs(before).filter(it => it.0 == rower)
  })

  expect before.reseated(change, true) == Revision { lineup: carried, given_new_orders }
  expect before.reseated(change, false) == Revision { lineup: moved }
}

test "a rower who passes their crewmate, or leaves Stroke, takes their seat's line of sight" {
  before = lineup_of(:standard, [0, 1, 2, 3, 4, 5, 6, 7], [0, 0, 0, 2, 3, 4, 5])
  (from, to, watched) = each(
    // Rower 4 can't see rower 2 any more, and takes over the view of Stroke.
    (Seat(2), Seat(5), [0, 0, 0, 2, 0, 3, 4]),
    // Only rower 7's order goes, and nobody watched them. The old Stroke now watches the new one.
    (Seat(7), Seat(0), [0, 1, 1, 1, 3, 4, 5]),
    // The three who watched Stroke lose their orders, and the rest keep theirs.
    (Seat(0), Seat(7), [0, 0, 1, 2, 3, 4, 5]),
  )
  var lineup = copy before
  lineup.move(from, to)
  lineup.carry_orders(before)
  expect lineup == lineup_of(:standard, lineup.rowers, watched.map(it => Seat(it)))
}
