test "a rower can watch anyone in front, and nobody else" {
  var lineup = Lineup()
  expect lineup.watch(5, 0)
  expect not lineup.watch(3, 4) and not lineup.watch(3, 3) and not lineup.watch(0, 1)
  expect lineup.watched == [none, 0, 1, 2, 3, 0, 5, 6]
}

test "a move is the same as taking a rower out and putting them back in" (from: Seat, to: Seat) {
  var lineup = Lineup()
  var expected = copy lineup.rowers
  rower = expected.remove(from)
  expected.insert(to, rower)

  lineup.move(from, to)
  expect lineup.rowers == expected
  expect lineup.watched == Lineup().watched
}
