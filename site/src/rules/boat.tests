expect seats.map(seat_name) == ["Stroke", "7", "6", "5", "4", "3", "2", "Bow"]

test "an oar's neighbor is the next one on its own side" {
  expect seats.map(seat => Rig.standard.oar_ahead(seat)) == [none, none, 0, 1, 2, 3, 4, 5]
  expect seats.map(seat => Rig.italian.oar_ahead(seat)) == [none, none, 1, 0, 3, 2, 5, 4]
}
