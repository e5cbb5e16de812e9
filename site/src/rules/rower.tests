test "an oar is harder to follow from further back, or from across the boat" {
  expect sight(:standard, 2, 0) == Sight { target: 0, hold: 100, delay: 0 }
  expect sight(:standard, 7, 0) == Sight { target: 0, hold: 35, delay: 195 }
  expect sight(:standard, 1, 0) == Sight { target: 0, hold: 105, delay: 15 }
  expect sight(:battleship, 1, 0) == Sight { target: 0, hold: 120, delay: 0 }
}
