import ./rules/fixtures { stroke_with }

test "each catch sounds once, and a clash adds a knock" {
  rowed = Race {
    crew: [],
    rig: :standard,
    strokes: [stroke_with([0, 0, 0, 0, 0, 0, 0, 200])],
    time: 0,
  }

  expect between(rowed, 0.0, 1000.0).size == 7
  expect between(rowed, 1000.0, 2000.0)
    == [Note { time: 1200.0, hertz: 784.0 }, Note { time: 1200.0, hertz: 92.0, is_harsh: true }]
}
