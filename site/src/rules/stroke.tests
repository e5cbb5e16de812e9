import ./fixtures { stroke_with, twins }
import ./lineup { Lineup }

test "lateness is measured from when Stroke meant to catch" {
  stroke = stroke_with([40, 0, -30, 0, 0, 70, 0, 0])
  expect seats.map(seat => stroke.lateness(seat)) == [40, 0, -30, 0, 0, 70, 0, 0]
  expect (stroke.surge(), stroke.spread()) == (1010, 100)
}

test "a late oar hits both of its neighbors, once it's past the clearance" {
  expect stroke_with([0, 0, 130, 0, 0, 0, 0, 0]).clashes(:standard) == []
  expect stroke_with([0, 0, 131, 0, 0, 0, 0, 0]).clashes(:standard)
    == [Clash { earlier: 0, later: 2, gap: 131 }, Clash { earlier: 4, later: 2, gap: 131 }]
}

test "oars in adjacent seats clash sooner, and oars three seats apart never do" {
  expect stroke_with([0, 0, 100, 0, 0, 0, 0, 280]).clashes(:italian) == []
  expect stroke_with([0, 0, 101, 0, 0, 0, 0, 280]).clashes(:italian)
    == [Clash { earlier: 1, later: 2, gap: 101 }]
}

test "two oars don't clash through a third that's between them" {
  expect stroke_with([0, 0, 0, 100, 200, 200, 0, 0]).clashes(:battleship) == []
  expect stroke_with([0, 0, 0, 0, 200, 200, 0, 0]).clashes(:battleship)
    == [Clash { earlier: 3, later: 4, gap: 200 }]
}

test "bad timing weakens a pull, and a clash halves it" {
  crew = rower.seat_crew(twins(), Lineup())
  pulls = stroke_with([0, 0, 0, 0, 0, 0, 0, 160]).pulls(crew, :standard)
  expect pulls.map(pull => pull.force) == [1140, 1140, 1140, 1140, 1140, 570, 1140, 390]
}
