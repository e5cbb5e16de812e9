import test_tabs { BrowserTab, css, open_tab, wait }

import ./draw/camera
import ./draw/colors
import ./draw/framing
import ./draw/pose { rival_distance }
import ./draw/shell
import ./helpers { beside_seat, color_at, finished }
import ./rules/boat
import ./rules/heats { Heat }
import ./rules/lineup { Lineup }

with test_tabs

const students = Heat.daydreamer.row(Lineup())

// Winds the race to a stroke's beat, and looks where Otto's thought bubble would be.
fn beside_otto(tab: BrowserTab, stroke: Int) -> Text {
  beat = students.strokes[stroke].beat()
  tab.type("Race time", "{beat}")
  wait(50ms)
  color_at(
    tab,
    "#river",
    beside_seat(tab, 1, along: 0.25, across: pose_at(students, F64(beat)).drift - 1.6),
  )
}

test "Otto is seen to daydream in the fifth stroke, and not in the fourth" {
  tab = open_tab("/")
  tab.click("The Daydreamer")
  tab.click("Start the race")
  expect beside_otto(tab, 3) != colors.ink
  expect beside_otto(tab, 4) == colors.ink
}

test "every heat can be drawn to its finish, in both zooms" {
  set_time_limit(120s)
  tab = open_tab("/")
  for heat in Heat.all.reversed() {
    for button in [heat.title, "Start the race", "Close-up", "Skip to the finish", "Whole race"] {
      tab.click(button)
      wait(20ms)
    }

    expect tab.is_visible("250 m")
  }
}

// The tip of the boat is 3.02 m past the bow seat.
test "a rival's line is as far ahead as the rival is" {
  tab = open_tab("/")
  tab.click("Start the race")
  tab.type("Race time", "11370")
  wait(50ms)
  lead =
    rival_distance(52_000, 11_370.0) - pose_at(Heat.caterpillar.row(Lineup()), 11_370.0).distance
  expect color_at(tab, "#river", beside_seat(tab, 7, along: 3.02 + lead))
    == colors.of_medal(:bronze)
}

test "a crew that's strong to port is drawn veering to starboard" {
  tab = open_tab("/")
  tab.click("Lopsided")
  tab.click("Start the race")
  tab.type("Race time", "3800")
  wait(50ms)
  lie = pose_at(Heat.lopsided.row(Lineup()), 3800.0)
  expect lie.heading > 1.0 and lie.drift > 0.0
  tip = beside_seat(tab, 7, along: 3.02, across: lie.drift + 8.6 * lie.heading.to_radians().sin())
  expect color_at(tab, "#river", tip) == colors.ink
}

test "once two oars have met, a burst shows on each of their blades, and on no other" {
  novices = Heat.caterpillar.row(Lineup())
  tab = open_tab("/")
  tab.click("Start the race")

  // Cleo's oar hits Ada's at 4,179 ms.
  for time in [4170, 4190] {
    tab.type("Race time", "{time}")
    wait(50ms)
    lie = pose_at(novices, F64(time))
    struck = boat.seats.filter(seat => {
      blade = shell.along_oar(novices.crew[seat], lie.oars[seat], 1.9)
      on_boat(tab, lie, seat, blade.x - camera.seat_x(seat), blade.y) == colors.ink
    })

    expect struck == if time < 4179 { [] } else { [0, 2] }
    expect color_at(tab, "#river", beside_seat(tab, 1, along: 0.85, across: -2.4)) != colors.ink
  }
}

// The first heat's fifth clash came from Ben, and then Cleo, Dev, Esme and Finn had a stroke each.
test "the boat rings whoever has the traced error, and points to whom they got it from" {
  novices = Heat.caterpillar.row(Lineup())
  tab = finished()
  for _ in 0..4 { tab.click("Next clash") }
  for (stroke, holder, watched_side) in [(3, 2, 1.0), (4, 3, -1.0)] {
    beat = novices.strokes[stroke].beat()
    tab.type("Race time", "{beat + 50}")
    wait(50ms)
    lie = pose_at(novices, F64(beat + 50))
    ringed = boat.seats.filter(seat => on_boat(tab, lie, seat, 0.0, 0.68) == colors.ink)
    expect ringed == [holder]

    // The middle of the arrowhead is beside the seat in front.
    expect on_boat(tab, lie, holder, -1.29, 0.77 * watched_side) == colors.shirts[holder]
  }
}

// With Tomas at Stroke, Wim rushes into Uma's oar 169 ms before the fifth beat.
test "the boat rings the rower who rushed, at a clash that comes before its beat" {
  tab = helpers.open_heat("Hares and Tortoises")
  helpers.move_in_list(tab, "Zara", 1)
  helpers.race_to_finish(tab)
  for _ in 0..4 { tab.press("n") }
  wait(50ms)
  expect tab.is_visible("Uma and Wim clash in stroke 5") and tab.value("Race time") == "7810"

  var lineup = Lineup()
  lineup.swap(0, 1)
  lie = pose_at(Heat.hares.row(lineup), 7810.0)
  expect boat.seats.filter(seat => on_boat(tab, lie, seat, 0.0, 0.68) == colors.ink) == [4]
}

// How far to starboard the camera has followed the boat.
fn camera_across(tab: BrowserTab, lie: pose.Pose) -> F64 {
  river = tab.bounding_box(css("#river"))
  framing.race_camera(river.width, river.height, lie).across
}

// The color beside a seat, in a boat that has drifted and turned.
fn on_boat(tab: BrowserTab, lie: pose.Pose, seat: Int, along: F64, across: F64) -> Text {
  turn = lie.heading.to_radians().sin()
  swung = lie.drift + (camera.seat_x(seat) + along) * turn - camera_across(tab, lie)
  color_at(
    tab,
    "#river",
    beside_seat(tab, seat, along: along - across * turn, across: across + swung),
  )
}

// The novices have drifted to port by then, and the buoy at 20 m is where Esme's name is.
test "a buoy gives way to a rower's name, and the others stay" {
  tab = open_tab("/")
  tab.resize(1280, 800)
  tab.click("Start the race")
  tab.type("Race time", "7799")
  wait(50ms)
  lie = pose_at(Heat.caterpillar.row(Lineup()), 7799.0)
  for (meters, across, is_shown) in [(20.0, -4.3, false), (20.0, 4.3, true), (30.0, -4.3, true)] {
    buoy = beside_seat(
      tab,
      7,
      along: 3.02 + meters - lie.distance,
      across: across - camera_across(tab, lie),
    )
    expect (color_at(tab, "#river", buoy) == "#ffb347") == is_shown
  }
}

// How many of eleven pixels along a row of the river, from x - 50 to x + 50, have this color.
fn count_along(tab: BrowserTab, x: F64, y: F64, color: Str) -> Int {
  List
    .filled_by(11, i => x + 10.0 * F64(i - 5))
    .count(it => color_at(tab, "#river", (it, y)) == color)
}

// A flag's words leave its top edge plain.
test "the gold flag is under Hana's name, and not on it" {
  tab = open_tab("/")
  tab.resize(1280, 800)
  tab.click("Start the race")
  tab.type("Race time", "4230")
  wait(50ms)
  (x, y) = beside_seat(tab, 7, along: -0.1, across: 3.3)
  for down in [-6.0, 0.0, 6.0] {
    expect count_along(tab, x, y + down, colors.of_medal(:gold)) == 0
  }

  expect count_along(tab, 703.0, 305.0, colors.of_medal(:gold)) >= 9
}

// By the sixth stroke the family is 1.4 m to starboard, and gold is out of view ahead.
test "the flags go to the top when the names need the foot, and keep clear of the watch" {
  tab = helpers.open_heat("Lopsided")
  tab.click("Start the race")
  tab.type("Race time", "9500")
  for (width, top) in [(547, 28.0), (548, 2.0), (1280, 2.0)] {
    tab.resize(width, 800)
    wait(50ms)
    (river, watch) = (tab.bounding_box(css("#river")), tab.bounding_box(css(".readout")))
    expect river.height >= 320.0 and watch.x + watch.width <= river.x + 232.0
    if top > 2.0 { expect watch.y + watch.height <= river.y + top }
    gold = colors.of_medal(:gold)
    expect count_along(tab, river.width - 55.0, top + 2.0, gold) >= 9
    expect count_along(tab, river.width - 55.0, river.height - 19.0, gold) == 0
  }
}
