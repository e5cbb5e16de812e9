import test_tabs { BrowserTab, css, open_tab, wait }

import ./helpers { click_at, clock, color_at, finished, open_heat, race_to_finish }
import ./rules/heats { Heat }
import ./rules/lineup { Lineup }

with test_tabs

const novices = Heat.caterpillar.row(Lineup())

fn plot_width(tab: BrowserTab) -> F64 { tab.bounding_box(css("#chart")).width - 90.0 }

// The pixel of the whole race that's `rise` above the middle of a lane.
fn pixel(tab: BrowserTab, stroke: Int, seat: Int, rise: F64, race: Race = novices) -> (F64, F64) {
  share = F64(race.strokes[stroke].beat()) / F64(race.time)
  (72.0 + share * plot_width(tab), 46.0 + 40.0 * F64(seat) - rise)
}

// Where a moment falls in the close-up, while the race is wound to `now`.
fn close_up_x(tab: BrowserTab, time: Int, now: Int) -> F64 {
  72.0 + plot_width(tab) * (0.85 + F64(time - now) / 7000.0)
}

// Ben is 248 ms late in the 19th stroke, and Dev is 122 ms early in the next.
test "a late catch rises from its lane, and an early one dips" {
  tab = finished()
  expect color_at(tab, "#chart", pixel(tab, 18, 1, 10.0)) == colors.late_area
  expect color_at(tab, "#chart", pixel(tab, 19, 3, -4.0)) == colors.early_area
}

test "a race's chart doesn't run ahead of the boat" {
  tab = open_tab("/")
  tab.click("Start the race")
  wait(50ms)
  expect color_at(tab, "#chart", pixel(tab, 18, 1, 10.0)) != colors.late_area
}

// Cleo's third catch hits Ada's oar at 4,179 ms.
test "the close-up marks no catch or clash before it happens" {
  tab = open_tab("/")
  for button in ["Start the race", "Close-up"] { tab.click(button) }
  devs_catch = novices.strokes[2].catches[3].time()
  for now in [4050, 4300] {
    tab.type("Race time", "{now}")
    wait(50ms)
    for (time, y, color) in [(4179, 113.0, colors.clash), (devs_catch, 153.0, colors.ink)] {
      x = close_up_x(tab, time, now)
      expect (color_at(tab, "#chart", (x, y)) == color) == (time <= now)
    }
  }
}

test "a click winds the race to that moment, and the close-up shows how late each catch was" {
  tab = finished()
  click_at(tab, "#chart", pixel(tab, 18, 0, 32.0))
  tab.click("Close-up")
  wait(50ms)
  beat = novices.strokes[18].beat()
  expect (clock(tab) - beat).abs() < 120

  for (ms, color) in [(120, colors.late), (248, colors.ink)] {
    x = close_up_x(tab, beat + ms, clock(tab))
    expect color_at(tab, "#chart", (x, 73.0)) == color
  }
}

test "a click on a clash's mark traces it, and rings its first late catch" {
  tab = finished()

  // Finn is 270 ms late in the 7th stroke, and Ben is 82 ms late in the 3rd.
  click_at(tab, "#chart", pixel(tab, 6, 5, 19.0))
  wait(50ms)
  expect tab.is_visible("Finn and Dev clash in stroke 7")
  expect color_at(tab, "#chart", pixel(tab, 6, 5, 19.0)) == colors.clash
  expect color_at(tab, "#chart", pixel(tab, 2, 1, 8.0)) == colors.ink
  expect color_at(tab, "#chart", pixel(tab, 1, 1, 6.0)) == colors.late
}

// Yuki is 681 ms late in the 6th stroke, and hits the oars both in front and behind.
test "a mark that stands for two clashes gives each in turn" {
  tab = open_heat("Hares and Tortoises")
  race_to_finish(tab)
  for count in ["13/243", "15/243", "13/243"] {
    click_at(tab, "#chart", pixel(tab, 5, 5, 24.0, race: Heat.hares.row(Lineup())))
    expect tab.texts(css(".count")) == [count]
  }
}

// Tomas is 251 ms late in the 2nd stroke, and is never on time again.
test "the ring is on the first catch of a long run" {
  tab = open_heat("Hares and Tortoises")
  race_to_finish(tab)
  tab.click("Previous clash")
  wait(50ms)
  expect color_at(tab, "#chart", pixel(tab, 1, 1, 19.0, race: Heat.hares.row(Lineup())))
    == colors.late
}

// Wim is over 500 ms late in these strokes, and hits Uma's oar in each.
test "a crowded chart marks each clash, and shows the rhythm under and between the marks" {
  strangers = Heat.hares.row(Lineup())
  tab = open_heat("Hares and Tortoises")
  tab.resize(1280, 800)
  race_to_finish(tab)
  for stroke in 20..24 {
    (x, y) = pixel(tab, stroke, 4, 23.5, race: strangers)
    expect color_at(tab, "#chart", (x, y)) == colors.clash
    expect color_at(tab, "#chart", (x + 4.0, y + 3.0)) == colors.late_area
    expect color_at(tab, "#chart", (x, y + 12.0)) == colors.late_area
  }
}

// The trace begins with Ben's second catch.
test "the first late catch is tagged above the lanes, in either zoom, and hides no rhythm" {
  tab = finished()
  tab.click("Next clash")
  for zoom in ["Whole race", "Close-up"] {
    tab.click(zoom)
    wait(50ms)
    x = if zoom == "Whole race" {
      pixel(tab, 1, 1, 0.0).0
    } else {
      close_up_x(tab, novices.strokes[1].catches[1].time(), clock(tab))
    }

    expect color_at(tab, "#chart", (x + 30.0, 4.0)) == colors.late
    for y in 22..66 by 6 {
      expect color_at(tab, "#chart", (x + 30.0, F64(y))) != colors.late
    }
  }
}
