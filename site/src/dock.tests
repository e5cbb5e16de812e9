import test_tabs { BrowserTab, css, open_tab, wait }

import ./draw/colors
import ./helpers {
  beside_seat, click_seat, color_at, move_in_list, names, point_at, shirt_in, store_lineup,
}
import ./rules/fixtures { lineup_of }

with test_tabs

test "the boat has eight rowers, whose blades alternate from port" {
  tab = open_tab("/")
  wait(50ms)
  for seat in 0..8 {
    expect shirt_in(tab, seat) == colors.shirts[seat]
    (across, blade) = if seat % 2 == 0 { (-2.75, "#ff7a70") } else { (2.75, "#5fe0a0") }
    expect color_at(tab, "#river", beside_seat(tab, seat, along: -0.14, across: across)) == blade
  }
}

fn is_idle(tab: BrowserTab) -> Bool { tab.has_text(css(".caption"), "Pick a rower") }

test "two clicks tell a rower whom to watch" {
  tab = open_tab("/")
  click_seat(tab, 5)
  expect tab.has_text(css(".caption"), "Whom should Finn watch?")
  click_seat(tab, 1)
  expect tab.value("Finn watches") == "1" and is_idle(tab)
}

test "nobody can be told to watch someone behind their back" {
  tab = open_tab("/")
  click_seat(tab, 3)
  click_seat(tab, 4)
  expect tab.is_visible("Esme sits behind Dev's back.") and tab.value("Dev watches") == "2"
  click_seat(tab, 0)
  expect tab.is_visible("Ada has nobody in front to watch, and sets the beat.") and is_idle(tab)
}

test "a pick is dropped by a second click, or by a change in the list" {
  tab = open_tab("/")
  click_seat(tab, 3)
  click_seat(tab, 3)
  expect is_idle(tab)
  click_seat(tab, 3)
  tab.type("Rig", "German")
  expect is_idle(tab)
}

test "a pick isn't carried into another heat" {
  tab = open_tab("/")
  click_seat(tab, 5)
  tab.click("Lopsided")
  click_seat(tab, 1)
  expect tab.value("Wren watches") == "4"
  expect tab.has_text(css(".caption"), "Whom should Tilly watch?")
}

type Upheaval = other_heat | undo | other_tab

test "a gesture ends without effect once someone else is in its seat" {
  set_time_limit(120s)
  (is_drag, upheaval) = (each(false, true), each(Upheaval.all))
  tab = open_tab("/")
  if upheaval == :undo { move_in_list(tab, "Finn", 6) }

  point_at(tab, 5)
  tab.pointer_down()
  if is_drag { point_at(tab, 1) } else { tab.pointer_up() }
  expect not is_idle(tab)

  match upheaval {
    :other_heat => tab.press_in("Lopsided", "enter")
    :undo => tab.press("ctrl+z")
    :other_tab => {
      reversed = lineup_of(:standard, [7, 6, 5, 4, 3, 2, 1, 0], [0, 1, 2, 3, 4, 5, 6])
      store_lineup(tab, :caterpillar, reversed)
    }
  }

  expect is_idle(tab)
  saved = tab.stored(:local, "logbook")
  if is_drag { tab.pointer_up() } else { click_seat(tab, 1) }
  expect tab.stored(:local, "logbook") == saved
}

test "a drag swaps two rowers, and isn't also a click" {
  tab = open_tab("/")
  point_at(tab, 1)
  tab.pointer_down()
  point_at(tab, 6)
  expect tab.is_visible("Drop Ben on another seat to swap.")
  tab.pointer_up()
  expect names(tab) == "Ada Gus Cleo Dev Esme Finn Ben Hana" and is_idle(tab)
}

test "a mouse lifts a rower straight up, which ends a pick wherever they're dropped" {
  (seat, expected) =
    each((1, "Ada Ben Cleo Dev Esme Finn Gus Hana"), (2, "Ada Cleo Ben Dev Esme Finn Gus Hana"))
  tab = open_tab("/")
  tab.resize(1280, 800)
  click_seat(tab, 5)
  point_at(tab, 1)
  tab.pointer_down()
  (x, y) = beside_seat(tab, 1)
  tab.point_at(css("#river"), x, y - 60.0)
  expect tab.is_visible("Drop Ben on another seat to swap.")
  point_at(tab, seat)
  tab.pointer_up()
  expect names(tab) == expected and is_idle(tab) and tab.value("Finn watches") == "4"
  expect tab.is_disabled("Undo") == (seat == 1)
}

test "a rower who's dropped on the bank goes back to their seat" {
  tab = open_tab("/")
  point_at(tab, 1)
  tab.pointer_down()
  point_at(tab, 6)
  tab.point_at(css("#river"), 5.0, 5.0)
  tab.pointer_up()
  expect names(tab) == "Ada Ben Cleo Dev Esme Finn Gus Hana" and is_idle(tab)
}

test "a finger's drag swaps rowers, unless it's interrupted" {
  tab = open_tab("/")
  (from, to) = (beside_seat(tab, 0), beside_seat(tab, 2))
  for is_interrupted in [false, true] {
    tab.finger_down(css("#river"), from.0, from.1)
    tab.finger_move(css("#river"), to.0, to.1)
    if is_interrupted { tab.cancel_touch() } else { tab.finger_up() }
    expect names(tab) == "Cleo Ben Ada Dev Esme Finn Gus Hana" and is_idle(tab)
  }
}

// The top of an arc over four seats is about 1.9 m out, on the side of the watched oar.
test "an arrow in the watcher's color arcs to whom they watch" {
  tab = open_tab("/")
  top = beside_seat(tab, 3, along: 0.05, across: 1.92)
  wait(50ms)
  expect color_at(tab, "#river", top) != colors.shirts[5]
  tab.type("Finn watches", "Ben")
  wait(50ms)
  expect color_at(tab, "#river", top) == colors.shirts[5]
}
