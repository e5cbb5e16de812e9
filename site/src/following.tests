// "Orders follow rowers", from the checkbox to the finish line.
import test_tabs { BrowserTab, css, open_tab, wait }

import ./draw/colors
import ./helpers {
  beside_seat, color_at, daydreamer_seats, expect_to_fit, follow_box, move_in_list, names,
  open_heat, orders, race_to_finish, raced, result, swap_on_boat,
}

with test_tabs

const these_orders = "Jun>Ines Kofi>Ines Lena>Jun Milo>Kofi Noor>Lena Otto>Ines Pia>Milo"

fn with_these_orders() -> BrowserTab {
  tab = open_heat("The Daydreamer")
  tab.set_frame_rate(4)
  for (watcher, target) in [
    ("Jun", "Ines"), ("Kofi", "Ines"), ("Lena", "Jun"), ("Milo", "Kofi"), ("Noor", "Lena"),
    ("Pia", "Milo"),
  ] {
    tab.type("{watcher} watches", target)
  }

  tab
}

test "with the box clear, a swap leaves the lines of sight with the seats" {
  tab = with_these_orders()
  expect not tab.is_checked(follow_box)
  swap_on_boat(tab, 1, 2)
  expect orders(tab) == these_orders.replace("Lena>Jun", "Lena>Otto")
  expect not tab.has_text(css("body"), "new orders")
  expect raced(tab) == "Bronze, in 50.88 s"
}

test "with the box ticked, those who watched a rower go on watching them" {
  tab = with_these_orders()
  tab.click(follow_box)
  swap_on_boat(tab, 1, 2)
  expect names(tab) == "Ines Jun Otto Kofi Lena Milo Noor Pia" and orders(tab) == these_orders
  expect not tab.has_text(css("body"), "new orders")
  expect raced(tab) == "Silver, in 49.47 s"
}

test "rowers who swap keep their orders, and one Undo takes it all back with the box clear" {
  tab = with_these_orders()
  tab.click(follow_box)
  swap_on_boat(tab, 4, 5)
  expect names(tab) == "Ines Otto Jun Kofi Milo Lena Noor Pia" and orders(tab) == these_orders
  expect raced(tab) == "Bronze, in 50.11 s"
  for control in [follow_box, "Undo"] { tab.click(control) }
  expect names(tab) == daydreamer_seats and orders(tab) == these_orders
  expect not tab.is_checked(follow_box) and raced(tab) == "Silver, in 48.99 s"
}

test "a move in the list keeps everyone's orders, by keyboard or by pointer" {
  set_time_limit(120s)
  tab = with_these_orders()
  tab.resize(1280, 800)
  tab.click(follow_box)
  if each(true, false) {
    move_in_list(tab, "Otto", 7)
  } else {
    tab.hover("Move Otto")
    tab.pointer_down()
    for y in [60.0, 310.0] { tab.point_at(css(".seats"), 40.0, y) }
    tab.pointer_up()
  }

  wait(500ms)
  expect names(tab) == "Ines Jun Kofi Lena Milo Noor Pia Otto" and orders(tab) == these_orders
  expect raced(tab) == "Bronze, in 50.38 s"
  tab.click("Undo")
  expect names(tab) == daydreamer_seats and orders(tab) == these_orders
}

test "the box closes no race, isn't undone, and is the same in every heat and tab" {
  set_time_limit(120s)
  tab = with_these_orders()
  race_to_finish(tab)
  logbook = tab.stored(:local, "logbook")
  tab.click(follow_box)
  expect result(tab) == "Silver, in 48.99 s" and tab.stored(:local, "logbook") == logbook
  tab.click("Undo")
  expect orders(tab) == these_orders.replace("Pia>Milo", "Pia>Noor") and tab.is_checked(follow_box)

  tab.click("Lopsided")
  other = open_tab("/")
  expect tab.is_checked(follow_box) and other.is_checked(follow_box)
  tab.reload()
  expect tab.is_checked(follow_box)

  // Nor does another tab's click close this one's race, or empty its Undo.
  tab.type("Rig", "German")
  tab.click("Start the race")
  other.click(follow_box)
  expect not tab.is_checked(follow_box) and tab.is_visible("Stop") and tab.is_enabled("Undo")
}

test "a reset and the best lineup come back whole, and leave the box ticked" {
  set_time_limit(120s)
  tab = with_these_orders()
  race_to_finish(tab)
  for control in [follow_box, "Change the lineup"] { tab.click(control) }
  swap_on_boat(tab, 1, 3)
  expect names(tab) == "Ines Kofi Jun Otto Lena Milo Noor Pia" and orders(tab) == these_orders
  expect raced(tab) == "Silver, in 49.38 s" and tab.is_checked(follow_box)

  tab.click("Reset the lineup")
  expect names(tab) == daydreamer_seats and tab.is_checked(follow_box)
  expect orders(tab) == "Jun>Otto Kofi>Jun Lena>Kofi Milo>Lena Noor>Milo Otto>Ines Pia>Noor"
  tab.click("48.99 s, restore this lineup")
  expect names(tab) == daydreamer_seats
    and orders(tab) == these_orders
    and tab.is_checked(follow_box)
}

test "a rower who can't keep their order takes the seat's line of sight, and the player is told" {
  set_time_limit(120s)
  (from, to, expected, who) = each(
    (2, 4, these_orders.replace("Lena>Jun", "Lena>Ines"), "Lena has"),
    (
      0,
      1,
      "Ines>Otto Jun>Ines Kofi>Ines Lena>Jun Milo>Kofi Noor>Lena Pia>Milo",
      "Otto and Ines have",
    ),
    (
      0,
      7,
      "Ines>Milo Jun>Pia Kofi>Pia Lena>Jun Milo>Kofi Noor>Lena Otto>Pia",
      "Pia, Otto, Jun, Kofi and Ines have",
    ),
  )
  tab = with_these_orders()
  tab.click(follow_box)
  swap_on_boat(tab, from, to)
  expect orders(tab) == expected
  expect tab.is_visible("Rowers can only watch someone in front, so {who} new orders.")
  tab.press("ctrl+z")
  expect names(tab) == daydreamer_seats and orders(tab) == these_orders
}

// The top of an arc over three seats is about 1.65 m out, on the side of the watched oar.
test "the arrows and the warm-up show the carried orders at once" {
  tab = with_these_orders()
  tab.click(follow_box)
  top = beside_seat(tab, 2, along: 0.85, across: 1.65)
  wait(500ms)
  expect color_at(tab, "#river", top) != colors.shirts[4]
  swap_on_boat(tab, 1, 2)
  wait(500ms)
  expect color_at(tab, "#river", top) == colors.shirts[4]

  warm_up = tab.name_of(css("#chart"))
  tab.type("Lena watches", "Otto")
  expect tab.name_of(css("#chart")) != warm_up
  tab.type("Lena watches", "Jun")
  expect tab.name_of(css("#chart")) == warm_up
}

test "a game from before the box loads with it clear, and an old tab's save leaves it ticked" {
  tab = helpers.open_lineup(:daydreamer, :german, [0, 1, 2, 3, 4, 5, 6, 7], watched: [
    0, 0, 0, 2, 3, 4, 5,
  ])
  expect not tab.is_checked(follow_box) and orders(tab) == these_orders
  tab.click(follow_box)
  tab.store(:local, "logbook", `{}`)
  tab.reload()
  expect tab.is_checked(follow_box)
}

test "the box works by keyboard, and so do the shortcuts while it has the focus" {
  tab = open_tab("/")
  tab.type("Rig", "German")
  tab.focus("Rig")
  for key in ["tab", "tab", "space", "ctrl+z", "r"] { tab.press(key) }
  expect tab.is_focused(follow_box) and tab.is_checked(follow_box)
  expect tab.value("Rig") == "standard" and tab.is_visible("Stop")
  tab.press("space")
  expect not tab.is_checked(follow_box) and tab.is_visible("Stop")
}

test "the box fits its toolbar at every size, and makes it no taller on a laptop" {
  tab = open_heat("Lopsided")
  for width in [320, 360, 499, 500, 600, 1000, 1280] {
    tab.resize(width, 800)
    _ = expect_to_fit(tab, ".crew .toolbar", ".rig, .balance, .follow, .crew .toolbar button", 5)
    if width == 1280 {
      expect tab.bounding_box(css(".crew .toolbar")).height == 52.0
    }
  }
}
