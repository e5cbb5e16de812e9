import test_tabs { BrowserTab, css, open_tab, role }

import ./helpers { names, race_to_finish }

with test_tabs

// This is good for bronze, in 51.00 s.
fn all_watch_ada(tab: BrowserTab) {
  for name in ["Cleo", "Dev", "Esme", "Finn", "Gus", "Hana"] { tab.type("{name} watches", "Ada") }
}

test "a medal is shown on its heat, and leads on to the next" {
  tab = open_tab("/")
  all_watch_ada(tab)
  race_to_finish(tab)
  expect tab.is_visible("Bronze, in 51.00 s") and tab.is_visible("The Caterpillar, bronze")
  expect tab.is_visible("That was a clean row, and no two oars touched.")
  tab.click("Next heat")
  expect tab.texts(css(".coach h2")) == ["The Daydreamer"]
    and tab.count(role(:img, "Daydreams")) == 1
}

test "a slower race keeps the best time, whose lineup can be brought back after a reload" {
  tab = open_tab("/")
  all_watch_ada(tab)
  race_to_finish(tab)
  tab.click("Reset the lineup")
  race_to_finish(tab)
  expect not tab.is_visible("Next heat")
  tab.reload()
  expect tab.value("Hana watches") == "6" and tab.texts(css("dd"))[3] == "51.00 s"
  tab.click("51.00 s, restore this lineup")
  expect tab.value("Hana watches") == "0"
}

test "a faster race takes the place of the best time" {
  tab = open_tab("/")
  race_to_finish(tab)
  all_watch_ada(tab)
  expect tab.texts(css("dd"))[3] == "65.96 s"
  race_to_finish(tab)
  tab.reload()
  expect tab.texts(css("dd"))[3] == "51.00 s"
}

test "a race that's left for another heat counts in neither" {
  tab = open_tab("/")
  tab.click("Start the race")
  for heat in ["Lopsided", "The Caterpillar"] {
    tab.click(role(:button, heat))
    expect tab.is_visible("Start the race") and tab.count(css("dd")) == 3
  }
}

test "each heat keeps its own lineup, and adds up its own sides" {
  tab = open_tab("/")
  tab.click("Lopsided")
  expect tab.texts(css(".balance")) == ["port 36 · starboard 10"]
  tab.type("Rig", "Italian")
  tab.reload()
  expect tab.texts(css(".balance")) == ["port 25 · starboard 21"]
  tab.click("The Caterpillar")
  expect tab.value("Rig") == "standard"
}

test "Undo takes back one change at a time, and never reaches into another heat" {
  tab = open_tab("/")
  tab.type("Dev watches", "Ada")
  tab.click("Reset the lineup")
  tab.click("Undo")
  expect tab.value("Dev watches") == "0" and tab.is_enabled("Undo")
  tab.click("Lopsided")
  expect tab.is_disabled("Undo")
}

test "two tabs share their medals, and don't disturb each other's races" {
  (one, other) = (open_tab("/"), open_tab("/"))
  all_watch_ada(one)
  one.click("Start the race")
  other.click("Lopsided")
  other.type("Rig", "German")
  one.click("Skip to the finish")
  expect names(one).starts_with("Ada") and other.is_visible("The Caterpillar, bronze")
  one.click("Lopsided")
  expect one.value("Rig") == "german"
}

test "a tab that was left open doesn't wipe out the lineup that another has made" {
  (stale, other) = (open_tab("/"), open_tab("/"))
  stale.type("Rig", "German")
  all_watch_ada(other)
  if each(true, false) { stale.press("ctrl+z") } else { stale.type("Rig", "Italian") }
  other.reload()
  expect other.value("Hana watches") == "0"
}

test "the game can be played when its storage is damaged or full" {
  tab = open_tab("/")
  tab.store(:local, "logbook", "nonsense")
  tab.reload()
  tab.set_storage_full(true)
  all_watch_ada(tab)
  race_to_finish(tab)
  expect tab.is_visible("Bronze, in 51.00 s")
}
