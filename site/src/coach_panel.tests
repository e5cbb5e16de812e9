import test_tabs { css, open_tab }

import ./helpers { finished, open_lineup, race_to_finish }

with test_tabs

test "the briefing has the times to beat, and a hint for whoever asks" {
  tab = open_tab("/")
  expect tab.texts(css("dd")) == ["49.70 s", "50.30 s", "52.00 s"]
  expect tab.count(css(".hint")) == 0
  tab.click("Hint")
  expect tab.has_text(css(".hint"), "let quick ones relay the beat")
}

// The crew's catches in these strokes run from 8 to 100 ms late, from 7 to 146, and from -1 to 309.
test "the commentary follows the novices into chaos" {
  tab = open_tab("/")
  tab.click("Start the race")
  for (time, verdict, spread) in [
    ("2400", "Locked together", "92 ms"), ("4200", "Rippling", "139 ms"),
    ("11200", "Chaos", "310 ms"),
  ] {
    tab.type("Race time", time)
    expect tab.texts(css(".coach h2")) == [verdict] and tab.texts(css("dd"))[0] == spread
  }

  // Two strokes take the boat three quarters of the way to about 5.3 m/s.
  tab.type("Race time", "2400")
  expect tab.texts(css("dd"))[1] == "4.0 m/s"

  tab.type("Race time", "4200")
  expect tab.texts(css(".calls li")) == ["Stroke 3: Cleo and Ada clash."]
  expect tab.texts(css("dd"))[2] == "1"
}

// The third beat comes at about 4,030 ms, and Cleo's oar hits Ada's at 4,179.
test "a clash isn't called until the blades meet" {
  tab = open_tab("/")
  tab.click("Start the race")
  for (time, calls) in [("4178", 0), ("4179", 1)] {
    tab.type("Race time", time)
    expect tab.count(css(".calls li")) == calls and tab.texts(css("dd"))[2] == "{calls}"
  }
}

test "the result has the race's figures, and stays up through a replay" {
  tab = finished()
  tab.type("Race time", "1000")
  expect tab.texts(css(".coach hgroup")) == ["13.96 s behind bronze No medal, in 65.96 s"]
  expect tab.texts(css("dd")) == ["415 ms", "8.2°", "91 cm", "24"]
  tab.click("Change the lineup")
  expect tab.is_visible("Start the race")
}

test "a dead heat with bronze wins nothing, and doesn't lead on to the next heat" {
  tab = open_tab("/")
  tab.type("Rig", "Battleship")
  for (watcher, crewmate) in [("Cleo", "Ada"), ("Hana", "Ada"), ("Esme", "Cleo")] {
    tab.type("{watcher} watches", crewmate)
  }

  race_to_finish(tab)
  expect tab.texts(css(".coach hgroup")) == ["0.00 s behind bronze No medal, in 52.00 s"]
  expect not tab.is_visible("Next heat")
}

test "a medal in The Final leads on to no other heat" {
  tab = open_lineup(:final, :standard, [1, 6, 2, 3, 7, 5, 0, 4], watched: [0, 0, 2, 1, 4, 0, 3])
  expect helpers.names(tab) == "Jonas Kira Suki Rafa Hugo Theo Amara Elke"
  race_to_finish(tab)
  expect tab.texts(css(".coach hgroup")) == ["0.57 s behind silver Bronze, in 49.77 s"]
  expect not tab.is_visible("Next heat")
}

test "a double click on Start only starts the race" {
  tab = open_tab("/")
  tab.double_click("Start the race")
  expect tab.is_visible("Skip to the finish") and tab.is_visible("Pause")
}
