import test_tabs { BrowserTab, css, open_tab, wait }

import ./helpers { beside_seat, finished, open_heat, race_to_finish }

with test_tabs

test "the first clash is traced as soon as the race is over" {
  tab = finished()
  expect tab.is_visible("Cleo and Ada clash in stroke 3")
  expect tab.is_visible("The first late catch was in stroke 2: Ben was slow to react.")
  expect tab.texts(css(".chain li")) == ["Ben +66 ms", "Cleo +145 ms"]
}

test "a later clash lists everyone who passed the error on" {
  tab = finished()
  for _ in 0..4 { tab.click("Next clash") }
  expect tab.texts(css(".chain li"))
    == ["Ben +66 ms", "Cleo +130 ms", "Dev +146 ms", "Esme +202 ms", "Finn +270 ms"]
}

test "stepping wraps around, and a new race begins again at its first clash" {
  tab = finished()
  tab.click("Previous clash")
  expect tab.texts(css(".count")) == ["24/24"]
  for button in ["Change the lineup", "Start the race", "Skip to the finish"] { tab.click(button) }
  expect tab.texts(css(".count")) == ["1/24"]
}

test "a clash is replayed from before its first late catch, and stops just after it" {
  tab = finished()
  tab.set_frame_rate(5)
  tab.click("Replay this clash")
  expect tab.texts(css("[role=timer]"))[0].starts_with("1.")
  wait(6s)
  expect tab.texts(css("[role=timer]")) == ["4.32 s"] and tab.is_visible("Play")

  tab.click("Play")
  wait(1s)
  expect tab.is_visible("Pause")
}

// The bow crosses the line at 63,182 ms, and Gus hits Esme's oar at 63,218.
test "a clash that comes just after the line is replayed too" {
  tab = open_tab("/")
  tab.type("Rig", "German")
  race_to_finish(tab)
  tab.set_frame_rate(5)
  for _ in 0..2 { tab.click("Previous clash") }
  expect tab.is_visible("Gus and Esme clash in stroke 37")
  expect tab.value("Race time") == "63368"

  for button in ["4×", "Replay this clash"] { tab.click(button) }
  wait(5s)
  expect tab.value("Race time") == "63368" and tab.is_visible("Play")
  expect tab.texts(css("[role=timer], .coach h2")) == ["No medal, in 63.18 s", "63.18 s"]
}

fn race_to_clash(tab: BrowserTab, number: Int) {
  race_to_finish(tab)
  for _ in 1..number { tab.press("n") }
}

// The clash's heading and number, and the coach's sentence.
fn report(tab: BrowserTab) -> List<Text> {
  tab.texts(css("[aria-label=Clash] h3, .count, .finding"))
}

test "a race's last clash is traced to a rower who was late all along, and replayed from there" {
  tab = open_heat("Hares and Tortoises")
  race_to_finish(tab)
  expect tab.texts(css("[role=timer]")) == ["79.45 s"]

  tab.click("Previous clash")
  expect report(tab) == [
    "Quinn and Yuki clash in stroke 48",
    "243/243",
    "The first late catch was in stroke 2: Tomas has a slower pace than Stroke.",
  ]
  expect tab.texts(css(".chain li")) == [
    "Tomas +251 ms", "Uma +203 ms", "Vik +205 ms", "Wim +537 ms", "Yuki +557 ms", "Rosa +865 ms",
    "Quinn +751 ms",
  ]

  // The second stroke's beat comes at 2.17 s.
  tab.click("Replay this clash")
  expect tab.texts(css("[role=timer]")) == ["1.27 s"]
}

// Jonas's first eight catches are 0, 177, 128, 226, 43, 298, 106 and 318 ms late.
test "the first late catch comes after the one that broke a rower's run" {
  tab = open_heat("The Final")
  race_to_clash(tab, 17)
  expect report(tab) == [
    "Suki and Amara clash in stroke 9",
    "17/174",
    "The first late catch was in stroke 6: Jonas has a slower pace than Stroke.",
  ]
  expect tab.texts(css(".chain li")) == ["Jonas +298 ms", "Suki +461 ms"]
}

test "a daydream partway through a run isn't blamed" {
  tab = open_heat("The Final")
  tab.type("Rig", "Italian")
  race_to_clash(tab, 18)
  expect report(tab) == [
    "Elke and Rafa clash in stroke 13",
    "18/74",
    "The first late catch was in stroke 2: Jonas has a slower pace than Stroke.",
  ]
  expect tab.texts(css(".chain li"))[0] == "Jonas +147 ms"
}

test "the first early catch is the first of its run too" {
  tab = open_heat("Hares and Tortoises")
  (zara, tomas) = (beside_seat(tab, 0), beside_seat(tab, 1))
  tab.finger_down(css("#river"), zara.0, zara.1)
  tab.finger_move(css("#river"), tomas.0, tomas.1)
  tab.finger_up()
  race_to_clash(tab, 13)
  expect report(tab) == [
    "Tomas and Uma clash in stroke 10",
    "13/65",
    "The first early catch was in stroke 2: Zara has a quicker pace than Stroke.",
  ]
  expect tab.texts(css(".chain li"))[0] == "Zara −164 ms"
}

test "a daydream that was copied is blamed, though its rower was already late" {
  set_time_limit(120s)
  tab = open_heat("The Final")
  race_to_clash(tab, 59)
  expect report(tab) == [
    "Suki and Amara clash in stroke 20",
    "59/174",
    "The first late catch was in stroke 19: Jonas was daydreaming.",
  ]
}

test "a roll is blamed when it throws a rower who was back on time" {
  tab = open_heat("Rough Water")
  race_to_clash(tab, 15)
  expect report(tab) == [
    "Moana and Isla clash in stroke 11",
    "15/87",
    "The first late catch was in stroke 10: Erik was thrown by the boat's roll.",
  ]
}

// Jun copies Otto's daydream and means to catch 237 ms late, and then overshoots the beat.
test "an overcorrection is blamed, and then a poor view" {
  tab = open_heat("The Daydreamer")
  tab.type("Rig", "Italian")
  race_to_clash(tab, 3)
  expect report(tab) == [
    "Otto and Jun clash in stroke 7",
    "3/42",
    "The first early catch was in stroke 7: Jun overcorrected the stroke before.",
  ]
  expect tab.texts(css(".chain li")) == ["Jun −73 ms"]

  // Kofi reacts in 10 ms, and takes 15 more to read an oar across the boat.
  tab.click("Next clash")
  expect tab.is_visible("The first late catch was in stroke 3: Kofi had a poor view.")
}

test "a rower with a perfect view isn't told that a poor one made him early" {
  tab = open_tab("/")
  lineup = `{"rowers":[5,6,2,0,1,4,3,7],"watched":[null,0,0,0,3,4,5,1],"rig":"italian"}`
  tab.store(:local, "logbook", `{"open_heat":"final","latest":[["final",` + lineup + `]]}`)
  tab.reload()
  race_to_clash(tab, 5)
  expect report(tab) == [
    "Rafa and Elke clash in stroke 13",
    "5/12",
    "The first early catch was in stroke 12: Jonas strayed from the beat, for no single reason.",
  ]
  expect tab.texts(css(".chain li"))[0] == "Jonas −50 ms"
}

// Of Otto's 66 ms, 12 are his reaction and 48 come from Ines.
test "a rower who copied a crewmate isn't called slow to react" {
  set_time_limit(120s)
  tab = open_heat("The Daydreamer")
  tab.type("Rig", "Battleship")
  race_to_clash(tab, 35)
  expect report(tab)[1..] == [
    "35/67",
    "The first late catch was in stroke 16: Otto copied Ines, who was 40 ms late. "
      + "Ines was thrown by the boat's roll.",
  ]
  expect tab.texts(css(".chain li"))[0] == "Otto +66 ms"
  expect tab.texts(css(".coach h2")) == ["No medal, in 58.79 s"]
}
