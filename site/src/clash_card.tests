import test_tabs { BrowserTab, css, open_tab, wait }

import ./helpers { beside_seat, expect_to_fit, finished, open_heat, open_lineup, race_to_finish }

with test_tabs

test "the first clash is traced as soon as the race is over" {
  tab = finished()
  expect tab.is_visible("Cleo and Ada clash in stroke 3")
  expect tab.is_visible("The first late catch was in stroke 2: Ben was slow to react.")
  expect tab.texts(css(".chain li")) == ["Ben +66 ms", "Cleo +145 ms"]
}

test "a later clash lists everyone who passed the error on" {
  tab = finished()
  for _ in 0..4 { tab.click("Next clash") }
  expect tab.texts(css(".chain li"))
    == ["Ben +66 ms", "Cleo +130 ms", "Dev +146 ms", "Esme +202 ms", "Finn +270 ms"]
}

test "stepping through clashes wraps around, and a new race begins again at its first clash" {
  tab = finished()
  tab.click("Previous clash")
  expect tab.texts(css(".count")) == ["24/24"]
  for button in ["Change the lineup", "Start the race", "Skip to the finish"] { tab.click(button) }
  expect tab.texts(css(".count")) == ["1/24"]
}

test "a clash is replayed from before its first late catch, and stops just after it" {
  tab = finished()
  tab.set_frame_rate(5)
  tab.click("Replay this clash")
  expect tab.texts(css("[role=timer]"))[0].starts_with("1.")
  wait(6s)
  expect tab.texts(css("[role=timer]")) == ["4.32 s"] and tab.is_visible("Play")

  tab.click("Play")
  wait(1s)
  expect tab.is_visible("Pause")
}

// The bow crosses the line at 63,182 ms, and Gus hits Esme's oar at 63,218.
test "a clash that comes just after the line is replayed too" {
  tab = open_tab("/")
  tab.type("Rig", "German")
  race_to_finish(tab)
  tab.set_frame_rate(5)
  for _ in 0..2 { tab.click("Previous clash") }
  expect tab.is_visible("Gus and Esme clash in stroke 37")
  expect tab.value("Race time") == "63368"

  for button in ["4×", "Replay this clash"] { tab.click(button) }
  wait(5s)
  expect tab.value("Race time") == "63368" and tab.is_visible("Play")
  expect tab.texts(css("[role=timer], .coach h2")) == ["No medal, in 63.18 s", "63.18 s"]
}

fn race_to_clash(tab: BrowserTab, number: Int) {
  race_to_finish(tab)
  for _ in 1..number { tab.press("n") }
}

// The clash's heading and number, and the coach's sentence.
fn report(tab: BrowserTab) -> List<Text> {
  tab.texts(css("[aria-label=Clash] h3, .count, .finding"))
}

// Hana would have hit Finn's oar in stroke 39, 9 ms before the line.
test "a clash before the line doesn't count if its stroke isn't rowed" {
  tab = open_tab("/")
  tab.type("Gus watches", "Ben")
  expect helpers.raced(tab) == "No medal, in 66.22 s"
  tab.click("Previous clash")
  expect report(tab)[..2] == ["Gus and Esme clash in stroke 38", "43/43"]
}

test "a race's last clash is traced to a rower who was late all along, and replayed from there" {
  tab = open_heat("Hares and Tortoises")
  race_to_finish(tab)
  expect tab.texts(css("[role=timer]")) == ["79.45 s"]

  tab.click("Previous clash")
  expect report(tab) == [
    "Quinn and Yuki clash in stroke 48",
    "243/243",
    "The first late catch was in stroke 2: Tomas has a slower pace than Stroke.",
  ]
  expect tab.texts(css(".chain li")) == [
    "Tomas +251 ms", "Uma +203 ms", "Vik +205 ms", "Wim +537 ms", "Yuki +557 ms", "Rosa +865 ms",
    "Quinn +751 ms",
  ]

  // The second stroke's beat comes at 2.17 s.
  tab.click("Replay this clash")
  expect tab.texts(css("[role=timer]")) == ["1.27 s"]
}

// Jonas's first eight catches are 0, 177, 128, 226, 43, 298, 106 and 318 ms late.
test "the first late catch comes after the one that broke a rower's run" {
  tab = open_heat("The Final")
  race_to_clash(tab, 17)
  expect report(tab) == [
    "Suki and Amara clash in stroke 9",
    "17/174",
    "The first late catch was in stroke 6: Jonas has a slower pace than Stroke.",
  ]
  expect tab.texts(css(".chain li")) == ["Jonas +298 ms", "Suki +461 ms"]
}

test "a daydream partway through a run isn't blamed" {
  tab = open_heat("The Final")
  tab.type("Rig", "Italian")
  race_to_clash(tab, 18)
  expect report(tab) == [
    "Elke and Rafa clash in stroke 13",
    "18/74",
    "The first late catch was in stroke 2: Jonas has a slower pace than Stroke.",
  ]
  expect tab.texts(css(".chain li"))[0] == "Jonas +147 ms"
}

test "an early trace ends at the first early catch of a run" {
  tab = open_heat("Hares and Tortoises")
  (zara, tomas) = (beside_seat(tab, 0), beside_seat(tab, 1))
  tab.finger_down(css("#river"), zara.0, zara.1)
  tab.finger_move(css("#river"), tomas.0, tomas.1)
  tab.finger_up()
  race_to_clash(tab, 13)
  expect report(tab) == [
    "Tomas and Uma clash in stroke 10",
    "13/65",
    "The first early catch was in stroke 2: Zara has a quicker pace than Stroke.",
  ]
  expect tab.texts(css(".chain li"))[0] == "Zara −164 ms"
}

test "a daydream that was copied is blamed, though its rower was already late" {
  set_time_limit(120s)
  tab = open_heat("The Final")
  race_to_clash(tab, 59)
  expect report(tab) == [
    "Suki and Amara clash in stroke 20",
    "59/174",
    "The first late catch was in stroke 19: Jonas was daydreaming.",
  ]
}

test "a roll is blamed when it throws a rower who was back on time" {
  tab = open_heat("Rough Water")
  race_to_clash(tab, 15)
  expect report(tab) == [
    "Moana and Isla clash in stroke 11",
    "15/87",
    "The first late catch was in stroke 10: Erik was thrown by the boat's roll.",
  ]
}

// Jun copies Otto's daydream and means to catch 237 ms late, and then overshoots the beat.
test "an overcorrection is blamed, and then a poor view" {
  set_time_limit(120s)
  tab = open_heat("The Daydreamer")
  tab.type("Rig", "Italian")
  race_to_clash(tab, 3)
  expect report(tab) == [
    "Otto and Jun clash in stroke 7",
    "3/42",
    "The first early catch was in stroke 7: Jun overcorrected the stroke before.",
  ]
  expect tab.texts(css(".chain li")) == ["Jun −73 ms"]

  // Kofi and Otto each react in 10 ms, and take 15 more to read an oar across the boat. Copying
  // pushed Kofi 36 ms, but Otto only 14.
  tab.click("Next clash")
  expect tab.is_visible(
    "The first late catch was in stroke 3: Kofi copied Jun, who was 35 ms late. Jun was slow to react."
  )
  for _ in 0..6 { tab.click("Previous clash") }
  expect report(tab)[1..]
    == ["40/42", "The first late catch was in stroke 30: Otto had a poor view."]
}

test "a rower with a perfect view isn't told that a poor one made him early" {
  tab = open_lineup(:final, :italian, [5, 6, 2, 0, 1, 4, 3, 7], watched: [0, 0, 0, 3, 4, 5, 1])
  race_to_clash(tab, 5)
  expect report(tab) == [
    "Rafa and Elke clash in stroke 13",
    "5/12",
    "The first early catch was in stroke 12: Jonas copied Amara, who was 46 ms early. "
      + "Amara has a quicker pace than Stroke.",
  ]
  expect tab.texts(css(".chain li"))[0] == "Jonas −50 ms"
}

// Of Otto's 66 ms, 12 are his reaction and 48 come from Ines.
test "a rower who copied a crewmate isn't called slow to react" {
  set_time_limit(120s)
  tab = open_heat("The Daydreamer")
  tab.type("Rig", "Battleship")
  race_to_clash(tab, 35)
  expect report(tab)[1..] == [
    "35/67",
    "The first late catch was in stroke 16: Otto copied Ines, who was 40 ms late. "
      + "Ines was thrown by the boat's roll.",
  ]
  expect tab.texts(css(".chain li"))[0] == "Otto +66 ms"
  expect tab.texts(css(".coach h2")) == ["No medal, in 58.79 s"]
}

test "the coach stops at the second crewmate, and the replay starts with the rower who copied" {
  tab = open_heat("The Daydreamer")
  tab.type("Rig", "Italian")
  race_to_clash(tab, 6)
  expect report(tab)[1..] == [
    "6/42",
    "The first late catch was in stroke 8: Jun copied Otto, who was 33 ms late. "
      + "Otto copied Ines, who was 18 ms late.",
  ]
  expect tab.texts(css(".chain li"))[0].starts_with("Jun +")

  // The eighth stroke's beat comes at 12.64 s.
  tab.click("Replay this clash")
  expect tab.texts(css("[role=timer]")) == ["11.74 s"]
}

// Copying pushed Erik 65 ms of his 217, and the roll 63.
test "a crewmate who was over 50 ms late is named, though the trace doesn't pass to her" {
  set_time_limit(120s)
  tab = open_heat("Rough Water")
  race_to_clash(tab, 35)
  expect report(tab)[1..] == [
    "35/87",
    "The first late catch was in stroke 18: Erik copied Isla, who was 62 ms late. "
      + "Isla was thrown by the boat's roll.",
  ]
  expect tab.texts(css(".chain li")) == ["Erik +217 ms", "Moana +345 ms"]
}

test "an early catch can be put down to copying" {
  set_time_limit(120s)
  tab = open_lineup(:wash, :standard, [2, 1, 0, 3, 4, 5, 6, 7])
  race_to_clash(tab, 31)
  expect report(tab)[1..] == [
    "31/48",
    "The first early catch was in stroke 27: Erik copied Moana, who was 47 ms early. "
      + "Moana was thrown by the boat's roll.",
  ]
  expect tab.texts(css(".chain li")) == ["Erik −51 ms", "Isla −160 ms", "Davy −242 ms"]
}

// Pace and copying each pushed 48 ms.
test "copying loses a tie with another cause" {
  tab = open_heat("Rough Water")
  tab.type("Rig", "Italian")
  race_to_finish(tab)
  for _ in 0..10 { tab.click("Previous clash") }
  expect report(tab)[1..]
    == ["64/73", "The first late catch was in stroke 35: Erik has a slower pace than Stroke."]
}

// In stroke 24 the roll pushed Elke 50 ms and copying 66. Her run began in stroke 22.
test "a run is followed past a roll that copying beats" {
  set_time_limit(120s)
  tab = open_lineup(:final, :standard, [0, 4, 2, 3, 1, 5, 6, 7])
  race_to_clash(tab, 88)
  expect report(tab)[1..]
    == ["88/164", "The first late catch was in stroke 21: Amara was thrown by the boat's roll."]
  expect tab.texts(css(".chain li")) == ["Amara +83 ms", "Elke +202 ms", "Suki +341 ms"]
}

// Milo is at Stroke in a level boat, so the 12 ms that Otto copies are all wobble.
fn wobble_copied() -> BrowserTab {
  tab = open_lineup(:daydreamer, :battleship, [5, 1, 7, 3, 0, 4, 6, 2], watched: [
    0, 0, 2, 3, 1, 5, 6,
  ])
  race_to_clash(tab, 11)
  tab
}

test "a crewmate who only wobbled is given no single reason" {
  tab = wobble_copied()
  expect report(tab)[1..] == [
    "11/23",
    "The first late catch was in stroke 10: Otto copied Milo, who was 12 ms late. "
      + "Milo strayed from the beat, for no single reason.",
  ]
}

test "a finding of two sentences fits each layout's narrowest window" {
  set_time_limit(120s)
  tab = wobble_copied()
  for (width, height) in [
    (320, 740), (360, 740), (500, 740), (600, 740), (1000, 600), (1000, 900),
  ] {
    tab.resize(width, height)
    expect not tab.overflows_horizontally(css("html, .coach, .finding"))

    // The panel would cut off whatever ran past its foot.
    boxes = expect_to_fit(tab, ".coach", ".finding, .chain, .coach footer", 3)
    for i in 1..3 { expect boxes[i - 1].y + boxes[i - 1].height <= boxes[i].y }
  }
}
