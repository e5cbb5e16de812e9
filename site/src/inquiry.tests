import test_tabs { css, wait }

import ./helpers { finished }

with test_tabs

test "the first clash is traced as soon as the race is over" {
  tab = finished()
  expect tab.is_visible("Cleo and Ada clash in stroke 3")
  expect tab.is_visible("The first late catch was in stroke 2: Ben was slow to react.")
  expect tab.texts(css(".chain li")) == ["Ben +66 ms", "Cleo +145 ms"]
}

test "a later clash lists everyone who passed the error on" {
  tab = finished()
  for _ in 0..4 { tab.click("Next clash") }
  expect tab.texts(css(".chain li"))
    == ["Ben +66 ms", "Cleo +130 ms", "Dev +146 ms", "Esme +202 ms", "Finn +270 ms"]
}

test "stepping wraps around, and a new race begins again at its first clash" {
  tab = finished()
  tab.click("Previous clash")
  expect tab.texts(css(".count")) == ["24/24"]
  for button in ["Change the lineup", "Start the race", "Skip to the finish"] { tab.click(button) }
  expect tab.texts(css(".count")) == ["1/24"]
}

test "a clash is replayed from before its first late catch, and stops just after it" {
  tab = finished()
  tab.set_frame_rate(5)
  tab.click("Replay this clash")
  expect tab.texts(css("[role=timer]"))[0].starts_with("1.")
  wait(6s)
  expect tab.texts(css("[role=timer]")) == ["4.32 s"] and tab.is_visible("Play")

  tab.click("Play")
  wait(1s)
  expect tab.is_visible("Pause")
}
