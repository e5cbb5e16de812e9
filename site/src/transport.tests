import test_tabs { BrowserTab, css, open_tab, role, wait }

import ./helpers { finished }

with test_tabs

fn racing() -> BrowserTab {
  tab = open_tab("/")
  tab.set_frame_rate(5)
  tab.click("Start the race")
  tab
}

fn clock(tab: BrowserTab) -> Int { tab.value("Race time").to_int() else panic("it's a number") }

test "the race runs at the chosen speed, and a pause holds it" {
  tab = racing()
  wait(2s)
  tab.click("Pause")
  paused_at = clock(tab)
  expect 1600 <= paused_at <= 2200
  wait(1s)
  expect clock(tab) == paused_at

  tab.click("4×")
  tab.click("Play")
  wait(2s)
  expect 6400 <= clock(tab) - paused_at <= 8800
}

test "the clock stops on the line, and Play then starts the replay" {
  tab = racing()
  tab.type("Race time", "65000")
  tab.click("Play")
  wait(2s)
  expect tab.texts(role(:timer)) == ["65.96 s"] and tab.texts(css(".distance")) == ["250 m"]
  tab.click("Play")
  expect clock(tab) < 500
}

test "a change of lineup calls the race off" {
  tab = racing()
  wait(2s)
  tab.type("Dev watches", "Ada")
  expect not tab.is_visible(role(:timer))
  tab.click("Start the race")
  expect clock(tab) < 500
}

test "a race plays on through its first clash with the sound on" {
  tab = racing()
  tab.click("Sound")
  wait(5s)
  expect tab.attribute("Sound", "aria-pressed") == "true" and clock(tab) > 4400
}

fn watch_after(tab: BrowserTab, keys: [Str]) -> List<Text> {
  for key in keys { tab.press_in("Race time", key) }
  tab.texts(role(:timer))
}

test "ten presses of Right wind the race on by a second" {
  tab = finished()
  tab.type("Race time", "10000")
  expect watch_after(tab, List.filled(10, "right")) == ["11.00 s"]
  expect watch_after(tab, ["down"]) == ["10.90 s"]

  for (from, key, to) in [
    ("4320", "right", "4.42 s"), ("50", "left", "0.00 s"), ("65900", "right", "65.96 s"),
  ] {
    tab.type("Race time", from)
    expect watch_after(tab, [key]) == [to]
  }
}
