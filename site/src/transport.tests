import test_tabs { BrowserTab, css, open_tab, role, wait }

import ./helpers { clock, finished, race_to_finish }

with test_tabs

fn racing() -> BrowserTab {
  tab = open_tab("/")
  tab.set_frame_rate(5)
  tab.click("Start the race")
  tab
}

test "the race runs at the chosen speed, and a pause holds it" {
  tab = racing()
  wait(2s)
  tab.click("Pause")
  paused_at = clock(tab)
  expect 1600 <= paused_at <= 2200
  wait(1s)
  expect clock(tab) == paused_at

  tab.click("4×")
  tab.click("Play")
  wait(2s)
  expect 6400 <= clock(tab) - paused_at <= 8800
}

test "the clock stops on the line, and Play then starts the replay" {
  tab = racing()
  tab.type("Race time", "65000")
  tab.click("Play")
  wait(2s)
  expect tab.texts(role(:timer)) == ["65.96 s"] and tab.texts(css(".distance")) == ["250 m"]
  tab.click("Play")
  expect clock(tab) < 500
}

test "a change of lineup calls the race off" {
  tab = racing()
  wait(2s)
  tab.type("Dev watches", "Ada")
  expect not tab.is_visible(role(:timer))
  tab.click("Start the race")
  expect clock(tab) < 500
}

test "a race plays on through its first clash with the sound on" {
  tab = racing()
  tab.click("Sound")
  wait(5s)
  expect tab.attribute("Sound", "aria-pressed") == "true" and clock(tab) > 4400
}

fn watch_after(tab: BrowserTab, keys: [Str]) -> List<Text> {
  for key in keys { tab.press_in("Race time", key) }
  tab.texts(role(:timer))
}

test "ten presses of Right wind the race on by a second" {
  tab = finished()
  tab.type("Race time", "10000")
  expect watch_after(tab, List.filled(10, "right")) == ["11.00 s"]
  expect watch_after(tab, ["down"]) == ["10.90 s"]

  for (from, key, to) in [
    ("4320", "right", "4.42 s"), ("50", "left", "0.00 s"), ("65900", "right", "65.96 s"),
  ] {
    tab.type("Race time", from)
    expect watch_after(tab, [key]) == [to]
  }
}

const arrows: List<(Text, Int)> = [("right", 100), ("up", 100), ("left", -100), ("down", -100)]

// This race's replay runs past the line, to 63,368 ms.
test "every arrow winds by just 100 ms from wherever the race is, as far as either end" {
  set_time_limit(120s)
  tab = open_tab("/")
  tab.type("Rig", "German")
  race_to_finish(tab)
  for (key, step) in arrows {
    for from in [0, 99, 4321, 63_150, 63_269, 63_368] {
      tab.type("Race time", "{from}")
      tab.press_in("Race time", key)
      expect clock(tab) == (from + step).clamp(0, 63_368)
    }
  }

  for (key, time) in [("home", 0), ("shift+right", 100), ("end", 63_368)] {
    tab.press_in("Race time", key)
    expect clock(tab) == time
  }
}

test "every arrow pauses a race that's playing, and goes on winding while it's held" {
  set_time_limit(120s)
  tab = racing()
  for (key, step) in arrows {
    wait(1s)
    tab.focus("Race time")
    from = clock(tab)
    tab.key_down(key)
    tab.key_repeat(key)
    tab.key_up(key)
    wait(1s)
    expect clock(tab) == from + 2 * step
    tab.click("Play")
  }
}

test "an arrow that reaches the line finishes the race" {
  tab = racing()
  tab.type("Race time", "65900")
  expect tab.is_visible("Skip to the finish")
  expect watch_after(tab, ["right"]) == ["65.96 s"] and tab.is_visible("No medal, in 65.96 s")
}
