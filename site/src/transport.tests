import test_tabs { BrowserTab, css, open_tab, role, wait }

with test_tabs

fn racing() -> BrowserTab {
  tab = open_tab("/")
  tab.set_frame_rate(5)
  tab.click("Start the race")
  tab
}

fn clock(tab: BrowserTab) -> Int { tab.value("Race time").to_int() else panic("it's a number") }

test "the race runs at the chosen speed, and a pause holds it" {
  tab = racing()
  wait(2s)
  tab.click("Pause")
  paused_at = clock(tab)
  expect 1600 <= paused_at <= 2200
  wait(1s)
  expect clock(tab) == paused_at

  tab.click("4×")
  tab.click("Play")
  wait(2s)
  expect 6400 <= clock(tab) - paused_at <= 8800
}

test "the clock stops on the line, and Play then starts the replay" {
  tab = racing()
  tab.type("Race time", "65000")
  tab.click("Play")
  wait(2s)
  expect tab.texts(role(:timer)) == ["65.96 s"] and tab.texts(css(".distance")) == ["250 m"]
  tab.click("Play")
  expect clock(tab) < 500
}

test "a change of lineup calls the race off" {
  tab = racing()
  wait(2s)
  tab.type("Dev watches", "Ada")
  expect not tab.is_visible(role(:timer))
  tab.click("Start the race")
  expect clock(tab) < 500
}

test "a race plays on through its first clash with the sound on" {
  tab = racing()
  tab.click("Sound")
  wait(5s)
  expect tab.attribute("Sound", "aria-pressed") == "true" and clock(tab) > 4400
}
