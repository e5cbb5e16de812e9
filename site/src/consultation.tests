import test_tabs { BrowserTab, css, open_tab }

import ./helpers { offered, race_and_ask, said }

with test_tabs

fn ask_about(tab: BrowserTab, rig: Str) {
  tab.type("Rig", rig)
  race_and_ask(tab)
}

test "four tabs that were each offered an answer get three between them" {
  set_time_limit(120s)
  tabs = List.filled_by(4, _ => open_tab("/"))
  for i, rig in ["Standard", "German", "Italian", "Battleship"] { ask_about(tabs[i], rig) }
  for tab in tabs { expect offered(tab) == ["Tell me (3 left)"] }
  for i in 0..3 {
    tabs[i].click("Tell me ({3 - i} left)")
    expect said(tabs[i]).size == 2
  }

  expect tabs[3].is_disabled("Tell me (0 left)") and said(tabs[3]).size == 1
}

test "a tab that hasn't heard that the answers are gone isn't given a fourth" {
  set_time_limit(120s)
  spender = open_tab("/", browser: "other")
  for rig in ["German", "Italian", "Battleship"] {
    ask_about(spender, rig)
    spender.click(css(".counsel button"))
  }

  tab = open_tab("/")
  race_and_ask(tab)
  tab.store(:local, "answers", spender.stored(:local, "answers"), is_heard: false)
  tab.click("Tell me (3 left)")
  expect tab.is_disabled("Tell me (0 left)") and said(tab).size == 1
}

// A tab that still runs the game from before there were answers saves the logbook without them.
test "nothing is refunded by Undo, a reset, or a logbook that's written over" {
  set_time_limit(120s)
  tab = open_tab("/")
  ask_about(tab, "German")
  for button in ["Tell me (3 left)", "Undo", "Reset the lineup"] { tab.click(button) }
  tab.store(:local, "logbook", `{}`)
  tab.reload()
  race_and_ask(tab)
  expect offered(tab) == ["Tell me (2 left)"]
}

test "an answer that can't be saved is neither given nor spent, but a free one is given" {
  set_time_limit(120s)
  tab = open_tab("/")
  race_and_ask(tab)
  tab.click("Tell me (3 left)")
  tab.set_storage_full(true)
  ask_about(tab, "German")
  for _ in 0..2 { tab.press_in("Tell me (2 left)", "enter") }
  expect said(tab).size == 1 and tab.has_text(css(".toasts"), "can't save the count")

  ask_about(tab, "Standard")
  tab.press_in("Tell me", "enter")
  expect said(tab).size == 2
}

test "a double click on Ask spends nothing" {
  tab = helpers.finished()
  tab.double_click("Ask the coach")
  expect offered(tab) == ["Tell me (3 left)"]
}
