import test_tabs { BrowserTab, css, open_tab }

import ./helpers { follow_box, names, offered, open_heat, race_and_ask, said }

with test_tabs

fn is_answered(tab: BrowserTab) -> Bool { offered(tab) == ["Make the change"] }

fn ask_about(tab: BrowserTab, rig: Str) {
  tab.type("Rig", rig)
  race_and_ask(tab)
}

test "four tabs that were each offered an answer get three between them" {
  set_time_limit(120s)
  tabs = List.filled_by(4, _ => open_tab("/"))
  for i, rig in ["Standard", "German", "Italian", "Battleship"] { ask_about(tabs[i], rig) }
  for tab in tabs { expect offered(tab) == ["Tell me (3 left)"] }
  for i in 0..3 {
    tabs[i].click("Tell me ({3 - i} left)")
    expect is_answered(tabs[i])
  }

  expect tabs[3].is_disabled("Tell me (0 left)") and not is_answered(tabs[3])
}

test "a tab that hasn't heard that the answers are gone isn't given a fourth" {
  set_time_limit(120s)
  spender = open_tab("/", browser: "other")
  for rig in ["German", "Italian", "Battleship"] {
    ask_about(spender, rig)
    spender.click(css(".advice button"))
  }

  tab = open_tab("/")
  race_and_ask(tab)
  tab.store(:local, "answers", spender.stored(:local, "answers"), is_heard: false)
  tab.click("Tell me (3 left)")
  expect tab.is_disabled("Tell me (0 left)") and not is_answered(tab)
}

// A tab that still runs the game from before there were answers saves the logbook without them.
test "no answer is refunded by Undo, a reset, or a logbook that's written over" {
  set_time_limit(120s)
  tab = open_tab("/")
  ask_about(tab, "German")
  for button in ["Tell me (3 left)", "Undo", "Reset the lineup"] { tab.click(button) }
  tab.store(:local, "logbook", `{}`)
  tab.reload()
  race_and_ask(tab)
  expect offered(tab) == ["Tell me (2 left)"]
}

test "a logbook that breaks a rule is set aside, but the box and the spent answers stay" {
  set_time_limit(120s)
  tab = open_tab("/")
  tab.click(follow_box)
  ask_about(tab, "German")
  for button in ["Tell me (3 left)", "Change the lineup"] { tab.click(button) }
  expect tab.is_visible("Your best")

  // This seats Ada twice.
  logbook = tab.stored(:local, "logbook") else panic("the race was saved")
  tab.store(:local, "logbook", logbook.replace(`"rowers":[0,1,`, `"rowers":[0,0,`))
  tab.reload()
  expect tab.value("Rig") == "standard" and not tab.is_visible("Your best")
  expect tab.is_checked(follow_box)
  race_and_ask(tab)
  expect offered(tab) == ["Tell me (2 left)"]
}

test "an answer that can't be saved is neither given nor spent, but a free one is given" {
  set_time_limit(120s)
  tab = open_tab("/")
  race_and_ask(tab)
  tab.click("Tell me (3 left)")
  tab.set_storage_full(true)
  ask_about(tab, "German")
  for _ in 0..2 { tab.press_in("Tell me (2 left)", "enter") }
  expect not is_answered(tab) and tab.has_text(css(".toasts"), "can't save the count")

  ask_about(tab, "Standard")
  tab.press_in("Tell me", "enter")
  expect is_answered(tab)
}

test "a double click on Ask spends nothing" {
  tab = helpers.finished()
  tab.double_click("Ask the coach")
  expect offered(tab) == ["Tell me (3 left)"]
}

test "three answers use up a heat, but a repeated one is free, and another heat has its own" {
  set_time_limit(180s)
  tab = open_tab("/")
  replies = [
    "Use the Battleship rig, for 57.06 s.",
    "Have Esme watch Ada, for 51.57 s.",
    "Have Gus watch Esme, for 50.48 s.",
  ]
  for i, answer in replies {
    race_and_ask(tab)
    tab.click("Tell me ({3 - i} left)")
    expect said(tab) == [answer]
    tab.click("Make the change")
  }

  tab.reload()
  race_and_ask(tab)
  expect said(tab) == ["Look at where Ben sits. There's 0.19 s in it."]
  expect tab.is_disabled("Tell me (0 left)")

  tab.click("Reset the lineup")
  race_and_ask(tab)
  tab.click("Tell me")
  expect said(tab) == [replies[0]]

  tab.click("The Daydreamer")
  race_and_ask(tab)
  expect offered(tab) == ["Tell me (3 left)"]
}

// This is as the game saved it before there were answers.
const silver_lineup = `{"rowers":[4,6,1,0,7,2,5,3],"watched":[null,0,0,2,2,3,1,6],"rig":"italian"}`

const old_logbook = `{"open_heat":"hares","latest":[["hares",`
  + silver_lineup
  + `]],"fastest":[["hares",`
  + silver_lineup
  + `]]}`

test "an old logbook has three answers, and they're free once gold has been rowed" {
  set_time_limit(120s)
  tab = open_tab("/")
  tab.store(:local, "logbook", old_logbook)
  tab.reload()
  expect names(tab) == "Wim Rosa Tomas Zara Quinn Uma Yuki Vik" and tab.value("Rig") == "italian"
  expect tab.is_visible("Hares and Tortoises, silver") and tab.texts(css("dd"))[3] == "49.67 s"

  race_and_ask(tab)
  expect said(tab) == ["Look at whom Uma watches. There's 0.23 s in it."]
  tab.click("Tell me (3 left)")
  expect said(tab) == ["Have Uma watch Wim, for 49.44 s."]
  for button in ["Make the change", "Start the race"] {
    tab.click(button)
    expect tab.is_visible("Hares and Tortoises, silver")
  }

  for button in ["Skip to the finish", "Ask the coach"] { tab.click(button) }
  expect tab.is_visible("Gold, in 49.44 s") and tab.is_visible("Hares and Tortoises, gold")

  // With the first, that makes four lineups.
  for rig in ["", "Standard", "German"] {
    if rig != "" { ask_about(tab, rig) }
    tab.click("Tell me")
    expect is_answered(tab)
  }

  tab.click("Lopsided")
  race_and_ask(tab)
  expect offered(tab) == ["Tell me (3 left)"]
}

test "the coach's change is made to the lineup that raced, whatever another tab has done since" {
  set_time_limit(120s)
  (first, second) = (open_heat("The Daydreamer"), open_tab("/"))
  race_and_ask(first)
  first.click("Tell me (3 left)")
  second.type("Rig", "Italian")
  expect first.is_visible("No medal, in 68.05 s")
  expect said(first) == ["Have Lena watch Jun, for 55.73 s."]

  for (button, rig, watched) in [("Make the change", "standard", "2"), ("Undo", "italian", "3")] {
    first.click(button)
    for tab in [first, second] {
      expect tab.value("Rig") == rig and tab.value("Lena watches") == watched
    }
  }

  race_and_ask(second)
  expect offered(second) == ["Tell me (2 left)"]
}
