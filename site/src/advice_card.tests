import test_tabs { BrowserTab, css, open_tab }

import ./helpers {
  expect_to_fit, finished, follow_box, offered, open_heat, open_lineup, orders, race_and_ask, raced,
  result, said, swap_on_boat,
}

with test_tabs

const rig_nudge = "Look at the rig. There's 8.90 s in it."
const lena_nudge = "Look at whom Lena watches. There's 12.32 s in it."

test "only a finished race offers the coach" {
  tab = open_tab("/")
  for (button, is_offered) in [
    ("Start the race", false), ("Skip to the finish", true), ("Change the lineup", false),
  ] {
    tab.click(button)
    expect tab.is_visible("Ask the coach") == is_offered
  }
}

test "the coach nudges toward a rig, a seat or an order, and then gives the change" {
  (heat, words, change) = each(
    ("The Caterpillar", rig_nudge, "Use the Battleship rig, for 57.06 s."),
    (
      "Hares and Tortoises",
      "Look at where Zara sits. There's 20.94 s in it.",
      "Swap Zara and Uma, for 58.51 s.",
    ),
    ("The Daydreamer", lena_nudge, "Have Lena watch Jun, for 55.73 s."),
  )
  tab = open_heat(heat)
  race_and_ask(tab)
  expect said(tab) == [words]
  tab.click("Tell me (3 left)")
  expect said(tab) == [change]
}

// The race takes 49,075 ms, and swapping Noor and Jun takes 49,073.
test "the coach has nothing to offer when the best change would show the same time" {
  tab = open_lineup(:daydreamer, :standard, [0, 6, 4, 1, 7, 3, 2, 5], watched: [
    0, 0, 1, 2, 1, 4, 5,
  ])
  race_and_ask(tab)
  expect tab.is_visible("Silver, in 49.07 s")
  expect said(tab) == ["No single change is faster. Try two at once."] and offered(tab) == []
  expect tab.stored(:local, "answers") is none
}

test "asking the coach leaves the replay, the picked clash and the logbook alone" {
  tab = finished()
  for _ in 0..2 { tab.click("Next clash") }
  logbook = tab.stored(:local, "logbook")
  for button in ["Ask the coach", "Tell me (3 left)"] { tab.click(button) }
  expect tab.texts(css(".count")) == ["3/24"] and tab.value("Race time") == "7799"
  expect tab.stored(:local, "logbook") == logbook

  for button in ["Next clash", "Replay this clash"] { tab.click(button) }
  expect offered(tab) == ["Make the change"] and tab.is_visible("Pause")
}

test "the coach's words outlast the race, and go for good with a new lineup, heat or race" {
  set_time_limit(120s)
  tab = open_heat("The Daydreamer")
  race_and_ask(tab)

  // The reset changes nothing, since this is the starting lineup.
  for button in ["Change the lineup", "Reset the lineup"] { tab.click(button) }
  expect said(tab) == [lena_nudge]

  (away, back) =
    each(("German", "Undo"), ("Lopsided", "The Daydreamer"), ("Start the race", "Stop"))
  if away == "German" { tab.type("Rig", away) } else { tab.click(away) }
  expect tab.count(css(".advice")) == 0
  tab.click(back)
  expect tab.count(css(".advice")) == 0
}

test "a refused order leaves the coach's words up, and isn't a step of Undo" {
  tab = open_tab("/")
  race_and_ask(tab)
  tab.click("Change the lineup")
  for seat in [3, 4] { helpers.click_seat(tab, seat) }
  expect tab.is_visible("Esme sits behind Dev's back.")
  expect tab.is_disabled("Undo") and said(tab) == [rig_nudge]
}

test "another tab's change only takes the coach's words away once it's on show" {
  set_time_limit(120s)
  (one, other) = (open_tab("/"), open_tab("/"))
  race_and_ask(one)
  is_race_closed = each(false, true)
  if is_race_closed { one.click("Change the lineup") }
  always(
    () => said(one) == [] or one.value("Rig") == "standard",
    () => other.type("Rig", "Italian"),
  )
  if not is_race_closed {
    expect said(one) == [rig_nudge]
    one.click("Change the lineup")
  }

  expect one.value("Rig") == "italian" and said(one) == []
  other.click("Undo")
  expect one.value("Rig") == "standard" and said(one) == []
}

test "making the coach's change closes the race, earns nothing, and is one step of Undo" {
  tab = finished()
  for button in ["Ask the coach", "Tell me (3 left)"] { tab.click(button) }
  expect tab.texts(css(".count")) == ["1/24"]
  tab.click("Make the change")
  expect tab.is_visible("Start the race") and tab.value("Rig") == "battleship" and said(tab) == []
  expect tab.texts(css("dd"))[3] == "65.96 s"
  tab.click("Undo")
  expect tab.value("Rig") == "standard" and tab.is_disabled("Undo") and said(tab) == []
}

test "the coach's swap leaves the lines of sight with the seats, and rows the time that he gave" {
  tab = open_heat("Hares and Tortoises")
  race_and_ask(tab)
  for button in ["Tell me (3 left)", "Make the change"] { tab.click(button) }
  expect helpers.names(tab) == "Uma Tomas Zara Vik Wim Yuki Rosa Quinn"
  expect ["Tomas", "Zara", "Vik"].map(it => tab.value("{it} watches")) == ["0", "1", "2"]
  helpers.race_to_finish(tab)
  expect tab.is_visible("No medal, in 58.51 s")
}

test "with orders following, the coach's swap wins silver, by his button or by hand" {
  set_time_limit(120s)
  tab = open_lineup(:daydreamer, :battleship, [2, 4, 5, 6, 3, 0, 1, 7], watched: [
    0, 1, 1, 3, 4, 5, 4,
  ])
  tab.click(follow_box)
  race_and_ask(tab)
  expect result(tab) == "Bronze, in 49.59 s"
  expect said(tab) == ["Look at where Milo sits. There's 0.10 s in it."]
  tab.click("Tell me (3 left)")
  expect said(tab) == ["Swap Milo and Noor, for 49.49 s."]
  if each(true, false) {
    tab.click("Make the change")
  } else {
    tab.click("Change the lineup")
    swap_on_boat(tab, 2, 3)
  }

  expect not tab.has_text(css("body"), "new orders") and raced(tab) == "Silver, in 49.49 s"
}

test "the coach's words go when the box changes in any tab, and he can be asked again" {
  set_time_limit(120s)
  tab = open_lineup(:daydreamer, :standard, [0, 1, 2, 3, 4, 5, 6, 7], watched: [
    0, 0, 0, 2, 3, 4, 5,
  ])
  tab.click(follow_box)
  race_and_ask(tab)
  expect said(tab) == ["No single change is faster. Try two at once."] and offered(tab) == []
  ticker = if each(true, false) { tab } else { open_tab("/") }
  ticker.click(follow_box)
  expect said(tab) == [] and result(tab) == "Silver, in 48.99 s"
  tab.click("Ask the coach")
  expect said(tab) == ["Look at where Kofi sits. There's 0.17 s in it."]

  for button in ["Tell me (3 left)", "Change the lineup"] { tab.click(button) }
  expect offered(tab) == ["Make the change"]
  ticker.click(follow_box)
  expect tab.count(css(".advice")) == 0
}

test "an answer is free again with the box changed, and the coach's swap names who has new orders" {
  set_time_limit(120s)
  tab = open_heat("The Daydreamer")
  race_and_ask(tab)
  tab.click("Tell me (3 left)")
  expect said(tab) == ["Have Lena watch Jun, for 55.73 s."]
  for control in [follow_box, "Ask the coach"] { tab.click(control) }
  expect said(tab) == ["Look at where Otto sits. There's 15.72 s in it."]
  tab.click("Tell me")
  expect said(tab) == ["Swap Otto and Lena, for 52.33 s."]
  tab.click("Make the change")
  expect tab.is_visible("Rowers can only watch someone in front, so Lena and Jun have new orders.")
  expect orders(tab) == "Jun>Lena Kofi>Jun Lena>Ines Milo>Lena Noor>Milo Otto>Ines Pia>Noor"
  race_and_ask(tab)
  expect result(tab) == "No medal, in 52.33 s" and offered(tab) == ["Tell me (2 left)"]
}

test "the coach's swap gives the same orders, toast and time by his button as on the boat" {
  set_time_limit(120s)
  tab = open_heat("Hares and Tortoises")
  tab.click(follow_box)
  race_and_ask(tab)
  tab.click("Tell me (3 left)")
  expect said(tab) == ["Swap Zara and Tomas, for 53.27 s."]
  if each(true, false) {
    tab.click("Make the change")
  } else {
    tab.click("Change the lineup")
    swap_on_boat(tab, 0, 1)
  }

  expect tab.is_visible(
    "Rowers can only watch someone in front, so Tomas and Zara have new orders."
  )
  expect orders(tab) == "Quinn>Rosa Rosa>Yuki Uma>Tomas Vik>Uma Wim>Vik Yuki>Wim Zara>Tomas"
  expect raced(tab) == "No medal, in 53.27 s"
}

test "the coach's change of rig gives no toast, even with orders following" {
  tab = open_tab("/")
  tab.click(follow_box)
  race_and_ask(tab)
  tab.click("Tell me (3 left)")
  expect said(tab) == ["Use the Battleship rig, for 57.06 s."]
  tab.click("Make the change")
  expect tab.value("Rig") == "battleship" and not tab.has_text(css("body"), "new orders")
}

// Does what his answer says with the page's own controls, and returns whether that was a swap.
fn make_by_hand(tab: BrowserTab, deed: Str) -> Bool {
  seated = tab.texts(css(".who b"))
  match deed.split(' ').list() {
    ["Have", watcher, "watch", crewmate] => tab.type("{watcher} watches", crewmate)
    ["Use", "the", rig, "rig"] => tab.type("Rig", rig)
    ["Swap", one, "and", other] => {
      seats = [one, other].map(name => seated.find(name) else panic("no such rower"))
      swap_on_boat(tab, seats[0], seats[1])
    }
    else => panic("he said something else")
  }

  deed.starts_with("Swap")
}

test "the coach's change rows exactly his time when it's made by hand, with the box either way" {
  set_time_limit(240s)
  tab = open_tab("/")
  if each(false, true) { tab.click(follow_box) }
  var swaps = 0
  for heat in ["The Daydreamer", "Lopsided", "Hares and Tortoises", "The Final"] {
    tab.click(heat)
    race_and_ask(tab)
    for _ in 0..2 {
      for button in [css(".advice button"), "Change the lineup"] { tab.click(button) }
      answer = copy said(tab)[0]
      (deed, time) = answer.cut_text(", for ")
      if make_by_hand(tab, deed) { swaps += 1 }
      race_and_ask(tab)
      expect "{result(tab)}.".cut_text(", in ").1 == time
    }
  }

  expect swaps > 0
}

test "the coach can be told to answer after the race is closed, until the lineup changes" {
  tab = open_heat("The Daydreamer")
  race_and_ask(tab)
  for button in ["Change the lineup", "Tell me (3 left)"] { tab.click(button) }
  expect said(tab) == ["Have Lena watch Jun, for 55.73 s."]
  expect offered(tab) == ["Make the change"]
  tab.type("Rig", "German")
  expect said(tab) == [] and offered(tab) == []
}

test "asking the coach works by keyboard, and a second Enter spends nothing" {
  tab = finished()
  tab.focus("Next clash")
  expect tab.count(css(".advice [role=status]")) == 1
  for button in ["Ask the coach", "Tell me (3 left)", "Make the change"] {
    tab.press("tab")
    expect tab.is_focused(button)
    for _ in 0..2 { tab.press("enter") }
  }

  expect tab.value("Rig") == "battleship" and tab.is_focused(css(".coach"))
}

// A search of 30,000 lineups found none longer than this one, of two sentences and seven rowers.
fn longest_finding() -> BrowserTab {
  tab = open_lineup(:lopsided, :battleship, [0, 1, 6, 3, 7, 5, 2, 4])
  tab.set_frame_rate(1)
  helpers.race_to_finish(tab)
  for _ in 0..5 { tab.press("n") }
  expect tab.count(css(".chain li")) == 7 and tab.has_text(css(".finding"), "Tilly copied Bruno")
  tab
}

test "the coach's advice fits each layout's narrowest window, even with the longest finding" {
  set_time_limit(120s)
  tab = longest_finding()
  for button in ["Ask the coach", "Tell me (3 left)", "Change the lineup"] {
    tab.click(button)
    for (width, height) in [(320, 740), (360, 740), (600, 740), (1000, 600), (1000, 900)] {
      tab.resize(width, height)
      expect not tab.overflows_horizontally(css("html, .coach, .advice"))

      // The panel would cut off whatever ran past its foot.
      parts = ".chain, .steps, .advice p, .advice button, .coach footer"
      _ = expect_to_fit(tab, ".coach", parts, 4)
    }
  }
}

test "on a laptop, neither the coach's words nor the longest finding move the chart" {
  set_time_limit(120s)
  tab = longest_finding()
  (width, height) = each((1280, 720), (1440, 900))
  tab.resize(width, height)
  chart = tab.bounding_box(css("#chart"))
  for button in ["Ask the coach", "Tell me (3 left)", "Next clash", "Change the lineup"] {
    tab.click(button)
    expect tab.bounding_box(css("#chart")) == chart
  }
}
