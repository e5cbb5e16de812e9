// Two tabs against a model, in which each heat has just one lineup.
import json
import random
import test_tabs { BrowserTab, css, open_tab, wait }

import ./helpers {
  click_seat, finished, follow_box, move_in_list, names, open_heat, orders, race_to_finish, raced,
  result, store_lineup, swap_on_boat,
}
import ./rules/boat { Rig, Seat, seats }
import ./rules/fixtures { coached }
import ./rules/heats { Heat }
import ./rules/lineup { Lineup }
import ./rules/logbook { Logbook }

with test_tabs

type Deed = order_bow(Seat) | set_rig(Rig) | reset | undo | start_or_stop | switch_heat

const deeds: List<Deed> = [
  :order_bow(0), :order_bow(3), :set_rig(:german), :set_rig(:italian), :reset, :undo, :undo,
  :start_or_stop, :start_or_stop, :switch_heat,
]

// `raced` is the lineup of the race that's showing.
data Player { tab: BrowserTab, heat: Int = 0, raced: Lineup? = none, undos: List<Lineup> = [] }

// Does the deed on the page, and to the model's lineup for the heat that's open.
fn Player.act(edit self, deed: Deed, edit lineup: Lineup) {
  match deed {
    :order_bow(target) => {
      @tab.type(css(".seats li:last-child select"), Heat.all[@heat].crew()[target].name)
      _ = lineup.watch(7, target)
    }
    :set_rig(rig) => {
      @tab.type("Rig", rig.label)
      lineup.set_rig(rig)
    }
    :reset => {
      @tab.click("Reset the lineup")
      lineup = Lineup()
    }
    :undo => {
      @tab.press("ctrl+z")
      if @undos.pop() is some(earlier) { lineup = earlier }
    }
    :start_or_stop => {
      @tab.press_in(if @raced is none { "Start the race" } else { "Stop" }, "enter")
      @raced = if @raced is none { lineup } else { none }
    }
    :switch_heat => {
      self = Player { tab: @tab, heat: 1 - @heat }
      @tab.click(css("nav button:nth-child({@heat + 1})"))
    }
  }
}

// Whether the deed asks for something other than what the tab shows.
fn alters(deed: Deed, shown: Lineup) -> Bool {
  match deed {
    :order_bow(target) => shown.watched[7] != target
    :set_rig(rig) => shown.rig != rig
    :reset => shown != Lineup()
    else => true
  }
}

// A page is slow to open, so this draws one long session and not many short ones.
test "each change in either tab builds on all those before it, and spares a race" {
  set_time_limit(240s)
  var players = [Player { tab: open_tab("/") }, Player { tab: open_tab("/") }]
  var lineups = [Lineup(), Lineup()], rng = random.new(1)
  for player in players { player.tab.set_frame_rate(1) }
  for _ in 0..120 {
    (own, deed) = (rng.below(2), deeds[rng.below(deeds.size)])
    other = 1 - own
    heat = players[own].heat
    before = copy lineups[heat]
    if not alters(deed, players[own].raced else before) { continue }

    players[own].act(deed, edit lineups[heat])
    if deed is :order_bow(_) | :set_rig(_) | :reset { players[own].raced = none }
    if lineups[heat] != before {
      players[own].raced = none
      if deed != :undo { players[own].undos.push(before) }
      if players[other].heat == heat { players[other].undos = [] }
    }

    saved = json.decode<Logbook>(players[own].tab.stored(:local, "logbook") else `{}`)
    for number, lineup in lineups { expect saved.lineup_for(Heat.all[number]) == lineup }
    for player in players {
      shown = player.raced else lineups[player.heat]
      expect player.tab.value("Rig") == shown.rig.name
      expect player.tab.value(css(".seats li:last-child select")).to_int() == shown.watched[7]
      expect player.tab.is_visible("Stop") == (player.raced is not none)
      expect player.tab.is_disabled("Undo") == player.undos.is_empty()
    }
  }
}

// The first tab shows The Daydreamer's starting race, and the second has since swapped two seats.
fn after_swap(from: Seat, to: Seat) -> (BrowserTab, BrowserTab) {
  (first, second) = (open_heat("The Daydreamer"), open_tab("/"))
  for tab in [first, second] { tab.set_frame_rate(4) }
  race_to_finish(first)
  swap_on_boat(second, from, to)
  (first, second)
}

test "an order from a tab that's showing a race goes to the rowers who were named" {
  (first, second) = after_swap(1, 2)
  first.type("Lena watches", "Jun")
  for tab in [first, second] {
    expect names(tab) == "Ines Jun Otto Kofi Lena Milo Noor Pia"
    expect orders(tab) == "Jun>Ines Kofi>Otto Lena>Jun Milo>Lena Noor>Milo Otto>Jun Pia>Noor"
  }

  expect raced(first) == "No medal, in 65.89 s"
}

test "a move from a tab that's showing a race moves the rower who was named" {
  (first, second) = after_swap(1, 2)
  move_in_list(first, "Otto", 7)
  for tab in [first, second] { expect names(tab) == "Ines Jun Kofi Lena Milo Noor Pia Otto" }
  expect raced(first) == "No medal, in 63.29 s"
}

test "an order to watch someone who's now behind is refused with a toast, and closes the race" {
  set_time_limit(120s)
  (first, second) = after_swap(1, 4)
  crewmate = each("Jun", "Ines")
  first.type("Lena watches", crewmate)
  expect first.has_text(css("body"), "sits behind") == (crewmate == "Jun")
  expect first.is_visible("Jun sits behind Lena's back.") == (crewmate == "Jun")
  for tab in [first, second] {
    expect names(tab) == "Ines Lena Jun Kofi Otto Milo Noor Pia"
    expect orders(tab) == "Jun>Lena Kofi>Jun Lena>Ines Milo>Otto Noor>Milo Otto>Kofi Pia>Noor"
  }

  expect first.is_disabled("Undo") and raced(first) == "No medal, in 69.33 s"
}

// The first tab shows the starting race, and the second has since chosen the German rig.
fn after_rigging() -> (BrowserTab, BrowserTab) {
  (first, second) = (finished(), open_tab("/"))
  first.click("Reset the lineup")
  expect result(first) == "No medal, in 65.96 s" and first.is_disabled("Undo")
  second.type("Rig", "German")
  expect result(first) == "No medal, in 65.96 s" and first.value("Rig") == "standard"
  (first, second)
}

test "choosing the rig that another tab chose closes the race, and touches neither tab's Undo" {
  (first, second) = after_rigging()
  first.type("Rig", "German")
  expect first.is_visible("Start the race") and first.value("Rig") == "german"
  expect first.is_disabled("Undo") and second.is_enabled("Undo")
}

test "a reset to the lineup on show closes its race once another tab has changed the lineup" {
  (first, second) = after_rigging()
  first.click("Reset the lineup")
  expect first.is_visible("Start the race")
  for tab in [first, second] { expect tab.value("Rig") == "standard" }
  first.click("Undo")
  for tab in [first, second] { expect tab.value("Rig") == "german" }
}

type Control = menu | list | clicks | drag

fn name_in(lineup: Lineup, seat: Seat) -> Text { Heat.caterpillar.crew()[lineup.rowers[seat]].name }

// Uses a control on two of the seats that the tab shows, of which `ahead` is nearer Stroke.
fn use(tab: BrowserTab, control: Control, shown: Lineup, seat: Seat, ahead: Seat) {
  match control {
    :menu => tab.type("{name_in(shown, seat)} watches", name_in(shown, ahead))
    :list => move_in_list(tab, name_in(shown, seat), ahead)
    :drag => swap_on_boat(tab, seat, ahead)
    :clicks => for clicked in [seat, ahead] { click_seat(tab, clicked) }
  }
}

// A tab falls behind while it shows a race, or if it hasn't yet heard of another tab's save.
test "every control acts on the chosen rowers in the newest lineup, however far behind its tab is" {
  set_time_limit(240s)
  (is_racing, follows) = (each(true, false), each(false, true))
  tab = open_tab("/")
  tab.set_frame_rate(1)
  if follows { tab.click(follow_box) }
  var shown = Lineup(), rng = random.new(2)
  for turn in 0..16 {
    newest = coached(
      Rig.all[rng.below(4)],
      List.filled_by(12, _ => (Seat(rng.below(8)), Seat(rng.below(8)))),
    )
    control = Control.all[turn % if is_racing { 2 } else { 4 }]
    seat = Seat(2 + rng.below(6))
    ahead = Seat(((shown.watched[seat] else 0) + 1 + rng.below(seat - 1)) % seat)
    if is_racing { tab.press_in("Start the race", "enter") }
    store_lineup(tab, :caterpillar, newest, is_heard: is_racing)
    use(tab, control, shown, seat, ahead)

    rower = newest.rowers.find(shown.rowers[seat]) else panic("no such rower")
    crewmate = newest.rowers.find(shown.rowers[ahead]) else panic("no such rower")
    var expected = copy newest
    match control {
      :menu | :clicks => _ = expected.watch(rower, crewmate)
      :list => expected.move(rower, ahead)
      :drag => expected.swap(rower, crewmate)
    }

    if follows and control is :list | :drag { expected.carry_orders(newest) }
    saved = json.decode<Logbook>(tab.stored(:local, "logbook") else `{}`)
    expect saved.lineup_for(:caterpillar) == expected and tab.is_visible("Start the race")
    expect names(tab) == seats.map(it => name_in(expected, it)).join(" ")
    for watcher in 1..8 {
      expect tab.value("{name_in(expected, watcher)} watches").to_int() == expected.watched[watcher]
    }

    refusal = "{name_in(shown, ahead)} sits behind {name_in(shown, seat)}'s back."
    expect tab.is_visible(refusal) == (control is :menu | :clicks and rower < crewmate)
    shown = expected

    // This lets the toasts go.
    wait(6s)
  }
}
