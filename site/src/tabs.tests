// Two tabs against a model, in which each heat has just one lineup.
import json
import random
import test_tabs { BrowserTab, css, open_tab }

import ./rules/boat { Rig, Seat }
import ./rules/heats { Heat }
import ./rules/lineup { Lineup }
import ./rules/logbook { Logbook }

with test_tabs

type Deed = order_bow(Seat) | set_rig(Rig) | reset | undo | start_or_stop | switch_heat

const deeds: List<Deed> = [
  :order_bow(0), :order_bow(3), :set_rig(:german), :set_rig(:italian), :reset, :undo, :undo,
  :start_or_stop, :start_or_stop, :switch_heat,
]

// `raced` is the lineup of the race that's showing.
data Player { tab: BrowserTab, heat: Int = 0, raced: Lineup? = none, undos: List<Lineup> = [] }

// Does the deed on the page, and to the model's lineup for the heat that's open.
fn Player.act(edit self, deed: Deed, edit lineup: Lineup) {
  match deed {
    :order_bow(target) => {
      @tab.type(css(".seats li:last-child select"), Heat.all[@heat].crew()[target].name)
      _ = lineup.watch(7, target)
    }
    :set_rig(rig) => {
      @tab.type("Rig", rig.label)
      lineup.set_rig(rig)
    }
    :reset => {
      @tab.click("Reset the lineup")
      lineup = Lineup()
    }
    :undo => {
      @tab.press("ctrl+z")
      if @undos.pop() is some(earlier) { lineup = earlier }
    }
    :start_or_stop => {
      @tab.press_in(if @raced is none { "Start the race" } else { "Stop" }, "enter")
      @raced = if @raced is none { lineup } else { none }
    }
    :switch_heat => {
      self = Player { tab: @tab, heat: 1 - @heat }
      @tab.click(css("nav button:nth-child({@heat + 1})"))
    }
  }
}

// Whether the deed asks for something other than what the tab shows.
fn alters(deed: Deed, shown: Lineup) -> Bool {
  match deed {
    :order_bow(target) => shown.watched[7] != target
    :set_rig(rig) => shown.rig != rig
    :reset => shown != Lineup()
    else => true
  }
}

// A page is slow to open, so this draws one long session and not many short ones.
test "each change in either tab builds on all those before it, and spares a race" {
  set_time_limit(240s)
  var players = [Player { tab: open_tab("/") }, Player { tab: open_tab("/") }]
  var lineups = [Lineup(), Lineup()], rng = random.new(1)
  for player in players { player.tab.set_frame_rate(1) }
  for _ in 0..120 {
    (own, deed) = (rng.below(2), deeds[rng.below(deeds.size)])
    other = 1 - own
    heat = players[own].heat
    before = copy lineups[heat]
    if not alters(deed, players[own].raced else before) { continue }

    players[own].act(deed, edit lineups[heat])
    if deed is :order_bow(_) | :set_rig(_) | :reset { players[own].raced = none }
    if lineups[heat] != before {
      players[own].raced = none
      if deed != :undo { players[own].undos.push(before) }
      if players[other].heat == heat { players[other].undos = [] }
    }

    saved = json.decode<Logbook>(players[own].tab.stored(:local, "logbook") else `{}`)
    for number, lineup in lineups { expect saved.lineup_for(Heat.all[number]) == lineup }
    for player in players {
      shown = player.raced else lineups[player.heat]
      expect player.tab.value("Rig") == shown.rig.name
      expect player.tab.value(css(".seats li:last-child select")).to_int() == shown.watched[7]
      expect player.tab.is_visible("Stop") == (player.raced is not none)
      expect player.tab.is_disabled("Undo") == player.undos.is_empty()
    }
  }
}
