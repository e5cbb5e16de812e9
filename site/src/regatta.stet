// The heat that's open, the player's lineup for it, and their results so far.
import storage
import extra/undo
import widgets/toasts

import ./playback
import ./rules/advice { Advice }
import ./rules/boat { Rig, Seat }
import ./rules/heats { Heat, Medal }
import ./rules/lineup { Lineup, Revision, RowerId, SeatChange }
import ./rules/logbook { Logbook }
import ./rules/rower { seat_crew }
import ./words

live logbook = storage.slot("logbook", Logbook {}, on.outside_change: catch_up())

// This is kept apart from the logbook, which a tab that runs an older game would save without it.
live following = storage.slot("orders_follow", false)
pub live orders_follow = @following.value

// Each tab has its own heat.
pub var heat: Heat = @logbook.value.open_heat

// Tabs on the same heat share its newest lineup. Every change and every Undo is made to this one.
var newest: Lineup = @logbook.value.lineup_for(@heat)
var history = undo.History<Lineup>.new()

// The page shows the newest lineup too, unless a race is up. A race keeps the lineup that rowed it,
// so the two differ just when another tab has made a change since it started.
var at_race_start = Lineup()
pub live on_show = if playback.shown is none { @newest } else { @at_race_start }

pub live crew = seat_crew(@heat.crew(), @on_show)
pub live can_undo = @history.can_undo()
pub live best_times = Map.of(Heat.all, it => (it, @logbook.value.best_time(it)))

pub fn medal_in(heat: Heat) -> Medal? { heat.medal(try @best_times[heat]) }
pub fn rower_in(seat: Seat) -> RowerId { @on_show.rowers[seat] }
pub fn name_in(seat: Seat) -> Text { name_of(rower_in(seat)) }
fn name_of(rower: RowerId) -> Text { @heat.crew()[rower].name }

pub fn open(chosen: Heat) {
  if chosen == @heat { return }
  playback.stop()
  @history.clear()
  @heat = chosen
  @newest = @logbook.value.lineup_for(chosen)
  @logbook.change(it => it.open_heat = chosen)
}

fn catch_up() {
  stored = @logbook.value.lineup_for(@heat)
  if stored == @newest { return }
  @newest = stored

  // Undo would now take back the other tab's work too.
  @history.clear()
}

pub fn start_race() {
  @at_race_start = @newest
  playback.start(@heat.row(@at_race_start))
}

task record_finish {
  run while playback.has_finished

  (rowed, seating) = (@heat, @at_race_start)
  @logbook.change(it => it.record_finish(rowed, seating))
}

pub fn set_orders_follow(is_on: Bool) { @following.set(is_on) }

// These three take rowers, who may have other seats in the newest lineup than in the one on show.
pub fn watch(watcher: RowerId, crewmate: RowerId) {
  revise(it => {
    if not it.watch(it.seat_of(watcher), it.seat_of(crewmate)) {
      toasts.show("{name_of(crewmate)} sits behind {name_of(watcher)}'s back.", kind: :warning)
    }
  })
}

pub fn swap(one: RowerId, other: RowerId) {
  reseat(it => :swap(it.seat_of(one), it.seat_of(other)))
}

pub fn move(rower: RowerId, to: Seat) { reseat(it => :move(it.seat_of(rower), to)) }

pub fn set_rig(rig: Rig) { revise(it => it.set_rig(rig)) }
fn set_lineup(chosen: Lineup) { revise(it => it = chosen) }
pub fn reset() { set_lineup(Lineup()) }

// The coach's advice is about the lineup on show, and replaces whatever is newer.
pub fn take_advice(advice: Advice) { revise(it => adopt(edit it, advice.improved)) }

pub fn restore_fastest() {
  fastest = @logbook.value.fastest.get(@heat) else return
  set_lineup(fastest)
}

pub fn take_back() {
  if @history.undo(edit @newest) { close_race_and_save() }
}

fn reseat(change: fn(Lineup) -> SeatChange) {
  revise(it => adopt(edit it, it.reseated(change(it), @orders_follow)))
}

// The player expects every order to follow, so they're told of any that couldn't.
fn adopt(edit lineup: Lineup, revision: Revision) {
  lineup = revision.lineup
  if revision.given_new_orders.is_empty() { return }
  toasts.show(words.new_orders(revision.given_new_orders.map(rower => name_of(rower))))
}

fn revise(change: fn(edit Lineup)) {
  // Word of another tab's save may still be on its way.
  @logbook.read_again()
  catch_up()

  var revised = copy @newest
  change(edit revised)

  // A request that changes nothing, such as a refused order, leaves a race up. But a race that's
  // out of date is closed even so, to show the lineup that the request was tried on. Undo gets no
  // step.
  is_race_out_of_date = @on_show != @newest
  if revised == @newest and not is_race_out_of_date { return }
  @history.change(edit @newest, it => it = copy revised)
  close_race_and_save()
}

// A race is never shown beside a lineup that didn't row it.
fn close_race_and_save() {
  playback.stop()
  (current, seating) = (@heat, @newest)
  @logbook.change(it => it.latest[current] = seating)
}
