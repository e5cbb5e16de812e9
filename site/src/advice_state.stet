// What the coach has said about the lineup on show, and the answers that he has left.
import json
import storage
import widgets/toasts

import ./playback
import ./regatta
import ./rules/advice { Advice, advise }
import ./rules/answers { Answers }

const answers_key = "answers"

pub type Stage = unasked | stumped | nudged(Advice) | answered(Advice)

pub var stage = Stage.unasked

// These are kept apart from the logbook, where another tab's save could write over them.
live answers = storage.slot(answers_key, Answers())

live has_gold = regatta.medal_in(regatta.heat) == :gold
pub live is_free = @has_gold or @answers.value.has(regatta.heat, regatta.on_show)
pub live answers_left = @answers.value.left(regatta.heat)

live is_racing = playback.shown is not none and not playback.has_finished

task forget {
  restart on regatta.heat, regatta.on_show, regatta.orders_follow, @is_racing

  @stage = :unasked
}

pub fn ask() {
  @stage = match advise(regatta.heat, regatta.on_show, regatta.orders_follow) {
    some(found) => :nudged(found)
    none => :stumped
  }
}

pub fn tell() {
  :nudged(found) = @stage else return
  if @is_free or pay() { @stage = :answered(found) }
}

// A reload would refund an answer that wasn't saved, so that doesn't count as paid for. The slot's
// own `change` won't do, since it keeps a change that it couldn't save.
fn pay() -> Bool {
  @answers.read_again()
  var newest = copy @answers.value
  if not newest.spend(regatta.heat, regatta.on_show) { return false }
  if Storage.set(:local, answers_key, json.encode(newest)) { return true }

  toasts.show("The coach can't answer, since this browser can't save the count.", kind: :warning)
  false
}
