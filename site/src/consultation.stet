// What the coach has said about the lineup on show.
import ./playback
import ./regatta
import ./rules/advice { Advice, advise }

pub type Stage = unasked | stumped | nudged(Advice)

pub var stage = Stage.unasked

live is_racing = playback.shown is not none and not playback.has_finished

task forget {
  restart on regatta.heat, regatta.lineup, @is_racing

  @stage = :unasked
}

pub fn ask() {
  @stage = match advise(regatta.heat, regatta.lineup) {
    some(found) => :nudged(found)
    none => :stumped
  }
}
