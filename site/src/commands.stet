// The keyboard's shortcuts.
import widgets/shortcuts { Command }

import ./playback
import ./regatta

pub type Action = advance | play | next_clash | undo

pub const all: List<Command<Action>> = [
  Command { id: :advance, label: "Start, skip to the finish, or go back to the lineup", keys: "r" },
  Command { id: :play, label: "Play or pause", keys: "p" },
  Command { id: :next_clash, label: "Trace the next clash", keys: "n" },
  Command { id: :undo, label: "Undo a change", keys: "mod+z" },
]

pub fn run(chosen: Action, is_repeat: Bool) {
  match chosen {
    // These go round in a cycle, so a held key would stop anywhere.
    :advance | :play if is_repeat => {}
    :advance if playback.shown is none => regatta.start_race()
    :advance if playback.has_finished => playback.stop()
    :advance => playback.skip_to_finish()
    :play => playback.play_or_pause()
    :next_clash => playback.step_clash(1)
    :undo => regatta.take_back()
  }
}
