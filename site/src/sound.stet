import browser
import icons { Icon }

import ./chimes { Note }
import ./playback

var is_on = false

// A browser only allows sound after a click, so this is made when it's first turned on.
var audio: AudioContext? = none

fn toggle() {
  @is_on = not @is_on
  if @audio is none and window.supports("AudioContext") { @audio = AudioContext() }
}

// Each frame's notes are played during the next, which keeps the gaps between them exact.
task play_notes {
  run while @is_on and playback.is_playing

  loop {
    from = playback.clock
    _ = await Window.next_frame()
    race = playback.shown else return
    context = @audio else return

    // A jump to another clash would otherwise play all the strokes in between.
    if playback.clock - from > 500.0 { continue }
    for note in chimes.between(race, from, playback.clock) {
      ring(context, note, (note.time - from) / playback.speed.factor / 1000.0)
    }
  }
}

fn ring(context: AudioContext, note: Note, delay: F64) {
  start = context.current_time + delay
  end = start + if note.is_harsh { 0.14 } else { 0.5 }
  tone = OscillatorNode(
    context,
    frequency: note.hertz,
    type: if note.is_harsh { :square } else { :triangle },
  )
  volume = GainNode(context)
  volume.gain.set_value_at_time(0.08, start)
  volume.gain.exponential_ramp_to_value_at_time(0.001, end)
  tone.connect(volume)
  volume.connect(context.destination)
  tone.start(start)
  tone.stop(end)
}

pub view SoundSwitch() {
  <button
    class="icon ghost"
    aria-label="Sound"
    aria-pressed={@is_on}
    data-tip="Hear each catch"
    on.click={toggle()}
  >
    <Icon name={if @is_on { icons.volume_2 } else { icons.volume_x }}/>
  </button>
}
