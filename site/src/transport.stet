// The controls that play, pause and wind the race.
import icons { Icon }

import ./playback { Speed }
import ./words

const arrow_step_ms = 100.0

// The slider's own `step` won't do, since it would also round a drag and the moment of a clash.
fn wind(event: KeyEvent) {
  match event.key {
    "ArrowRight" | "ArrowUp" => playback.seek(playback.clock + arrow_step_ms)
    "ArrowLeft" | "ArrowDown" => playback.seek(playback.clock - arrow_step_ms)
    else => return
  }

  event.prevent_default()
}

pub view Transport() {
  live time = playback.clock.to_int_clamped()

  <button
    class="icon ghost"
    aria-label={if playback.is_playing { "Pause" } else { "Play" }}
    on.click={playback.play_or_pause()}
  >
    <Icon name={if playback.is_playing { icons.pause } else { icons.play }}/>
  </button>
  <input
    type="range"
    class="scrubber"
    aria-label="Race time"
    aria-valuetext={words.seconds(@time)}
    min="0"
    max={playback.end}
    value={@time}
    on.input={playback.seek(F64(value))}
    on.keydown={wind(event)}
  />
  <div class="segmented" role="group" aria-label="Speed">
    for speed in Speed.all {
      <button aria-pressed={playback.speed == speed} on.click={playback.set_speed(speed)}>
        {speed.label}
      </button>
    }
  </div>
}
