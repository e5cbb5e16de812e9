// The race that's being shown, and how far into it the page is.
import ./rules/race { Race }

pub table Speed | label: Str | factor: F64 {
  slow          | "¼×"       | 0.25
  normal        | "1×"       | 1.0
  fast          | "4×"       | 4.0
}

// This is none while the boat is at the dock.
pub var shown: Race? = none

// This is in milliseconds from the start.
pub var clock = 0.0
pub var is_playing = false
pub var speed = Speed.normal

// Once the line has been crossed, the result stays up wherever the clock is put.
pub var has_finished = false

pub fn start(race: Race) {
  stop()
  @shown = race
  @is_playing = true
}

pub fn stop() {
  @shown = none
  @clock = 0.0
  @is_playing = false
  @has_finished = false
}

pub fn set_speed(chosen: Speed) { @speed = chosen }

pub fn play_or_pause() {
  finish = @shown?.time else return
  if @clock >= F64(finish) { @clock = 0.0 }
  @is_playing = not @is_playing
}

pub fn seek(time: F64) {
  @is_playing = false
  advance_to(time)
}

pub fn skip_to_finish() { seek(F64.infinity()) }

fn advance_to(time: F64) {
  finish = F64(@shown?.time else return)
  @clock = time.clamp(0.0, finish)
  if @clock == finish {
    @is_playing = false
    @has_finished = true
  }
}

task run_clock {
  run while @is_playing

  var last_frame = await Window.next_frame()
  loop {
    now = await Window.next_frame()

    // A hidden tab gets no frames, so a long gap counts as a short one.
    advance_to(@clock + min(now - last_frame, 250.0) * @speed.factor)
    last_frame = now
  }
}
