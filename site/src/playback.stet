// The race that's being shown, and how far into it the page is.
import ./rules/moments
import ./rules/race { Race }
import ./rules/trace { Trace, trace_back }

pub table Speed | label: Str | factor: F64 {
  slow          | "¼×"       | 0.25
  normal        | "1×"       | 1.0
  fast          | "4×"       | 4.0
}

// This is none while the boat is at the dock.
pub var shown: Race? = none

// This is in milliseconds from the start.
pub var clock = 0.0
pub var is_playing = false
pub var speed = Speed.normal

// Once the line has been crossed, the result stays up wherever the clock is put.
pub var has_finished = false

// The clock goes no further than this.
pub live end =
  @shown.map(race => if @has_finished { moments.replay_end(race) } else { race.time }) else 0

// The replay of one clash pauses here.
var pause_at: F64? = none

pub var clash_index = 0
pub live incidents = @shown?.incidents() else []
pub live traced = trace_clash()

fn trace_clash() -> Trace? {
  if not @has_finished { return none }
  trace_back(try @shown, try @incidents.get(@clash_index))
}

pub fn start(race: Race) {
  stop()
  @shown = race
  @is_playing = true
}

pub fn stop() {
  @shown = none
  @clock = 0.0
  @is_playing = false
  @has_finished = false
  @pause_at = none
  @clash_index = 0
}

pub fn set_speed(chosen: Speed) { @speed = chosen }

pub fn play_or_pause() {
  finish = @shown?.time else return
  if not @is_playing and @clock >= F64(finish) { @clock = 0.0 }
  @is_playing = not @is_playing
}

pub fn seek(time: F64) {
  @is_playing = false
  @pause_at = none
  advance_to(time)
}

pub fn skip_to_finish() { seek(F64.infinity()) }

pub fn step_clash(steps: Int) {
  if @traced is not none {
    show_clash((@clash_index + steps).floor_mod(@incidents.size))
  }
}

// Winds the race to just after the blades meet.
pub fn show_clash(index: Int) {
  race = @shown else return
  @clash_index = index
  seek(F64(moments.clash_pause(race, @incidents[index])))
}

// Plays from a moment before the first late catch, up to the clash.
pub fn replay_trace() {
  race = @shown else return
  origin = @traced?.origin() else return
  show_clash(@clash_index)
  @pause_at = @clock
  @clock = max(F64(race.strokes[origin.stroke].beat()) - 900.0, 0.0)
  @is_playing = true
}

fn advance_to(time: F64) {
  if @shown is none { return }
  @clock = time.clamp(0.0, F64(@end))
  if @clock == F64(@end) {
    @is_playing = false
    @has_finished = true
  }
}

task run_clock {
  run while @is_playing

  var last_frame = await Window.next_frame()
  loop {
    now = await Window.next_frame()

    // A hidden tab gets no frames, so a long gap counts as a short one.
    advance_to(@clock + min(now - last_frame, 250.0) * @speed.factor)
    last_frame = now
    if @pause_at is some(time) and @clock >= time { seek(time) }
  }
}
