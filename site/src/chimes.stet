// Each seat has a note, so a crew that's together plays a chord, and one that isn't plays a run.
import ./rules/race { Race }

const hertz_by_seat = [196.0, 246.9, 293.7, 392.0, 440.0, 493.9, 587.3, 784.0]
const clash_hertz = 92.0

pub data Note { time: F64, hertz: F64, is_harsh: Bool = false }

// The notes that come after `from`, up to and including `to`.
pub fn between(race: Race, from: F64, to: F64) -> List<Note> {
  var notes = List<Note>()
  for stroke in race.strokes {
    for seat, caught in stroke.catches {
      time = F64(caught.time())
      if not (from < time <= to) { continue }
      notes.push(Note { time, hertz: hertz_by_seat[seat] })
      if stroke.clashes(race.rig).any(clash => clash.later == seat) {
        notes.push(Note { time, hertz: clash_hertz, is_harsh: true })
      }
    }
  }

  notes
}
