import ./rower { Crew, Rower }
import ./stroke { Stroke }
import ./timing { Catch }

// Eight of the same rower, who takes 1,500 ms over a stroke.
pub fn twins(reaction: rower.Delay = 0) -> Crew {
  List.filled(8, Rower { name: "Twin", pace: 40, strength: 5, reaction })
}

pub fn stroke_with(slips: [timing.Upset]) -> Stroke {
  Stroke { catches: slips.map(slip => Catch { due: 1000, slip }) }
}
