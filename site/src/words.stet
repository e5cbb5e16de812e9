// How figures are written.
import ./rules/heats { Heat, Medal }
import ./rules/race { Race }
import ./rules/stroke { Clash }

// This rounds down, so a time that wins never looks the same as the time that it beat.
pub fn seconds(ms: Int) -> Text { "{ms / 1000}.{(ms % 1000 / 10).zero_pad(2)} s" }

expect seconds(49_699) == "49.69 s" and seconds(52_050) == "52.05 s"

pub fn signed(number: Int) -> Text {
  if number < 0 { "−{-number}" } else { "+{number}" }
}

expect signed(-4) == "−4" and signed(12) == "+12"

// `meters` is how far a rival is ahead.
pub fn lead(medal: Medal, meters: F64) -> Text {
  whole = meters.round().to_int_clamped()
  if whole == 0 { "{medal.label} level" } else { "{medal.label} {signed(whole)} m" }
}

expect lead(:gold, each(-0.4, 0.0, 0.4)) == "Gold level"
expect lead(:silver, 0.6) == "Silver +1 m" and lead(:bronze, -0.6) == "Bronze −1 m"

// `spread` is the time from the first blade in to the last.
pub table togetherness(spread: Int) -> Str {
  0..=119   => "Locked together"
  120..=259 => "Rippling"
  else      => "Chaos"
}

pub fn pair(race: Race, clash: Clash) -> Text {
  "{race.crew[clash.later].rower.name} and {race.crew[clash.earlier].rower.name}"
}

pub fn new_orders(names: [Text]) -> Text {
  require not names.is_empty()

  (others, last) = (names[..names.size - 1], names[names.size - 1])
  who = if others.is_empty() { "{last} has" } else { "{others.join(", ")} and {last} have" }
  "Rowers can only watch someone in front, so {who} new orders."
}

// How far a time is from the next medal up.
pub fn shortfall(heat: Heat, time: Int) -> Text {
  missed = Medal.all.last_where(medal => time >= heat.time_to_beat(medal))
    else return "You won {heat.title}"
  "{seconds(time - heat.time_to_beat(missed))} behind {missed.name}"
}

expect shortfall(:caterpillar, 50_000) == "0.30 s behind gold"
expect shortfall(:caterpillar, 51_000) == "0.70 s behind silver"
expect shortfall(:caterpillar, 49_000) == "You won The Caterpillar"
