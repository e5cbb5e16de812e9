// How figures are written.

// This rounds down, so a time that wins never looks the same as the time that it beat.
pub fn seconds(ms: Int) -> Text { "{ms / 1000}.{(ms % 1000 / 10).zero_pad(2)} s" }

expect seconds(49_699) == "49.69 s" and seconds(52_050) == "52.05 s"

pub fn signed(number: Int) -> Text {
  if number < 0 { "−{-number}" } else { "+{number}" }
}

expect signed(-4) == "−4" and signed(12) == "+12"
