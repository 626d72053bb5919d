// Lengths as fractions of a beat, and the grid that turns them into whole ticks.
import ./motif { Ticks }

pub type Positive = Int where it > 0

pub data Beats { numerator: Positive, denominator: Positive }

pub const one_beat = Beats { numerator: 1, denominator: 1 }

// Reads a length such as 2 or 3/2.
pub fn Beats.parse(text: Str) -> Beats? {
  (top, bottom) = text.cut('/')
  numerator = try Positive.of(try top.parse_digits(10))
  denominator = try Positive.of(try (bottom else "1").parse_digits(10))
  common = numerator.gcd(denominator)
  Beats { numerator: numerator / common, denominator: denominator / common }
}

// A script gets the coarsest grid on which all of its lengths fall, so that triplets against
// quintuplets need no rounding.
pub data Grid { ticks_per_beat: Positive = 1 }

// Returns a grid that has this one's ticks and also fits `length`, or none if it's too fine to
// hold.
pub fn Grid.refined(self, length: Beats) -> Grid? {
  factor = length.denominator / length.denominator.gcd(@ticks_per_beat)
  Grid { ticks_per_beat: try @ticks_per_beat.checked_mul(factor) }
}

// Returns none if there are too many ticks to hold.
pub fn Grid.ticks(self, length: Beats) -> Ticks? {
  require @ticks_per_beat % length.denominator == 0

  claim (result is none)
    == (length.numerator * (@ticks_per_beat / length.denominator) > Int.max_value())

  // Nothing is rounded.
  claim if result is some(ticks) {
    ticks * length.denominator == length.numerator * @ticks_per_beat
  }

  try length.numerator.checked_mul(@ticks_per_beat / length.denominator)
}

// Writes a time in beats, as a whole number or a fraction in its lowest terms.
pub fn Grid.text(self, ticks: Ticks) -> Text {
  common = ticks.gcd(@ticks_per_beat)
  if common == @ticks_per_beat { return "{ticks / common}" }
  "{ticks / common}/{@ticks_per_beat / common}"
}
