// Lengths as fractions of a beat, and the grid that turns them into whole ticks.
import ./divisors
import ./motif { Ticks }
import ./place { Place }

pub type Positive = Int where it > 0

pub data Beats { numerator: Positive, denominator: Positive }

pub const one_beat = Beats { numerator: 1, denominator: 1 }

// The two numbers of a text such as 3/2. A whole number is over 1.
spec fn fraction_in(text: [u8]) -> (Int, Int)? {
  (before, after) = text.cut('/')
  some(top) = before.parse_digits(10) else return none
  some(digits) = after else return (top, 1)
  if digits.parse_digits(10) is some(bottom) { (top, bottom) } else { none }
}

// Says that the text is a fraction with exactly the value of `numerator / denominator`.
pub spec fn reads_as(text: [u8], numerator: Int, denominator: Int) -> Bool {
  fraction_in(text) is some((top, bottom))
    and bottom > 0
    and top * denominator == numerator * bottom
}

// Reads a length such as 2 or 3/2.
pub fn Beats.parse(text: Str) -> Beats? {
  claim (result is not none)
    == (fraction_in(text) is some((top, bottom)) and top > 0 and bottom > 0)
  claim if result is some(length) { reads_as(text, length.numerator, length.denominator) }

  (top, bottom) = text.cut('/')
  numerator = try Positive.of(try top.parse_digits(10))
  denominator = try Positive.of(try (bottom else "1").parse_digits(10))
  common = numerator.gcd(denominator)
  Beats { numerator: numerator / common, denominator: denominator / common }
}

// A script gets the coarsest grid on which all of its lengths fall, so that triplets against
// quintuplets need no rounding. `divided_at` is the last note or rest that made it finer, or none
// if the beat isn't divided.
pub data Grid { ticks_per_beat: Positive = 1, divided_at: Place? = none }

// Says that the length is a whole number of ticks.
spec fn Grid.fits(self, length: Beats) -> Bool { @ticks_per_beat % length.denominator == 0 }

// Returns a grid that has this one's ticks and also fits the length that is written at `place`, or
// none if it's too fine to hold.
pub fn Grid.refined(self, length: Beats, place: Place) -> Grid? {
  claim if result is some(finer) {
    finer.fits(length) and every earlier: Beats {
      if @fits(earlier) { finer.fits(earlier) }
    }
  }

  // No coarser grid would do, so a length is refused only if none can hold it.
  claim every other: Grid {
    if other.ticks_per_beat % @ticks_per_beat == 0 and other.fits(length) {
      result is some(finer) and finer.ticks_per_beat <= other.ticks_per_beat
    }
  } by {
    divisors.is_least_multiple(@ticks_per_beat, length.denominator, other.ticks_per_beat)
  }

  factor = length.denominator / length.denominator.gcd(@ticks_per_beat)
  if factor == 1 { return self }
  Grid { ticks_per_beat: try @ticks_per_beat.checked_mul(factor), divided_at: place }
}

// Returns none if there are too many ticks to hold.
pub fn Grid.ticks(self, length: Beats) -> Ticks? {
  require @ticks_per_beat % length.denominator == 0

  claim (result is none)
    == (length.numerator * (@ticks_per_beat / length.denominator) > Int.max_value())

  // Nothing is rounded.
  claim if result is some(ticks) {
    ticks * length.denominator == length.numerator * @ticks_per_beat
  }

  try length.numerator.checked_mul(@ticks_per_beat / length.denominator)
}

// Writes a time in beats, as a whole number or a fraction in its lowest terms. It's inline because
// every row of the list calls it twice.
pub inline fn Grid.text(self, ticks: Ticks) -> Text {
  claim reads_as(result, ticks, @ticks_per_beat)
  claim result.bytes.has('/') == (ticks % @ticks_per_beat != 0)
  claim fraction_in(result) is some((top, bottom)) and top.gcd(bottom) == 1

  proof divisors.reduces_fully(ticks, @ticks_per_beat)
  common = ticks.gcd(@ticks_per_beat)
  if common == @ticks_per_beat { return "{ticks / common}" }
  "{ticks / common}/{@ticks_per_beat / common}"
}
