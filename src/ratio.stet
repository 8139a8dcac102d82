// A performance index, kept as an exact fraction. Above 1 is good.

pub type Threshold = Decimal(2) where it >= 0

pub data Ratio { numerator: Int, denominator: Int } where numerator >= 0 and denominator > 0

// There's no index until there's something to compare with.
pub fn between(numerator: Int, denominator: Int) -> Ratio? {
  require numerator >= 0 and denominator >= 0

  if denominator == 0 { none } else { Ratio { numerator, denominator } }
}

pub fn is_below(index: Ratio?, threshold: Threshold) -> Bool {
  claim result
    == (index is some(ratio) and ratio.numerator * 100 < threshold.units * ratio.denominator)

  index is some(ratio) and ratio.hundredths() < threshold.units
}

// This rounds down, so an index that misses a threshold is never printed as if it met it.
fn Ratio.hundredths(self) -> i128 { i128(@numerator) * 100 / @denominator }

pub Ratio is Shown {
  fn text(self) -> Text {
    "{@hundredths() / 100}.{Int(@hundredths() % 100).zero_pad(2)}"
  }
}

expect between(5, 0) is none and not is_below(between(0, 0), 1)
expect between(9499, 10_000)?.text() == "0.94" and is_below(between(9499, 10_000), 0.95)
expect between(95, 100)?.text() == "0.95" and not is_below(between(95, 100), 0.95)
expect between(Int.max_value(), 1)?.text() == "9223372036854775807.00"
