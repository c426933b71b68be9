// How levels, changes and ratios are written.
import ./decibels { Decibels }
import ./hops { Change, Hop }
import ./ratios { Fraction, taught_ratio }

// A whole number or Decibels, with a proper minus sign. It has a tenth where there is one, as in
// −92.4, and is otherwise just −92.
pub fn number<N: Number>(value: N) -> Text {
  if value < 0 { "−{digits(0 - value)}" } else { digits(value) }
}

fn digits<N: Number>(size: N) -> Text { "{size}".without_trailing_zeros() }

pub fn signed<N: Number>(value: N) -> Text {
  if value > 0 { "+{digits(value)}" } else { number(value) }
}

pub fn dbm<N: Number>(level: N) -> Text { "{number(level)} dBm" }

pub fn db<N: Number>(change: N) -> Text { "{signed(change)} dB" }

// A count of tenths, as in 0.5 or 2.
pub fn in_tenths(count: Int) -> Text { digits(Decibels.units(count)).with_commas() }

// A size such as 6.25, 40 or 20,000.
fn decimal(size: F64) -> Text {
  size.to_fixed(if size < 1000.0 { 3 } else { 0 }).without_trailing_zeros().with_commas()
}

// How many times stronger or weaker, without saying which.
pub fn times(ratio: Fraction) -> Text {
  decimal(F64(max(ratio.top, ratio.bottom)) / F64(min(ratio.top, ratio.bottom)))
}

// What to do to the power, as in ×2 or ÷40.
pub fn factor(ratio: Fraction) -> Text {
  if ratio.top < ratio.bottom { "÷{times(ratio)}" } else { "×{times(ratio)}" }
}

pub fn hop_factor(hop: Hop) -> Text { factor(ratios.ratio_of([hop])) }

// The hops' decibels as a sum, as in "−10 − 3 − 3".
pub fn sum_of(chain: [Hop]) -> Text { as_sum(chain.map(hop => Decibels(hop.decibels))) }

pub fn as_sum(terms: [Decibels]) -> Text {
  first = terms.first() else return "0"
  rest = terms[1..].map(term => " {if term < 0 { "−" } else { "+" }} {number(term.abs())}")
  number(first) + rest.join("")
}

pub fn product_of(chain: [Hop]) -> Text { chain.map(hop_factor).join(" ") }

// What a change means, as in "40 times weaker".
pub fn meaning(change: Change) -> Text {
  if change == 0 { return "the same power" }
  "{times(taught_ratio(change))} times {direction(change)}"
}

pub fn direction(change: Int) -> Str {
  if change < 0 { "weaker" } else { "stronger" }
}

// What a calculator gives for `times`, to four figures, which is enough to show that 3 dB isn't
// quite double.
pub fn exact_times(change: Change) -> Text {
  size = change.abs()
  decimal(10.0.pow(F64(size % 10) / 10.0).round_to(3) * 10.0.powi(size / 10))
}
