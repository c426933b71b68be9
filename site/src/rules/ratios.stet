// The power ratio that a chain of hops stands for. Ratios are exact fractions, so that the prover
// can say which answers are accepted.
import ./hops { Chain, Change, Hop, hops_for, max_hops }

pub const max_part = 1_000_000_000_000_000

pub type Top = Int where -max_part <= it <= max_part
pub type Bottom = Int where 1 <= it <= max_part
pub data Fraction { top: Top, bottom: Bottom = 1 }

// Three decibels are only about double, so two routes to one place can differ by almost 5%. The
// next whole decibel is 26% away.
pub fn Fraction.is_about(self, target: Fraction) -> Bool {
  mine = i128(@top) * target.bottom
  theirs = i128(target.top) * @bottom
  19 * theirs <= 20 * mine <= 21 * theirs
}

// A calculator says that double is 3.01 dB, and that should pass for 3.
pub fn Fraction.is_within_a_tenth_of(self, whole: Int) -> Bool {
  10 * (i128(@top) - i128(whole) * @bottom).abs() <= @bottom
}

pub fn Fraction.inverted(self) -> Fraction {
  require @top >= 1

  Fraction { top: @bottom, bottom: @top }
}

pub fn Fraction.negated(self) -> Fraction { Fraction { ..self, top: -@top } }

pub fn Fraction.to_float(self) -> F64 { F64(@top) / F64(@bottom) }

// What the hops do to the power, by the taught approximations.
pub fn ratio_of(chain: Chain) -> Fraction {
  claim result.top >= 1

  (tens, threes) = counts(chain)
  ratio_of_counts(tens, threes)
}

// The ratio that a worked answer arrives at.
pub fn taught_ratio(change: Change) -> Fraction { ratio_of(hops_for(change)) }

type Count = Int where -max_hops <= it <= max_hops

// How many tens and threes are left once opposite hops have canceled.
fn counts(chain: Chain) -> (Count, Count) {
  (net(chain, :up_ten, :down_ten), net(chain, :up_three, :down_three))
}

fn net(chain: Chain, up: Hop, down: Hop) -> Count {
  chain.count(hop => hop == up) - chain.count(hop => hop == down)
}

fn ratio_of_counts(tens: Count, threes: Count) -> Fraction {
  Fraction {
    top: 10.pow(max(tens, 0)) * 2.pow(max(threes, 0)),
    bottom: 10.pow(max(-tens, 0)) * 2.pow(max(-threes, 0)),
  }
}

// Whichever hops someone takes to a change, their ratio is close enough to the worked one.
pub proof fn every_route_agrees(chain: Chain, change: Change) {
  require hops.total(chain) == change
  claim ratio_of(chain).is_about(taught_ratio(change))
  claim taught_ratio(change).is_about(ratio_of(chain))

  worked = hops_for(change)
  counts_add_up(chain)
  counts_add_up(worked)
  (tens, threes) = counts(chain)
  (worked_tens, worked_threes) = counts(worked)
  counts_agree(tens, threes, worked_tens, worked_threes)
  counts_agree(worked_tens, worked_threes, tens, threes)
}

proof fn counts_add_up(chain: [Hop]) {
  spec (up_tens, down_tens) =
    (chain.count(hop => hop == :up_ten), chain.count(hop => hop == :down_ten))
  spec (up_threes, down_threes) =
    (chain.count(hop => hop == :up_three), chain.count(hop => hop == :down_three))
  claim hops.total(chain) == 10 * (up_tens - down_tens) + 3 * (up_threes - down_threes)
  claim chain.size == up_tens + down_tens + up_threes + down_threes
}

proof fn counts_agree(tens: Count, threes: Count, other_tens: Count, other_threes: Count) {
  require 10 * tens + 3 * threes == 10 * other_tens + 3 * other_threes
  require tens.abs() + threes.abs() <= max_hops
    and other_tens.abs() + other_threes.abs() <= max_hops
  claim ratio_of_counts(tens, threes).is_about(ratio_of_counts(other_tens, other_threes)) by {
    cases tens
    cases threes
  }
}

// The true ratios for 0 to 9 dB, in thousandths.
const thousandths = [1000, 1259, 1585, 1995, 2512, 3162, 3981, 5012, 6310, 7943]

// A calculator's ratio, to four figures. It owes nothing to the hops, and only claims use it.
pub fn true_ratio(change: Change) -> Fraction {
  size = thousandths[change.abs() % 10] * 10.pow(change.abs() / 10)
  if change < 0 {
    Fraction { top: 1000, bottom: size }
  } else {
    Fraction { top: size, bottom: 1000 }
  }
}

pub spec fn is_within(value: Fraction, percent: Int, target: Fraction) -> Bool {
  (given, wanted) = (value.top * target.bottom, target.top * value.bottom)
  (100 - percent) * wanted <= 100 * given <= (100 + percent) * wanted
}

pub proof fn worked_ratio_is_true(change: Change) {
  claim is_within(taught_ratio(change), 2, true_ratio(change))
  claim is_within(taught_ratio(change).inverted(), 2, true_ratio(-change))

  worked = hops_for(change)
  (tens, threes) = counts(worked)
  counts_are_true(tens, threes, change)
}

proof fn counts_are_true(tens: Count, threes: Count, change: Change) {
  require 10 * tens + 3 * threes == change and threes.abs() <= 6

  spec ratio = ratio_of_counts(tens, threes)
  claim is_within(ratio, 2, true_ratio(change))
      and is_within(ratio.inverted(), 2, true_ratio(-change)) by {
    cases tens
    cases threes
  }
}
