// Whether an answer lands where a slip would put it.
import ./decibels { FivePlaces }
import ./hops { total }
import ./questions { Attempt, Question }
import ./ratios { Fraction }

// How close a typed number has to be. Hops always have to land on the spot.
pub type Fit = exactly | within_a_tenth | to_the_nearest_tenth

// Whether the answer makes this change, in hops or in the decibels that were asked for.
pub fn lands_on(question: Question, attempt: Attempt, change: FivePlaces, fit: Fit) -> Bool {
  match attempt {
    :hopped(chain) => FivePlaces(total(chain)) == change
    :said(_, unit) if unit == :times or unit != question.unit() => false
    :said(value, _) => fit.allows(value, FivePlaces(question.origin()) + change)
  }
}

pub fn lands_either_way(question: Question, attempt: Attempt, size: FivePlaces, fit: Fit) -> Bool {
  lands_on(question, attempt, size, fit) or lands_on(question, attempt, -size, fit)
}

const one: FivePlaces = 1
const tenth: FivePlaces = 0.1

fn Fit.allows(self, value: Fraction, target: FivePlaces) -> Bool {
  // Both are multiplied by the fraction's bottom, so that nothing is rounded.
  gap = (i128(one.units) * value.top - i128(target.units) * value.bottom).abs()
  a_tenth = i128(tenth.units) * value.bottom
  match self {
    :exactly => gap == 0
    :within_a_tenth => gap <= a_tenth
    :to_the_nearest_tenth => 2 * gap < a_tenth
  }
}
