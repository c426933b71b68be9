// Claims about which slips are spotted. Each describes a mistake as the driver would make it.
import ./hops { Chain, total }
import ./questions { Attempt, Question, is_within_a_tenth }
import ./ratios { Fraction }
import ./slips { slip_in }
import ./typed { Unit }

// Whether an answer, in hops or in the decibels that were asked for, makes this change.
spec fn moves_by(question: Question, attempt: Attempt, change: Int) -> Bool {
  match (question.unit(), attempt) {
    (_, :hopped(chain)) => total(chain) == change
    (:db, :said(value, :db)) => is_within_a_tenth(value, change)
    (:dbm, :said(value, :dbm)) =>
      question.start() is some(level) and is_within_a_tenth(value, level.dbm + change)
    else => false
  }
}

// The slip is one of the four sign errors, and leads to practice on signs.
spec fn is_called_a_sign_error(question: Question, attempt: Attempt) -> Bool {
  slip_in(question, attempt) is some(slip)
    and slip is :wrong_way | :dropped_minus | :part_reversed | :negative_ratio
    and slip.remedy(question) == :signs
}

// Whatever the question, a number that's only wrong in its sign is called a sign error.
pub proof fn a_wrong_sign_is_spotted(
  question: Question,
  right: Fraction,
  given: Fraction,
  unit: Unit,
) {
  require given.top == -right.top and given.bottom == right.bottom
  require question.accepts(:said(right, unit)) and not question.accepts(:said(given, unit))
  claim is_called_a_sign_error(question, :said(given, unit))
}

pub proof fn a_ratio_upside_down_is_spotted(question: Question, right: Fraction, given: Fraction) {
  require given.top == right.bottom and given.bottom == right.top
  require question.accepts(:said(right, :times)) and not question.accepts(:said(given, :times))
  claim is_called_a_sign_error(question, :said(given, :times))
}

pub proof fn going_the_wrong_way_is_spotted(question: Question, attempt: Attempt) {
  require question.change() != 0 and moves_by(question, attempt, -question.change())
  claim is_called_a_sign_error(question, attempt)
}

pub proof fn a_reversed_stage_is_spotted(question: Question, attempt: Attempt) {
  require question is :two_stages(first, second) | :after_two_stages(_, first, second)
    and first != 0
    and second != 0
    and (moves_by(question, attempt, first - second) or moves_by(question, attempt, second - first))
  claim is_called_a_sign_error(question, attempt)
}

// The chain is as short as the worked one, and would be right if one of its hops were turned round.
pub proof fn a_reversed_hop_is_spotted(question: Question, chain: Chain, at: Size) {
  require at < chain.size and chain.size == question.worked_hops().size
  require total(chain) - 2 * chain[at].decibels == question.change()
  claim is_called_a_sign_error(question, :hopped(chain))
}
