// Claims about which slips are spotted. Each describes a mistake as the driver would make it.
part of slips

// Whether an answer, in hops or in the decibels that were asked for, makes this change.
spec fn moves_by(question: Question, attempt: Attempt, change: Int) -> Bool {
  match (question.unit(), attempt) {
    (_, :hopped(chain)) => total(chain) == change
    (:db, :said(value, :db)) => is_within_a_tenth(value, change)
    (:dbm, :said(value, :dbm)) =>
      question.start() is some(level) and is_within_a_tenth(value, level.dbm + change)
    else => false
  }
}

// The slip is one of the four sign errors, and leads to practice on signs. Or the answer took a
// path forward when it should have undone it, and that leads to Working back.
spec fn is_called_a_sign_error(question: Question, attempt: Attempt) -> Bool {
  if goes_forward(question, attempt) and is_called(question, attempt, :not_undone, :working_back) {
    return true
  }

  slip_in(question, attempt) is some(slip)
    and slip is :wrong_way | :dropped_minus | :part_reversed(_) | :step_reversed | :negative_ratio
    and slip.remedy(question) == :signs
}

// The answer applies a path that it should have undone, with or without a level's minus.
spec fn goes_forward(question: Question, attempt: Attempt) -> Bool {
  match question {
    :back(passage) => takes_the_path_for(question, attempt, -passage.path.change().units)
      or (attempt is :said(value, :dbm)
        and is_next_to(value, -(passage.reading().units + passage.path.change().units)))
    :margin(passage, _) => takes_the_path_for(question, attempt, -passage.path.change().units)
    else => false
  }
}

// Whatever the question, a number that's only wrong in its sign is called a sign error, unless it's
// a number of times that was copied from the second reading, or it gives way to an exact slip.
pub proof fn a_wrong_sign_is_spotted(
  question: Question,
  right: Fraction,
  given: Fraction,
  unit: Unit,
) {
  require given.top == -right.top and given.bottom == right.bottom
  require question.accepts(:said(right, unit)) and not question.accepts(:said(given, unit))
  require not (question is :gap_as_ratio(_, to) and is_within_a_tenth(given, to.dbm))

  spec attempt = Attempt.said(given, unit)
  spec is_exact = is_typed_as(question, attempt, -10 * question.answer_in_decibels())
  claim is_called_a_sign_error(question, attempt) or gives_way(question, attempt, is_exact)
}

pub proof fn a_ratio_upside_down_is_spotted(question: Question, right: Fraction, given: Fraction) {
  require given.top == right.bottom and given.bottom == right.top
  require question.accepts(:said(right, :times)) and not question.accepts(:said(given, :times))
  claim is_called_a_sign_error(question, :said(given, :times))
}

pub proof fn going_the_wrong_way_is_spotted(question: Question, attempt: Attempt) {
  require question.change() != 0 and moves_by(question, attempt, -question.change())

  spec is_exact = is_typed_as(question, attempt, 10 * (question.origin() - question.change()))
  claim is_called_a_sign_error(question, attempt) or gives_way(question, attempt, is_exact)
}

pub proof fn a_reversed_stage_is_spotted(question: Question, attempt: Attempt) {
  require question is :two_stages(first, second) | :after_two_stages(_, first, second)
    and first != 0
    and second != 0
    and (moves_by(question, attempt, first - second) or moves_by(question, attempt, second - first))
  claim is_called_a_sign_error(question, attempt)
}

// Leaving the minus off a level never hides another sign error in it, though the number can happen
// to be right, the bare change or a product. That includes one that would have given way with its
// minus on.
pub proof fn a_lost_minus_hides_no_sign_error(
  question: Question,
  meant: Fraction,
  given: Fraction,
) {
  require given.top == -meant.top and given.bottom == meant.bottom and given.top > 0
  require is_called_a_sign_error(question, :said(meant, :dbm))
    or sign_error_in(question, :said(meant, :dbm), :within_a_tenth) is not none

  spec attempt = Attempt.said(given, :dbm)
  claim is_called_a_sign_error(question, attempt)
    or question.accepts(attempt)
    or is_within_a_tenth(given, question.change())
    or is_called(question, attempt, :multiplied_decibels, :adding)
}

pub proof fn a_reversed_hop_is_spotted(question: Question, chain: Chain) {
  require is_right_but_for_one_hop(question, chain)
  claim is_called_a_sign_error(question, :hopped(chain))
}

// The chain is as short as the worked one, and would be right if one of its hops were turned round.
spec fn is_right_but_for_one_hop(question: Question, chain: Chain) -> Bool {
  chain.size == question.worked_hops().size
    and any hop in chain { total(chain) - 2 * hop.decibels == question.change() }
}

// The answer is put down to this slip, and leads to practice on this skill.
spec fn is_called(question: Question, attempt: Attempt, slip: Slip, remedy: Skill) -> Bool {
  slip_in(question, attempt) == slip and slip.remedy(question) == remedy
}

// A product can happen to land on the right level without its minus, on the bare change, or where
// one reversed hop would. Those slips are likelier.
spec fn has_a_likelier_cause(question: Question, attempt: Attempt) -> Bool {
  match attempt {
    :said(value, :dbm) => is_within_a_tenth(value, -question.answer_in_decibels())
      or is_within_a_tenth(value, question.change())
    :said(_, _) => false
    :hopped(chain) => is_right_but_for_one_hop(question, chain)
  }
}

// The product may have either sign. Stages of 2 and 2, or 0 and 0, are left out, since multiplying
// those comes to the same size as adding them.
pub proof fn multiplied_stages_are_spotted(question: Question, attempt: Attempt) {
  require question is :two_stages(first, second) | :after_two_stages(_, first, second)
    and (first.abs(), second.abs()) is not (2, 2) | (0, 0)
    and (moves_by(question, attempt, first * second)
      or moves_by(question, attempt, -(first * second)))
  require not has_a_likelier_cause(question, attempt)
  claim is_called(question, attempt, :multiplied_decibels, :adding)
}

// Told that a signal gets 20 times stronger, the driver finds 10 and 3 dB, and makes them 30. With
// tens alone, the product is the number of times, and is put down to that.
pub proof fn multiplied_hops_are_spotted(question: Question, value: Fraction, unit: Unit) {
  require question is :to_decibels(_) | :after_ratio(_, _) | :together(_, _)

  spec attempt = Attempt.said(value, unit)
  spec product = multiplied_out(question.worked_hops())
  claim if question.change() % 10 != 0
      and product != question.change().abs()
      and (moves_by(question, attempt, product) or moves_by(question, attempt, -product))
      and not has_a_likelier_cause(question, attempt) {
    is_called(question, attempt, :multiplied_decibels, :adding)
  }
}

// The answer counts just one of two stages, or just one of several signals.
spec fn leaves_something_out(question: Question, attempt: Attempt) -> Bool {
  match question {
    :two_stages(first, second) | :after_two_stages(_, first, second) =>
      moves_by(question, attempt, first) or moves_by(question, attempt, second)
    :together(_, _) => moves_by(question, attempt, 0)
    else => false
  }
}

pub proof fn an_omission_is_no_miscount(question: Question, attempt: Attempt) {
  claim if leaves_something_out(question, attempt) {
    slip_in(question, attempt) is not some(:miscounted_tens | :miscounted_threes | :astray)
  }
}

// Whatever the number, a level for a ratio or a ratio for a level is spotted by its unit.
pub proof fn mixed_up_units_are_spotted(question: Question, value: Fraction, unit: Unit) {
  claim if question.unit() == :dbm and unit != :dbm {
    is_called(question, :said(value, unit), :ratio_for_level, :levels)
  }

  claim if question.unit() != :dbm and unit == :dbm {
    is_called(question, :said(value, unit), :level_for_ratio, :levels)
  }
}
