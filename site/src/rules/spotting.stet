// What's promised about spotting slips: rules 5 to 7 of README.md. Each promise holds for any
// answer that meets its `require` lines, and its words are in spotting_words.stet. A `proof` line
// only points into spotting_proofs.stet, so a reader can skip it.
part of slips

// ---- Rule 5: sign errors are spotted ----

// Whatever the question, a number that's only wrong in its sign is called a sign error, unless it's
// a number of times that was copied from the second reading, or it gives way to an exact slip.
pub proof fn a_wrong_sign_is_spotted(
  question: Question,
  right: Fraction,
  given: Fraction,
  unit: Unit,
) {
  require given.top == -right.top and given.bottom == right.bottom
  require question.accepts(:said(right, unit)) and not question.accepts(:said(given, unit))
  require not (question is :gap_as_ratio(_, to) and is_about(given, FivePlaces(to.dbm)))

  spec attempt = Attempt.said(given, unit)
  spec is_exact =
    is_typed_as(question, attempt, FivePlaces(-question.answer_in_decibels()), no_leeway)
  claim is_called_a_sign_error(question, attempt) or gives_way(question, attempt, is_exact)

  proof a_wrong_sign_is_found(question, right, given, unit)
}

pub proof fn a_ratio_upside_down_is_spotted(question: Question, right: Fraction, given: Fraction) {
  require given.top == right.bottom and given.bottom == right.top
  require question.accepts(:said(right, :times)) and not question.accepts(:said(given, :times))
  claim is_called_a_sign_error(question, :said(given, :times))
}

pub proof fn going_the_wrong_way_is_spotted(question: Question, attempt: Attempt) {
  require question.change() != 0 and goes_the_wrong_way(question, attempt)

  spec is_exact =
    is_typed_as(question, attempt, FivePlaces(question.origin() - question.change()), no_leeway)
  claim is_called_a_sign_error(question, attempt) or gives_way(question, attempt, is_exact)

  proof the_wrong_way_is_found(question, attempt)
}

pub proof fn a_reversed_stage_is_spotted(question: Question, attempt: Attempt) {
  require question is :two_stages(first, second) | :after_two_stages(_, first, second)
    and first != 0
    and second != 0
    and moves_either_way(question, attempt, FivePlaces(first - second))
  claim is_called_a_sign_error(question, attempt)

  proof slips_come_in_order(question, attempt)
}

// If it's put down to one step, the part that's named is this one or an earlier one that fits too.
// That's within a tenth of this one, and is just like it unless the answer is between the two.
pub proof fn a_reversed_part_is_spotted(
  question: Question,
  attempt: Attempt,
  passage: Passage,
  at: Size,
) {
  spec path = passage.path

  require question.passage() == passage and at < path.parts.size
  require reverses(question, attempt, path, path.parts[at])
  require not is_halfway(question, attempt, path, gain_at(path, at))

  spec is_exact = gives_exactly(question, attempt, :part_reversed(PathPart { path, at }))
  claim is_called_a_sign_error(question, attempt) or gives_way(question, attempt, is_exact)
  claim slip_in(question, attempt) != :step_reversed
  claim if slip_in(question, attempt) is some(:part_reversed(named))
      and not gives_way(question, attempt, is_exact) {
    named.path == path
      and named.at <= at
      and reverses(question, attempt, path, path.parts[named.at])
      and -a_tenth <= gain_at(path, named.at) - gain_at(path, at) <= a_tenth
  }

  proof a_reversed_part_is_found(question, attempt, passage, at)
}

pub proof fn a_reversed_hop_is_spotted(question: Question, chain: Chain) {
  require is_right_but_for_one_hop(question, chain)
  claim is_called_a_sign_error(question, :hopped(chain))
}

// Leaving the minus off a level never hides another sign error in it, though the number can happen
// to be right, the bare change or a product. That includes one that would have given way with its
// minus on.
pub proof fn a_lost_minus_hides_no_sign_error(
  question: Question,
  meant: Fraction,
  given: Fraction,
) {
  require given.top == -meant.top and given.bottom == meant.bottom and given.top > 0
  require is_called_a_sign_error(question, :said(meant, :dbm))
    or is_near_a_sign_error(question, :said(meant, :dbm))

  spec attempt = Attempt.said(given, :dbm)
  claim is_called_a_sign_error(question, attempt)
    or question.accepts(attempt)
    or is_about(given, FivePlaces(question.change()))
    or is_called(question, attempt, :multiplied_decibels, :adding)

  proof a_hidden_sign_error_is_found(question, meant, given)
}

// It's named unless it's also the right margin with the wrong sign, and as close to that.
pub proof fn a_path_not_undone_is_spotted(question: Question, attempt: Attempt) {
  require question is :back(_) | :margin(_, _)
    and question.passage() is some(passage)
    and not passage.path.cancels()
    and takes_the_path_for(question, attempt, -gain_of(passage.path), a_tenth)
    and not is_halfway(question, attempt, passage.path, gain_of(passage.path))

  spec is_exact = gives_exactly(question, attempt, :not_undone)
  spec has_the_wrong_sign = question is :margin(_, _)
    and if is_exact {
      gives_exactly(question, attempt, :wrong_way)
    } else {
      goes_the_wrong_way(question, attempt)
    }

  claim gives_way(question, attempt, is_exact)
    or if has_the_wrong_sign {
      is_called(question, attempt, :wrong_way, :signs)
    } else {
      is_called(question, attempt, :not_undone, :working_back)
    }

  proof a_path_not_undone_is_found(question, attempt)
}

// ---- Rule 6: multiplied decibels are spotted ----

// The product may have either sign. Stages of 2 and 2, or 0 and 0, are left out, since multiplying
// those comes to the same size as adding them.
pub proof fn multiplied_stages_are_spotted(question: Question, attempt: Attempt) {
  require question is :two_stages(first, second) | :after_two_stages(_, first, second)
    and (first.abs(), second.abs()) is not (2, 2) | (0, 0)
    and moves_either_way(question, attempt, FivePlaces(first * second))
  require not has_a_likelier_cause(question, attempt)
  claim is_called(question, attempt, :multiplied_decibels, :adding)

  proof multiplied_stages_are_found(question, attempt)
}

// Told that a signal gets 20 times stronger, the driver finds 10 and 3 dB, and makes them 30. With
// tens alone, the product is the number of times, and is put down to that.
pub proof fn multiplied_hops_are_spotted(question: Question, value: Fraction, unit: Unit) {
  require question is :to_decibels(_) | :after_ratio(_, _) | :together(_, _)

  spec attempt = Attempt.said(value, unit)
  spec product = hops_multiplied(question.worked_hops())
  claim if question.change() % 10 != 0
      and product != question.change().abs()
      and moves_either_way(question, attempt, FivePlaces(product))
      and not has_a_likelier_cause(question, attempt) {
    is_called(question, attempt, :multiplied_decibels, :adding)
  }

  proof multiplied_hops_are_found(question, value, unit)
}

// The product of a path's parts may have either sign too.
pub proof fn multiplied_parts_are_spotted(question: Question, attempt: Attempt, passage: Passage) {
  spec product = parts_multiplied(passage.path)

  require question.passage() == passage
  require takes_the_path_for(question, attempt, product, a_tenth)
    or takes_the_path_for(question, attempt, -product, a_tenth)
  require not comes_of_an_earlier_line(question, attempt, passage.path)
  require not has_a_likelier_cause(question, attempt) and not goes_the_wrong_way(question, attempt)

  spec is_exact = gives_exactly(question, attempt, :multiplied_decibels)
  claim is_called(question, attempt, :multiplied_decibels, :adding)
    or gives_way(question, attempt, is_exact)

  proof multiplied_parts_are_found(question, attempt, passage)
}

// ---- Rule 7: a level in a ratio's unit is spotted, and so is the reverse ----

// That goes by the unit, whatever the number.
pub proof fn mixed_up_units_are_spotted(question: Question, value: Fraction, unit: Unit) {
  claim if question.unit() == :dbm and unit != :dbm {
    is_called(question, :said(value, unit), :ratio_for_level, :levels)
  }

  claim if question.unit() != :dbm and unit == :dbm {
    is_called(question, :said(value, unit), :level_for_ratio, :levels)
  }

  proof another_unit_is_a_mix_up(question, value, unit)
}

// ---- Beside those rules ----

// A driver who types just what a slip gives on a path is never told of one that would give another
// number.
pub proof fn an_exact_slip_comes_first(question: Question, attempt: Attempt, made: Slip) {
  require gives_exactly(question, attempt, made) and not question.accepts(attempt)
  claim is_named_exactly(question, attempt)

  proof an_exact_slip_is_found(question, attempt, made)
}

pub proof fn an_omission_is_no_miscount(question: Question, attempt: Attempt) {
  require leaves_something_out(question, attempt)
  claim slip_in(question, attempt) is not some(:miscounted_tens | :miscounted_threes | :astray)

  proof omissions_come_before_miscounts(question, attempt)
}
