// The lemmas that prove the promises in spotting.stet. They tie its words to the code's search, and
// promise nothing of their own.
part of slips

// ---- The order of the search ----

// The lines of `slip_in` that rules 5 to 7 are about.
spec fn promised_slip_in(question: Question, attempt: Attempt) -> Slip? {
  exact_slip_on_a_path_in(question, attempt)
    else sign_error_in(question, attempt, :within_a_tenth)
    else path_slip_in(question, attempt, :within_a_tenth)
    else mix_up_in(question, attempt)
    else product_in(question, attempt)
    else unsigned_sign_error_in(question, attempt)
}

// What the lemmas need to know of the slip that `slip_in` names. Those lines come first, an
// omission comes before a miscount, and no later line finds a sign error in a level.
spec fn keeps_its_order(question: Question, attempt: Attempt, named: Slip?) -> Bool {
  slip = named else return true
  if promised_slip_in(question, attempt) is some(promised) { return slip == promised }
  is_miscount = slip is :miscounted_tens | :miscounted_threes | :astray
  is_sign_error = is_about_signs(slip) or slip == :not_undone
  not (is_miscount and omission_in(question, attempt) is not none)
    and not (is_sign_error and attempt is :said(_, :dbm))
}

spec fn ends_before_path_slips(question: Question, attempt: Attempt) -> Bool {
  question.accepts(attempt)
    or exact_slip_on_a_path_in(question, attempt) is not none
    or is_near_a_sign_error(question, attempt)
}

proof fn slips_come_in_order(question: Question, attempt: Attempt) {
  claim if not question.accepts(attempt) and promised_slip_in(question, attempt) is some(slip) {
    slip_in(question, attempt) == slip
  }
}

proof fn omissions_come_before_miscounts(question: Question, attempt: Attempt) {
  claim if omission_in(question, attempt) is not none {
    slip_in(question, attempt) is not some(:miscounted_tens | :miscounted_threes | :astray)
  }
}

proof fn a_sign_error_in_a_level_is_promised(question: Question, value: Fraction) {
  spec attempt = Attempt.said(value, :dbm)
  claim if slip_in(question, attempt) is some(slip)
      and (is_about_signs(slip) or slip == :not_undone) {
    promised_slip_in(question, attempt) == slip
  }
}

proof fn a_level_on_the_wrong_side_is_a_sign_error(question: Question, attempt: Attempt) {
  claim if attempt is :said(_, :dbm) and slip_in_landing(question, attempt) == :wrong_way {
    is_near_a_sign_error(question, attempt)
  }
}

// ---- The code counts from the right answer, and the words from the question's own figures ----

spec fn leeway_of(fit: Fit) -> FivePlaces {
  match fit {
    :exactly => no_leeway
    :within_a_tenth => a_tenth
    :to_the_nearest_tenth => half_a_tenth
  }
}

proof fn miscounts_as_a_driver_would(
  question: Question,
  attempt: Attempt,
  passage: Passage,
  extra: FivePlaces,
  fit: Fit,
) {
  require question.passage() == passage and -4_000_000 <= extra <= 4_000_000

  spec is_found = lands_on(question, attempt, miscounting(question, extra), fit)
  spec is_made =
    takes_the_path_for(question, attempt, gain_of(passage.path) + extra, leeway_of(fit))
  claim if is_found { is_made }
  claim if is_made and fit != :to_the_nearest_tenth { is_found }
}

proof fn moves_as_a_driver_would(question: Question, attempt: Attempt, change: FivePlaces) {
  require -1_000_000_000_000 <= change <= 1_000_000_000_000
  claim lands_on(question, attempt, change, :within_a_tenth) == moves_by(question, attempt, change)
}

// ---- Exact slips ----

// The code and `gives_exactly` agree on the slips that are made on a whole path.
proof fn whole_paths_fit_alike(question: Question, attempt: Attempt, passage: Passage) {
  require question.passage() == passage and attempt is :said(_, _)

  spec (path, gain) = (passage.path, gain_of(passage.path))
  claim (dropped_minus_in(question, attempt, :exactly) is not none)
    == gives_exactly(question, attempt, :dropped_minus)
  claim (wrong_way_in(question, attempt, :exactly) is not none)
    == gives_exactly(question, attempt, :wrong_way)
  claim (path_not_undone_in(question, attempt, :exactly) is not none)
    == gives_exactly(question, attempt, :not_undone)
  claim (ignored_path_in(question, attempt, path, :exactly) is not none)
    == gives_exactly(question, attempt, :ignored_path)
  claim (multiplied_parts_in(question, attempt, path, :exactly) is not none)
    == gives_exactly(question, attempt, :multiplied_decibels)
  claim (misused_level_in(question, attempt, :exactly) == :added_levels)
    == gives_exactly(question, attempt, :added_levels)
  claim (misused_level_in(question, attempt, :exactly) is not none)
    == (gives_exactly(question, attempt, :added_levels)
      or gives_exactly(question, attempt, :level_for_ratio))

  miscounts_as_a_driver_would(question, attempt, passage, -2 * gain, :exactly)
  miscounts_as_a_driver_would(question, attempt, passage, product_of_parts(path) - gain, :exactly)
  miscounts_as_a_driver_would(question, attempt, passage, -product_of_parts(path) - gain, :exactly)
}

// They also agree on those that are made on one part.
proof fn parts_fit_alike(question: Question, attempt: Attempt, passage: Passage, part: PathPart) {
  require question.passage() == passage and attempt is :said(_, _) and part.path == passage.path

  spec own = passage.path.parts[part.at].decibels()
  claim lands_on(question, attempt, reversing(question, own), :exactly)
    == gives_exactly(question, attempt, :part_reversed(part))
  claim lands_on(question, attempt, leaving_out(question, own), :exactly)
    == gives_exactly(question, attempt, :left_out_part(part))
  claim if passage.path.parts[part.at] is :cable(cable) {
    lands_on(question, attempt, leaving_out(question, own + Decibels.units(cable.tenths)), :exactly)
      == gives_exactly(question, attempt, :forgot_length(part, cable))
  }

  miscounts_as_a_driver_would(question, attempt, passage, -2 * in_db(own), :exactly)
  miscounts_as_a_driver_would(question, attempt, passage, -in_db(own), :exactly)
  if passage.path.parts[part.at] is :cable(one) {
    miscounts_as_a_driver_would(
      question,
      attempt,
      passage,
      -in_db(own + Decibels.units(one.tenths)),
      :exactly,
    )
  }
}

proof fn an_exact_fit_is_named(question: Question, attempt: Attempt) {
  claim if exact_slip_on_a_path_in(question, attempt) is not none
      and not question.accepts(attempt) {
    is_named_exactly(question, attempt)
  }

  if question.passage() is some(passage) and attempt is :said(_, _) {
    exact_sign_errors_are_exact(question, attempt, passage)
    exact_path_slips_are_exact(question, attempt, passage)
  }
}

proof fn exact_sign_errors_are_exact(question: Question, attempt: Attempt, passage: Passage) {
  require question.passage() == passage and attempt is :said(_, _)
  claim if sign_error_in(question, attempt, :exactly) is some(slip) {
    gives_exactly(question, attempt, slip)
  }

  whole_paths_fit_alike(question, attempt, passage)
  if reversed_part_in(question, attempt, :exactly) is some(:part_reversed(part)) {
    parts_fit_alike(question, attempt, passage, part)
  }
}

proof fn exact_path_slips_are_exact(question: Question, attempt: Attempt, passage: Passage) {
  require question.passage() == passage and attempt is :said(_, _)
  claim if path_slip_in(question, attempt, :exactly) is some(slip) {
    gives_exactly(question, attempt, slip)
  }

  whole_paths_fit_alike(question, attempt, passage)
  if left_out_part_in(question, attempt, passage.path, :exactly) is some(:left_out_part(part)) {
    parts_fit_alike(question, attempt, passage, part)
  }

  if unmeasured_cable_in(question, attempt, passage.path, :exactly)
      is some(:forgot_length(part, _)) {
    parts_fit_alike(question, attempt, passage, part)
  }
}

proof fn an_exact_slip_is_found(question: Question, attempt: Attempt, made: Slip) {
  require gives_exactly(question, attempt, made) and not question.accepts(attempt)
  claim exact_slip_on_a_path_in(question, attempt) is not none
  claim is_named_exactly(question, attempt)

  an_exact_fit_is_named(question, attempt)
  if question.passage() is some(passage) {
    whole_paths_fit_alike(question, attempt, passage)

    if made is :part_reversed(part) | :left_out_part(part) | :forgot_length(part, _) {
      parts_fit_alike(question, attempt, passage, part)
    }
  }
}

// ---- Sign errors ----

proof fn an_exact_sign_error_is_near(question: Question, attempt: Attempt) {
  claim if sign_error_in(question, attempt, :exactly) is not none {
    is_near_a_sign_error(question, attempt)
  }
}

proof fn sign_errors_are_about_signs(question: Question, attempt: Attempt, fit: Fit) {
  claim if sign_error_in(question, attempt, fit) is some(slip) {
    is_about_signs(slip) or (slip == :not_undone and goes_forward(question, attempt))
  }

  if question.passage() is some(passage) {
    miscounts_as_a_driver_would(question, attempt, passage, -2 * gain_of(passage.path), fit)
  }
}

// A sign error only gives way to an exact slip, and then only if it's not exact itself.
proof fn sign_errors_come_first(question: Question, attempt: Attempt) {
  claim if not question.accepts(attempt) and is_near_a_sign_error(question, attempt) {
    is_called_a_sign_error(question, attempt)
      or (question.passage() is not none
        and gives_way(question, attempt, sign_error_in(question, attempt, :exactly) is not none))
  }

  an_exact_fit_is_named(question, attempt)
  sign_errors_are_about_signs(question, attempt, :exactly)
}

proof fn a_wrong_sign_is_found(question: Question, right: Fraction, given: Fraction, unit: Unit) {
  require given.top == -right.top and given.bottom == right.bottom
  require question.accepts(:said(right, unit)) and not question.accepts(:said(given, unit))
  require not (question is :gap_as_ratio(_, to) and is_about(given, FivePlaces(to.dbm)))

  spec attempt = Attempt.said(given, unit)
  spec is_exact =
    is_typed_as(question, attempt, FivePlaces(-question.answer_in_decibels()), no_leeway)
  claim is_called_a_sign_error(question, attempt) or gives_way(question, attempt, is_exact)

  prove is_near_a_sign_error(question, attempt)

  sign_errors_come_first(question, attempt)
}

proof fn the_wrong_way_is_found(question: Question, attempt: Attempt) {
  require question.change() != 0 and goes_the_wrong_way(question, attempt)

  spec is_exact =
    is_typed_as(question, attempt, FivePlaces(question.origin() - question.change()), no_leeway)
  claim is_called_a_sign_error(question, attempt) or gives_way(question, attempt, is_exact)

  moves_as_a_driver_would(question, attempt, FivePlaces(-question.change()))
  prove is_near_a_sign_error(question, attempt)
  sign_errors_come_first(question, attempt)
}

proof fn a_hidden_sign_error_is_found(question: Question, meant: Fraction, given: Fraction) {
  require given.top == -meant.top and given.bottom == meant.bottom and given.top > 0
  require is_called_a_sign_error(question, :said(meant, :dbm))
    or is_near_a_sign_error(question, :said(meant, :dbm))

  spec attempt = Attempt.said(given, :dbm)
  claim is_called_a_sign_error(question, attempt)
    or question.accepts(attempt)
    or is_about(given, FivePlaces(question.change()))
    or is_called(question, attempt, :multiplied_decibels, :adding)

  a_sign_error_in_a_level_is_promised(question, meant)
  an_exact_sign_error_is_near(question, :said(meant, :dbm))
  prove is_near_a_sign_error(question, :said(meant, :dbm))
  prove question.unit() == :dbm
  only_a_product_is_above_zero(question, given, :exactly)
  only_a_product_is_above_zero(question, given, :within_a_tenth)
  sign_errors_are_about_signs(question, attempt, :exactly)
  sign_errors_are_about_signs(question, attempt, :within_a_tenth)
  sign_errors_are_about_signs(question, :said(meant, :dbm), :within_a_tenth)
  prove if goes_forward(question, :said(meant, :dbm)) { goes_forward(question, attempt) }
  prove unsigned_sign_error_in(question, attempt)
    == sign_error_in(question, :said(meant, :dbm), :within_a_tenth)
  slips_come_in_order(question, attempt)
}

// With a part or the whole path uncounted, a level is still below zero.
proof fn only_a_product_is_above_zero(question: Question, value: Fraction, fit: Fit) {
  require value.top > 0
  claim path_slip_in(question, :said(value, :dbm), fit) is none | some(:multiplied_decibels)

  if question is :along(passage) | :back(passage) {
    spec (path, attempt) = (passage.path, Attempt.said(value, :dbm))
    spec closely = if fit == :within_a_tenth { Fit.to_the_nearest_tenth } else { fit }
    prove ignored_path_in(question, attempt, path, closely) is none
    if left_out_part_in(question, attempt, path, closely) is some(:left_out_part(part)) {
      a_level_stays_below_zero(question, value, part.gain(), closely)
    }
  }
}

proof fn a_level_stays_below_zero(question: Question, value: Fraction, gain: Decibels, fit: Fit) {
  require question is :along(_) | :back(_) and value.top > 0 and -20 <= gain <= 20
  claim not lands_on(question, :said(value, :dbm), leaving_out(question, gain), fit)

  prove question.answer_in_decibels() <= -40
}

proof fn only_halfway_is_right(
  question: Question,
  attempt: Attempt,
  passage: Passage,
  turned: Decibels,
) {
  require question.passage() == passage and turned != 0 and -40 <= turned <= 40
  require takes_the_path_for(question, attempt, gain_of(passage.path) - 2 * in_db(turned), a_tenth)
  claim if question.accepts(attempt) { is_halfway(question, attempt, passage.path, in_db(turned)) }

  miscounts_as_a_driver_would(question, attempt, passage, 0, :within_a_tenth)
  prove question.accepts(attempt)
    == lands_on(question, attempt, miscounting(question, 0), :within_a_tenth)
}

proof fn a_path_not_undone_is_found(question: Question, attempt: Attempt) {
  require question is :back(_) | :margin(_, _)
    and question.passage() is some(passage)
    and not passage.path.cancels()
    and takes_the_path_for(question, attempt, -gain_of(passage.path), a_tenth)
    and not is_halfway(question, attempt, passage.path, gain_of(passage.path))

  spec is_exact = gives_exactly(question, attempt, :not_undone)
  spec fit = if is_exact { Fit.exactly } else { Fit.within_a_tenth }
  spec has_the_wrong_sign = question is :margin(_, _)
    and if is_exact {
      gives_exactly(question, attempt, :wrong_way)
    } else {
      goes_the_wrong_way(question, attempt)
    }

  claim gives_way(question, attempt, is_exact)
    or slip_in(question, attempt)
      == if has_the_wrong_sign { Slip.wrong_way } else { Slip.not_undone }

  if question.passage() is some(passage) {
    only_halfway_is_right(question, attempt, passage, passage.path.change())
    if is_exact { whole_paths_fit_alike(question, attempt, passage) }
  }

  moves_as_a_driver_would(question, attempt, FivePlaces(-question.change()))
  prove dropped_minus_in(question, attempt, fit) is none
  prove sign_error_in(question, attempt, fit)
    == if has_the_wrong_sign { Slip.wrong_way } else { Slip.not_undone }
  an_exact_fit_is_named(question, attempt)
}

// The part that's blamed is this one, or an earlier one that fits too.
spec fn stands_for(
  question: Question,
  attempt: Attempt,
  named: PathPart,
  path: Path,
  at: Size,
) -> Bool {
  named.path == path
    and named.at <= at < path.parts.size
    and reverses(question, attempt, path, path.parts[named.at])
    and -a_tenth <= gain_at(path, named.at) - gain_at(path, at) <= a_tenth
}

proof fn the_first_reversed_part_is_blamed(
  question: Question,
  attempt: Attempt,
  passage: Passage,
  at: Size,
  fit: Fit,
) {
  spec path = passage.path

  require question.passage() == passage and at < path.parts.size and fit != :to_the_nearest_tenth
  require takes_the_path_for(
    question,
    attempt,
    gain_of(path) - 2 * gain_at(path, at),
    leeway_of(fit),
  )

  claim reversed_part_in(question, attempt, fit) is some(:part_reversed(named))
    and stands_for(question, attempt, named, path, at)

  miscounts_as_a_driver_would(question, attempt, passage, -2 * gain_at(path, at), fit)
  if reversed_part_in(question, attempt, fit) is some(:part_reversed(named)) {
    miscounts_as_a_driver_would(question, attempt, passage, -2 * gain_at(path, named.at), fit)
    prove reverses(question, attempt, path, path.parts[named.at])
    two_fits_are_close(
      question,
      attempt,
      gain_of(path) - 2 * gain_at(path, at),
      gain_of(path) - 2 * gain_at(path, named.at),
    )
  }
}

proof fn two_fits_are_close(
  question: Question,
  attempt: Attempt,
  one: FivePlaces,
  other: FivePlaces,
) {
  require -100 <= one <= 100 and -100 <= other <= 100
  require takes_the_path_for(question, attempt, one, a_tenth)
    and takes_the_path_for(question, attempt, other, a_tenth)
  claim -2 * a_tenth <= one - other <= 2 * a_tenth
}

proof fn a_reversed_part_is_found(
  question: Question,
  attempt: Attempt,
  passage: Passage,
  at: Size,
) {
  spec path = passage.path

  require question.passage() == passage and at < path.parts.size
  require reverses(question, attempt, path, path.parts[at])
  require not is_halfway(question, attempt, path, gain_at(path, at))

  spec is_exact = gives_exactly(question, attempt, :part_reversed(PathPart { path, at }))
  claim is_called_a_sign_error(question, attempt) or gives_way(question, attempt, is_exact)
  claim slip_in(question, attempt) != :step_reversed
  claim if slip_in(question, attempt) is some(:part_reversed(named))
      and not gives_way(question, attempt, is_exact) {
    stands_for(question, attempt, named, path, at)
  }

  only_halfway_is_right(question, attempt, passage, path.parts[at].decibels())
  the_first_reversed_part_is_blamed(question, attempt, passage, at, :within_a_tenth)
  if is_exact {
    the_first_reversed_part_is_blamed(question, attempt, passage, at, :exactly)
  }

  prove not question.accepts(attempt)
  prove is_near_a_sign_error(question, attempt)
  prove if is_exact { sign_error_in(question, attempt, :exactly) is not none }
  sign_errors_come_first(question, attempt)
  an_exact_fit_is_named(question, attempt)
  slips_come_in_order(question, attempt)
}

// ---- Products ----

proof fn multiplied_stages_are_found(question: Question, attempt: Attempt) {
  require question is :two_stages(first, second) | :after_two_stages(_, first, second)
    and (first.abs(), second.abs()) is not (2, 2) | (0, 0)
    and moves_either_way(question, attempt, FivePlaces(first * second))
  require not has_a_likelier_cause(question, attempt)
  claim slip_in(question, attempt) == :multiplied_decibels

  if question is :two_stages(first, second) | :after_two_stages(_, first, second) {
    a_product_is_no_sum(first, second)
    product = first * second
    moved = if moves_by(question, attempt, FivePlaces(product)) { product } else { -product }
    nothing_comes_first(question, attempt, moved)
    moves_as_a_driver_would(question, attempt, FivePlaces(moved))
  }
}

proof fn nothing_comes_first(question: Question, attempt: Attempt, moved: Int) {
  require moved.abs() <= 1_000_000_000_000
  require moves_by(question, attempt, FivePlaces(moved))
    and not has_a_likelier_cause(question, attempt)
  require question.passage() is none and moved.abs() != question.change().abs()
  require not (question is :two_stages(first, second) | :after_two_stages(_, first, second)
    and moved.abs() == (first - second).abs())
  claim not question.accepts(attempt) and not is_near_a_sign_error(question, attempt)
  claim if question is not :gap(_, _) { mix_up_in(question, attempt) is none }

  prove wrong_way_in(question, attempt, :within_a_tenth) is none

  if question is :two_stages(first, second) | :after_two_stages(_, first, second) {
    prove not lands_on(question, attempt, FivePlaces(first - second), :within_a_tenth)
    prove not lands_on(question, attempt, FivePlaces(second - first), :within_a_tenth)
  }
}

proof fn a_product_is_no_sum(first: Stage, second: Stage) {
  require (first.abs(), second.abs()) is not (2, 2) | (0, 0)

  spec size = (first * second).abs()
  claim size != (first + second).abs() and size != (first - second).abs()
}

proof fn a_stage_takes_few_hops(question: Question) {
  require question is :to_decibels(_) | :after_ratio(_, _) | :together(_, _)
  claim question.worked_hops().size <= 10
  claim hops_multiplied(question.worked_hops()) <= 10_000_000_000
}

proof fn multiplied_hops_are_found(question: Question, value: Fraction, unit: Unit) {
  require question is :to_decibels(_) | :after_ratio(_, _) | :together(_, _)

  spec attempt = Attempt.said(value, unit)
  spec product = hops_multiplied(question.worked_hops())
  claim product <= 10_000_000_000
  claim if question.change() % 10 != 0
      and product != question.change().abs()
      and moves_either_way(question, attempt, FivePlaces(product))
      and not has_a_likelier_cause(question, attempt) {
    slip_in(question, attempt) == :multiplied_decibels
  } by {
    moved = if moves_by(question, attempt, FivePlaces(product)) { product } else { -product }
    nothing_comes_first(question, attempt, moved)
    moves_as_a_driver_would(question, attempt, FivePlaces(moved))
  }

  a_stage_takes_few_hops(question)
}

// If the answer comes of no earlier line, then the search finds none, however close the fit.
proof fn no_earlier_line_is_found(
  question: Question,
  attempt: Attempt,
  passage: Passage,
  fit: Fit,
) {
  spec path = passage.path
  spec closely = if fit == :within_a_tenth { Fit.to_the_nearest_tenth } else { fit }

  require question.passage() == passage and not comes_of_an_earlier_line(question, attempt, path)

  claim path_not_undone_in(question, attempt, fit) is none
  claim reversed_part_in(question, attempt, fit) is none
  claim ignored_path_in(question, attempt, path, closely) is none
  claim left_out_part_in(question, attempt, path, closely) is none
  claim unmeasured_cable_in(question, attempt, path, closely) is none

  miscounts_as_a_driver_would(question, attempt, passage, -2 * gain_of(path), fit)
  miscounts_as_a_driver_would(question, attempt, passage, -gain_of(path), closely)
  if reversed_part_in(question, attempt, fit) is some(:part_reversed(part)) {
    miscounts_as_a_driver_would(question, attempt, passage, -2 * gain_at(path, part.at), fit)
    prove reverses(question, attempt, path, path.parts[part.at])
  }

  if left_out_part_in(question, attempt, path, closely) is some(:left_out_part(part)) {
    miscounts_as_a_driver_would(question, attempt, passage, -gain_at(path, part.at), closely)
  }

  if unmeasured_cable_in(question, attempt, path, closely) is some(:forgot_length(part, cable)) {
    miscounts_as_a_driver_would(
      question,
      attempt,
      passage,
      with_one_meter_of(path, cable) - gain_of(path),
      closely,
    )
    prove takes_the_path_for(question, attempt, with_one_meter_of(path, cable), half_a_tenth)
  }
}

proof fn multiplied_parts_are_found(question: Question, attempt: Attempt, passage: Passage) {
  spec (path, product) = (passage.path, parts_multiplied(passage.path))

  require question.passage() == passage
  require takes_the_path_for(question, attempt, product, a_tenth)
    or takes_the_path_for(question, attempt, -product, a_tenth)
  require not comes_of_an_earlier_line(question, attempt, path)
  require not has_a_likelier_cause(question, attempt) and not goes_the_wrong_way(question, attempt)

  spec is_exact = gives_exactly(question, attempt, :multiplied_decibels)
  claim slip_in(question, attempt) == :multiplied_decibels or gives_way(question, attempt, is_exact)

  miscounts_as_a_driver_would(question, attempt, passage, 0, :within_a_tenth)
  prove question.accepts(attempt)
    == lands_on(question, attempt, miscounting(question, 0), :within_a_tenth)
  no_earlier_line_is_found(question, attempt, passage, :within_a_tenth)
  moves_as_a_driver_would(question, attempt, FivePlaces(-question.change()))
  prove dropped_minus_in(question, attempt, :within_a_tenth) is none
  miscounts_as_a_driver_would(question, attempt, passage, product - gain_of(path), :within_a_tenth)
  miscounts_as_a_driver_would(question, attempt, passage, -product - gain_of(path), :within_a_tenth)
  an_exact_sign_error_is_near(question, attempt)
  if is_exact {
    whole_paths_fit_alike(question, attempt, passage)
    no_earlier_line_is_found(question, attempt, passage, :exactly)
  }

  an_exact_fit_is_named(question, attempt)
  slips_come_in_order(question, attempt)
}

// ---- Units ----

proof fn another_unit_is_a_mix_up(question: Question, value: Fraction, unit: Unit) {
  spec attempt = Attempt.said(value, unit)
  claim if unit != question.unit() { slip_in(question, attempt) == mix_up_in(question, attempt) }

  if unit != question.unit() {
    prove every fit: Fit { sign_error_in(question, attempt, fit) is none }
  }
}
