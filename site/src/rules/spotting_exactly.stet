// Claims that on a path, a slip that gives exactly the typed number comes before one that's near
// it.
part of slips

// The answer is typed, and is just the number that this slip gives on a path. `at` is the place of
// the part that it's made on, if it's made on one.
spec fn gives_exactly(question: Question, attempt: Attempt, slip: Slip, at: Size?) -> Bool {
  passage = question.passage() else return false
  if attempt is :hopped(_) { return false }
  parts = passage.path.parts
  gain = 10_000 * passage.path.change().units
  if at is some(place) {
    if place >= parts.size { return false }
    own = 10_000 * parts[place].decibels().units
    return match (slip, parts[place]) {
      (:part_reversed, _) => is_reached(question, attempt, gain - 2 * own, 0)
      (:left_out_part, _) => is_reached(question, attempt, gain - own, 0)
      (:forgot_length, :cable(cable)) =>
        is_reached(question, attempt, gain - own - 10_000 * cable.tenths, 0)
      else => false
    }
  }

  product = parts_multiplied_out(parts) * 10.pow(5 - parts.size)
  match (slip, question) {
    (:dropped_minus, :along(_) | :back(_)) | (:wrong_way, :margin(_, _)) =>
      is_typed_as(question, attempt, -10 * question.answer_in_decibels())
    (:wrong_way, :along(_)) | (:not_undone, :back(_) | :margin(_, _)) =>
      is_reached(question, attempt, -gain, 0)
    (:ignored_path, _) => is_reached(question, attempt, 0, 0)
    (:multiplied_decibels, _) =>
      is_reached(question, attempt, product, 0) or is_reached(question, attempt, -product, 0)
    (:added_levels, :margin(_, mark)) => {
      (with_reading, with_outside) =
        (10 * mark.dbm + passage.reading().units, 10 * (mark.dbm + passage.outside.dbm))
      is_typed_as(question, attempt, with_reading)
        or is_typed_as(question, attempt, -with_reading)
        or is_typed_as(question, attempt, with_outside)
        or is_typed_as(question, attempt, -with_outside)
    }
    (:level_for_ratio, :margin(_, _)) => is_typed_as(question, attempt, passage.reading().units)
    else => false
  }
}

spec fn is_typed_as(question: Question, attempt: Attempt, tenths: Int) -> Bool {
  attempt is :said(value, unit)
    and unit == question.unit()
    and 10 * value.top == tenths * value.bottom
}

// The slip that's named, on the part that's named, gives just the number that was typed.
spec fn is_named_exactly(question: Question, attempt: Attempt) -> Bool {
  slip_in(question, attempt) is some(slip)
    and gives_exactly(question, attempt, slip, part_at_fault(question, attempt))
}

// This is the only way that a slip on a path gives way to another: the number is only near it,
// and the slip that's named gives just that number.
spec fn gives_way(question: Question, attempt: Attempt, is_exact: Bool) -> Bool {
  not is_exact and is_named_exactly(question, attempt)
}

// A driver who types just what a slip gives is never told of one that would give another number.
pub proof fn an_exact_slip_comes_first(
  question: Question,
  attempt: Attempt,
  made: Slip,
  at: Size?,
) {
  require gives_exactly(question, attempt, made, at) and not question.accepts(attempt)
  claim is_named_exactly(question, attempt)

  an_exact_slip_is_found(question, attempt, made, at)
  an_exact_fit_is_named(question, attempt)
}

proof fn an_exact_slip_is_found(question: Question, attempt: Attempt, made: Slip, at: Size?) {
  claim if gives_exactly(question, attempt, made, at) { closest_fit(question, attempt) == :exactly }

  if question.passage() is some(passage) and attempt is :said(_, _) {
    whole_paths_fit_alike(question, attempt, passage)
    if at is some(place) and place < passage.path.parts.size {
      parts_fit_alike(question, attempt, passage, place)
    }
  }
}

proof fn an_exact_fit_is_named(question: Question, attempt: Attempt) {
  claim if closest_fit(question, attempt) == :exactly and not question.accepts(attempt) {
    is_named_exactly(question, attempt)
  }

  if question.passage() is some(passage)
      and closest_fit(question, attempt) == :exactly
      and not question.accepts(attempt) {
    exact_sign_errors_are_exact(question, attempt, passage)
    exact_path_slips_are_exact(question, attempt, passage)
  }
}

proof fn exact_sign_errors_are_exact(question: Question, attempt: Attempt, passage: Passage) {
  require question.passage() == passage and attempt is :said(_, _)
  claim match sign_error_in(question, attempt, :exactly) {
    none => true
    some(:part_reversed) => reversed_part(question, attempt, :exactly) is some(at)
      and gives_exactly(question, attempt, :part_reversed, at)
    some(slip) => slip is :dropped_minus | :wrong_way | :not_undone
      and gives_exactly(question, attempt, slip, none)
  }

  whole_paths_fit_alike(question, attempt, passage)
  if reversed_part(question, attempt, :exactly) is some(at) {
    parts_fit_alike(question, attempt, passage, at)
  }
}

proof fn exact_path_slips_are_exact(question: Question, attempt: Attempt, passage: Passage) {
  require question.passage() == passage and attempt is :said(_, _)
  claim match path_slip_in(question, attempt, :exactly) {
    none => true
    some(:left_out_part) => left_out_part(question, attempt, :exactly) is some(at)
      and gives_exactly(question, attempt, :left_out_part, at)
    some(:forgot_length) => unmeasured_cable(question, attempt, :exactly) is some(at)
      and gives_exactly(question, attempt, :forgot_length, at)
    some(slip) => slip != :part_reversed and gives_exactly(question, attempt, slip, none)
  }

  whole_paths_fit_alike(question, attempt, passage)
  if left_out_part(question, attempt, :exactly) is some(at) {
    parts_fit_alike(question, attempt, passage, at)
  }

  if unmeasured_cable(question, attempt, :exactly) is some(at) {
    parts_fit_alike(question, attempt, passage, at)
  }
}

// The code and `gives_exactly` agree on the slips that are made on a whole path.
proof fn whole_paths_fit_alike(question: Question, attempt: Attempt, passage: Passage) {
  require question.passage() == passage and attempt is :said(_, _)

  spec gain = passage.path.change()
  spec product = product_of_parts(passage.path)
  claim is_not_undone(question, attempt, :exactly)
    == gives_exactly(question, attempt, :not_undone, none)
  claim lands_on(question, attempt, miscounted(question, -gain.widened()), :exactly)
    == gives_exactly(question, attempt, :ignored_path, none)
  claim (lands_on(question, attempt, miscounted(question, product - gain.widened()), :exactly)
      or lands_on(question, attempt, miscounted(question, -product - gain.widened()), :exactly))
    == gives_exactly(question, attempt, :multiplied_decibels, none)

  miscounts_as_a_driver_would(question, attempt, passage, -2 * gain.widened())
  miscounts_as_a_driver_would(question, attempt, passage, product - gain.widened())
  miscounts_as_a_driver_would(question, attempt, passage, -product - gain.widened())
}

// They also agree on those that are made on one part.
proof fn parts_fit_alike(question: Question, attempt: Attempt, passage: Passage, at: Size) {
  require question.passage() == passage and attempt is :said(_, _) and at < passage.path.parts.size

  spec own = passage.path.parts[at].decibels()
  claim lands_on(question, attempt, miscounted(question, -2 * own.widened()), :exactly)
    == gives_exactly(question, attempt, :part_reversed, at)
  claim lands_on(question, attempt, miscounted(question, -own.widened()), :exactly)
    == gives_exactly(question, attempt, :left_out_part, at)
  claim (passage.path.parts[at] is :cable(cable)
      and lands_on(
        question,
        attempt,
        miscounted(question, Decibels.units(-own.units - cable.tenths).widened()),
        :exactly,
      ))
    == gives_exactly(question, attempt, :forgot_length, at)

  miscounts_as_a_driver_would(question, attempt, passage, -2 * own.widened())
  miscounts_tenths_as_a_driver_would(question, attempt, passage, -own.units)
  if passage.path.parts[at] is :cable(one) {
    miscounts_tenths_as_a_driver_would(question, attempt, passage, -own.units - one.tenths)
  }
}
