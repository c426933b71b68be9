// Claims that on a path, a slip that gives exactly the typed number comes before one that's near
// it.
part of slips

// The answer is typed, and is just the number that this slip gives on a path.
spec fn gives_exactly(question: Question, attempt: Attempt, slip: Slip) -> Bool {
  passage = question.passage() else return false
  if attempt is :hopped(_) { return false }
  parts = passage.path.parts
  gain = 10_000 * passage.path.change().units
  product = parts_multiplied_out(parts) * 10.pow(5 - parts.size)
  match (slip, question) {
    (:dropped_minus, :along(_) | :back(_)) | (:wrong_way, :margin(_, _)) =>
      is_typed_as(question, attempt, -10 * question.answer_in_decibels())
    (:wrong_way, :along(_)) | (:not_undone, :back(_) | :margin(_, _)) =>
      is_reached(question, attempt, -gain, 0)
    (:part_reversed(part), _) => part.path == passage.path
      and is_reached(question, attempt, gain - 20_000 * parts[part.at].decibels().units, 0)
    (:left_out_part(part), _) => part.path == passage.path
      and is_reached(question, attempt, gain - 10_000 * parts[part.at].decibels().units, 0)
    (:forgot_length(part, cable), _) => part.path == passage.path
      and parts[part.at] == :cable(cable)
      and is_reached(question, attempt, gain + 10_000 * (cable.meters - 1) * cable.tenths, 0)
    (:ignored_path, _) => is_reached(question, attempt, 0, 0)
    (:multiplied_decibels, _) =>
      is_reached(question, attempt, product, 0) or is_reached(question, attempt, -product, 0)
    (:added_levels, :margin(_, mark)) => {
      (with_reading, with_outside) =
        (10 * mark.dbm + passage.reading().units, 10 * (mark.dbm + passage.outside.dbm))
      is_typed_as(question, attempt, with_reading)
        or is_typed_as(question, attempt, -with_reading)
        or is_typed_as(question, attempt, with_outside)
        or is_typed_as(question, attempt, -with_outside)
    }
    (:level_for_ratio, :margin(_, _)) => is_typed_as(question, attempt, passage.reading().units)
    else => false
  }
}

spec fn is_typed_as(question: Question, attempt: Attempt, tenths: Int) -> Bool {
  attempt is :said(value, unit)
    and unit == question.unit()
    and 10 * value.top == tenths * value.bottom
}

// The slip that's named, on the part that's named, gives just the number that was typed.
spec fn is_named_exactly(question: Question, attempt: Attempt) -> Bool {
  slip_in(question, attempt) is some(slip) and gives_exactly(question, attempt, slip)
}

// This is the only way that a slip on a path gives way to another: the number is only near it,
// and the slip that's named gives just that number.
spec fn gives_way(question: Question, attempt: Attempt, is_exact: Bool) -> Bool {
  not is_exact and is_named_exactly(question, attempt)
}

// A driver who types just what a slip gives is never told of one that would give another number.
pub proof fn an_exact_slip_comes_first(question: Question, attempt: Attempt, made: Slip) {
  require gives_exactly(question, attempt, made) and not question.accepts(attempt)
  claim is_named_exactly(question, attempt)
}
