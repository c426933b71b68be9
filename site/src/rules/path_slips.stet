// The slips that come of miscounting a path. Each gets the path's gain wrong by some amount.
part of slips

// The place on the sign of the part that this slip was made on, if it was made on just one.
pub fn part_at_fault(question: Question, attempt: Attempt) -> Size? {
  match try slip_in(question, attempt) {
    :part_reversed => reversed_part(question, attempt)
      else reversed_part(question, try with_minus_restored(attempt))
    :left_out_part => left_out_part(question, attempt)
    :forgot_length => unmeasured_cable(question, attempt)
    else => none
  }
}

fn is_not_undone(question: Question, attempt: Attempt) -> Bool {
  question is :back(passage) | :margin(passage, _)
    and miscounts_by(question, attempt, -2 * passage.path.change())
}

fn reversed_part(question: Question, attempt: Attempt) -> Size? {
  parts = (try question.passage()).path.parts
  parts.find_where(part => miscounts_by(question, attempt, -2 * part.decibels()))
}

// Any slip in a path but a sign error.
fn path_slip_in(question: Question, attempt: Attempt) -> Slip? {
  passage = try question.passage()
  gain = passage.path.change()
  if miscounts_by_tenths(question, attempt, -10 * gain) { return :ignored_path }
  if left_out_part(question, attempt) is not none { return :left_out_part }
  if unmeasured_cable(question, attempt) is not none { return :forgot_length }

  product = product_of_parts(passage.path)
  if miscounts_by(question, attempt, product - gain)
      or miscounts_by(question, attempt, -product - gain) {
    return :multiplied_decibels
  }

  :margin(_, mark) = question else return none
  is_sum = comes_to_either_way(question, attempt, mark.dbm + passage.reading().dbm)
    or comes_to_either_way(question, attempt, mark.dbm + passage.outside.dbm)
  if is_sum { :added_levels } else { none }
}

fn left_out_part(question: Question, attempt: Attempt) -> Size? {
  parts = (try question.passage()).path.parts
  parts.find_where(part => miscounts_by_tenths(question, attempt, -10 * part.decibels()))
}

// The first cable that may have been counted as one meter.
fn unmeasured_cable(question: Question, attempt: Attempt) -> Size? {
  parts = (try question.passage()).path.parts
  parts.find_where(
    part => part is :cable(cable)
      and miscounts_by_tenths(question, attempt, -10 * part.decibels() - cable.tenths)
  )
}

// Whether the answer would have been accepted, had the path gained this much more.
fn miscounts_by(question: Question, attempt: Attempt, decibels: Int) -> Bool {
  comes_to(question, attempt, question.change() + as_applied(question, decibels))
}

// This goes by the nearest tenth, since a meter of cable may lose as little as a tenth.
fn miscounts_by_tenths(question: Question, attempt: Attempt, tenths: Int) -> Bool {
  error = as_applied(question, tenths)
  match attempt {
    :hopped(chain) => 10 * total(chain) == 10 * question.change() + error
    :said(value, unit) =>
      unit == question.unit() and value.rounds_to_tenths(10 * question.answer_in_decibels() + error)
  }
}

// A path's gain is added on the way to the meter, and taken off on the way back.
fn as_applied(question: Question, gain: Int) -> Int {
  if question is :along(_) { gain } else { -gain }
}

fn product_of_parts(path: Path) -> Int {
  claim result == parts_multiplied_out(path.parts) and result <= 3_200_000

  var product = 1
  for at, part in path.parts {
    invariant product == parts_multiplied_out(path.parts[..at]) and product <= 20.pow(at)

    product *= part.decibels().abs()
  }

  product
}
