// The slips that come of miscounting a path. Each gets the path's gain wrong by some amount.
part of slips

// The place on the sign of the part or stage that this slip was made on, if it was made on just
// one.
pub fn part_at_fault(question: Question, attempt: Attempt) -> Size? {
  match try slip_in(question, attempt) {
    :part_reversed => reversed_part(question, attempt)
      else reversed_part(question, try with_minus_restored(attempt))
    :left_out_part => left_out_part(question, attempt) else left_out_stage(question, attempt)
    :forgot_length => unmeasured_cable(question, attempt)
    else => none
  }
}

fn is_not_undone(question: Question, attempt: Attempt) -> Bool {
  question is not :along(_)
    and question.passage() is some(passage)
    and miscounts_by(question, attempt, -2 * passage.path.change().exact())
}

fn reversed_part(question: Question, attempt: Attempt) -> Size? {
  parts = (try question.passage()).path.parts
  parts.find_where(part => miscounts_by(question, attempt, -2 * part.decibels().exact()))
}

// Any slip in a path but a sign error.
fn path_slip_in(question: Question, attempt: Attempt) -> Slip? {
  passage = try question.passage()
  gain = passage.path.change()
  if miscounts_by_tenths(question, attempt, -gain.units) { return :ignored_path }
  if left_out_part(question, attempt) is not none { return :left_out_part }
  if unmeasured_cable(question, attempt) is not none { return :forgot_length }

  product = product_of_parts(passage.path)
  if miscounts_by(question, attempt, product - gain.exact())
      or miscounts_by(question, attempt, -product - gain.exact()) {
    return :multiplied_decibels
  }

  :margin(_, mark) = question else return none
  sum = (mark.fine() + passage.reading()).exact()
  is_sum = comes_to_exact(question, attempt, sum)
    or comes_to_exact(question, attempt, -sum)
    or comes_to_either_way(question, attempt, mark.dbm + passage.outside.dbm)
  if is_sum { :added_levels } else { none }
}

fn left_out_part(question: Question, attempt: Attempt) -> Size? {
  parts = (try question.passage()).path.parts
  parts.find_where(part => miscounts_by_tenths(question, attempt, -part.decibels().units))
}

// The first cable that may have been counted as one meter.
fn unmeasured_cable(question: Question, attempt: Attempt) -> Size? {
  parts = (try question.passage()).path.parts
  parts.find_where(
    part => part is :cable(cable)
      and miscounts_by_tenths(question, attempt, -part.decibels().units - cable.tenths)
  )
}

// Whether the answer would have been accepted, had the path gained this much more. A path's gain is
// added on the way to the meter, and taken off on the way back.
fn miscounts_by(question: Question, attempt: Attempt, gain: Exact) -> Bool {
  error = if question is :along(_) { gain } else { -gain }
  comes_to_exact(question, attempt, Exact(question.change()) + error)
}

// This is `comes_to` for a change that may not be whole, which no hops can then make.
fn comes_to_exact(question: Question, attempt: Attempt, change: Exact) -> Bool {
  match attempt {
    :hopped(chain) => Exact(total(chain)) == change
    :said(value, unit) => unit == question.unit()
      and value.is_within_a_tenth_of_exact(Exact(question.origin()) + change)
  }
}

// This goes by the nearest tenth, since a meter of cable may lose as little as a tenth.
fn miscounts_by_tenths(question: Question, attempt: Attempt, tenths: Int) -> Bool {
  change = 10 * question.change() + if question is :along(_) { tenths } else { -tenths }
  match attempt {
    :hopped(chain) => 10 * total(chain) == change
    :said(value, unit) =>
      unit == question.unit() and value.rounds_to_tenths(10 * question.origin() + change)
  }
}

fn product_of_parts(path: Path) -> Exact {
  claim result.units == parts_multiplied_out(path.parts) * 10.pow(5 - path.parts.size)
  claim result <= 3_200_000

  var product = 1
  for at, part in path.parts {
    invariant product == parts_multiplied_out(path.parts[..at]) and product <= 200.pow(at)

    product *= part.decibels().units.abs()
  }

  // Each part's tenths have taken up one of the places.
  Exact.units(product * 10.pow(Exact.places - path.parts.size))
}
