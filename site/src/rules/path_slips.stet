// The slips that come of miscounting a path. Each gets the path's gain wrong by some amount.
part of slips

// How a typed number has to match the one that a slip gives. Hops always have to land on it.
type Fit = exactly | nearly

// On a path, two slips can be as little as a tenth apart. So if any gives exactly the typed number,
// those that are only near it don't count.
fn closest_fit(question: Question, attempt: Attempt) -> Fit {
  if question.passage() is none or attempt is :hopped(_) { return :nearly }
  slip = sign_error_in(question, attempt, :exactly) else path_slip_in(question, attempt, :exactly)
  if slip is none { :nearly } else { :exactly }
}

// The place on the sign of the part or stage that this slip was made on, if it was made on just
// one.
pub fn part_at_fault(question: Question, attempt: Attempt) -> Size? {
  fit = closest_fit(question, attempt)
  match try slip_in(question, attempt) {
    :part_reversed => reversed_part(question, attempt, fit)
      else reversed_part(question, try with_minus_restored(attempt), :nearly)
    :left_out_part => left_out_part(question, attempt, fit) else left_out_stage(question, attempt)
    :forgot_length => unmeasured_cable(question, attempt, fit)
    else => none
  }
}

fn is_not_undone(question: Question, attempt: Attempt, fit: Fit) -> Bool {
  question is not :along(_)
    and question.passage() is some(passage)
    and miscounts_by(question, attempt, -2 * passage.path.change().exact(), fit)
}

fn reversed_part(question: Question, attempt: Attempt, fit: Fit) -> Size? {
  parts = (try question.passage()).path.parts
  parts.find_where(part => miscounts_by(question, attempt, -2 * part.decibels().exact(), fit))
}

// Any slip in a path but a sign error.
fn path_slip_in(question: Question, attempt: Attempt, fit: Fit) -> Slip? {
  passage = try question.passage()
  gain = passage.path.change()
  if miscounts_by_tenths(question, attempt, -gain.units, fit) { return :ignored_path }
  if left_out_part(question, attempt, fit) is not none { return :left_out_part }
  if unmeasured_cable(question, attempt, fit) is not none { return :forgot_length }

  product = product_of_parts(passage.path)
  if miscounts_by(question, attempt, product - gain.exact(), fit)
      or miscounts_by(question, attempt, -product - gain.exact(), fit) {
    return :multiplied_decibels
  }

  :margin(_, mark) = question else return none
  reading = passage.reading()
  if is_added(question, attempt, mark, reading, fit)
      or is_added(question, attempt, mark, passage.outside.fine(), fit) {
    return :added_levels
  }

  if is_said_as(question, attempt, reading.exact(), fit) { :level_for_ratio } else { none }
}

fn left_out_part(question: Question, attempt: Attempt, fit: Fit) -> Size? {
  parts = (try question.passage()).path.parts
  parts.find_where(part => miscounts_by_tenths(question, attempt, -part.decibels().units, fit))
}

// The first cable that may have been counted as one meter.
fn unmeasured_cable(question: Question, attempt: Attempt, fit: Fit) -> Size? {
  parts = (try question.passage()).path.parts
  parts.find_where(
    part => part is :cable(cable)
      and miscounts_by_tenths(question, attempt, -part.decibels().units - cable.tenths, fit)
  )
}

// Whether a margin is the mark plus this level, with either sign.
fn is_added(question: Question, attempt: Attempt, mark: Level, dbm: Decibels, fit: Fit) -> Bool {
  sum = (mark.fine() + dbm).exact()
  comes_to_exact(question, attempt, sum, fit) or comes_to_exact(question, attempt, -sum, fit)
}

// Whether the answer fits a path that gained this much more. A path's gain is added on the way to
// the meter, and taken off on the way back.
fn miscounts_by(question: Question, attempt: Attempt, gain: Exact, fit: Fit) -> Bool {
  error = if question is :along(_) { gain } else { -gain }
  comes_to_exact(question, attempt, Exact(question.change()) + error, fit)
}

// This is `comes_to` for a change that may not be whole, which no hops can then make.
fn comes_to_exact(question: Question, attempt: Attempt, change: Exact, fit: Fit) -> Bool {
  if attempt is :hopped(chain) { return Exact(total(chain)) == change }
  is_said_as(question, attempt, Exact(question.origin()) + change, fit)
}

// Whether this number was typed, in the unit that was asked for.
fn is_said_as(question: Question, attempt: Attempt, number: Exact, fit: Fit) -> Bool {
  :said(value, unit) = attempt else return false
  unit == question.unit() and match fit {
    :exactly => value.is_exactly(number)
    :nearly => value.is_within_a_tenth_of_exact(number)
  }
}

// Here a near number goes by its nearest tenth, since a meter of cable may lose as little as that.
fn miscounts_by_tenths(question: Question, attempt: Attempt, tenths: Int, fit: Fit) -> Bool {
  change = 10 * question.change() + if question is :along(_) { tenths } else { -tenths }
  if fit == :nearly and attempt is :said(value, unit) {
    return unit == question.unit() and value.rounds_to_tenths(10 * question.origin() + change)
  }

  comes_to_exact(question, attempt, Decibels.units(change).exact(), :exactly)
}

fn product_of_parts(path: Path) -> Exact {
  claim result.units == parts_multiplied_out(path.parts) * 10.pow(5 - path.parts.size)
  claim result <= 3_200_000

  var product = 1
  for at, part in path.parts {
    invariant product == parts_multiplied_out(path.parts[..at]) and product <= 200.pow(at)

    product *= part.decibels().units.abs()
  }

  // Each part's tenths have taken up one of the places.
  Exact.units(product * 10.pow(Exact.places - path.parts.size))
}
