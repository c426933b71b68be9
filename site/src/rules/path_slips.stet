// The slips that come of miscounting a path. Each gets the path's gain wrong by some amount.
part of slips

// On a path, two slips can be as little as a tenth apart. So if any gives exactly the typed number,
// those that are only near it don't count.
fn closest_fit(question: Question, attempt: Attempt) -> Fit {
  if question.passage() is none or attempt is :hopped(_) { return :within_a_tenth }
  slip = sign_error_in(question, attempt, :exactly) else path_slip_in(question, attempt, :exactly)
  if slip is none { :within_a_tenth } else { :exactly }
}

// The place on the sign of the part or stage that this slip was made on, if it was made on just
// one.
pub fn part_at_fault(question: Question, attempt: Attempt) -> Size? {
  fit = closest_fit(question, attempt)
  match try slip_in(question, attempt) {
    :part_reversed => reversed_part(question, attempt, fit)
      else reversed_part(question, try with_minus_restored(attempt), :within_a_tenth)
    :left_out_part => left_out_part(question, attempt, fit) else left_out_stage(question, attempt)
    :forgot_length => unmeasured_cable(question, attempt, fit)
    else => none
  }
}

fn is_not_undone(question: Question, attempt: Attempt, fit: Fit) -> Bool {
  question is not :along(_)
    and question.passage() is some(passage)
    and lands_on(question, attempt, miscounted(question, -2 * passage.path.change().widened()), fit)
}

fn reversed_part(question: Question, attempt: Attempt, fit: Fit) -> Size? {
  parts = (try question.passage()).path.parts
  parts.find_where(
    part => lands_on(question, attempt, miscounted(question, -2 * part.decibels().widened()), fit)
  )
}

// Any slip in a path but a sign error.
fn path_slip_in(question: Question, attempt: Attempt, fit: Fit) -> Slip? {
  passage = try question.passage()
  gain = passage.path.change()
  if lands_on(question, attempt, miscounted(question, -gain.widened()), for_uncounted(fit)) {
    return :ignored_path
  }

  if left_out_part(question, attempt, fit) is not none { return :left_out_part }
  if unmeasured_cable(question, attempt, fit) is not none { return :forgot_length }

  product = product_of_parts(passage.path)
  if lands_on(question, attempt, miscounted(question, product - gain.widened()), fit)
      or lands_on(question, attempt, miscounted(question, -product - gain.widened()), fit) {
    return :multiplied_decibels
  }

  :margin(_, mark) = question else return none
  reading = passage.reading()
  if lands_either_way(question, attempt, (mark.fine() + reading).widened(), fit)
      or lands_either_way(
        question,
        attempt,
        (mark.fine() + passage.outside.fine()).widened(),
        fit,
      ) {
    return :added_levels
  }

  is_copied = attempt is :said(_, _) and lands_on(question, attempt, reading.widened(), fit)
  if is_copied { :level_for_ratio } else { none }
}

fn left_out_part(question: Question, attempt: Attempt, fit: Fit) -> Size? {
  parts = (try question.passage()).path.parts
  parts.find_where(
    part => lands_on(
      question,
      attempt,
      miscounted(question, -part.decibels().widened()),
      for_uncounted(fit),
    )
  )
}

// The first cable that may have been counted as one meter.
fn unmeasured_cable(question: Question, attempt: Attempt, fit: Fit) -> Size? {
  parts = (try question.passage()).path.parts
  parts.find_where(
    part => part is :cable(cable)
      and lands_on(
        question,
        attempt,
        miscounted(question, Decibels.units(-part.decibels().units - cable.tenths).widened()),
        for_uncounted(fit),
      )
  )
}

// The change that comes of taking the path to gain this much more than it does. A path's gain is
// added on the way to the meter, and taken off on the way back.
fn miscounted(question: Question, extra: FivePlaces) -> FivePlaces {
  FivePlaces(question.change()) + if question is :along(_) { extra } else { -extra }
}

// A meter of cable may lose as little as a tenth, so a near number only shows what wasn't counted
// if it goes by its nearest tenth.
fn for_uncounted(fit: Fit) -> Fit {
  if fit == :within_a_tenth { :to_the_nearest_tenth } else { fit }
}

fn product_of_parts(path: Path) -> FivePlaces {
  claim result.units == parts_multiplied_out(path.parts) * 10.pow(5 - path.parts.size)
  claim result <= 3_200_000

  var product = 1
  for at, part in path.parts {
    invariant product == parts_multiplied_out(path.parts[..at]) and product <= 200.pow(at)

    product *= part.decibels().units.abs()
  }

  // Each part's tenths have taken up one of the places.
  FivePlaces.units(product * 10.pow(FivePlaces.places - path.parts.size))
}
