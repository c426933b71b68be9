// The slips that come of miscounting a path. Each gets the path's gain wrong by some amount.
part of slips

// Any slip on a path but a sign error. The first that fits wins.
fn path_slip_in(question: Question, attempt: Attempt, fit: Fit) -> Slip? {
  claim never panics
  claim terminates

  path = (try question.passage()).path

  // A meter of cable may lose as little as a tenth, so what wasn't counted takes a closer fit.
  closely: Fit = if fit == :within_a_tenth { :to_the_nearest_tenth } else { fit }
  ignored_path_in(question, attempt, path, closely)
    else left_out_part_in(question, attempt, path, closely)
    else unmeasured_cable_in(question, attempt, path, closely)
    else multiplied_parts_in(question, attempt, path, fit)
    else misused_level_in(question, attempt, fit)
}

fn path_not_undone_in(question: Question, attempt: Attempt, fit: Fit) -> Slip? {
  if question is :along(_) { return none }
  change = reversing(question, (try question.passage()).path.change())
  if lands_on(question, attempt, change, fit) { :not_undone } else { none }
}

fn reversed_part_in(question: Question, attempt: Attempt, fit: Fit) -> Slip? {
  path = (try question.passage()).path
  at = try path.parts.find_where(
    part => lands_on(question, attempt, reversing(question, part.decibels()), fit)
  )
  :part_reversed(PathPart { path, at })
}

fn ignored_path_in(question: Question, attempt: Attempt, path: Path, fit: Fit) -> Slip? {
  change = leaving_out(question, path.change())
  if lands_on(question, attempt, change, fit) { :ignored_path } else { none }
}

fn left_out_part_in(question: Question, attempt: Attempt, path: Path, fit: Fit) -> Slip? {
  at = try path.parts.find_where(
    part => lands_on(question, attempt, leaving_out(question, part.decibels()), fit)
  )
  :left_out_part(PathPart { path, at })
}

fn unmeasured_cable_in(question: Question, attempt: Attempt, path: Path, fit: Fit) -> Slip? {
  for at, part in path.parts {
    :cable(cable) = part else continue
    past_one_meter = part.decibels() + Decibels.units(cable.tenths)
    if lands_on(question, attempt, leaving_out(question, past_one_meter), fit) {
      return :forgot_length(PathPart { path, at }, cable)
    }
  }

  none
}

// The product may have been taken for a gain or for a loss.
fn multiplied_parts_in(question: Question, attempt: Attempt, path: Path, fit: Fit) -> Slip? {
  (product, gain) = (product_of_parts(path), path.change().widened())
  is_multiplied = lands_on(question, attempt, miscounting(question, product - gain), fit)
    or lands_on(question, attempt, miscounting(question, -product - gain), fit)
  if is_multiplied { :multiplied_decibels } else { none }
}

// A margin that's the mark plus either level, or just a copy of the reading.
fn misused_level_in(question: Question, attempt: Attempt, fit: Fit) -> Slip? {
  :margin(passage, mark) = question else return none
  (reading, outside) = (passage.reading(), passage.outside.fine())
  if lands_either_way(question, attempt, (mark.fine() + reading).widened(), fit)
      or lands_either_way(question, attempt, (mark.fine() + outside).widened(), fit) {
    return :added_levels
  }

  is_copied = attempt is :said(_, _) and lands_on(question, attempt, reading.widened(), fit)
  if is_copied { :level_for_ratio } else { none }
}

// The change that comes of taking the path to gain this much more than it does. A path's gain is
// added on the way to the meter, and taken off on the way back.
fn miscounting(question: Question, extra: FivePlaces) -> FivePlaces {
  FivePlaces(question.change()) + if question is :along(_) { extra } else { -extra }
}

fn reversing(question: Question, gain: Decibels) -> FivePlaces {
  miscounting(question, -2 * gain.widened())
}

fn leaving_out(question: Question, gain: Decibels) -> FivePlaces {
  miscounting(question, -gain.widened())
}

fn product_of_parts(path: Path) -> FivePlaces {
  claim result == parts_multiplied(path)
  claim result <= 3_200_000

  var product = 1
  for at, part in path.parts {
    invariant product == tenths_multiplied(path.parts[..at]) and product <= 200.pow(at)

    product *= part.decibels().units.abs()
  }

  // Each part's tenths have taken up one of the places.
  FivePlaces.units(product * 10.pow(FivePlaces.places - path.parts.size))
}
