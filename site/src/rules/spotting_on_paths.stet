// Claims about the slips on a path. Each describes a mistake as the driver would make it.
part of slips

// The answer is the one that a driver would reach if he took the path to gain this much.
spec fn takes_the_path_for(question: Question, attempt: Attempt, gain: Int) -> Bool {
  match question {
    :along(_) => moves_by(question, attempt, gain)
    :back(_) => moves_by(question, attempt, -gain)
    :margin(passage, mark) => moves_by(question, attempt, passage.reading().dbm - gain - mark.dbm)
    else => false
  }
}

// It's named unless it's also the right margin with the wrong sign.
pub proof fn a_path_not_undone_is_spotted(question: Question, attempt: Attempt) {
  require question is :back(passage) | :margin(passage, _)
    and not passage.path.cancels()
    and takes_the_path_for(question, attempt, -passage.path.change())
  claim if question is :margin(_, _) and moves_by(question, attempt, -question.change()) {
    is_called(question, attempt, :wrong_way, :signs)
  } else {
    is_called(question, attempt, :not_undone, :working_back)
  }

  prove telling_slip_in(question, attempt) is not none
}

// If it's put down to one step, the part that's named is this one or an earlier one like it.
pub proof fn a_reversed_part_is_spotted(
  question: Question,
  attempt: Attempt,
  passage: Passage,
  at: Size,
) {
  require question.passage() == passage and at < passage.path.parts.size
  require takes_the_path_for(
    question,
    attempt,
    passage.path.change() - 2 * passage.path.parts[at].decibels(),
  )
  claim is_called_a_sign_error(question, attempt)
  claim if slip_in(question, attempt) == :part_reversed {
    part_at_fault(question, attempt) is some(named)
      and named <= at
      and passage.path.parts[named].decibels() == passage.path.parts[at].decibels()
  }

  the_reversed_part_is_found(question, attempt, passage, at)
  prove telling_slip_in(question, attempt) is not none
}

proof fn the_reversed_part_is_found(
  question: Question,
  attempt: Attempt,
  passage: Passage,
  at: Size,
) {
  require question.passage() == passage and at < passage.path.parts.size
  require takes_the_path_for(
    question,
    attempt,
    passage.path.change() - 2 * passage.path.parts[at].decibels(),
  )
  claim reversed_part(question, attempt) is some(named)
    and named <= at
    and passage.path.parts[named].decibels() == passage.path.parts[at].decibels()

  prove miscounts_by(question, attempt, -2 * passage.path.parts[at].decibels())
}

// A driver who takes the path to gain this much is right, has turned it round or ignored it, or has
// reversed a part, left one out or counted a meter of cable.
spec fn comes_of_an_earlier_line(path: Path, gain: Int) -> Bool {
  gain == 0 or gain.abs() == path.change().abs() or any part in path.parts {
    without = path.change() - part.decibels()
    gain == without
      or gain == without - part.decibels()
      or (part is :cable(cable) and (10 * (gain - without) + cable.tenths).abs() <= 1)
  }
}

// The product of the parts may have either sign.
pub proof fn multiplied_parts_are_spotted(
  question: Question,
  attempt: Attempt,
  passage: Passage,
  gain: Int,
) {
  require question.passage() == passage and takes_the_path_for(question, attempt, gain)
  require gain.abs() == parts_multiplied_out(passage.path.parts)
  require not comes_of_an_earlier_line(passage.path, gain)
  require not has_a_likelier_cause(question, attempt)
    and not moves_by(question, attempt, -question.change())
  claim is_called(question, attempt, :multiplied_decibels, :adding)

  spec parts = passage.path.parts
  no_other_gain_fits(question, attempt, passage, gain, -2 * passage.path.change())
  no_other_gain_fits(question, attempt, passage, gain, -10 * passage.path.change())
  prove every part in parts { not miscounts_by(question, attempt, -2 * part.decibels()) } by {
    no_other_gain_fits(question, attempt, passage, gain, -2 * part.decibels())
  }

  prove every part in parts {
    not miscounts_by_tenths(question, attempt, -10 * part.decibels())
  } by {
    no_other_gain_fits(question, attempt, passage, gain, -10 * part.decibels())
  }

  prove every part in parts {
    if part is :cable(cable) {
      not miscounts_by_tenths(question, attempt, -10 * part.decibels() - cable.tenths)
    }
  } by {
    if part is :cable(cable) {
      no_other_gain_fits(question, attempt, passage, gain, -10 * part.decibels() - cable.tenths)
    }
  }

  product = product_of_parts(passage.path)
  no_other_gain_fits(question, attempt, passage, gain, product - passage.path.change())
  no_other_gain_fits(question, attempt, passage, gain, -product - passage.path.change())
  prove not question.accepts(attempt)
  prove reversed_part(question, attempt) is none
  prove sign_error_in(question, attempt) is none
  prove left_out_part(question, attempt) is none
  prove unmeasured_cable(question, attempt) is none
  prove path_slip_in(question, attempt) == :multiplied_decibels
  prove telling_slip_in(question, attempt) == :multiplied_decibels
}

// An answer can only come of taking the path for one gain, give or take a tenth.
proof fn no_other_gain_fits(
  question: Question,
  attempt: Attempt,
  passage: Passage,
  gain: Int,
  error: Int,
) {
  require question.passage() == passage and takes_the_path_for(question, attempt, gain)
  require error.abs() <= 4_000_000

  spec made = gain - passage.path.change()
  claim question.accepts(attempt) == (made == 0)
  claim miscounts_by(question, attempt, error) == (made == error)
  claim if miscounts_by_tenths(question, attempt, error) { (10 * made - error).abs() <= 1 }

  if attempt is :said(value, _) {
    right = question.answer_in_decibels()
    spec given = right + if question is :along(_) { made } else { -made }
    prove is_within_a_tenth(value, given)
  }
}

// With a part or the whole path uncounted, a level is still below zero.
proof fn only_a_product_is_above_zero(question: Question, value: Fraction) {
  require value.top > 0
  claim path_slip_in(question, :said(value, :dbm)) is none | some(:multiplied_decibels)

  if question is :along(passage) | :back(passage) {
    attempt = Attempt.said(value, :dbm)
    prove question.answer_in_decibels() <= -40
    prove left_out_part(question, attempt) is none
    prove unmeasured_cable(question, attempt) is none
  }
}

// What comes of multiplying the parts' decibels together, without their signs.
spec fn parts_multiplied_out(parts: [Part]) -> Int {
  claim result >= 1

  last = parts.last() else return 1
  parts_multiplied_out(parts[..parts.size - 1]) * last.decibels().abs()
}
