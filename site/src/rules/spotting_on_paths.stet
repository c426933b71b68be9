// Claims about the slips on a path. Each describes a mistake as the driver would make it.
part of slips

// The answer is the one that a driver would reach if he took the path to gain this many tenths.
spec fn takes_the_path_for(question: Question, attempt: Attempt, tenths: Int) -> Bool {
  is_reached(question, attempt, 10_000 * tenths, 10_000)
}

// Hops land just where taking the path for this gain would, or a number is within `leeway` of it.
// Both are in hundred-thousandths of a decibel, which a product can need.
spec fn is_reached(question: Question, attempt: Attempt, gain: Int, leeway: Int) -> Bool {
  (start, answer) = match question {
    :along(passage) => (100_000 * passage.outside.dbm, 100_000 * passage.outside.dbm + gain)
    :back(passage) => (10_000 * passage.reading().units, 10_000 * passage.reading().units - gain)
    :margin(passage, mark) => (0, 10_000 * passage.reading().units - gain - 100_000 * mark.dbm)
    else => return false
  }

  match attempt {
    :hopped(chain) => start + 100_000 * total(chain) == answer
    :said(value, unit) => unit == question.unit()
      and (answer - leeway) * value.bottom <= 100_000 * value.top
      and 100_000 * value.top <= (answer + leeway) * value.bottom
  }
}

// The code counts from the right answer, and these claims from the question's own figures.
proof fn miscounts_as_a_driver_would(
  question: Question,
  attempt: Attempt,
  passage: Passage,
  error: FivePlaces,
) {
  require question.passage() == passage and error.units.abs() <= 400_000_000_000

  spec gain = 10_000 * passage.path.change().units + error.units
  claim lands_on(question, attempt, miscounted(question, error), :within_a_tenth)
    == is_reached(question, attempt, gain, 10_000)
  claim lands_on(question, attempt, miscounted(question, error), :exactly)
    == is_reached(question, attempt, gain, 0)
}

proof fn miscounts_tenths_as_a_driver_would(
  question: Question,
  attempt: Attempt,
  passage: Passage,
  error: Int,
) {
  require question.passage() == passage and error.abs() <= 1_000

  spec gain = 10_000 * (passage.path.change().units + error)
  claim if lands_on(
    question,
    attempt,
    miscounted(question, Decibels.units(error).widened()),
    :to_the_nearest_tenth,
  ) {
    is_reached(question, attempt, gain, 5_000)
  }

  claim lands_on(question, attempt, miscounted(question, Decibels.units(error).widened()), :exactly)
    == is_reached(question, attempt, gain, 0)
}

// Turning round a mere 0.1 dB puts an answer 0.2 dB out. A number that's just halfway is within a
// tenth of both, and is right.
spec fn is_halfway(question: Question, attempt: Attempt, path: Path, turned: Decibels) -> Bool {
  turned.units.abs() == 1
    and attempt is :said(_, _)
    and is_reached(question, attempt, 10_000 * (path.change().units - turned.units), 0)
}

proof fn only_halfway_is_right(
  question: Question,
  attempt: Attempt,
  passage: Passage,
  turned: Gain,
) {
  require question.passage() == passage
  require takes_the_path_for(question, attempt, passage.path.change().units - 2 * turned.units)
  claim if question.accepts(attempt) { is_halfway(question, attempt, passage.path, turned) }

  miscounts_as_a_driver_would(question, attempt, passage, 0)
  prove question.accepts(attempt)
    == lands_on(question, attempt, miscounted(question, 0), :within_a_tenth)
}

// It's named unless it's also the right margin with the wrong sign, and as close to that.
pub proof fn a_path_not_undone_is_spotted(question: Question, attempt: Attempt) {
  require question is :back(_) | :margin(_, _)
    and question.passage() is some(passage)
    and not passage.path.cancels()
    and takes_the_path_for(question, attempt, -passage.path.change().units)
    and not is_halfway(question, attempt, passage.path, passage.path.change())

  spec is_exact = gives_exactly(question, attempt, :not_undone, none)
  spec has_the_wrong_sign = question is :margin(_, _)
    and if is_exact {
      gives_exactly(question, attempt, :wrong_way, none)
    } else {
      moves_by(question, attempt, -question.change())
    }

  claim gives_way(question, attempt, is_exact)
    or if has_the_wrong_sign {
      is_called(question, attempt, :wrong_way, :signs)
    } else {
      is_called(question, attempt, :not_undone, :working_back)
    }

  if question.passage() is some(passage) {
    miscounts_as_a_driver_would(question, attempt, passage, -2 * passage.path.change().widened())
  }

  prove not question.accepts(attempt)
  prove is_not_undone(question, attempt, :within_a_tenth)
  an_exact_fit_is_named(question, attempt)
  an_exact_slip_is_found(question, attempt, :not_undone, none)
  prove if is_exact { is_not_undone(question, attempt, :exactly) }
  if is_exact or closest_fit(question, attempt) == :within_a_tenth {
    prove sign_error_in(question, attempt, closest_fit(question, attempt))
      == if has_the_wrong_sign { Slip.wrong_way } else { Slip.not_undone }
  }
}

// The answer is the one that comes of reversing this part.
spec fn reverses(question: Question, attempt: Attempt, path: Path, part: Part) -> Bool {
  takes_the_path_for(question, attempt, path.change().units - 2 * part.decibels().units)
}

// If it's put down to one step, the part that's named is this one or an earlier one that fits too.
// That's within a tenth of this one, and is just like it unless the answer is between the two.
pub proof fn a_reversed_part_is_spotted(
  question: Question,
  attempt: Attempt,
  passage: Passage,
  at: Size,
) {
  require question.passage() == passage and at < passage.path.parts.size
  require reverses(question, attempt, passage.path, passage.path.parts[at])
  require not is_halfway(question, attempt, passage.path, passage.path.parts[at].decibels())

  spec is_exact = gives_exactly(question, attempt, :part_reversed, at)
  claim is_called_a_sign_error(question, attempt) or gives_way(question, attempt, is_exact)
  claim if slip_in(question, attempt) == :part_reversed
      and not gives_way(question, attempt, is_exact) {
    part_at_fault(question, attempt) is some(named)
      and named <= at
      and reverses(question, attempt, passage.path, passage.path.parts[named])
      and (passage.path.parts[named].decibels() - passage.path.parts[at].decibels()).units.abs()
        <= 1
  }

  the_reversed_part_is_found(question, attempt, passage, at)
  only_halfway_is_right(question, attempt, passage, passage.path.parts[at].decibels())
  miscounts_as_a_driver_would(question, attempt, passage, -2 * passage.path.change().widened())
  an_exact_fit_is_named(question, attempt)
  an_exact_slip_is_found(question, attempt, :part_reversed, at)
  prove not question.accepts(attempt)
  if is_exact or closest_fit(question, attempt) == :within_a_tenth {
    fit = closest_fit(question, attempt)
    if is_exact { parts_fit_alike(question, attempt, passage, at) }
    prove reversed_part(question, attempt, fit) is some(named) and named <= at
    if reversed_part(question, attempt, fit) is some(named) {
      miscounts_as_a_driver_would(
        question,
        attempt,
        passage,
        -2 * passage.path.parts[named].decibels().widened(),
      )
      prove reverses(question, attempt, passage.path, passage.path.parts[named])
      prove (passage.path.parts[named].decibels() - passage.path.parts[at].decibels()).units.abs()
        <= 1
    }

    prove sign_error_in(question, attempt, fit) is not none
    prove telling_slip_in(question, attempt) == sign_error_in(question, attempt, fit)
    prove slip_in(question, attempt) == telling_slip_in(question, attempt)
    prove is_called_a_sign_error(question, attempt)
    prove if slip_in(question, attempt) == :part_reversed {
      part_at_fault(question, attempt) == reversed_part(question, attempt, fit)
    }
  }
}

proof fn the_reversed_part_is_found(
  question: Question,
  attempt: Attempt,
  passage: Passage,
  at: Size,
) {
  require question.passage() == passage and at < passage.path.parts.size
  require reverses(question, attempt, passage.path, passage.path.parts[at])
  claim reversed_part(question, attempt, :within_a_tenth) is some(named)
    and named <= at
    and reverses(question, attempt, passage.path, passage.path.parts[named])
    and (passage.path.parts[named].decibels() - passage.path.parts[at].decibels()).units.abs() <= 1

  prove every part in passage.path.parts {
    lands_on(
      question,
      attempt,
      miscounted(question, -2 * part.decibels().widened()),
      :within_a_tenth,
    ) == reverses(question, attempt, passage.path, part)
  } by {
    miscounts_as_a_driver_would(question, attempt, passage, -2 * part.decibels().widened())
  }
}

// The answer is right, or comes of turning the path round or ignoring it, or of reversing a part,
// leaving one out or counting a meter of cable. Three of those go by the nearest tenth.
spec fn comes_of_an_earlier_line(question: Question, attempt: Attempt, path: Path) -> Bool {
  takes_the_path_for(question, attempt, path.change().units)
    or takes_the_path_for(question, attempt, -path.change().units)
    or is_reached(question, attempt, 0, 5_000)
    or any part in path.parts {
      without = path.change().units - part.decibels().units
      reverses(question, attempt, path, part)
        or is_reached(question, attempt, 10_000 * without, 5_000)
        or (part is :cable(cable)
          and is_reached(question, attempt, 10_000 * (without - cable.tenths), 5_000))
    }
}

// The product of the parts may have either sign. `gain` is in hundred-thousandths of a decibel.
pub proof fn multiplied_parts_are_spotted(
  question: Question,
  attempt: Attempt,
  passage: Passage,
  gain: Int,
) {
  require question.passage() == passage and is_reached(question, attempt, gain, 10_000)
  require gain.abs()
    == parts_multiplied_out(passage.path.parts) * 10.pow(5 - passage.path.parts.size)
  require not comes_of_an_earlier_line(question, attempt, passage.path)
  require not has_a_likelier_cause(question, attempt)
    and not moves_by(question, attempt, -question.change())

  spec is_exact = gives_exactly(question, attempt, :multiplied_decibels, none)
  claim is_called(question, attempt, :multiplied_decibels, :adding)
    or gives_way(question, attempt, is_exact)

  spec parts = passage.path.parts
  change = passage.path.change()
  miscounts_as_a_driver_would(question, attempt, passage, -2 * change.widened())
  miscounts_tenths_as_a_driver_would(question, attempt, passage, -change.units)
  prove every part in parts {
    not lands_on(
      question,
      attempt,
      miscounted(question, -2 * part.decibels().widened()),
      :within_a_tenth,
    )
  } by {
    miscounts_as_a_driver_would(question, attempt, passage, -2 * part.decibels().widened())
  }

  prove every part in parts {
    not lands_on(
      question,
      attempt,
      miscounted(question, -part.decibels().widened()),
      :to_the_nearest_tenth,
    )
  } by {
    miscounts_tenths_as_a_driver_would(question, attempt, passage, -part.decibels().units)
  }

  prove every part in parts {
    if part is :cable(cable) {
      not lands_on(
        question,
        attempt,
        miscounted(question, Decibels.units(-part.decibels().units - cable.tenths).widened()),
        :to_the_nearest_tenth,
      )
    }
  } by {
    if part is :cable(cable) {
      miscounts_tenths_as_a_driver_would(
        question,
        attempt,
        passage,
        -part.decibels().units - cable.tenths,
      )
    }
  }

  product = product_of_parts(passage.path)
  miscounts_as_a_driver_would(question, attempt, passage, product - change.widened())
  miscounts_as_a_driver_would(question, attempt, passage, -product - change.widened())
  prove not question.accepts(attempt)
  prove sign_error_in(question, attempt, :within_a_tenth) is none
  prove path_slip_in(question, attempt, :within_a_tenth) == :multiplied_decibels
  an_exact_fit_is_named(question, attempt)
  an_exact_sign_error_is_near(question, attempt)
  if is_exact {
    whole_paths_fit_alike(question, attempt, passage)
    prove left_out_part(question, attempt, :within_a_tenth) is none
      and unmeasured_cable(question, attempt, :within_a_tenth) is none
    prove left_out_part(question, attempt, :exactly) is none
    prove unmeasured_cable(question, attempt, :exactly) is none
    prove path_slip_in(question, attempt, :exactly) == :multiplied_decibels
  }

  if is_exact or closest_fit(question, attempt) == :within_a_tenth {
    prove telling_slip_in(question, attempt) == :multiplied_decibels
    prove slip_in(question, attempt) == :multiplied_decibels
  }
}

// With a part or the whole path uncounted, a level is still below zero.
proof fn only_a_product_is_above_zero(question: Question, value: Fraction) {
  require value.top > 0
  claim every fit: Fit {
    path_slip_in(question, :said(value, :dbm), fit) is none | some(:multiplied_decibels)
  }

  if question is :along(passage) | :back(passage) {
    attempt = Attempt.said(value, :dbm)
    prove question.answer_in_decibels() <= -40
    prove every fit: Fit { unmeasured_cable(question, attempt, fit) is none }
  }
}

// What comes of multiplying the parts' tenths together, without their signs.
spec fn parts_multiplied_out(parts: [Part]) -> Int {
  claim result >= 1

  last = parts.last() else return 1
  parts_multiplied_out(parts[..parts.size - 1]) * last.decibels().units.abs()
}
