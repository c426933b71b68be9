// Claims about the slips on a path. Each describes a mistake as the driver would make it.
part of slips

// The answer is the one that a driver would reach if he took the path to gain this many tenths.
spec fn takes_the_path_for(question: Question, attempt: Attempt, tenths: Int) -> Bool {
  is_reached(question, attempt, 10_000 * tenths, 10_000)
}

// Hops land just where taking the path for this gain would, or a number is within `leeway` of it.
// Both are in hundred-thousandths of a decibel, which a product can need.
spec fn is_reached(question: Question, attempt: Attempt, gain: Int, leeway: Int) -> Bool {
  (start, answer) = match question {
    :along(passage) => (100_000 * passage.outside.dbm, 100_000 * passage.outside.dbm + gain)
    :back(passage) => (10_000 * passage.reading().units, 10_000 * passage.reading().units - gain)
    :margin(passage, mark) => (0, 10_000 * passage.reading().units - gain - 100_000 * mark.dbm)
    else => return false
  }

  match attempt {
    :hopped(chain) => start + 100_000 * total(chain) == answer
    :said(value, unit) => unit == question.unit()
      and (answer - leeway) * value.bottom <= 100_000 * value.top
      and 100_000 * value.top <= (answer + leeway) * value.bottom
  }
}

// Turning round a mere 0.1 dB puts an answer 0.2 dB out. A number that's just halfway is within a
// tenth of both, and is right.
spec fn is_halfway(question: Question, attempt: Attempt, path: Path, turned: Decibels) -> Bool {
  turned.units.abs() == 1
    and attempt is :said(_, _)
    and is_reached(question, attempt, 10_000 * (path.change().units - turned.units), 0)
}

// It's named unless it's also the right margin with the wrong sign, and as close to that.
pub proof fn a_path_not_undone_is_spotted(question: Question, attempt: Attempt) {
  require question is :back(_) | :margin(_, _)
    and question.passage() is some(passage)
    and not passage.path.cancels()
    and takes_the_path_for(question, attempt, -passage.path.change().units)
    and not is_halfway(question, attempt, passage.path, passage.path.change())

  spec is_exact = gives_exactly(question, attempt, :not_undone)
  spec has_the_wrong_sign = question is :margin(_, _)
    and if is_exact {
      gives_exactly(question, attempt, :wrong_way)
    } else {
      moves_by(question, attempt, -question.change())
    }

  claim gives_way(question, attempt, is_exact)
    or if has_the_wrong_sign {
      is_called(question, attempt, :wrong_way, :signs)
    } else {
      is_called(question, attempt, :not_undone, :working_back)
    }
}

// The answer is the one that comes of reversing this part.
spec fn reverses(question: Question, attempt: Attempt, path: Path, part: Part) -> Bool {
  takes_the_path_for(question, attempt, path.change().units - 2 * part.decibels().units)
}

// If it's put down to one step, the part that's named is this one or an earlier one that fits too.
// That's within a tenth of this one, and is just like it unless the answer is between the two.
pub proof fn a_reversed_part_is_spotted(
  question: Question,
  attempt: Attempt,
  passage: Passage,
  at: Size,
) {
  require question.passage() == passage and at < passage.path.parts.size
  require reverses(question, attempt, passage.path, passage.path.parts[at])
  require not is_halfway(question, attempt, passage.path, passage.path.parts[at].decibels())

  spec is_exact =
    gives_exactly(question, attempt, :part_reversed(PathPart { path: passage.path, at }))
  claim is_called_a_sign_error(question, attempt) or gives_way(question, attempt, is_exact)
  claim slip_in(question, attempt) != :step_reversed
  claim if slip_in(question, attempt) is some(:part_reversed(named))
      and not gives_way(question, attempt, is_exact) {
    named.path == passage.path
      and named.at <= at
      and reverses(question, attempt, passage.path, passage.path.parts[named.at])
      and (passage.path.parts[named.at].decibels() - passage.path.parts[at].decibels()).units.abs()
        <= 1
  }
}

// The answer is right, or comes of turning the path round or ignoring it, or of reversing a part,
// leaving one out or counting a meter of cable. Three of those go by the nearest tenth.
spec fn comes_of_an_earlier_line(question: Question, attempt: Attempt, path: Path) -> Bool {
  takes_the_path_for(question, attempt, path.change().units)
    or takes_the_path_for(question, attempt, -path.change().units)
    or is_reached(question, attempt, 0, 5_000)
    or any part in path.parts {
      without = path.change().units - part.decibels().units
      reverses(question, attempt, path, part)
        or is_reached(question, attempt, 10_000 * without, 5_000)
        or (part is :cable(cable)
          and is_reached(question, attempt, 10_000 * (without - cable.tenths), 5_000))
    }
}

// The product of the parts may have either sign. `gain` is in hundred-thousandths of a decibel.
pub proof fn multiplied_parts_are_spotted(
  question: Question,
  attempt: Attempt,
  passage: Passage,
  gain: Int,
) {
  require question.passage() == passage and is_reached(question, attempt, gain, 10_000)
  require gain.abs()
    == parts_multiplied_out(passage.path.parts) * 10.pow(5 - passage.path.parts.size)
  require not comes_of_an_earlier_line(question, attempt, passage.path)
  require not has_a_likelier_cause(question, attempt)
    and not moves_by(question, attempt, -question.change())

  spec is_exact = gives_exactly(question, attempt, :multiplied_decibels)
  claim is_called(question, attempt, :multiplied_decibels, :adding)
    or gives_way(question, attempt, is_exact)
}

// What comes of multiplying the parts' tenths together, without their signs.
spec fn parts_multiplied_out(parts: [Part]) -> Int {
  claim result >= 1

  last = parts.last() else return 1
  parts_multiplied_out(parts[..parts.size - 1]) * last.decibels().units.abs()
}
