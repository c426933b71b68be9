// The words that the promises in spotting.stet are written in. They describe a mistake as the
// driver would make it, and do their own arithmetic, so that a slip in the code can't be in them
// too. Every figure is in decibels, or in dBm if it's a level.
part of slips

const one_db: FivePlaces = 1
const a_tenth: FivePlaces = 0.1
const half_a_tenth: FivePlaces = 0.05
const no_leeway: FivePlaces = 0

spec fn in_db(value: Decibels) -> FivePlaces { a_tenth * value.units }

spec fn gain_of(path: Path) -> FivePlaces { in_db(path.change()) }

spec fn gain_at(path: Path, at: Size) -> FivePlaces {
  require at < path.parts.size

  in_db(path.parts[at].decibels())
}

// What a path seems to gain if this cable of it is counted as one meter.
spec fn with_one_meter_of(path: Path, cable: Cable) -> FivePlaces {
  gain_of(path) + a_tenth * ((cable.meters - 1) * cable.tenths)
}

// What comes of multiplying the parts' decibels together, without their signs.
spec fn parts_multiplied(path: Path) -> FivePlaces {
  claim 0 < result <= 3_200_000

  FivePlaces.units(tenths_multiplied(path.parts) * 10.pow(FivePlaces.places - path.parts.size))
}

spec fn tenths_multiplied(parts: [Part]) -> Int {
  claim result >= 1
  claim if parts.size <= paths.max_parts { result <= 200.pow(parts.size) }

  last = parts.last() else return 1
  tenths_multiplied(parts[..parts.size - 1]) * last.decibels().units.abs()
}

// The same for hops.
spec fn hops_multiplied(chain: [Hop]) -> Int {
  claim result >= 1
  claim if chain.size <= hops.max_hops { result <= 10.pow(chain.size) }

  last = chain.last() else return 1
  hops_multiplied(chain[..chain.size - 1]) * last.decibels.abs()
}

// ---- What the driver did ----

spec fn is_within(value: Fraction, number: FivePlaces, leeway: FivePlaces) -> Bool {
  (least, most) = (number.units - leeway.units, number.units + leeway.units)
  least * value.bottom <= one_db.units * value.top <= most * value.bottom
}

spec fn is_about(value: Fraction, number: FivePlaces) -> Bool { is_within(value, number, a_tenth) }

// He typed this number, in the unit that was asked for.
spec fn is_typed_as(
  question: Question,
  attempt: Attempt,
  number: FivePlaces,
  leeway: FivePlaces,
) -> Bool {
  attempt is :said(value, unit) and unit == question.unit() and is_within(value, number, leeway)
}

// His answer, in hops or in the decibels that were asked for, makes this change.
spec fn moves_by(question: Question, attempt: Attempt, change: FivePlaces) -> Bool {
  match (question.unit(), attempt) {
    (_, :hopped(chain)) => FivePlaces(total(chain)) == change
    (:db, :said(value, :db)) => is_about(value, change)
    (:dbm, :said(value, :dbm)) =>
      question.start() is some(level) and is_about(value, FivePlaces(level.dbm) + change)
    else => false
  }
}

spec fn moves_either_way(question: Question, attempt: Attempt, size: FivePlaces) -> Bool {
  moves_by(question, attempt, size) or moves_by(question, attempt, -size)
}

spec fn goes_the_wrong_way(question: Question, attempt: Attempt) -> Bool {
  moves_by(question, attempt, FivePlaces(-question.change()))
}

// His answer is the one that he'd reach if the path had this gain. Hops get no leeway.
spec fn takes_the_path_for(
  question: Question,
  attempt: Attempt,
  gain: FivePlaces,
  leeway: FivePlaces,
) -> Bool {
  (start, answer) = match question {
    :along(passage) => (FivePlaces(passage.outside.dbm), FivePlaces(passage.outside.dbm) + gain)
    :back(passage) => (in_db(passage.reading()), in_db(passage.reading()) - gain)
    :margin(passage, mark) =>
      (FivePlaces(0), in_db(passage.reading()) - gain - FivePlaces(mark.dbm))
    else => return false
  }

  match attempt {
    :hopped(chain) => start + FivePlaces(total(chain)) == answer
    :said(_, _) => is_typed_as(question, attempt, answer, leeway)
  }
}

// He applied a path that he should have undone, with or without a level's minus.
spec fn goes_forward(question: Question, attempt: Attempt) -> Bool {
  match question {
    :back(passage) => takes_the_path_for(question, attempt, -gain_of(passage.path), a_tenth)
      or (attempt is :said(value, :dbm)
        and is_about(value, -(in_db(passage.reading()) + gain_of(passage.path))))
    :margin(passage, _) => takes_the_path_for(question, attempt, -gain_of(passage.path), a_tenth)
    else => false
  }
}

spec fn reverses(question: Question, attempt: Attempt, path: Path, part: Part) -> Bool {
  takes_the_path_for(question, attempt, gain_of(path) - 2 * in_db(part.decibels()), a_tenth)
}

// His chain is as short as the worked one, and would be right if one of its hops were turned round.
spec fn is_right_but_for_one_hop(question: Question, chain: Chain) -> Bool {
  chain.size == question.worked_hops().size
    and any hop in chain { total(chain) - 2 * hop.decibels == question.change() }
}

// He counted just one of two stages, or just one of several signals.
spec fn leaves_something_out(question: Question, attempt: Attempt) -> Bool {
  match question {
    :two_stages(first, second) | :after_two_stages(_, first, second) => {
      (leading, following) = (FivePlaces(first), FivePlaces(second))
      moves_by(question, attempt, leading) or moves_by(question, attempt, following)
    }
    :together(_, _) => moves_by(question, attempt, 0)
    else => false
  }
}

// He typed just the number that this slip gives on a path.
spec fn gives_exactly(question: Question, attempt: Attempt, slip: Slip) -> Bool {
  passage = question.passage() else return false
  if attempt is :hopped(_) { return false }
  (path, gain) = (passage.path, gain_of(passage.path))
  match (slip, question) {
    (:dropped_minus, :along(_) | :back(_)) | (:wrong_way, :margin(_, _)) =>
      is_typed_as(question, attempt, FivePlaces(-question.answer_in_decibels()), no_leeway)
    (:wrong_way, :along(_)) | (:not_undone, :back(_) | :margin(_, _)) =>
      takes_the_path_for(question, attempt, -gain, no_leeway)
    (:part_reversed(part), _) => part.path == path
      and takes_the_path_for(question, attempt, gain - 2 * gain_at(path, part.at), no_leeway)
    (:ignored_path, _) => takes_the_path_for(question, attempt, 0, no_leeway)
    (:left_out_part(part), _) => part.path == path
      and takes_the_path_for(question, attempt, gain - gain_at(path, part.at), no_leeway)
    (:forgot_length(part, cable), _) => part.path == path
      and path.parts[part.at] == :cable(cable)
      and takes_the_path_for(question, attempt, with_one_meter_of(path, cable), no_leeway)
    (:multiplied_decibels, _) => {
      product = parts_multiplied(path)
      takes_the_path_for(question, attempt, product, no_leeway)
        or takes_the_path_for(question, attempt, -product, no_leeway)
    }
    (:added_levels, :margin(_, mark)) => {
      with_reading = FivePlaces(mark.dbm) + in_db(passage.reading())
      with_outside = FivePlaces(mark.dbm + passage.outside.dbm)
      is_typed_as(question, attempt, with_reading, no_leeway)
        or is_typed_as(question, attempt, -with_reading, no_leeway)
        or is_typed_as(question, attempt, with_outside, no_leeway)
        or is_typed_as(question, attempt, -with_outside, no_leeway)
    }
    (:level_for_ratio, :margin(_, _)) =>
      is_typed_as(question, attempt, in_db(passage.reading()), no_leeway)
    else => false
  }
}

// ---- What the page calls it ----

// The answer is put down to this slip, and leads to practice on this skill.
spec fn is_called(question: Question, attempt: Attempt, slip: Slip, remedy: Skill) -> Bool {
  slip_in(question, attempt) == slip and slip.remedy(question) == remedy
}

// The slip is a sign error, and leads to practice on signs. Or the answer took a path forward when
// it should have undone it, and that leads to Working back.
spec fn is_called_a_sign_error(question: Question, attempt: Attempt) -> Bool {
  if goes_forward(question, attempt) and is_called(question, attempt, :not_undone, :working_back) {
    return true
  }

  slip_in(question, attempt) is some(slip)
    and is_about_signs(slip)
    and slip.remedy(question) == :signs
}

spec fn is_about_signs(slip: Slip) -> Bool {
  slip is :wrong_way | :dropped_minus | :part_reversed(_) | :step_reversed | :negative_ratio
}

// The page sees a sign error within a tenth of the answer, though it may name a closer slip.
spec fn is_near_a_sign_error(question: Question, attempt: Attempt) -> Bool {
  sign_error_in(question, attempt, :within_a_tenth) is not none
}

// The slip that's named, on the part that's named, gives just the number that was typed.
spec fn is_named_exactly(question: Question, attempt: Attempt) -> Bool {
  slip_in(question, attempt) is some(slip) and gives_exactly(question, attempt, slip)
}

// ---- The exceptions ----

// This is the only way that a slip on a path gives way to another: the number is only near it,
// and the slip that's named gives just that number.
spec fn gives_way(question: Question, attempt: Attempt, is_exact: Bool) -> Bool {
  not is_exact and is_named_exactly(question, attempt)
}

// Turning round a mere 0.1 dB puts an answer 0.2 dB out. A number that's just halfway is within a
// tenth of both, and is right.
spec fn is_halfway(question: Question, attempt: Attempt, path: Path, turned: FivePlaces) -> Bool {
  (turned == a_tenth or turned == -a_tenth)
    and attempt is :said(_, _)
    and takes_the_path_for(question, attempt, gain_of(path) - turned, no_leeway)
}

// A product can happen to land on the right level without its minus, on the bare change, or where
// one reversed hop would. Those slips are likelier.
spec fn has_a_likelier_cause(question: Question, attempt: Attempt) -> Bool {
  match attempt {
    :said(value, :dbm) => is_about(value, FivePlaces(-question.answer_in_decibels()))
      or is_about(value, FivePlaces(question.change()))
    :said(_, _) => false
    :hopped(chain) => is_right_but_for_one_hop(question, chain)
  }
}

// The answer is right, or comes of turning the path round or ignoring it, or of reversing a part,
// leaving one out or counting a meter of cable. Three of those go by the nearest tenth.
spec fn comes_of_an_earlier_line(question: Question, attempt: Attempt, path: Path) -> Bool {
  takes_the_path_for(question, attempt, gain_of(path), a_tenth)
    or takes_the_path_for(question, attempt, -gain_of(path), a_tenth)
    or takes_the_path_for(question, attempt, 0, half_a_tenth)
    or any part in path.parts {
      without = gain_of(path) - in_db(part.decibels())
      reverses(question, attempt, path, part)
        or takes_the_path_for(question, attempt, without, half_a_tenth)
        or (part is :cable(cable)
          and takes_the_path_for(question, attempt, with_one_meter_of(path, cable), half_a_tenth))
    }
}
