// A slow, plain model of the lines that judge an answer on a path. It makes each slip as a driver
// would, and shares no arithmetic with the code. Its numbers are in tenths of a decibel.
import ./examples { cable, level, through }
import ./hops { Change, hops_for }
import ./levels { Level }
import ./paths { Part, Passage, Path, PathPart, WholePassage }
import ./questions { Attempt, Question }
import ./ratios { Fraction }
import ./skills { Skill }
import ./slips { Slip, slip_in }

type Ask = along | back | margin
data Case { ask: Ask, passage: Passage, mark: Level }

// An answer, and what's said of it. The right answer has no slip. A product may be finer than a
// tenth, so it counts `per_tenth` to each.
data Line { answer: Int, per_tenth: Int = 1, slip: Slip?, remedy: Skill? }

fn tenths_of(part: Part) -> Int {
  match part {
    :device(_, gain) => gain.units
    :cable(one) => -one.meters * one.tenths
  }
}

fn Case.gain(self) -> Int { @passage.path.parts.sum(part => tenths_of(part)) }
fn Case.part(self, at: Size) -> PathPart { PathPart { path: @passage.path, at } }
fn Case.outside(self) -> Int { 10 * @passage.outside.dbm }
fn Case.reading(self) -> Int { @outside() + @gain() }

// What a driver answers if he takes the path to gain this much.
fn Case.answer_for(self, gain: Int) -> Int {
  match @ask {
    :along => @outside() + gain
    :back => @reading() - gain
    :margin => @reading() - gain - 10 * @mark.dbm
  }
}

// Every answer that has a line, in the order that settles a tie.
fn Case.lines(self) -> List<Line> {
  (parts, gain, right) = (@passage.path.parts, @gain(), @answer_for(@gain()))
  var lines: List<Line> = [Line { answer: right, slip: none, remedy: none }]
  sign_error: Slip = if @ask == :margin { :wrong_way } else { :dropped_minus }
  lines.push(Line { answer: -right, slip: sign_error, remedy: :signs })
  lines.push(
    if @ask == :along {
      Line { answer: @answer_for(-gain), slip: :wrong_way, remedy: :signs }
    } else {
      Line { answer: @answer_for(-gain), slip: :not_undone, remedy: :working_back }
    }
  )

  for at, part in parts {
    answer = @answer_for(gain - 2 * tenths_of(part))
    lines.push(Line { answer, slip: :part_reversed(@part(at)), remedy: :signs })
  }

  own_skill = [Skill.along_path, :working_back, :pass_or_fail][Int(@ask)]
  lines.push(Line { answer: @answer_for(0), slip: :ignored_path, remedy: own_skill })
  for at, part in parts {
    answer = @answer_for(gain - tenths_of(part))
    lines.push(Line { answer, slip: :left_out_part(@part(at)), remedy: :along_path })
  }

  for at, part in parts {
    :cable(one) = part else continue
    answer = @answer_for(gain - tenths_of(part) - one.tenths)
    lines.push(Line { answer, slip: :forgot_length(@part(at), one), remedy: :along_path })
  }

  var product = 1
  for part in parts { product *= tenths_of(part) }

  per_tenth = 10.pow(parts.size - 1)
  for signed in [product, -product] {
    answer = @answer_for(0) * per_tenth + if @ask == :along { signed } else { -signed }
    lines.push(Line { answer, per_tenth, slip: :multiplied_decibels, remedy: :adding })
  }

  if @ask != :margin { return lines }
  for sum in [10 * @mark.dbm + @reading(), 10 * @mark.dbm + @outside()] {
    for answer in [sum, -sum] {
      lines.push(Line { answer, slip: :added_levels, remedy: :levels })
    }
  }

  lines + [Line { answer: @reading(), slip: :level_for_ratio, remedy: :levels }]
}

// The right answer comes first, then a line that gives exactly this number, and then a near one.
fn line_for(lines: [Line], answer: Int, per_tenth: Int = 1) -> Line? {
  if lines[0].is_near(answer, per_tenth) { return lines[0] }
  lines.first_where(line => line.answer * per_tenth == answer * line.per_tenth)
    else lines.first_where(line => line.is_near(answer, per_tenth))
}

fn Line.is_near(self, answer: Int, per_tenth: Int) -> Bool {
  (gap, tenth) = ((@answer * per_tenth - answer * @per_tenth).abs(), @per_tenth * per_tenth)
  if @slip is some(:ignored_path | :left_out_part(_) | :forgot_length(_, _)) {
    2 * gap < tenth
  } else {
    gap <= tenth
  }
}

// Hops get no leeway, and can neither lose a minus nor copy the reading.
fn Line.is_hopped_to(self, answer: Int) -> Bool {
  @answer == answer * @per_tenth and @slip is not some(:dropped_minus | :level_for_ratio)
}

fn Case.question(self) -> Question {
  match @ask {
    :along => :along(@passage)
    :back => :back(@passage)
    :margin => :margin(@passage, @mark)
  }
}

fn expect_judged(question: Question, attempt: Attempt, line: Line?) {
  slip = slip_in(question, attempt)
  if line is some(fitting) {
    expect (slip, slip?.remedy(question)) == (fitting.slip, fitting.remedy)
  } else {
    expect slip is not none | some(:level_for_ratio | :left_out_stage(_))
    expect slip
      is not some(:ignored_path | :left_out_part(_) | :forgot_length(_, _) | :multiplied_decibels)
  }
}

fn expect_the_lines_are_kept(case: Case) {
  (question, lines) = (case.question(), case.lines())
  start = case.answer_for(case.gain()) - 10 * question.change()
  for line in lines {
    // These are the line's own number, and some that fall between the tenths.
    fine = 100 * line.per_tenth
    for hundredths in [0, -8, -3, 3, 5, 8] {
      typed = 100 * line.answer + 10 * hundredths * line.per_tenth
      attempt = Attempt.said(Fraction { top: typed, bottom: 10 * fine }, question.unit())
      expect_judged(question, attempt, line_for(lines, typed, per_tenth: fine))
    }

    nearby = line.answer / line.per_tenth
    for answer in nearby - 2..=nearby + 2 {
      fitting = line_for(lines, answer)
      expect_judged(question, :said(Fraction { top: answer, bottom: 10 }, question.unit()), fitting)
      if answer % 10 != 0 { continue }

      // A shortest chain with one hop reversed comes in after the lines on signs.
      chain = hops_for(Change.of((answer - start) / 10) else continue)
      is_reversed = chain.size == question.worked_hops().size
        and chain.any(hop => (answer - start) / 10 - 2 * hop.decibels == question.change())
      hopped = lines.first_where(other => other.is_hopped_to(answer))
      is_early =
        hopped is some(early) and early.remedy is none | some(:signs) or hopped?.slip == :not_undone
      reversed = Line { answer, slip: :step_reversed, remedy: :signs }
      expect_judged(
        question,
        :hopped(chain),
        if is_reversed and not is_early { reversed } else { hopped },
      )
    }
  }
}

test "on any path, the first line that fits exactly wins, or else the first that's near" (
  passage: WholePassage,
  mark: Level,
) {
  expect_the_lines_are_kept(Case { ask: each(Ask.all), passage, mark })
}

test "the same goes for a margin through a path whose sum has a tenth" (
  passage: Passage,
  mark: Level,
) {
  expect_the_lines_are_kept(Case { ask: :margin, passage, mark })
}

// Small parts make the lines tie with each other.
test "the same goes for every path of a few small parts" {
  ask = each(Ask.all)
  small: List<Part> = [
    :device(:antenna, 1), :device(:antenna, 3), :device(:filter, -2), cable(10, 1), cable(2, 15),
  ]
  for first in small {
    for second in small {
      for third in small {
        passage = through(Path { parts: [first, second, third] }, -80)
        expect_the_lines_are_kept(Case { ask, passage, mark: level(-83) })
      }
    }
  }
}

test "and for every path of a few parts that are only tenths" {
  ask = each(Ask.all)
  tiny: List<Part> = [
    :device(:antenna, 0.3), :device(:antenna, 1.4), :device(:adapter, -0.1),
    :device(:connector, -0.2), :device(:connector, -0.4), cable(3, 1), cable(1, 5),
  ]
  for first in tiny {
    for second in tiny {
      for third in tiny {
        passage = through(Path { parts: [first, second, third] }, -80)
        if ask != :margin and not passage.path.is_whole() { continue }
        expect_the_lines_are_kept(Case { ask, passage, mark: level(-83) })
      }
    }
  }
}
