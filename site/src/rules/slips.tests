import ./examples { cable, level, said, through, van }
import ./hops { Change, hops_for }

fn spotted(question: Question, answer: Str) -> Slip? { slip_in(question, said(answer)) }

test "mistakes in how many times weaker -96 is than -80" {
  question = Question.gap_as_ratio(level(-80), level(-96))
  expect spotted(question, "40x") is none
  expect spotted(question, each("16x", "-16x", "1/16x")) == :decibels_as_times
  expect spotted(question, each("1.2x", "0.83x")) == :divided_levels
  expect spotted(question, "14x") == :added_factors
  expect spotted(question, "90x") == :tripled
  expect spotted(question, "-40x") == :negative_ratio
  expect spotted(question, "20x") == :miscounted_threes
  expect spotted(question, "400x") == :miscounted_tens
  expect spotted(question, each("40 dBm", "-96x")) == :level_for_ratio
  expect spotted(question, each("55x", "0x")) == :astray
}

test "mistakes in the gap between two readings" {
  question = Question.gap(level(-80), level(-96))
  expect spotted(question, "16 dB") == :wrong_way
  expect spotted(question, "-1.2 dB") == :divided_levels
  expect spotted(question, "-40 dB") == :decibels_as_times
  expect spotted(question, "-176 dB") == :added_levels
  expect spotted(question, each("-16 dBm", "-96 dB")) == :level_for_ratio
}

test "mistakes in a cable's loss" {
  question = Question.after_stage(level(-80), -6)
  expect spotted(question, "-74 dBm") == :wrong_way
  expect spotted(question, "86 dBm") == :dropped_minus
  expect spotted(question, each("-320 dBm", "-20 dBm", "-480 dBm", "480 dBm")) == :multiplied_level
  expect spotted(question, each("-86 dB", "4x", "-6 dBm")) == :ratio_for_level
  expect spotted(question, "-83 dBm") == :miscounted_threes
}

test "mistakes in halving a level, and in doubling one" {
  halved = Question.after_ratio(level(-80), -3)
  expect spotted(halved, each("-40 dBm", "-160 dBm")) == :multiplied_level
  expect spotted(halved, "-82 dBm") == :decibels_as_times
  expect spotted(:together(level(-80), :two), "-160 dBm") == :added_levels
}

test "mistakes in adding decibels" {
  expect spotted(:two_stages(-3, -10), each("30 dB", "-30 dB")) == :multiplied_decibels
  expect spotted(:two_stages(10, -3), "13 dB") == :step_reversed
  expect spotted(:after_two_stages(level(-90), 10, -3), "-77 dBm") == :step_reversed
  expect spotted(:to_decibels(13), "30 dB") == :multiplied_decibels
  expect spotted(:to_decibels(13), "20 dB") == :decibels_as_times
}

test "decibels that are multiplied on the way to a level" {
  question = Question.after_two_stages(level(-90), 10, -3)
  expect spotted(question, each("-120 dBm", "-60 dBm")) == :multiplied_decibels
  expect slip_in(question, :hopped([:down_ten, :down_ten, :down_ten])) == :multiplied_decibels
  expect spotted(question, "-121 dBm") == :astray
  expect spotted(:after_ratio(level(-90), 13), "-60 dBm") == :multiplied_decibels
  expect spotted(:together(level(-90), :four), "-81 dBm") == :multiplied_decibels
}

test "a product that has a likelier cause is put down to that" {
  expect spotted(:two_stages(2, 2), "4 dB") is none
  expect spotted(:two_stages(-2, -2), "4 dB") == :wrong_way
  expect spotted(:after_two_stages(level(-56), 10, -6), "4 dBm") == :ratio_for_level
  expect spotted(:after_two_stages(level(-67), 20, -6), "53 dBm") == :dropped_minus
  expect spotted(:to_decibels(20), "100 dB") == :decibels_as_times
  expect slip_in(:to_decibels(6), :hopped([:up_three, :up_three, :up_three])) == :miscounted_threes
}

test "multiplied hops are spotted in every mix of tens and threes" {
  for tens in 0..=3 {
    for threes in 1..=4 {
      size = questions.Stage.of(10 * tens + 3 * threes) else continue
      if size == 3 { continue }  // One hop leaves nothing to multiply.
      product = 10.pow(tens) * 3.pow(threes)
      for sign in [-1, 1] {
        expect spotted(:to_ratio(sign * size), "{product}x") == :tripled
        expect spotted(:to_decibels(sign * size), "{sign * product} dB") == :multiplied_decibels
        expect spotted(:after_ratio(level(-80), sign * size), "{-80 + sign * product} dBm")
          == :multiplied_decibels
      }
    }
  }
}

test "any level that's multiplied by any stage's decibels is spotted" {
  for dbm in -140..=-40 {
    for stage in -40..=40 {
      if stage.abs() < 2 { continue }
      for product in [dbm * stage, -dbm * stage] {
        expect spotted(:after_stage(level(dbm), stage), "{product} dBm") == :multiplied_level
      }
    }
  }
}

test "any level that's multiplied by the number of times, or of signals, is spotted" {
  for dbm in -140..=-40 {
    for (size, times) in [(3, 2), (6, 4), (7, 5), (9, 8), (10, 10), (13, 20), (16, 40), (20, 100)] {
      for stage in [-size, size] {
        expect spotted(:after_ratio(level(dbm), stage), "{dbm * times} dBm") == :multiplied_level
      }
    }

    for signals in questions.Signals.all {
      for sum in [dbm * signals.count, -dbm * signals.count] {
        expect spotted(:together(level(dbm), signals), "{sum} dBm") == :added_levels
      }
    }
  }
}

// The hops to a change, and the numbers that are within 0.1 dB of it.
fn ways_to(question: Question, change: Change) -> List<Attempt> {
  tenths = 10 * (question.origin() + change)
  typed_in =
    [-1, 0, 1].map(off => Attempt.said(Fraction { top: tenths + off, bottom: 10 }, question.unit()))
  typed_in + [:hopped(hops_for(change))]
}

test "of any two stages, the one that's missing is named, unless a likelier slip fits" {
  likelier: List<Slip> = [:wrong_way, :step_reversed, :multiplied_decibels, :multiplied_level]
  for first in -20..=20 {
    for second in -20..=20 {
      (leading, following) = named_stages(first, second)
      for question in [
        Question.two_stages(first, second),
        :after_two_stages(level(-80), first, second),
      ] {
        for change in [first, second, first - 1, second + 1] {
          missing: NamedStage? = if change == second {
            leading
          } else if change == first {
            following
          } else {
            none
          }

          for attempt in ways_to(question, change) {
            slip = slip_in(question, attempt) else continue
            if likelier.has(slip) { continue }
            if missing is some(stage) {
              expect slip == :left_out_stage(stage)
            } else {
              expect slip is not :left_out_stage(_) | :left_out_part(_)
            }
          }
        }
      }
    }
  }
}

test "one signal's level, and no other, calls for Signals together at any level" {
  for dbm in -140..=-40 {
    for signals in questions.Signals.all {
      question = Question.together(level(dbm), signals)
      for change in -2..=2 {
        for attempt in ways_to(question, change) {
          remedy = slip_in(question, attempt)?.remedy(question)
          expect (remedy == :powers) == (change == 0)
        }
      }
    }
  }
}

test "mistakes in a chain of hops" {
  question = Question.to_ratio(-16)
  expect slip_in(question, :hopped([:up_ten, :up_three, :up_three])) == :wrong_way
  expect slip_in(question, :hopped([:down_ten, :down_three, :up_three])) == :step_reversed
  expect slip_in(question, :hopped([:down_ten, :down_three])) == :miscounted_threes
  expect slip_in(question, :hopped([:down_three, :down_three])) == :miscounted_tens
}

test "the right size in the wrong direction is always a sign error" {
  for stage in -40..=40 {
    if stage == 0 { continue }
    expect spotted(:to_decibels(stage), "{-stage} dB") == :wrong_way
    expect spotted(:after_stage(level(-80), stage), "{-80 - stage} dBm") == :wrong_way
    upside_down = taught_ratio(-stage.abs())
    expect slip_in(:to_ratio(stage.abs()), :said(upside_down, :times)) == :wrong_way
  }
}

test "a sign error is spotted in any number that would otherwise have passed" {
  expect spotted(:to_decibels(3), "-3.01 dB") == :wrong_way
  expect spotted(:together(level(-80), :two), "76.99 dBm") == :dropped_minus
  expect spotted(:after_ratio(level(-80), 3), "-83.01 dBm") == :wrong_way
  expect spotted(:to_ratio(-16), each("-38x", "-42x", "-1/40x")) == :negative_ratio
  expect spotted(:to_ratio(16), each("1/38.1x", "1/41.9x")) == :wrong_way
}

test "a copied reading is a level in place of a ratio, even if it's near the ratio's size" {
  question = Question.gap_as_ratio(level(-75), level(-95))
  expect spotted(question, "-95x") == :level_for_ratio
  expect spotted(question, each("-96x", "-100x")) == :negative_ratio
}

test "mistakes that are made with the readings' minus left off" {
  expect spotted(:after_stage(level(-80), -6), "74 dBm") == :wrong_way
  expect spotted(:after_two_stages(level(-90), 10, -3), "77 dBm") == :step_reversed
  expect spotted(:gap_as_ratio(level(-80), level(-96)), "96x") == :level_for_ratio
  expect spotted(:gap(level(-80), level(-96)), "96 dB") == :level_for_ratio
  expect spotted(:gap_as_ratio(level(-80), level(-96)), "176x") == :added_levels
  expect spotted(:together(level(-80), :two), "160 dBm") == :added_levels
}

test "the second of any two readings, or their sum, is spotted without its minus" {
  worked_ratios = List.filled_by(25, change => taught_ratio(change).to_float())
  for first in 40..=140 {
    for second in 40..=140 {
      (from, to) = (level(-first), level(-second))
      for question in [Question.gap(from, to), Question.gap_as_ratio(from, to)] {
        for (number, slip) in [
          (second, Slip.level_for_ratio),
          (first + second, Slip.added_levels),
        ] {
          if worked_ratios.has(F64(number)) or comes_from_the_hops(number, question) { continue }
          attempt = said("{number} {question.unit().symbol}")
          expect question.accepts(attempt) or slip_in(question, attempt) == slip
        }
      }
    }
  }
}

// The change itself, its hops multiplied, or their factors added.
fn comes_from_the_hops(number: Int, question: Question) -> Bool {
  tens = question.worked_hops().count(hop => hop.decibels.abs() == 10)
  threes = question.worked_hops().size - tens
  [question.change().abs(), 10.pow(tens) * 3.pow(threes), 10 * tens + 2 * threes].has(number)
}

test "a ratio that hops lead to is a miscount, even if it's also a reading" {
  expect spotted(:gap_as_ratio(level(-70), level(-100)), "100x") == :miscounted_tens
}

test "a reversed stage that happens to halve the level is still a sign error" {
  expect spotted(:after_two_stages(level(-56), 15, -13), "-28 dBm") == :step_reversed
}

test "the slips that lead to practice on signs are the sign errors, but for a path not undone" (
  slip: Slip,
) {
  expect Slip.not_undone.remedy(:to_ratio(3)) == :working_back
  if slip != :not_undone {
    expect slip.title().starts_with("Sign error") == (slip.remedy(:to_ratio(3)) == :signs)
  }
}

test "a meter of cable that loses a tenth isn't taken for no cable" {
  path = Path { parts: [:device(:antenna, 5), cable(30, 1)] }
  (question, part) = (Question.along(through(path, -80)), PathPart { path, at: 1 })
  expect spotted(question, "-75 dBm") == :left_out_part(part)
  expect spotted(question, "-75.1 dBm") == :forgot_length(part, Cable { meters: 30, tenths: 1 })
}

test "on a path, a lost minus hides neither a sign error nor its part" {
  (along, back) = (Question.along(through(van(), -80)), Question.back(through(van(), -91)))
  expect spotted(along, "85 dBm") == :dropped_minus and spotted(along, "75 dBm") == :wrong_way
  expect spotted(along, "79 dBm") == :part_reversed(PathPart { path: van(), at: 2 })
  expect spotted(back, "101 dBm") == :not_undone
}

test "the first part on the sign is blamed, even on the way back" {
  path = Path { parts: [:device(:antenna, 9), :device(:filter, -2), :device(:connector, -2)] }
  (question, filter) = (Question.back(through(path, -80)), PathPart { path, at: 1 })
  expect spotted(question, "-82 dBm") == :left_out_part(filter)
  expect spotted(question, "-84 dBm") == :part_reversed(filter)
}

test "a reversed hop on a path blames no part, unless one fits" {
  question = Question.along(through(Path { parts: [:device(:antenna, 5), cable(30, 4)] }, -80))
  attempt = Attempt.hopped([:down_ten, :down_three])
  expect slip_in(question, attempt) == :step_reversed
  one_short =
    Attempt.hopped([:up_ten, :up_three, :down_three, :down_three, :down_three, :down_three])
  expect slip_in(:along(through(van(), -80)), one_short)
    == :part_reversed(PathPart { path: van(), at: 2 })
}

test "a margin that copies the reading is a level in place of a ratio, unless a line fits first" {
  expect spotted(:margin(through(van(), -91), level(-95)), "-96 dB") == :level_for_ratio

  // The margin is +65 dB here, and the reading is -65 dBm.
  expect spotted(:margin(through(van(), -60), level(-125)), "-65 dB") == :wrong_way

  // And here 4 × 6 × 3 is taken for the path's gain.
  expect spotted(:margin(through(van(), -91), level(-72)), "-96 dB") == :multiplied_decibels
}

test "any answer to any question can be judged" (question: Question, attempt: Attempt) {
  _ = slip_in(question, attempt)?.remedy(question)
}

expect Slip.wrong_way.remedy(:to_ratio(7)) == :signs
expect Slip.decibels_as_times.remedy(:to_ratio(7)) == :hopping_back
expect Slip.miscounted_tens.remedy(:to_ratio(16)) == :tens
expect each(Slip.miscounted_threes, Slip.tripled).remedy(:to_ratio(16)) == :threes
expect Slip.astray.remedy(:to_ratio(7)) is none
expect Slip.added_levels.remedy(:together(level(-80), :two)) == :powers
expect Slip.multiplied_level.remedy(:after_ratio(level(-80), 3)) == :adding
