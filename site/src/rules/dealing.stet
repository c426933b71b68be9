// Makes up a question that practices a given skill.
import random { Rng }
import ./dealing_paths { deal_margin, deal_passage }
import ./levels { Level }
import ./paths { Path }
import ./questions { Question, Signals, Stage }
import ./ratios { Fraction }
import ./skills { Skill }

pub fn deal(edit rng: Rng, skill: Skill, is_hard: Bool, rig: Path? = none) -> Question {
  claim if result.passage() is some(passage) { not passage.path.cancels() and result.change() != 0 }
  claim if result.passage() is some(passage)
      and rig is some(own)
      and not own.cancels()
      and (own.is_whole() or result is :margin(_, _)) {
    passage.path == own
  }

  size = one_of(edit rng, sizes(skill, is_hard))
  stage = if rng.chance(0.6) { -size } else { size }
  (from, to) = deal_readings(edit rng, stage)
  gain = one_of(edit rng, if is_hard { [8, 12, 15] } else { [9, 10, 20] })
  loss = -one_of(edit rng, if is_hard { [4, 7, 13] } else { [2, 3, 6] })

  // No hops add up to a sum that has a tenth, so such a rig only suits a margin.
  whole_rig = if rig is some(own) and own.is_whole() { rig } else { none }

  var choices: List<Question> = match skill {
    :tens | :threes | :mixing | :hopping_back => [
      :to_ratio(stage),
      :to_decibels(stage),
      :gap_as_ratio(from, to),
    ]
    :signs => [:gap(from, to), :after_stage(from, stage), :after_two_stages(from, gain, loss)]
    :levels => [:gap(from, to), :after_stage(from, stage), :gap_as_ratio(from, to)]
    :adding => {
      // It takes a ten and a three to show added factors, since 2 + 2 is 2 × 2.
      mixed = one_of(edit rng, sizes(:mixing, is_hard))
      [
        :after_ratio(from, stage),
        :two_stages(loss, -size),
        :to_ratio(if stage < 0 { -mixed } else { mixed }),
      ]
    }
    :powers => [:together(from, if is_hard { one_of(edit rng, Signals.all) } else { :two })]
    :along_path => [:along(deal_passage(edit rng, is_hard, whole_rig))]
    :working_back => [:back(deal_passage(edit rng, is_hard, whole_rig))]
    :pass_or_fail => {
      passage = deal_passage(edit rng, is_hard, rig)
      [deal_margin(edit rng, passage, is_hard)]
    }
  }

  if skill == :signs and is_hard { choices.push(:two_stages(gain, loss)) }
  one_of(edit rng, choices.filter(question => not rewards_a_mix_up(question)))
}

// Makes up a question on signs that asks how many times, about a change in the same direction as
// the missed one's. It shares neither that change nor a reading.
pub fn deal_ratio_like(edit rng: Rng, missed: Question, is_hard: Bool) -> Question {
  claim result.unit() == :times
  claim if missed.change() < 0 { result.change() < 0 } else { result.change() > 0 }
  claim result.change() != missed.change()
  claim every level in result.levels() { not missed.levels().has(level) }

  size = one_of(edit rng, sizes(:signs, is_hard).filter(other => other != missed.change().abs()))
  stage = if missed.change() < 0 { -size } else { size }
  (from, to) = deal_readings(edit rng, stage)
  gap = Question.gap_as_ratio(from, to)
  is_fresh = not missed.levels().has(from.fine()) and not missed.levels().has(to.fine())
  if is_fresh and not rewards_a_mix_up(gap) and rng.chance(0.5) { gap } else { :to_ratio(stage) }
}

// Both ends stay between -112 and -52 dBm, where a drive's readings usually are.
fn deal_readings(edit rng: Rng, stage: Stage) -> (Level, Level) {
  size = stage.abs()
  weaker = rng.below(if size < 20 { 41 - size } else { 61 - size }) - 112
  from = Level { dbm: if stage < 0 { weaker + size } else { weaker } }
  (from, Level { dbm: from.dbm + stage })
}

// From -77 to -97 dBm is 100 times weaker, so a driver who just copied the 97 would be marked
// right.
fn rewards_a_mix_up(question: Question) -> Bool {
  readings = question.levels().map(level => -level.units)
  (readings + [readings.sum()]).any(
    top => question.accepts(:said(Fraction { top, bottom: 10 }, :times))
  )
}

// The sizes of change that a skill's questions ask about, in dB.
table sizes(skill: Skill, is_hard: Bool) -> List<Stage> {
  :tens         | false => [10, 20, 30]
  :tens         | true  => [20, 30, 40]
  :threes       | false => [3, 6, 9]
  :threes       | true  => [9, 12, 15, 18]
  :mixing       | false => [13, 16, 23]
  :mixing       | true  => [16, 19, 26, 29, 33, 36]
  :hopping_back | false => [7, 17, 27]
  :hopping_back | true  => [1, 4, 11, 14, 17, 24]
  _             | false => [3, 6, 10, 13]
  _             | true  => [6, 7, 9, 13, 16, 20]
}

pub fn one_of<T: Copy>(edit rng: Rng, choices: [T]) -> T {
  rng.choice(choices) else panic("there's nothing to choose from")
}
