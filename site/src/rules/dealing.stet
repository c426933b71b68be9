// Makes up a question that practices a given skill.
import random { Rng }
import ./levels { Level }
import ./questions { Question, Signals, Stage }
import ./ratios { Fraction }
import ./skills { Skill }

pub fn deal(edit rng: Rng, skill: Skill, is_hard: Bool) -> Question {
  size = one_of(edit rng, sizes(skill, is_hard))
  stage = if rng.chance(0.6) { -size } else { size }

  // Both ends stay between -112 and -52 dBm, where a drive's readings usually are.
  weaker = rng.below(if size < 20 { 41 - size } else { 61 - size }) - 112
  from = Level { dbm: if stage < 0 { weaker + size } else { weaker } }
  to = Level { dbm: from.dbm + stage }
  gain = one_of(edit rng, if is_hard { [8, 12, 15] } else { [9, 10, 20] })
  loss = -one_of(edit rng, if is_hard { [4, 7, 13] } else { [2, 3, 6] })

  var choices: List<Question> = match skill {
    :tens | :threes | :mixing | :hopping_back => [
      :to_ratio(stage),
      :to_decibels(stage),
      :gap_as_ratio(from, to),
    ]
    :signs => [:gap(from, to), :after_stage(from, stage), :after_two_stages(from, gain, loss)]
    :levels => [:gap(from, to), :after_stage(from, stage), :gap_as_ratio(from, to)]
    :adding => {
      // It takes a ten and a three to show added factors, since 2 + 2 is 2 × 2.
      mixed = one_of(edit rng, sizes(:mixing, is_hard))
      [
        :after_ratio(from, stage),
        :two_stages(loss, -size),
        :to_ratio(if stage < 0 { -mixed } else { mixed }),
      ]
    }
    :powers => [:together(from, if is_hard { one_of(edit rng, Signals.all) } else { :two })]
  }

  if skill == :signs and is_hard { choices.push(:two_stages(gain, loss)) }
  one_of(edit rng, choices.filter(question => not rewards_a_mix_up(question)))
}

// From -77 to -97 dBm is 100 times weaker, so a driver who just copied the 97 would be marked
// right.
fn rewards_a_mix_up(question: Question) -> Bool {
  readings = question.levels().map(level => Int(-level.dbm))
  (readings + [readings.sum()]).any(top => question.accepts(:said(Fraction { top }, :times)))
}

// The sizes of change that a skill's questions ask about, in dB.
table sizes(skill: Skill, is_hard: Bool) -> List<Stage> {
  :tens         | false => [10, 20, 30]
  :tens         | true  => [20, 30, 40]
  :threes       | false => [3, 6, 9]
  :threes       | true  => [9, 12, 15, 18]
  :mixing       | false => [13, 16, 23]
  :mixing       | true  => [16, 19, 26, 29, 33, 36]
  :hopping_back | false => [7, 17, 27]
  :hopping_back | true  => [1, 4, 11, 14, 17, 24]
  _             | false => [3, 6, 10, 13]
  _             | true  => [6, 7, 9, 13, 16, 20]
}

fn one_of<T: Copy>(edit rng: Rng, choices: [T]) -> T {
  rng.choice(choices) else panic("there's nothing to choose from")
}
