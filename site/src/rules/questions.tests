import ./examples { level, said, through, van }
import ./notation

test "a drop from -80 to -96 is forty times weaker" {
  question = Question.gap_as_ratio(level(-80), level(-96))
  expect question.accepts(said(each("40x", "39.8x", "1/40x", "0.025x", "÷40")))
  expect not question.accepts(said(each("16x", "32x", "50x", "-40x", "0x", "40 dB", "40 dBm")))
}

test "a gain isn't accepted upside down" {
  expect Question.to_ratio(13).accepts(said("20x"))
  expect not Question.to_ratio(13).accepts(said("1/20x"))
}

test "hops may come in any order, and may wander" {
  question = Question.after_two_stages(level(-90), 10, -3)
  expect question.accepts(:hopped([:down_three, :up_ten, :up_three, :down_three]))
  expect not question.accepts(:hopped([:up_ten]))
  expect question.accepts(said("-83 dBm"))
}

test "equal signals add up as their milliwatts do" (one: Level, signals: Signals) {
  milliwatts = F64(signals.count) * 10.0.pow(F64(one.dbm) / 10.0)
  exact = 10.0 * milliwatts.log10()
  expect Question.together(one, signals).accepts(said("{exact.to_fixed(3)} dBm"))
}

test "a calculator's answer is accepted too" {
  for stage in -40..=40 {
    exact = 10.0.pow(F64(stage) / 10.0)
    expect Question.to_ratio(stage).accepts(said("{exact.to_fixed(9)}x"))
    decibels = 10.0 * taught_ratio(stage).to_float().log10()
    expect Question.to_decibels(stage).accepts(said("{decibels.to_fixed(2)} dB"))
  }
}

test "the ratio that the page shows for any hops is accepted when it's typed back" (chain: Chain) {
  stage = Stage.of(total(chain)) else return
  expect Question.to_ratio(stage).accepts(said(notation.factor(ratio_of(chain))))
}

test "a path is followed to the meter, undone to the outside, or undone and set against a mark" {
  along = Question.along(through(van(), -80))
  expect along.accepts(said("-85 dBm")) and not along.accepts(said(each("-75 dBm", "-85 dB")))
  back = Question.back(through(van(), -91))
  expect back.accepts(said("-91 dBm")) and not back.accepts(said("-101 dBm"))
  margin = Question.margin(through(van(), -91), level(-95))
  expect margin.accepts(said("4 dB")) and not margin.accepts(said(each("-4 dB", "4 dBm")))
  expect margin.start() == level(-95)
}
