// Page tests of what's shown after an answer.
import test_tabs { css, open_tab }
import ./driving { answer_by_hops, enter, expect_slip, open_question, open_with_two_bars, verdict }
import ./rules/examples { level }
import ./rules/questions { Question, Signals }

with test_tabs

test "the drop from -80 to -96 is worked out hop by hop" {
  tab = open_tab("/")
  tab.click("Show me")
  expect tab.texts(css(".answer")) == ["It’s 40 times weaker."]
  expect tab.texts(css(".landing")) == ["−80 dBm", "−90 dBm", "−93 dBm", "−96 dBm"]
  expect tab.texts(css(".ratio")) == ["×1", "÷10", "÷20", "÷40"]
  expect tab.texts(css(".sums")) == ["−10 − 3 − 3 = −16 dB, and ÷10 ÷2 ÷2 = ÷40."]
  expect tab.attribute(css("li:last-child .power"), "style") == "width: 2.5%;"
  expect tab.has_text(css(".working"), "A calculator gives 39.81 times.")
}

test "a multiplied level is named and explained" {
  tab = open_question(:after_ratio(level(-80), -3))
  enter(tab, "-160 dBm")
  expect verdict(tab) == ["Multiplied a level"]
  expect tab.texts(css(".answer")) == ["It’s −83 dBm."]
  expect tab.has_text(css(".advice"), "You gave −160 dBm. It’s the power that gets 2 times weaker")
}

test "multiplied stages are named and explained, and lead to practice on adding" {
  tab = open_question(:after_two_stages(level(-90), 10, -3))
  enter(tab, "-120 dBm")
  expect verdict(tab) == ["Multiplied decibels"]
  expect tab.has_text(css(".advice"), "their decibels add. Here they add up to +7 dB.")
  expect tab.is_visible("Take a detour: Add, don’t multiply")
}

test "two readings that are added, or a three that's taken for triple, are explained" {
  cases: List<(Question, Text, Text)> = [
    (
      :gap(level(-80), level(-96)),
      "−176 dB",
      "The sum of two levels means nothing. Take the first from the second, to get the distance between them.",
    ),
    (
      :gap_as_ratio(level(-80), level(-96)),
      "90",
      "A hop of 3 dB doubles or halves the power. It doesn’t triple it.",
    ),
  ]
  (question, answer, advice) = cases[each(0..cases.size)]
  tab = open_question(question)
  enter(tab, answer)
  expect tab.has_text(css(".advice"), advice)
}

test "the hops on the screen add up to the change, for each kind of question" {
  cases: List<(Question, Int)> = [
    (:to_ratio(24), 24),
    (:to_decibels(-1), -1),
    (:gap(level(-103), level(-87)), 16),
    (:gap_as_ratio(level(-71), level(-89)), -18),
    (:after_stage(level(-80), -7), -7),
    (:after_ratio(level(-80), 9), 9),
    (:two_stages(8, -13), -5),
    (:after_two_stages(level(-90), 10, -2), 8),
    (:together(level(-80), :five), 7),
  ]
  (question, change) = cases[each(0..cases.size)]
  tab = open_question(question)
  tab.click("Show me")
  for hops in [".working .hop", ".arc b"] {
    shown = tab.texts(css(hops)).map(text => text.trim_suffix(" dB").replace("−", "-"))
    expect shown.sum(text => text.to_int() else panic("not a hop")) == change
  }
}

test "×40 is right for a drop, a comma before three digits is thousands, and a tie has one verdict" {
  cases: List<(Question, Text, Text)> = [
    (:gap_as_ratio(level(-80), level(-96)), "×40", "Right"),
    (:to_ratio(6), "3,98", "Right"),
    (:to_ratio(6), "3,981", "Not quite"),
    (:to_decibels(7), "13 dB", "Miscounted the threes"),
  ]
  (question, text, finding) = cases[each(0..cases.size)]
  tab = open_question(question)
  enter(tab, text)
  expect verdict(tab) == [finding]
}

test "two stages are worked one at a time, before their hops" {
  tab = open_question(:after_two_stages(level(-80), 12, -4))
  tab.click("Show me")
  expect tab.texts(css(".step"))
    == ["Start", "The roof antenna: 12 dB gained", "The cable: 4 dB lost"]
  expect tab.texts(css(".reached, .total, .sums")) == [
    "−80 dBm",
    "−68 dBm",
    "−72 dBm",
    "12 − 4 = +8 dB.",
    "10 + 10 − 3 − 3 − 3 − 3 = +8 dB, and ×10 ×10 ÷2 ÷2 ÷2 ÷2 = ×6.25.",
  ]
}

test "two stages with no level are worked as changes, and one stage only has its hops" {
  tab = open_question(:two_stages(-3, -10))
  tab.click("Show me")
  expect tab.texts(css(".reached, .total")) == ["0 dB", "−3 dB", "−13 dB", "−3 − 10 = −13 dB."]
  other = open_question(:after_stage(level(-80), -6))
  other.click("Show me")
  expect other.count(css(".walk")) == 0 and other.count(css(".working")) == 1
}

test "a stage that's left out is named, and leads to Along the path" {
  roof = Question.after_two_stages(level(-80), 10, -3)
  cases: List<(Question, Text, Text)> = [
    (roof, "−70 dBm", "the cable, which loses 3 dB"),
    (roof, "−83 dBm", "the roof antenna, which gains 10 dB"),
    (:two_stages(-6, -10), "−6 dB", "the attenuator, which loses 10 dB"),
    (:two_stages(-6, -10), "−10 dB", "the cable, which loses 6 dB"),
    (:two_stages(-3, -3), "−3 dB", "the cable, which loses 3 dB"),
    (:two_stages(-6, 13), "−6 dB", "the amplifier, which gains 13 dB"),
  ]
  (question, answer, missing) = cases[each(0..cases.size)]
  tab = open_with_two_bars(question)
  enter(tab, answer)
  expect_slip(tab, "Left out a part", "That leaves out {missing}.", :along_path)
}

test "hops that leave out a stage name it too" {
  tab = open_with_two_bars(:after_two_stages(level(-80), 10, -3))
  answer_by_hops(tab, ["+10"])
  expect_slip(tab, "Left out a part", "the cable", :along_path)
}

test "one signal's level, given as the total, leads to Signals together" {
  signals = each(Signals.all)
  tab = open_with_two_bars(:together(level(-80), signals))
  enter(tab, "−80 dBm")
  expect_slip(
    tab,
    "Counted only one signal",
    "their powers add. Together they have {signals.name} times",
    :powers,
  )
}

test "hops that cancel count only one signal, unless they're a shortest chain with one reversed" {
  (signals, finding) =
    each((Signals.two, "Counted only one signal"), (Signals.four, "Sign error: one step reversed"))
  tab = open_question(:together(level(-80), signals))
  answer_by_hops(tab, ["+3", "−3"])
  expect verdict(tab) == [finding]
}

test "other answers on two stages, or on signals together, have their own verdicts" {
  roof = Question.after_two_stages(level(-80), 10, -3)
  cases: List<(Question, Text, Text)> = [
    (roof, "−73 dBm", "Right"),
    (roof, "−67 dBm", "Sign error: one step reversed"),
    (roof, "−76 dBm", "Miscounted the threes"),
    (:after_two_stages(level(-80), 6, -3), "−83 dBm", "Sign error: the wrong way"),
    (:together(level(-80), :four), "−74 dBm", "Right"),
    (:together(level(-80), :four), "−77 dBm", "Miscounted the threes"),
    (:together(level(-80), :two), "−160 dBm", "Added levels together"),
  ]
  (question, answer, finding) = cases[each(0..cases.size)]
  tab = open_question(question)
  enter(tab, answer)
  expect verdict(tab) == [finding]
}
