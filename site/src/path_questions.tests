// Page tests of the questions about a signal path.
import test_tabs { css, open_tab }
import ./driving { answer_by_hops, drive_rightly, enter, open_drive, open_question, pick, verdict }
import ./rules/drive { Card, Drive, Stop }
import ./rules/examples {
  along_the_van, back_through_the_van, margin_through_the_van, rig_q, said, through,
}
import ./rules/questions { Question }
import ./rules/skills { Skill }

with test_tabs

test "the sign draws the parts in order, and the road only shows where to start" {
  cases: List<(Question, Text)> = [
    (along_the_van(), "−80"), (back_through_the_van(), "−96"), (margin_through_the_van(), "−95"),
  ]
  (question, start) = cases[each(0..cases.size)]
  tab = open_question(question)
  expect tab.texts(css(".terminus, .part"))
    == ["Outside", "Antenna gains 4 dB", "Cable 12 m at 0.5 dB/m", "Splitter loses 3 dB", "Meter"]
  expect tab.texts(css(".tag")) == [start] and tab.count(css(".finish-line")) == 0
}

test "along the path is typed or hopped, and is worked from outside to the meter" {
  tab = open_question(along_the_van())
  if each(true, false) {
    enter(tab, "−85 dBm")
  } else {
    answer_by_hops(tab, ["+10", "−3", "−3", "−3", "−3", "−3"])
  }

  expect verdict(tab) == ["Right"] and tab.texts(css(".answer")) == ["It’s −85 dBm."]
  expect tab.texts(css(".step, .reached, .total")) == [
    "Outside", "−80 dBm",
    "Antenna: 4 dB gained", "−76 dBm",
    "Cable: 12 × 0.5 = 6 dB lost", "−82 dBm",
    "Splitter: 3 dB lost", "−85 dBm",
    "4 − 6 − 3 = −5 dB.",
  ]
  expect tab.texts(css(".landing")).last() == "−85 dBm"
}

test "along a rig in tenths, the working gives each level's tenth" {
  tab = open_question(:along(through(rig_q(), -80)))
  enter(tab, "−85 dBm")
  expect verdict(tab) == ["Right"]
  expect tab.texts(css(".reached")) == ["−80 dBm", "−77.5 dBm", "−81 dBm", "−81.4 dBm", "−85 dBm"]
  expect tab.texts(css(".total")) == ["2.5 − 3.5 − 0.4 − 3.6 = −5 dB."]
}

test "working back undoes the splitter, the cable and the antenna" {
  tab = open_question(back_through_the_van())
  enter(tab, "−91 dBm")
  expect verdict(tab) == ["Right"]
  expect tab.texts(css(".step, .reached, .total")) == [
    "At the meter", "−96 dBm",
    "Undo the splitter: 3 dB lost", "−93 dBm",
    "Undo the cable: 12 × 0.5 = 6 dB lost", "−87 dBm",
    "Undo the antenna: 4 dB gained", "−91 dBm",
    "3 + 6 − 4 = +5 dB.",
  ]
  expect tab.texts(css(".landing")).last() == "−91 dBm"
}

test "a margin is typed, or hopped from the mark to the level outside" {
  tab = open_question(margin_through_the_van())
  if each(true, false) { enter(tab, "4 dB") } else { answer_by_hops(tab, ["+10", "−3", "−3"]) }
  expect verdict(tab) == ["Right"]
  expect tab.texts(css(".answer")) == ["It’s +4 dB. Passes by 4 dB."]
  expect tab.texts(css(".reached")) == ["−96 dBm", "−93 dBm", "−87 dBm", "−91 dBm"]
  expect tab.texts(css(".total"))
    == ["3 + 6 − 4 = +5 dB.", "Outside minus the mark is −91 − (−95) = +4 dB."]
  expect tab.texts(css(".landing")) == ["−95 dBm", "−85 dBm", "−88 dBm", "−91 dBm"]
  expect tab.texts(css(".tag")) == ["−95", "−91"]
}

test "a level that's under the mark fails" {
  tab = open_question(margin_through_the_van(mark: -88))
  enter(tab, "−3 dB")
  expect verdict(tab) == ["Right"]
  expect tab.texts(css(".answer")) == ["It’s −3 dB. Fails by 3 dB."]
}

test "a path skill's questions grow once it has two bars" {
  tab = open_tab("/")
  pick(tab, each(Skill.along_path, Skill.working_back, Skill.pass_or_fail))
  for fewest in [2, 2, 4] {
    expect fewest <= tab.count(css(".part")) <= fewest + 1
    drive_rightly(tab, 1)
  }
}

test "the log gives a rig's figures as they were entered" {
  card = Card { question: :along(through(rig_q(), -80)), skill: :along_path }
  tab = open_drive(Drive { phase: :finished, stops: [Stop { card, attempt: said("-84.6 dBm") }] })
  expect tab.texts(css("tbody td")) == [
    "Along from −80 dBm: antenna gains 2.5 dB, cable 7 m at 0.5 dB/m, connector loses 0.4 dB, splitter loses 3.6 dB",
    "−85 dBm",
    "−84.6 dBm",
    "Left out a part",
  ]
}
