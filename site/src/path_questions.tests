// Page tests of the questions about a signal path.
import test_tabs { css, open_tab }
import ./driving { answer_by_hops, answer_from_the_sign, drive_rightly, enter, expect_slip, has_bars, hop, open_question, open_with_two_bars, pick, verdict }
import ./rules/examples { bars_in, cable, level, through, van }
import ./rules/levels { Dbm }
import ./rules/paths { Path }
import ./rules/questions { Question }
import ./rules/skills { Skill }

with test_tabs

fn along() -> Question { :along(through(van(), -80)) }

// Both of these give a reading of -96 dBm.
fn back() -> Question { :back(through(van(), -91)) }
fn margin(mark: Dbm = -95) -> Question { :margin(through(van(), -91), level(mark)) }

test "the sign draws the parts in order, and the road only shows where to start" {
  cases: List<(Question, Text)> = [(along(), "−80"), (back(), "−96"), (margin(), "−95")]
  (question, start) = cases[each(0..cases.size)]
  tab = open_question(question)
  expect tab.texts(css(".terminus, .part"))
    == ["Outside", "Antenna gains 4 dB", "Cable 12 m at 0.5 dB/m", "Splitter loses 3 dB", "Meter"]
  expect tab.texts(css(".tag")) == [start] and tab.count(css(".finish-line")) == 0
}

test "along the path is typed or hopped, and is worked from outside to the meter" {
  tab = open_question(along())
  if each(true, false) {
    enter(tab, "−85 dBm")
  } else {
    answer_by_hops(tab, ["+10", "−3", "−3", "−3", "−3", "−3"])
  }

  expect verdict(tab) == ["Right"] and tab.texts(css(".answer")) == ["It’s −85 dBm."]
  expect tab.texts(css(".step, .reached, .total")) == [
    "Outside", "−80 dBm",
    "Antenna: 4 dB gained", "−76 dBm",
    "Cable: 12 × 0.5 = 6 dB lost", "−82 dBm",
    "Splitter: 3 dB lost", "−85 dBm",
    "4 − 6 − 3 = −5 dB.",
  ]
  expect tab.texts(css(".landing")).last() == "−85 dBm"
}

test "working back undoes the splitter, the cable and the antenna" {
  tab = open_question(back())
  enter(tab, "−91 dBm")
  expect verdict(tab) == ["Right"]
  expect tab.texts(css(".step, .reached, .total")) == [
    "At the meter", "−96 dBm",
    "Undo the splitter: 3 dB lost", "−93 dBm",
    "Undo the cable: 12 × 0.5 = 6 dB lost", "−87 dBm",
    "Undo the antenna: 4 dB gained", "−91 dBm",
    "3 + 6 − 4 = +5 dB.",
  ]
  expect tab.texts(css(".landing")).last() == "−91 dBm"
}

test "a margin is typed, or hopped from the mark to the level outside" {
  tab = open_question(margin())
  if each(true, false) { enter(tab, "4 dB") } else { answer_by_hops(tab, ["+10", "−3", "−3"]) }
  expect verdict(tab) == ["Right"]
  expect tab.texts(css(".answer")) == ["It’s +4 dB. Passes by 4 dB."]
  expect tab.texts(css(".reached")) == ["−96 dBm", "−93 dBm", "−87 dBm", "−91 dBm"]
  expect tab.texts(css(".total"))
    == ["3 + 6 − 4 = +5 dB.", "Outside minus the mark is −91 − (−95) = +4 dB."]
  expect tab.texts(css(".landing")) == ["−95 dBm", "−85 dBm", "−88 dBm", "−91 dBm"]
  expect tab.texts(css(".tag")) == ["−95", "−91"]
}

test "a level that's under the mark fails" {
  tab = open_question(margin(mark: -88))
  enter(tab, "−3 dB")
  expect verdict(tab) == ["Right"]
  expect tab.texts(css(".answer")) == ["It’s −3 dB. Fails by 3 dB."]
}

test "a path skill's questions grow once it has two bars" {
  tab = open_tab("/")
  pick(tab, each(Skill.along_path, Skill.working_back, Skill.pass_or_fail))
  for fewest in [2, 2, 4] {
    expect fewest <= tab.count(css(".part")) <= fewest + 1
    drive_rightly(tab, 1)
  }
}

test "with three bars in Working back, a right answer after a hop leaves three" {
  (uses_hops, bars) = each((true, 3), (false, 4))
  tab = open_question(back(), skill: :working_back, coverage: bars_in([:working_back], 3))
  if uses_hops { hop(tab, ["+3"]) }
  answer_from_the_sign(tab)
  expect verdict(tab) == ["Right"] and has_bars(tab, :working_back, bars)
}

test "slips along a path are named, with the part that they were made on" {
  cases: List<(Text, Text, Text, Skill)> = [
    ("−75 dBm", "Sign error: the wrong way", "gets weaker", :signs),
    (
      "−93 dBm",
      "Sign error: one step reversed",
      "The antenna went the wrong way. It gains 4 dB, so it counts as +4 dB.",
      :signs,
    ),
    ("−79 dBm", "Sign error: one step reversed", "The splitter went", :signs),
    ("−80 dBm", "Ignored the path", "lies between them", :along_path),
    ("−82 dBm", "Left out a part", "leaves out the splitter, which loses 3 dB", :along_path),
    ("−79.5 dBm", "Forgot the cable’s length", "12 × 0.5 = 6 dB", :along_path),
    ("−152 dBm", "Multiplied decibels", "add up to −5 dB", :adding),
    ("−85 dB", "A ratio in place of a level", "where it ends up", :levels),
  ]
  (answer, finding, advice, skill) = cases[each(0..cases.size)]
  tab = open_with_two_bars(along())
  enter(tab, answer)
  expect_slip(tab, finding, advice, skill)
}

test "hops that leave out a part name it too" {
  tab = open_question(along())
  answer_by_hops(tab, ["+10", "−3", "−3", "−3", "−3"])
  expect verdict(tab) == ["Left out a part"] and tab.has_text(css(".advice"), "the splitter")
}

test "a reversed hop that fits no part names none" {
  tab = open_question(:along(through(Path { parts: [:device(:antenna, 5), cable(30, 4)] }, -80)))
  answer_by_hops(tab, ["−10", "−3"])
  expect verdict(tab) == ["Sign error: one step reversed"]
  expect tab.texts(css(".advice")) == [
    "You gave −10 − 3 = −13 dB. One hop went the wrong way. It takes −10 + 3 dB. The cone marks where you landed.",
  ]
}

test "the advice tells two cables apart" {
  path = Path { parts: [:device(:antenna, 6), cable(10, 3), :device(:connector, -1), cable(8, 5)] }
  question = Question.along(through(path, -80))
  cases: List<(Text, Text, Text, Skill)> = [
    (
      "−78.5 dBm",
      "Forgot the cable’s length",
      "That counts one meter of the second cable. All 8 m lose 8 × 0.5 = 4 dB.",
      :along_path,
    ),
    (
      "−76 dBm",
      "Sign error: one step reversed",
      "The first cable went the wrong way. It loses 3 dB, so it counts as −3 dB.",
      :signs,
    ),
  ]
  (answer, finding, advice, skill) = cases[each(0..cases.size)]
  tab = open_with_two_bars(question)
  enter(tab, answer)
  expect_slip(tab, finding, advice, skill)
  other = open_question(question)
  enter(other, "−82 dBm")
  expect verdict(other) == ["Right"] and other.texts(css(".answer")) == ["It’s −82 dBm."]
}

test "slips in working back are named" {
  asks_for_a_level = "This asks how strong it was outside, which is a level, in dBm."
  cases: List<(Text, Text, Text, Skill)> = [
    ("−101 dBm", "Sign error: didn’t undo the path", "put back each loss", :working_back),
    ("−96 dBm", "Ignored the path", "lies between them", :working_back),
    (
      "−83 dBm",
      "Sign error: one step reversed",
      "The antenna went the wrong way. It gains 4 dB, so undoing it is −4 dB.",
      :signs,
    ),
    (
      "83 dBm",
      "Sign error: one step reversed",
      "The antenna went the wrong way. It gains 4 dB, so undoing it is −4 dB.",
      :signs,
    ),
    ("5 dBm", "A ratio in place of a level", asks_for_a_level, :levels),
    ("−91 dB", "A ratio in place of a level", asks_for_a_level, :levels),
  ]
  (answer, finding, advice, skill) = cases[each(0..cases.size)]
  tab = open_with_two_bars(back())
  enter(tab, answer)
  expect_slip(tab, finding, advice, skill)
}

test "slips in a margin are named" {
  cases: List<(Text, Text, Text, Skill)> = [
    ("−4 dB", "Sign error: the wrong way", "from −95 dBm to −91 dBm", :signs),
    ("−6 dB", "Sign error: didn’t undo the path", "put back each loss", :working_back),
    ("−1 dB", "Ignored the path", "lies between them", :pass_or_fail),
    ("1 dB", "Left out a part", "That leaves out the splitter, which loses 3 dB.", :along_path),
    (
      "−2 dB",
      "Sign error: one step reversed",
      "The splitter went the wrong way. It loses 3 dB, so undoing it is +3 dB.",
      :signs,
    ),
    ("−191 dB", "Added levels together", "outside minus the mark", :levels),
    ("−186 dB", "Added levels together", "outside minus the mark", :levels),
    ("−96 dB", "A level in place of a ratio", "how two powers compare", :levels),
  ]
  (answer, finding, advice, skill) = cases[each(0..cases.size)]
  tab = open_with_two_bars(margin())
  enter(tab, answer)
  expect_slip(tab, finding, advice, skill)
}
