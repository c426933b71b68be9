// Page tests of the slips on a path: their names, their advice and their detours.
import test_tabs { css }
import ./driving { answer_by_hops, enter, expect_slip, open_question, open_with_two_bars, verdict }
import ./rules/examples {
  along_the_van, back_through_the_van, cable, level, margin_through_the_van, rig_q, through,
}
import ./rules/paths { Gain, Path }
import ./rules/questions { Question }
import ./rules/skills { Skill }

with test_tabs

test "slips along a path are named, with the part that they were made on" {
  cases: List<(Text, Text, Text, Skill)> = [
    ("−75 dBm", "Sign error: the wrong way", "gets weaker", :signs),
    (
      "−93 dBm",
      "Sign error: one step reversed",
      "The antenna went the wrong way. It gains 4 dB, so it counts as +4 dB.",
      :signs,
    ),
    ("−79 dBm", "Sign error: one step reversed", "The splitter went", :signs),
    ("−80 dBm", "Ignored the path", "lies between them", :along_path),
    ("−82 dBm", "Left out a part", "leaves out the splitter, which loses 3 dB", :along_path),
    ("−79.5 dBm", "Forgot the cable’s length", "12 × 0.5 = 6 dB", :along_path),
    ("−152 dBm", "Multiplied decibels", "add up to −5 dB", :adding),
    ("−85 dB", "A ratio in place of a level", "where it ends up", :levels),
  ]
  (answer, finding, advice, skill) = cases[each(0..cases.size)]
  tab = open_with_two_bars(along_the_van())
  enter(tab, answer)
  expect_slip(tab, finding, advice, skill)
}

test "slips along a rig in tenths are named, with its own figures" {
  cases: List<(Text, Text, Text)> = [
    ("−84.6 dBm", "Left out a part", "leaves out the connector, which loses 0.4 dB."),
    ("−81.4 dBm", "Left out a part", "leaves out the splitter"),
    ("−81.5 dBm", "Left out a part", "leaves out the cable"),
    (
      "−77.8 dBm",
      "Sign error: one step reversed",
      "The splitter went the wrong way. It loses 3.6 dB, so it counts as −3.6 dB.",
    ),
    ("−82 dBm", "Forgot the cable’s length", "All 7 m lose 7 × 0.5 = 3.5 dB."),
    ("−92.6 dBm", "Multiplied decibels", "add up to −5 dB."),
  ]
  (answer, slip, advice) = cases[each(0..cases.size)]
  tab = open_question(:along(through(rig_q(), -80)))
  enter(tab, answer)
  expect verdict(tab) == [slip] and tab.has_text(css(".advice"), advice)
}

test "hops that leave out a part name it too" {
  tab = open_question(along_the_van())
  answer_by_hops(tab, ["+10", "−3", "−3", "−3", "−3"])
  expect verdict(tab) == ["Left out a part"] and tab.has_text(css(".advice"), "the splitter")
}

test "a reversed hop that fits no part names none" {
  tab = open_question(:along(through(Path { parts: [:device(:antenna, 5), cable(30, 4)] }, -80)))
  answer_by_hops(tab, ["−10", "−3"])
  expect verdict(tab) == ["Sign error: one step reversed"]
  expect tab.texts(css(".advice")) == [
    "You gave −10 − 3 = −13 dB. One hop went the wrong way. It takes −10 + 3 dB. The cone marks where you landed.",
  ]
}

test "the advice tells two cables apart" {
  path = Path { parts: [:device(:antenna, 6), cable(10, 3), :device(:connector, -1), cable(8, 5)] }
  question = Question.along(through(path, -80))
  cases: List<(Text, Text, Text, Skill)> = [
    (
      "−78.5 dBm",
      "Forgot the cable’s length",
      "That counts one meter of the second cable. All 8 m lose 8 × 0.5 = 4 dB.",
      :along_path,
    ),
    (
      "−76 dBm",
      "Sign error: one step reversed",
      "The first cable went the wrong way. It loses 3 dB, so it counts as −3 dB.",
      :signs,
    ),
  ]
  (answer, finding, advice, skill) = cases[each(0..cases.size)]
  tab = open_with_two_bars(question)
  enter(tab, answer)
  expect_slip(tab, finding, advice, skill)
  other = open_question(question)
  enter(other, "−82 dBm")
  expect verdict(other) == ["Right"] and other.texts(css(".answer")) == ["It’s −82 dBm."]
}

test "slips in working back are named" {
  asks_for_a_level = "This asks how strong it was outside, which is a level, in dBm."
  cases: List<(Text, Text, Text, Skill)> = [
    ("−101 dBm", "Sign error: didn’t undo the path", "put back each loss", :working_back),
    ("−96 dBm", "Ignored the path", "lies between them", :working_back),
    (
      "−83 dBm",
      "Sign error: one step reversed",
      "The antenna went the wrong way. It gains 4 dB, so undoing it is −4 dB.",
      :signs,
    ),
    (
      "83 dBm",
      "Sign error: one step reversed",
      "The antenna went the wrong way. It gains 4 dB, so undoing it is −4 dB.",
      :signs,
    ),
    ("5 dBm", "A ratio in place of a level", asks_for_a_level, :levels),
    ("−91 dB", "A ratio in place of a level", asks_for_a_level, :levels),
  ]
  (answer, finding, advice, skill) = cases[each(0..cases.size)]
  tab = open_with_two_bars(back_through_the_van())
  enter(tab, answer)
  expect_slip(tab, finding, advice, skill)
}

test "slips in a margin are named" {
  cases: List<(Text, Text, Text, Skill)> = [
    ("−4 dB", "Sign error: the wrong way", "from −95 dBm to −91 dBm", :signs),
    ("−6 dB", "Sign error: didn’t undo the path", "put back each loss", :working_back),
    ("−1 dB", "Ignored the path", "lies between them", :pass_or_fail),
    ("1 dB", "Left out a part", "That leaves out the splitter, which loses 3 dB.", :along_path),
    (
      "−2 dB",
      "Sign error: one step reversed",
      "The splitter went the wrong way. It loses 3 dB, so undoing it is +3 dB.",
      :signs,
    ),
    ("−191 dB", "Added levels together", "outside minus the mark", :levels),
    ("−186 dB", "Added levels together", "outside minus the mark", :levels),
    ("−96 dB", "A level in place of a ratio", "how two powers compare", :levels),
  ]
  (answer, finding, advice, skill) = cases[each(0..cases.size)]
  tab = open_with_two_bars(margin_through_the_van())
  enter(tab, answer)
  expect_slip(tab, finding, advice, skill)
}

test "a margin through a rig in tenths is marked, and a copy of its reading is a level" {
  (antenna, reading) = each((Gain(2.5), "−96"), (Gain(2.1), "−96.4"))
  tab = open_question(:margin(through(rig_q(antenna), -91), level(-95)))
  expect tab.texts(css(".story b")) == ["−95 dBm", "{reading} dBm"]
  if each(true, false) {
    enter(tab, "4 dB")
    expect verdict(tab) == ["Right"]
  } else {
    enter(tab, "{reading} dB")
    expect verdict(tab) == ["A level in place of a ratio"]
    expect tab.is_visible("Take a detour: Level or ratio")
  }

  expect tab.texts(css(".answer")) == ["It’s +4 dB. Passes by 4 dB."]
}

fn rig_r(antenna: Gain = 3.1, adapter: Gain = -0.7) -> Path {
  Path {
    parts: [:device(:antenna, antenna), :device(:connector, -0.4), :device(:adapter, adapter)],
  }
}

test "a slip that gives exactly the typed number comes before one that's only near it" {
  (along, back) = (Question.along(through(rig_r(), -80)), Question.back(through(rig_r(), -80)))
  split =
    Question.along(through(Path { parts: [:device(:antenna, 2.1), :device(:splitter, -4.1)] }, -80))
  tied = Question.along(through(rig_r(antenna: 3.2, adapter: -0.8), -80))
  cases: List<(Question, Text, Text, Text)> = [
    (along, "−78 dBm", "Right", "It’s −78 dBm."),
    (along, "−77.9 dBm", "Right", "It’s −78 dBm."),
    (along, "−77.3 dBm", "Left out a part", "leaves out the adapter"),
    (along, "−77.2 dBm", "Sign error: one step reversed", "The connector went the wrong way"),
    (along, "−77.1 dBm", "Sign error: one step reversed", "The connector went the wrong way"),
    (along, "−77.28 dBm", "Sign error: one step reversed", "The connector went the wrong way"),
    (along, "77.3 dBm", "Sign error: one step reversed", "The connector went the wrong way"),
    (back, "−80.7 dBm", "Left out a part", "leaves out the adapter"),
    (split, "−77.9 dBm", "Left out a part", "leaves out the splitter"),
    (split, "−78 dBm", "Sign error: the wrong way", "gets weaker"),
    (tied, "−77.2 dBm", "Sign error: one step reversed", "The connector went the wrong way"),
  ]
  (question, answer, title, words) = cases[each(0..cases.size)]
  tab = open_question(question)
  enter(tab, answer)
  expect verdict(tab) == [title] and tab.has_text(css("#finding"), words)
}
