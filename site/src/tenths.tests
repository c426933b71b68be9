// Page tests of a rig whose figures have tenths of a decibel.
import test_tabs { BrowserTab, css }
import ./driving { answer_from_the_sign, enter, open_drive, open_question, parts_on_the_sign, pick, verdict }
import ./rigging { add_part, come_back, finding, open_rig, refusals, typed_rig_q }
import ./rules/drive { Card, Drive, Stop }
import ./rules/examples { level, rig_q, said, through }
import ./rules/paths { Gain, Path }
import ./rules/questions { Question }
import ./rules/skills { Skill }

with test_tabs

fn expect_rig_q_is_kept(tab: BrowserTab) {
  come_back(tab)
  figures = ["Part 1, dB", "Part 2, meters", "Part 2, dB per meter", "Part 3, dB", "Part 4, dB"]
  expect figures.map(field => tab.value(field)) == ["2.5", "7", "0.5", "0.4", "3.6"]
  expect tab.value("Pass mark") == "−95"
}

test "a rig in tenths gives the level outside, the margin and the working, and is kept" {
  tab = open_rig(typed_rig_q())
  expect finding(tab) == ["Passes by 4 dB", "It’s −91 dBm outside, which is a margin of +4 dB."]
  expect tab.texts(css(".step, .reached, .total")) == [
    "At the meter",
    "−96 dBm",
    "Undo the splitter: 3.6 dB lost",
    "−92.4 dBm",
    "Undo the connector: 0.4 dB lost",
    "−92 dBm",
    "Undo the cable: 7 × 0.5 = 3.5 dB lost",
    "−88.5 dBm",
    "Undo the antenna: 2.5 dB gained",
    "−91 dBm",
    "3.6 + 0.4 + 3.5 − 2.5 = +5 dB.",
    "Outside minus the mark is −91 − (−95) = +4 dB.",
  ]
  expect tab.texts(css(".landing")) == ["−95 dBm", "−85 dBm", "−88 dBm", "−91 dBm"]
  expect_rig_q_is_kept(tab)
}

test "an entry that's too fine or out of range gets its reason and no answer" {
  cases: List<(Text, Text, Text)> = [
    ("Part 3, dB", "0.25", "Part 3 needs its gain or loss in tenths of a decibel, such as 0.4."),
    ("Part 3, dB", "0", "Part 3 has to gain or lose from 0.1 to 20 dB."),
    ("Part 4, dB", "20.1", "Part 4 has to gain or lose from 0.1 to 20 dB."),
    ("Part 2, meters", "41", "Part 2 loses 41 × 0.5 = 20.5 dB, and 20 dB is the most"),
    ("Reading", "−96.5", "The reading has to be a whole number of dBm"),
    ("Reading", "−47", "A reading of −47 dBm would be −39.5 dBm before the cable"),
    ("Pass mark", "−95.5", "The pass mark has to be a whole number of dBm"),
  ]
  (field, text, why) = cases[each(0..cases.size)]
  tab = open_rig(typed_rig_q())
  tab.press("enter")
  tab.type(field, text)
  expect refusals(tab) is [only] and only.starts_with(why)
  expect finding(tab).is_empty() and tab.count(css(".worked-answer")) == 0
  expect_rig_q_is_kept(tab)
}

test "the strongest reading that stays in range all the way gets its answer" {
  tab = open_rig(typed_rig_q())
  tab.type("Reading", "−48")
  expect finding(tab) == ["Passes by 52 dB", "It’s −43 dBm outside, which is a margin of +52 dB."]
}

test "a tenth either side of the mark decides it, and such a margin has no hops" {
  cases: List<(Text, Text, Text, Text)> = [
    ("6.4", "Passes by 0.1 dB", "−94.9", "+0.1"),
    ("6.6", "Fails by 0.1 dB", "−95.1", "−0.1"),
  ]
  (antenna, headline, outside, margin) = cases[each(0..cases.size)]
  tab = open_rig(typed_rig_q(antenna: antenna))
  expect finding(tab) == [headline, "It’s {outside} dBm outside, which is a margin of {margin} dB."]
  expect tab.count(css(".passing")) == if antenna == "6.4" { 1 } else { 0 }
  expect tab.texts(css(".reached")).last() == "{outside} dBm"
  expect tab.texts(css(".total"))[1] == "Outside minus the mark is {outside} − (−95) = {margin} dB."
  expect tab.count(css(".landing")) == 0
  expect tab.is_visible("Hops only reach whole decibels, so this margin has none.")
}

test "tenths that cancel do so exactly" {
  tab = open_rig(typed_rig_q(antenna: "0.3"))
  for part in [4, 2] { tab.click("Remove part {part}") }

  tab.type("Part 2, dB", "0.1")
  add_part(tab, 3, "Adapter", "0.2")
  tab.type("Reading", "−95")
  expect finding(tab)
    == ["Passes, right on the mark", "It’s −95 dBm outside, which is a margin of 0 dB."]
  tab.click("Drill my rig")
  expect tab.texts(css(".drilling"))
    == ["The parts of this rig cancel, so the drill deals its own paths."]
}

test "every path skill drills a rig in tenths whose sum is whole" {
  tab = open_rig(typed_rig_q())
  tab.click("Drill my rig")
  expect tab.texts(css(".drilling")) == ["Every new path question uses this rig."]
  tab.click("Drill")
  pick(tab, each(Skill.along_path, Skill.working_back, Skill.pass_or_fail))
  tab.reload()
  expect parts_on_the_sign(tab) == typed_rig_q().on_the_sign()
  answer_from_the_sign(tab)
  expect verdict(tab) == ["Right"]
}

test "if a rig's sum has a tenth, only Pass or fail drills it, and the screen says why" {
  tab = open_rig(typed_rig_q(antenna: "2.1"))
  tab.click("Drill my rig")
  expect tab.texts(css(".drilling")) == [
    "The parts of this rig come to −5.4 dB, and hops only reach whole decibels. So Pass or fail uses it, but Along the path and Working back deal their own paths.",
  ]
  tab.click("Drill")
  for skill in [Skill.along_path, :working_back, :pass_or_fail] {
    pick(tab, skill)
    expect tab.count(css(".part")) >= 2
    expect (parts_on_the_sign(tab) == typed_rig_q(antenna: "2.1").on_the_sign())
      == (skill == :pass_or_fail)
    answer_from_the_sign(tab)
    expect verdict(tab) == ["Right"]
    expect tab.texts(css(".landing")).last() == tab.texts(css(".reached")).last()
    tab.click("Drive on")
  }
}

test "along a rig in tenths, the working gives each level's tenth" {
  tab = open_question(:along(through(rig_q(), -80)))
  enter(tab, "−85 dBm")
  expect verdict(tab) == ["Right"]
  expect tab.texts(css(".reached")) == ["−80 dBm", "−77.5 dBm", "−81 dBm", "−81.4 dBm", "−85 dBm"]
  expect tab.texts(css(".total")) == ["2.5 − 3.5 − 0.4 − 3.6 = −5 dB."]
}

test "slips along a rig in tenths are named, with its own figures" {
  cases: List<(Text, Text, Text)> = [
    ("−84.6 dBm", "Left out a part", "leaves out the connector, which loses 0.4 dB."),
    ("−81.4 dBm", "Left out a part", "leaves out the splitter"),
    ("−81.5 dBm", "Left out a part", "leaves out the cable"),
    (
      "−77.8 dBm",
      "Sign error: one step reversed",
      "The splitter went the wrong way. It loses 3.6 dB, so it counts as −3.6 dB.",
    ),
    ("−82 dBm", "Forgot the cable’s length", "All 7 m lose 7 × 0.5 = 3.5 dB."),
    ("−92.6 dBm", "Multiplied decibels", "add up to −5 dB."),
  ]
  (answer, slip, advice) = cases[each(0..cases.size)]
  tab = open_question(:along(through(rig_q(), -80)))
  enter(tab, answer)
  expect verdict(tab) == [slip] and tab.has_text(css(".advice"), advice)
}

fn rig_r(antenna: Gain = 3.1, adapter: Gain = -0.7) -> Path {
  Path {
    parts: [:device(:antenna, antenna), :device(:connector, -0.4), :device(:adapter, adapter)],
  }
}

test "a slip that gives exactly the typed number comes before one that's only near it" {
  (along, back) = (Question.along(through(rig_r(), -80)), Question.back(through(rig_r(), -80)))
  split =
    Question.along(through(Path { parts: [:device(:antenna, 2.1), :device(:splitter, -4.1)] }, -80))
  tied = Question.along(through(rig_r(antenna: 3.2, adapter: -0.8), -80))
  cases: List<(Question, Text, Text, Text)> = [
    (along, "−78 dBm", "Right", "It’s −78 dBm."),
    (along, "−77.9 dBm", "Right", "It’s −78 dBm."),
    (along, "−77.3 dBm", "Left out a part", "leaves out the adapter"),
    (along, "−77.2 dBm", "Sign error: one step reversed", "The connector went the wrong way"),
    (along, "−77.1 dBm", "Sign error: one step reversed", "The connector went the wrong way"),
    (along, "−77.28 dBm", "Sign error: one step reversed", "The connector went the wrong way"),
    (along, "77.3 dBm", "Sign error: one step reversed", "The connector went the wrong way"),
    (back, "−80.7 dBm", "Left out a part", "leaves out the adapter"),
    (split, "−77.9 dBm", "Left out a part", "leaves out the splitter"),
    (split, "−78 dBm", "Sign error: the wrong way", "gets weaker"),
    (tied, "−77.2 dBm", "Sign error: one step reversed", "The connector went the wrong way"),
  ]
  (question, answer, title, words) = cases[each(0..cases.size)]
  tab = open_question(question)
  enter(tab, answer)
  expect verdict(tab) == [title] and tab.has_text(css("#finding"), words)
}

test "a margin through a rig in tenths is marked, and a copy of its reading is a level" {
  (antenna, reading) = each((Gain(2.5), "−96"), (Gain(2.1), "−96.4"))
  tab = open_question(:margin(through(rig_q(antenna), -91), level(-95)))
  expect tab.texts(css(".story b")) == ["−95 dBm", "{reading} dBm"]
  if each(true, false) {
    enter(tab, "4 dB")
    expect verdict(tab) == ["Right"]
  } else {
    enter(tab, "{reading} dB")
    expect verdict(tab) == ["A level in place of a ratio"]
    expect tab.is_visible("Take a detour: Level or ratio")
  }

  expect tab.texts(css(".answer")) == ["It’s +4 dB. Passes by 4 dB."]
}

test "the log gives a rig's figures as they were entered" {
  card = Card { question: :along(through(rig_q(), -80)), skill: :along_path }
  tab = open_drive(Drive { phase: :finished, stops: [Stop { card, attempt: said("-84.6 dBm") }] })
  expect tab.texts(css("tbody td")) == [
    "Along from −80 dBm: antenna gains 2.5 dB, cable 7 m at 0.5 dB/m, connector loses 0.4 dB, splitter loses 3.6 dB",
    "−85 dBm",
    "−84.6 dBm",
    "Left out a part",
  ]
}
