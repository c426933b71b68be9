// Page tests of the questions about a signal path.
import test_tabs { BrowserTab, css, open_tab }
import ./driving {
  answer_from_the_sign, drive_rightly, enter, hop, open_drive, open_question, pick, verdict,
}
import ./rules/coverage { Coverage }
import ./rules/drive { Card, Drive }
import ./rules/examples { level, through, van }
import ./rules/levels { Dbm }
import ./rules/questions { Question }
import ./rules/skills { Skill }

with test_tabs

fn along() -> Question { :along(through(van(), -80)) }

// Both of these give a reading of -96 dBm.
fn back() -> Question { :back(through(van(), -91)) }
fn margin(mark: Dbm = -95) -> Question { :margin(through(van(), -91), level(mark)) }

fn answer_by_hops(tab: BrowserTab, hops: [Str]) {
  hop(tab, hops)
  tab.click("Answer with these hops")
}

test "the sign draws the parts in order, and the road only shows where to start" {
  cases: List<(Question, Text)> = [(along(), "−80"), (back(), "−96"), (margin(), "−95")]
  (question, start) = cases[each(0..cases.size)]
  tab = open_question(question)
  expect tab.texts(css(".terminus, .part"))
    == ["Outside", "Antenna gains 4 dB", "Cable 12 m at 0.5 dB/m", "Splitter loses 3 dB", "Meter"]
  expect tab.texts(css(".tag")) == [start] and tab.count(css(".finish-line")) == 0
}

test "along the path is typed or hopped, and is worked from outside to the meter" {
  tab = open_question(along())
  if each(true, false) {
    enter(tab, "−85 dBm")
  } else {
    answer_by_hops(tab, ["+10", "−3", "−3", "−3", "−3", "−3"])
  }

  expect verdict(tab) == ["Right"] and tab.texts(css(".answer")) == ["It’s −85 dBm."]
  expect tab.texts(css(".step, .reached, .total")) == [
    "Outside", "−80 dBm",
    "Antenna: 4 dB gained", "−76 dBm",
    "Cable: 12 × 0.5 = 6 dB lost", "−82 dBm",
    "Splitter: 3 dB lost", "−85 dBm",
    "4 − 6 − 3 = −5 dB.",
  ]
  expect tab.texts(css(".landing")).last() == "−85 dBm"
}

test "working back undoes the splitter, the cable and the antenna" {
  tab = open_question(back())
  enter(tab, "−91 dBm")
  expect verdict(tab) == ["Right"]
  expect tab.texts(css(".step, .reached, .total")) == [
    "At the meter", "−96 dBm",
    "Undo the splitter: 3 dB lost", "−93 dBm",
    "Undo the cable: 12 × 0.5 = 6 dB lost", "−87 dBm",
    "Undo the antenna: 4 dB gained", "−91 dBm",
    "3 + 6 − 4 = +5 dB.",
  ]
  expect tab.texts(css(".landing")).last() == "−91 dBm"
}

test "a margin is typed, or hopped from the mark to the level outside" {
  tab = open_question(margin())
  if each(true, false) { enter(tab, "4 dB") } else { answer_by_hops(tab, ["+10", "−3", "−3"]) }
  expect verdict(tab) == ["Right"]
  expect tab.texts(css(".answer")) == ["It’s +4 dB. Passes by 4 dB."]
  expect tab.texts(css(".reached")) == ["−96 dBm", "−93 dBm", "−87 dBm", "−91 dBm"]
  expect tab.texts(css(".total"))
    == ["3 + 6 − 4 = +5 dB.", "Outside minus the mark is −91 − (−95) = +4 dB."]
  expect tab.texts(css(".landing")) == ["−95 dBm", "−85 dBm", "−88 dBm", "−91 dBm"]
  expect tab.texts(css(".tag")) == ["−95", "−91"]
}

test "a level that's under the mark fails" {
  tab = open_question(margin(mark: -88))
  enter(tab, "−3 dB")
  expect verdict(tab) == ["Right"]
  expect tab.texts(css(".answer")) == ["It’s −3 dB. Fails by 3 dB."]
}

test "a path skill's questions grow once it has two bars" {
  tab = open_tab("/")
  pick(tab, each(Skill.along_path, Skill.working_back, Skill.pass_or_fail))
  for fewest in [2, 2, 4] {
    expect fewest <= tab.count(css(".part")) <= fewest + 1
    drive_rightly(tab, 1)
  }
}

// The page saved this when it had eight skills, each with five bars.
const eight_skills_drive: Str = embed "eight_skills_drive.json"

test "a save with eight full skills opens at 72%, and the main road goes on to paths" {
  tab = open_tab("/")
  tab.store(:local, "drive", eight_skills_drive)
  tab.reload()
  for skill in Skill.all {
    expect tab.is_visible("Practice {skill.title}, {if Int(skill) < 8 { 5 } else { 0 }} of 5 bars")
  }

  expect tab.texts(css(".position, .score, .percent")) == ["Stop 3 of 12", "2 right", "72%"]
  var paths_dealt = 0
  for _ in 0..6 {
    drive_rightly(tab, 1)
    expect tab.count(css(".notice")) == 0
    paths_dealt += tab.count(css(".path-plan"))
  }

  expect paths_dealt >= 3
}

test "with three bars in Working back, a right answer after a hop leaves three" {
  (uses_hops, bars) = each((true, 3), (false, 4))
  var earned = Coverage {}
  earned.earned[:working_back] = 3
  card = Card { question: back(), skill: :working_back }
  tab = open_drive(Drive { phase: :asking(card), coverage: earned })
  if uses_hops { hop(tab, ["+3"]) }
  answer_from_the_sign(tab)
  expect verdict(tab) == ["Right"] and tab.is_visible("Practice Working back, {bars} of 5 bars")
}
