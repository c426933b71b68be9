// Page tests of the questions about a signal path.
import test_tabs { BrowserTab, css }
import ./driving { enter, hop, open_question, verdict }
import ./rules/examples { level, through, van }
import ./rules/levels { Dbm }
import ./rules/questions { Question }

with test_tabs

fn along() -> Question { :along(through(van(), -80)) }

// Both of these give a reading of -96 dBm.
fn back() -> Question { :back(through(van(), -91)) }
fn margin(mark: Dbm = -95) -> Question { :margin(through(van(), -91), level(mark)) }

fn answer_by_hops(tab: BrowserTab, hops: [Str]) {
  hop(tab, hops)
  tab.click("Answer with these hops")
}

test "the sign draws the parts in order, and the road only shows where to start" {
  cases: List<(Question, Text)> = [(along(), "−80"), (back(), "−96"), (margin(), "−95")]
  (question, start) = cases[each(0..cases.size)]
  tab = open_question(question)
  expect tab.texts(css(".terminus, .part"))
    == ["Outside", "Antenna gains 4 dB", "Cable 12 m at 0.5 dB/m", "Splitter loses 3 dB", "Meter"]
  expect tab.texts(css(".tag")) == [start] and tab.count(css(".finish-line")) == 0
}

test "along the path is typed or hopped, and is worked from outside to the meter" {
  tab = open_question(along())
  if each(true, false) {
    enter(tab, "−85 dBm")
  } else {
    answer_by_hops(tab, ["+10", "−3", "−3", "−3", "−3", "−3"])
  }

  expect verdict(tab) == ["Right"] and tab.texts(css(".answer")) == ["It’s −85 dBm."]
  expect tab.texts(css(".step, .reached, .total")) == [
    "Outside", "−80 dBm",
    "Antenna: 4 dB gained", "−76 dBm",
    "Cable: 12 × 0.5 = 6 dB lost", "−82 dBm",
    "Splitter: 3 dB lost", "−85 dBm",
    "4 − 6 − 3 = −5 dB.",
  ]
  expect tab.texts(css(".landing")).last() == "−85 dBm"
}

test "working back undoes the splitter, the cable and the antenna" {
  tab = open_question(back())
  enter(tab, "−91 dBm")
  expect verdict(tab) == ["Right"]
  expect tab.texts(css(".step, .reached, .total")) == [
    "At the meter", "−96 dBm",
    "Undo the splitter: 3 dB lost", "−93 dBm",
    "Undo the cable: 12 × 0.5 = 6 dB lost", "−87 dBm",
    "Undo the antenna: 4 dB gained", "−91 dBm",
    "3 + 6 − 4 = +5 dB.",
  ]
  expect tab.texts(css(".landing")).last() == "−91 dBm"
}

test "a margin is typed, or hopped from the mark to the level outside" {
  tab = open_question(margin())
  if each(true, false) { enter(tab, "4 dB") } else { answer_by_hops(tab, ["+10", "−3", "−3"]) }
  expect verdict(tab) == ["Right"]
  expect tab.texts(css(".answer")) == ["It’s +4 dB. Passes by 4 dB."]
  expect tab.texts(css(".reached")) == ["−96 dBm", "−93 dBm", "−87 dBm", "−91 dBm"]
  expect tab.texts(css(".total"))
    == ["3 + 6 − 4 = +5 dB.", "Outside minus the mark is −91 − (−95) = +4 dB."]
  expect tab.texts(css(".landing")) == ["−95 dBm", "−85 dBm", "−88 dBm", "−91 dBm"]
  expect tab.texts(css(".tag")) == ["−95", "−91"]
}

test "a level that's under the mark fails" {
  tab = open_question(margin(mark: -88))
  enter(tab, "−3 dB")
  expect verdict(tab) == ["Right"]
  expect tab.texts(css(".answer")) == ["It’s −3 dB. Fails by 3 dB."]
}
