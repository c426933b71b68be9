// Helpers for the page tests of the drill.
import json
import test_tabs { BrowserTab, css, open_blank_tab }
import ./rules/coverage { Coverage }
import ./rules/drive { Card, Drive }
import ./rules/examples { bars_in }
import ./rules/questions { Question }
import ./rules/skills { Skill }

pub fn open_drive(saved: Drive) -> BrowserTab {
  tab = open_blank_tab()
  tab.store(:local, "drive", json.encode(saved))
  tab.visit("/")
  tab
}

pub fn open_question(
  question: Question,
  skill: Skill = :mixing,
  coverage: Coverage = Coverage {},
) -> BrowserTab {
  open_drive(Drive { phase: :asking(Card { question, skill }), coverage })
}

// With two bars in every skill, a miss shows which of them it costs.
pub fn open_with_two_bars(question: Question) -> BrowserTab {
  open_question(question, coverage: bars_in(Skill.all, 2))
}

pub fn enter(tab: BrowserTab, text: Str) {
  tab.type("Answer directly", text)
  tab.press("enter")
}

pub fn verdict(tab: BrowserTab) -> List<Text> { tab.texts(css(".verdict h3")) }

pub fn hop(tab: BrowserTab, hops: [Str]) {
  for decibels in hops { tab.click("Hop {decibels} dB") }
}

pub fn answer_by_hops(tab: BrowserTab, hops: [Str]) {
  hop(tab, hops)
  tab.click("Answer with these hops")
}

pub fn has_bars(tab: BrowserTab, skill: Skill, bars: Int) -> Bool {
  tab.is_visible("Practice {skill.title}, {bars} of 5 bars")
}

// After `open_with_two_bars` and a miss, checks its verdict and some of its advice. The miss costs
// a bar in just this skill, and leads to a detour on it.
pub fn expect_slip(tab: BrowserTab, finding: Str, advice: Str, skill: Skill) {
  expect verdict(tab) == [finding] and tab.has_text(css(".advice"), advice)
  for other in Skill.all {
    expect has_bars(tab, other, if other == skill { 1 } else { 2 })
  }

  tab.click("Take a detour: {skill.title}")
  expect tab.texts(css(".notice b")) == ["Detour: {skill.title}."]
}

// Answers as a tester with a calculator would, from nothing but the words on the sign.
pub fn answer_from_the_sign(tab: BrowserTab) {
  story = tab.texts(css(".story"))[0].replace("−", "-").replace(",", "").replace(". ", " ")
  (levels, change) = figures_in(story.trim_suffix(".").words().list())
  ask = tab.texts(css(".sign h2"))[0]
  parts = tab.texts(css(".part b"))
  path_gain = parts.sum(part => decibels_in(part.words().list()))
  if ask.contains("margin") {
    enter(tab, "{(change - path_gain).to_fixed(2)} dB")
  } else if not parts.is_empty() {
    toward = if ask.contains("outside") { -path_gain } else { path_gain }
    enter(tab, "{(levels[0] + toward).to_fixed(2)} dBm")
  } else if ask.contains("times") {
    toward = if ask.contains("weaker") { -change } else { change }
    enter(tab, 10.0.pow(toward / 10.0).to_fixed(2))
  } else if ask.contains("change") {
    enter(tab, "{change.to_fixed(2)} dB")
  } else {
    enter(tab, "{(levels[0] + change).to_fixed(2)} dBm")
  }
}

pub fn drive_rightly(tab: BrowserTab, stops: Int) {
  for _ in 0..stops {
    answer_from_the_sign(tab)
    tab.click("Drive on")
  }
}

// Drives rightly, and returns the title of each stop's notice, with the skills that it says are
// waiting.
pub fn stops_ahead(tab: BrowserTab, stops: Int) -> List<Text> {
  var notices = List<Text>()
  for _ in 0..stops {
    notices.push(tab.texts(css(".notice b, .waiting")).join(" "))
    drive_rightly(tab, 1)
  }

  notices
}

pub fn skill_button(skill: Skill) -> Text { css("aside button:nth-of-type({Int(skill) + 1})") }

pub fn pick(tab: BrowserTab, skill: Skill) { tab.click(skill_button(skill)) }

pub fn parts_on_the_sign(tab: BrowserTab) -> Text { tab.texts(css(".part b")).join(", ") }

// The levels that a story gives, and the change in dB that it describes.
fn figures_in(words: [Str]) -> (List<F64>, F64) {
  var levels = List<F64>(), change = 0.0
  for at, word in words {
    number = word.to_float() else spelled(word) else continue
    size = if words[at + 1] is "times" | "unrelated" { 10.0 * number.log10() } else { number }
    if words[at + 1] == "dBm" {
      levels.push(number)
    } else {
      change += if words[at - 1] == "loses" or words.get(at + 2) == "weaker" { -size } else { size }
    }
  }

  if levels.size == 2 { change = levels[1] - levels[0] }
  (levels, change)
}

// What a part on the sign does to the signal.
fn decibels_in(words: [Str]) -> F64 {
  numbers = words.filter_map(word => word.to_float())
  match words {
    ["gains", _, "dB"] => numbers[0]
    ["loses", _, "dB"] => -numbers[0]
    [_, "m", "at", _, "dB/m"] => -numbers[0] * numbers[1]
    else => panic("not a part")
  }
}

table spelled(word: Str) -> F64? {
  "two"  => 2.0
  "four" => 4.0
  "five" => 5.0
  "ten"  => 10.0
  else   => none
}
