// Helpers for the page tests.
import json
import test_tabs { BrowserTab, css, open_blank_tab }
import ./rules/drive { Card, Drive }
import ./rules/questions { Question }
import ./rules/skills { Skill }

pub fn open_drive(saved: Drive) -> BrowserTab {
  tab = open_blank_tab()
  tab.store(:local, "drive", json.encode(saved))
  tab.visit("/")
  tab
}

pub fn open_question(question: Question, skill: Skill = :mixing) -> BrowserTab {
  open_drive(Drive { phase: :asking(Card { question, skill }) })
}

pub fn enter(tab: BrowserTab, text: Str) {
  tab.type("Answer directly", text)
  tab.press("enter")
}

pub fn verdict(tab: BrowserTab) -> List<Text> { tab.texts(css(".verdict h3")) }

pub fn hop(tab: BrowserTab, hops: [Str]) {
  for decibels in hops { tab.click("Hop {decibels} dB") }
}

// Answers as a tester with a calculator would, from nothing but the words on the sign.
pub fn answer_from_the_sign(tab: BrowserTab) {
  story = tab.texts(css(".story"))[0].replace("−", "-").replace(",", "").replace(". ", " ")
  (levels, change) = figures_in(story.trim_suffix(".").words().list())
  ask = tab.texts(css(".sign h2"))[0]
  parts = tab.texts(css(".part b"))
  path_gain = parts.sum(part => decibels_in(part.words().list()))
  if ask.contains("margin") {
    enter(tab, "{(change - path_gain).to_fixed(2)} dB")
  } else if not parts.is_empty() {
    toward = if ask.contains("outside") { -path_gain } else { path_gain }
    enter(tab, "{(levels[0] + toward).to_fixed(2)} dBm")
  } else if ask.contains("times") {
    toward = if ask.contains("weaker") { -change } else { change }
    enter(tab, 10.0.pow(toward / 10.0).to_fixed(2))
  } else if ask.contains("change") {
    enter(tab, "{change.to_fixed(2)} dB")
  } else {
    enter(tab, "{(levels[0] + change).to_fixed(2)} dBm")
  }
}

pub fn drive_rightly(tab: BrowserTab, stops: Int) {
  for _ in 0..stops {
    answer_from_the_sign(tab)
    tab.click("Drive on")
  }
}

// Drives rightly, and returns the title of each stop's notice, with the skills that it says are
// waiting.
pub fn stops_ahead(tab: BrowserTab, stops: Int) -> List<Text> {
  var notices = List<Text>()
  for _ in 0..stops {
    notices.push(tab.texts(css(".notice b, .waiting")).join(" "))
    drive_rightly(tab, 1)
  }

  notices
}

pub fn pick(tab: BrowserTab, skill: Skill) {
  tab.click(css("aside button:nth-of-type({Int(skill) + 1})"))
}

// These three are for Your rig.
pub fn finding(tab: BrowserTab) -> List<Text> { tab.texts(css(".findings h3, .finding")) }

pub fn refusals(tab: BrowserTab) -> List<Text> {
  tab.texts(css(".refusal")).filter(why => why != "")
}

pub fn come_back(tab: BrowserTab) {
  tab.reload()
  tab.click("Your rig")
}

pub fn parts_on_the_sign(tab: BrowserTab) -> Text { tab.texts(css(".part b")).join(", ") }

// The levels that a story gives, and the change in dB that it describes.
fn figures_in(words: [Str]) -> (List<F64>, F64) {
  var levels = List<F64>(), change = 0.0
  for at, word in words {
    number = word.to_float() else spelled(word) else continue
    size = if words[at + 1] is "times" | "unrelated" { 10.0 * number.log10() } else { number }
    if words[at + 1] == "dBm" {
      levels.push(number)
    } else {
      change += if words[at - 1] == "loses" or words.get(at + 2) == "weaker" { -size } else { size }
    }
  }

  if levels.size == 2 { change = levels[1] - levels[0] }
  (levels, change)
}

// What a part on the sign does to the signal.
fn decibels_in(words: [Str]) -> F64 {
  numbers = words.filter_map(word => word.to_float())
  match words {
    ["gains", _, "dB"] => numbers[0]
    ["loses", _, "dB"] => -numbers[0]
    [_, "m", "at", _, "dB/m"] => -numbers[0] * numbers[1]
    else => panic("not a part")
  }
}

table spelled(word: Str) -> F64? {
  "two"  => 2.0
  "four" => 4.0
  "five" => 5.0
  "ten"  => 10.0
  else   => none
}
