// Helpers for the page tests.
import json
import test_tabs { BrowserTab, css, open_blank_tab }
import ./rules/drive { Card, Drive }
import ./rules/questions { Question }
import ./rules/skills { Skill }

pub fn open_drive(saved: Drive) -> BrowserTab {
  tab = open_blank_tab()
  tab.store(:local, "drive", json.encode(saved))
  tab.visit("/")
  tab
}

pub fn open_question(question: Question, skill: Skill = :mixing) -> BrowserTab {
  open_drive(Drive { phase: :asking(Card { question, skill }) })
}

pub fn enter(tab: BrowserTab, text: Str) {
  tab.type("Answer directly", text)
  tab.press("enter")
}

pub fn verdict(tab: BrowserTab) -> List<Text> { tab.texts(css(".verdict h3")) }

pub fn hop(tab: BrowserTab, hops: [Str]) {
  for decibels in hops { tab.click("Hop {decibels} dB") }
}
