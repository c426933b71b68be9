// Page tests of detours that wait their turn.
import test_tabs { BrowserTab, css }
import ./driving { answer_from_the_sign, enter, open_drive, pick, stops_ahead, verdict }
import ./rules/drive { Card, Detour, Drive }
import ./rules/examples { level }
import ./rules/skills { Skill }

with test_tabs

// Opens a detour at its second question, which is -80 dBm with a loss of 6 dB.
fn open_detour(skill: Skill, waiting: List<Skill> = []) -> BrowserTab {
  open_drive(Drive {
    phase: :asking(Card { question: :after_stage(level(-80), -6), skill, reason: :practice }),
    detour: Detour { skill, left: 1, is_owed: true },
    waiting,
    missed: Drive {}.card(),
  })
}

test "a detour on signs waits for one on threes, and then starts again" {
  tab = open_detour(:signs)
  enter(tab, "−83 dBm")
  expect verdict(tab) == ["Miscounted the threes"]
  tab.click("Take a detour: Threes")
  expect stops_ahead(tab, 4)
    == List<Text>.filled(2, "Detour: Threes. Waiting: Up or down.")
      + List<Text>.filled(2, "Detour: Up or down.")
  expect tab.texts(css(".story b")) == ["−80 dBm", "−96 dBm"]
  expect stops_ahead(tab, 2) == ["Back on the main road.", ""]
}

test "a miss brings a waiting skill to the front, and a reload changes nothing" {
  set_time_limit(120s)
  tab = open_detour(:threes, waiting: [:signs, :tens])
  expect tab.texts(css(".waiting")) == ["Waiting: Up or down; Tens."]
  enter(tab, "−96 dBm")
  tab.reload()
  expect tab.texts(css(".waiting")) == ["Waiting: Tens; Threes; Up or down."]
  tab.click("Take a detour: Tens")
  for notice in [
    "Detour: Tens. Waiting: Threes; Up or down.",
    "Detour: Threes. Waiting: Up or down.",
    "Detour: Up or down.",
  ] {
    for _ in 0..2 {
      tab.reload()
      expect stops_ahead(tab, 1) == [notice]
    }
  }

  expect stops_ahead(tab, 2) == ["Back on the main road.", ""]
}

test "a skill that was only picked doesn't wait" {
  tab = open_detour(:signs)
  pick(tab, :tens)
  pick(tab, :powers)
  expect stops_ahead(tab, 6)
    == List<Text>.filled(3, "Detour: Signals together. Waiting: Up or down.")
      + ["Detour: Up or down.", "Detour: Up or down.", "Back on the main road."]
}

test "the verdict that ends a detour still names the skill that comes next" {
  tab = open_detour(:threes, waiting: [:signs, :tens])
  answer_from_the_sign(tab)
  expect tab.texts(css(".waiting")) == ["Waiting: Up or down; Tens."]
}
