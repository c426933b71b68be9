// Page tests of double clicks and double taps, whose second half lands on whatever the first has
// left in that place.
import json
import test_tabs { BrowserTab, css, open_blank_tab, open_tab, wait }
import ./driving { answer_from_the_sign, drive_rightly, skill_button, verdict }
import ./rigging { come_back, finding, open_rig, typed_rig_q }
import ./rules/drive { Card, Drive, Stop }
import ./rules/examples { cable, said }
import ./rules/paths { Part, Path }
import ./rules/rig { Rig }
import ./rules/skills { Skill }

with test_tabs

type Pointer = mouse | finger

fn open_window(width: Int, pointer: Pointer) -> BrowserTab {
  tab = open_blank_tab()
  if pointer == :finger { tab.add_touch_screen() }
  tab.visit("/")
  tab.resize(width, 800)
  tab
}

fn press(tab: BrowserTab, target: Str, pointer: Pointer) {
  wait(1s)
  if pointer == :mouse { tab.click(target) } else { tab.tap(target) }
}

fn double_press(tab: BrowserTab, target: Str, pointer: Pointer) {
  wait(1s)
  if pointer == :mouse { return tab.double_click(target) }

  // This brings the target into sight. The finger then stays put, even if the page scrolls.
  tab.hover(target)
  box = tab.bounding_box(target)
  for _ in 0..2 {
    page = tab.bounding_box(css("html"))
    tab.finger_down(
      css("html"),
      box.x + box.width / 2.0 - page.x,
      box.y + box.height / 2.0 - page.y,
    )
    tab.finger_up()
  }
}

// Each part is known by its first figure.
fn parts_shown(tab: BrowserTab) -> List<Text> {
  List.filled_by(
    tab.count(css(".place")),
    at => tab.value(css(".entries li:nth-child({at + 1}) .input:nth-child(1 of .input) input")),
  )
}

test "a double click answers once, and stays on the verdict" {
  tab = open_tab("/")
  tab.type("Answer directly", "40")
  tab.double_click(each("dBm, a level", "times, a factor"))
  expect verdict(tab).size == 1 and tab.is_visible("Stop 1 of 12")
}

test "a double click on a hop lays two" {
  tab = open_tab("/")
  tab.double_click("Hop +3 dB")
  expect tab.texts(css(".arc b")) == ["+3", "+3"]
}

test "a double click on the cable's ✕ removes only the cable, and a later click the connector" {
  tab = open_rig(typed_rig_q())
  tab.double_click("Remove part 2")
  if each(true, false) {
    come_back(tab)
    tab.type("Reading", "−96")
  }

  expect tab.texts(css(".step"))[1..] == [
    "Undo the splitter: 3.6 dB lost",
    "Undo the connector: 0.4 dB lost",
    "Undo the antenna: 2.5 dB gained",
  ]
  expect finding(tab)
    == ["Passes by 0.5 dB", "It’s −94.5 dBm outside, which is a margin of +0.5 dB."]
  tab.click("Remove part 2")
  expect finding(tab)[0] == "Passes by 0.1 dB"
}

test "a double press on any part's ✕ removes just that part, and a separate press removes another" {
  set_time_limit(120s)
  pointer = each(Pointer.all)
  tab = open_window(each(1200, 390), pointer)
  parts: List<Part> = [
    :device(:antenna, 9), cable(7, 5), :device(:filter, -2), cable(4, 5), :device(:adapter, -1),
  ]
  for size in [3, 5] {
    for at in 0..size {
      tab.store(:local, "rig", json.encode(Rig { path: Path { parts: parts[..size] } }))
      come_back(tab)
      var left = parts_shown(tab)
      _ = left.remove(at)
      double_press(tab, "Remove part {at + 1}", pointer)
      expect parts_shown(tab) == left
      kept = json.try_decode<Rig>(tab.stored(:local, "rig") else "")
      expect kept?.path.parts == parts[..at] + parts[at + 1..size]

      next = min(at, left.size - 1)
      _ = left.remove(next)
      press(tab, "Remove part {next + 1}", pointer)
      expect parts_shown(tab) == left
    }
  }
}

test "a double click on a skill, on the last verdict, shows the log and then that skill" {
  set_time_limit(120s)
  tab = open_tab("/")
  tab.resize(1200, 800)
  drive_rightly(tab, 11)
  answer_from_the_sign(tab)
  expect tab.is_visible("See the log")
  tab.double_click(skill_button(:tens))
  for _ in 0..2 {
    expect tab.texts(css(".sign h2")) == ["12 of 12 right"] and tab.count(css(".badge")) == 12
    tab.reload()
  }

  tab.click("Start another drive")
  expect tab.texts(css(".position, .notice b")) == ["Stop 1 of 12", "Detour: Tens."]
}

test "a double press on any button of the last verdict stops at the log, and a separate pick goes on" {
  set_time_limit(120s)
  pointer = each(Pointer.all)
  tab = open_window(each(1200, 390), pointer)
  stop = Stop { card: Card { question: :to_ratio(3), skill: :threes }, attempt: said("2x") }
  last_verdict = Drive { phase: :reviewing(stop), stops: List.filled(12, stop) }
  picks = Skill.all.map(skill => skill_button(skill))
  buttons = [css(".verdict button")] + picks
  for button in buttons {
    tab.store(:local, "drive", json.encode(last_verdict))
    expect tab.count(css(".drill button")) == buttons.size
    double_press(tab, button, pointer)
    expect tab.texts(css(".sign h2")) == ["12 of 12 right"]
    expect json.try_decode<Drive>(tab.stored(:local, "drive") else "")?.stops == last_verdict.stops
  }

  press(tab, picks[picks.size - 1], pointer)
  expect tab.texts(css(".position, .notice b")) == ["Stop 1 of 12", "Detour: Pass or fail."]
}
