// Page tests of the screens beside the drill, and of the page as a whole.
import json
import test_tabs { BrowserTab, css, open_tab }
import ./driving { answer_by_hops, enter, hop, open_drive, pick }
import ./rules/drive { Card, Detour, Drive, Stop }
import ./rules/examples { cable, level, said, through }
import ./rules/paths { Part, Path }
import ./rules/questions { Question }
import ./rules/rig { Rig }
import ./rules/skills { Skill }

with test_tabs

test "any two readings are compared" {
  tab = open_tab("/")
  tab.click("Compare readings")
  expect tab.is_visible("That’s about 40 times weaker.")
  tab.type("First reading", "-104")
  tab.click("Second reading down 1 dB")
  expect tab.is_visible("From −104 dBm to −97 dBm is +7 dB.")
  expect tab.is_visible("That’s about 5 times stronger.")
  expect tab.texts(css(".landing")) == ["−104 dBm", "−94 dBm", "−97 dBm"]
  expect tab.texts(css(".arc b")) == ["+10", "−3"] and tab.texts(css(".tag.here")) == ["−97"]
  expect tab.attribute(css("li:first-child .power"), "style") == "width: 10%;"
}

test "readings may be equal, or as far apart as they go" {
  tab = open_tab("/")
  tab.click("Compare readings")
  tab.type("Second reading", "-80")
  expect tab.is_visible("That’s the same power.")
  tab.type("First reading", "-40")
  tab.type("Second reading", "-140")
  expect tab.is_visible("That’s 10,000,000,000 times weaker.")
  expect tab.is_disabled("First reading up 1 dB") and tab.is_disabled("Second reading down 1 dB")
}

test "a half-made answer outlasts a look at another screen" {
  tab = open_tab("/")
  tab.type("Answer directly", "4")
  hop(tab, ["−10"])
  tab.click("Compare readings")
  tab.click("Drill")
  expect tab.value("Answer directly") == "4" and tab.texts(css(".arc b")) == ["−10"]
}

test "the crib sheet gives the hops and the power for each change" {
  tab = open_tab("/")
  tab.click("Crib sheet")
  rows = tab.texts(css("tbody td")).chunks(4).map(cells => cells.join(" | "))
  expect tab.texts(css(".rule h3"))[8..] == ["Along the path", "Working back", "Pass or fail"]
  expect rows.size == 14
  expect rows[0] == "+1 dB | 10 − 3 − 3 − 3 | ×1.25 | 1.259"
  expect rows[4] == "+5 dB | −10 + 3 + 3 + 3 + 3 + 3 | ×3.2 | 3.162"
  expect rows[11] == "+16 dB | 10 + 3 + 3 | ×40 | 39.81"
}

test "every screen fits a small phone, with the field close under the question" {
  set_time_limit(120s)
  tab = open_tab("/")
  tab.resize(340, 700)
  expect tab.bounding_box("times, a factor").y - tab.bounding_box(css(".sign")).y < 280.0
  for step in ["Hop +10 dB", "Show me", "Your rig", "Compare readings", "Crib sheet"] {
    tab.click(step)
    expect not tab.overflows_horizontally(css("html"))
  }
}

test "the screens' names and a rig of five parts fit the smallest phone" {
  set_time_limit(120s)
  tab = open_tab("/")
  tab.resize(320, 480)
  tab.click("Your rig")
  decibels = each("10", "12.6")
  for part in 3..=5 {
    tab.click("Add a part")
    tab.type("Part {part}, dB", decibels)
  }

  tab.type("Reading", "-140")
  expect tab.count(css(".reached")) == 6
  for target in ["html", "[role=tablist]", ".entries", ".findings"] {
    expect not tab.overflows_horizontally(css(target))
  }
}

test "on a phone, a skill that's picked after hopping brings its question into sight" {
  set_time_limit(120s)
  tab = open_tab("/")
  tab.resize(390, 664)
  answer_by_hops(tab, ["−10", "−3", "−3"])
  pick(tab, :powers)
  expect tab.bounding_box(css(".story")).y >= 0.0
}

fn is_in_sight(tab: BrowserTab, target: Str, window_height: Int) -> Bool {
  tab.bounding_boxes(target).all(box => box.y >= 0.0 and box.y + box.height <= F64(window_height))
}

test "on a phone, each verdict, question and score is in sight, however it's reached" {
  set_time_limit(120s)
  height = each(560, 664)
  (by_hops, by_picking) = (each(true, false), each(true, false))
  earlier = Stop { card: Card { question: :to_ratio(3), skill: :threes }, attempt: none }
  tab = open_drive(Drive { stops: List.filled(9, earlier) })
  tab.resize(360, height)
  for _ in 0..3 {
    if by_hops { answer_by_hops(tab, ["−10"]) } else { enter(tab, "-90 dBm") }

    expect is_in_sight(tab, css("#finding"), height)
    if by_picking { pick(tab, :pass_or_fail) } else { tab.click(css(".verdict button")) }
    expect is_in_sight(tab, css(".story, .sign h2"), height)
  }

  tab.click("Start another drive")
  expect is_in_sight(tab, css(".story, .sign h2"), height)
}

test "on a phone, the question is in sight with every other skill waiting" {
  set_time_limit(120s)
  (width, height) = each((320, 480), (360, 664))
  tab = open_drive(Drive {
    phase: :finished,
    detour: Detour { skill: :levels, left: 2, is_owed: true },
    waiting: Skill.all.filter(skill => skill != :levels),
    missed: Drive {}.card(),
  })

  tab.resize(width, height)
  tab.click("Start another drive")
  expect is_in_sight(tab, css(".story, .sign h2"), height)
  answer_by_hops(tab, ["+3", "−3"])
  tab.click(css(".verdict button"))
  expect is_in_sight(tab, css(".story, .sign h2"), height)
  tab.reload()
  expect is_in_sight(tab, css(".story, .sign h2"), height)
  expect tab.texts(css(".waiting"))[0].split(';').list().size == 10
  expect not tab.overflows_horizontally(css("html"))

  // The first hop saves the drive, which mustn't scroll its key away.
  hop(tab, ["−10"])
  expect is_in_sight(tab, "Hop −10 dB", height)
}

test "on a phone, the longest path is in sight, with every other skill waiting" {
  set_time_limit(120s)
  whole: List<Part> = [
    :device(:attenuator, -10), cable(10, 11), :device(:attenuator, 20), cable(100, 1),
    cable(10, 12),
  ]
  in_tenths: List<Part> = [
    :device(:attenuator, -19.9), cable(1, 199), :device(:attenuator, 19.9), cable(199, 1),
    :device(:attenuator, 10.1),
  ]
  parts = if each(true, false) { whole } else { in_tenths }
  tab = open_drive(Drive {
    phase: :finished,
    detour: Detour { skill: :pass_or_fail, left: 2, is_owed: true },
    waiting: Skill.all.filter(skill => skill != :pass_or_fail),
    missed: Drive {}.card(),
  })

  tab.store(:local, "rig", json.encode(Rig { path: Path { parts }, is_drilled: true }))
  tab.resize(320, 480)
  tab.click("Start another drive")
  boxes = tab.bounding_boxes(css(".part"))
  expect boxes.size == 5 and is_in_sight(tab, css(".story, .part, .sign h2"), 480)
  for at in 1..5 {
    expect boxes[at].y >= boxes[at - 1].y + boxes[at - 1].height - 0.5
  }

  for step in ["Hop +10 dB", "Show me"] {
    tab.click(step)
    for target in ["html", ".panel:has(.sign)", ".sign"] {
      expect not tab.overflows_horizontally(css(target))
    }
  }
}

test "a long path in the log leaves its finding in sight" {
  set_time_limit(120s)
  question =
    Question.margin(through(Path { parts: List.filled(5, cable(10, 3)) }, -100), level(-104))
  stop = Stop { card: Card { question, skill: :pass_or_fail }, attempt: said("-26 dB") }
  tab = open_drive(Drive { phase: :finished, stops: [stop] })
  tab.resize(each(1280, 800, 320), 800)
  (finding, panel) = (tab.bounding_box(css(".badge")), tab.bounding_box(css(".panel:has(.sign)")))
  expect finding.x + finding.width <= panel.x + panel.width
}

test "nothing that's done at random breaks the page" {
  set_time_limit(120s)
  open_tab("/").run_random_steps(300)
}
