// Page tests of "Drill my rig", which has the path questions use the kept rig.
import test_tabs { BrowserTab, css }
import ./driving { answer_from_the_sign, drive_rightly, parts_on_the_sign, pick, verdict }
import ./rigging { come_back, finding, open_rig, typed_rig_q, typed_van }
import ./rules/skills { Skill }

with test_tabs

fn change_the_antenna(tab: BrowserTab, decibels: Str) {
  tab.click("Your rig")
  tab.type("Part 1, dB", decibels)
  tab.click("Drill")
}

fn drill_the_van() -> BrowserTab {
  tab = open_rig(typed_van())
  tab.click("Drill my rig")
  tab.click("Drill")
  tab
}

test "a change to the rig reaches new questions, but not the sign, the missed one or the log" {
  set_time_limit(120s)
  tab = drill_the_van()
  pick(tab, :working_back)
  tab.click("Show me")
  (story, answer) = (tab.texts(css(".story")), tab.texts(css(".answer b")))
  change_the_antenna(tab, "6")
  if each(true, false) { tab.reload() }
  expect parts_on_the_sign(tab) == typed_van().on_the_sign()
    and tab.texts(css(".answer b")) == answer
  expect tab.texts(css(".step")).last() == "Undo the antenna: 4 dB gained"
  tab.click("Take a detour: Working back")
  for _ in 0..2 {
    expect parts_on_the_sign(tab) == typed_van(antenna: "6").on_the_sign()
    drive_rightly(tab, 1)
  }

  expect parts_on_the_sign(tab) == typed_van().on_the_sign() and tab.texts(css(".story")) == story
  answer_from_the_sign(tab)
  expect verdict(tab) == ["Right"] and tab.texts(css(".answer b")) == answer
  tab.click("Drive on")
  drive_rightly(tab, 7)
  answer_from_the_sign(tab)
  tab.click("See the log")
  cells = tab.texts(css("tbody td"))
  log = cells.chunks(4).map(row => row.join(" | "))
  for at, antenna in [4, 6, 6, 4] {
    expect log[at].contains(
      "antenna gains {antenna} dB, cable 12 m at 0.5 dB/m, splitter loses 3 dB"
    )
  }

  expect cells[12] == cells[0] and [cells[1]] == answer and [cells[13]] == answer
}

test "a question that's still being asked keeps its rig, and its half-made answer" {
  tab = drill_the_van()
  pick(tab, :along_path)
  tab.type("Answer directly", "-8")
  change_the_antenna(tab, "6")
  expect parts_on_the_sign(tab) == typed_van().on_the_sign()
    and tab.value("Answer directly") == "-8"
}

test "the rig is drilled whatever the bars, and while an entry is bad, until it's unticked" {
  tab = drill_the_van()
  change_the_antenna(tab, "21")
  pick(tab, :pass_or_fail)
  for _ in 0..3 {
    expect parts_on_the_sign(tab) == typed_van().on_the_sign()
    drive_rightly(tab, 1)
  }

  tab.click("Your rig")
  expect tab.is_visible("Every new path question uses your last good rig.")
  come_back(tab)
  expect tab.is_checked("Drill my rig")
  tab.click("Drill my rig")
  tab.click("Drill")
  pick(tab, :pass_or_fail)
  expect tab.count(css(".part")) >= 4
}

test "if the rig's parts cancel, the screen says so, and the drill deals its own paths" {
  tab = open_rig(typed_van())
  tab.click("Drill my rig")
  expect tab.texts(css(".drilling")) == ["Every new path question uses this rig."]
  tab.type("Part 1, dB", "9")
  expect tab.texts(css(".drilling"))
    == ["The parts of this rig cancel, so the drill deals its own paths."]
  expect finding(tab) == ["Fails by 5 dB", "It’s −96 dBm outside, which is a margin of −5 dB."]
  tab.click("Drill")
  pick(tab, :working_back)
  for _ in 0..3 {
    expect tab.count(css(".part")) >= 2
      and parts_on_the_sign(tab) != typed_van(antenna: "9").on_the_sign()
    drive_rightly(tab, 1)
  }
}

test "every path skill drills a rig in tenths whose sum is whole" {
  tab = open_rig(typed_rig_q())
  tab.click("Drill my rig")
  expect tab.texts(css(".drilling")) == ["Every new path question uses this rig."]
  tab.click("Drill")
  pick(tab, each(Skill.along_path, Skill.working_back, Skill.pass_or_fail))
  tab.reload()
  expect parts_on_the_sign(tab) == typed_rig_q().on_the_sign()
  answer_from_the_sign(tab)
  expect verdict(tab) == ["Right"]
}

test "if a rig's sum has a tenth, only Pass or fail drills it, and the screen says why" {
  tab = open_rig(typed_rig_q(antenna: "2.1"))
  tab.click("Drill my rig")
  expect tab.texts(css(".drilling")) == [
    "The parts of this rig come to −5.4 dB, and hops only reach whole decibels. So Pass or fail uses it, but Along the path and Working back deal their own paths.",
  ]
  tab.click("Drill")
  for skill in [Skill.along_path, :working_back, :pass_or_fail] {
    pick(tab, skill)
    expect tab.count(css(".part")) >= 2
    expect (parts_on_the_sign(tab) == typed_rig_q(antenna: "2.1").on_the_sign())
      == (skill == :pass_or_fail)
    answer_from_the_sign(tab)
    expect verdict(tab) == ["Right"]
    expect tab.texts(css(".landing")).last() == tab.texts(css(".reached")).last()
    tab.click("Drive on")
  }
}
