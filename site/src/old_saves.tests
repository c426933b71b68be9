// Page tests of what older pages saved, which is in old_saves/ just as they wrote it.
import test_tabs { BrowserTab, css, open_tab }
import ./driving { drive_rightly, enter, has_bars, parts_on_the_sign, pick, stops_ahead, verdict }
import ./rigging { come_back, finding, typed_van }
import ./rules/skills { Skill }

with test_tabs

fn open_saved(drive: Str) -> BrowserTab {
  tab = open_tab("/")
  tab.store(:local, "drive", drive)
  tab.reload()
  tab
}

// The page saved this before detours could wait, after "-40 times" and one right answer.
const older_drive: Str = embed "old_saves/older_drive.json"

test "an older save opens with its bars, log, detour and missed question" {
  tab = open_saved(older_drive)
  expect has_bars(tab, :signs, 1)
  expect tab.texts(css(".position, .score")) == ["Stop 3 of 12", "1 right"]
  if each(true, false) {
    pick(tab, :tens)
    expect stops_ahead(tab, 4)
      == List<Text>.filled(3, "Detour: Tens. Waiting: Up or down.") + ["Detour: Up or down."]
  }

  expect stops_ahead(tab, 1) == ["Detour: Up or down."]
  expect tab.texts(css(".story b")) == ["−80 dBm", "−96 dBm"]
  expect stops_ahead(tab, 2) == ["Back on the main road.", ""]
}

// Older pages saved these on their verdicts, which were "Not quite" for a margin of "−96 dB", and
// "Miscounted the threes" for a cable that was left out.
const copied_reading_drive: Str = embed "old_saves/copied_reading_drive.json"
const left_out_stage_drive: Str = embed "old_saves/left_out_stage_drive.json"

test "a saved verdict that has a new name keeps its bars and its detour, which the button names" {
  (saved, finding, skill) = each(
    (copied_reading_drive, "A level in place of a ratio", Skill.pass_or_fail),
    (left_out_stage_drive, "Left out a part", Skill.threes),
  )
  tab = open_saved(saved)
  expect verdict(tab) == [finding]
  for other in [Skill.threes, :levels, :along_path, :pass_or_fail] {
    expect has_bars(tab, other, if other == skill { 1 } else { 2 })
  }

  expect tab.texts(css(".verdict button")) == ["Take a detour: {skill.title}"]
  tab.click(css(".verdict button"))
  expect stops_ahead(tab, 3)
    == List<Text>.filled(2, "Detour: {skill.title}.") + ["Back on the main road."]
}

// The page saved this when it had eight skills, each with five bars.
const eight_skills_drive: Str = embed "old_saves/eight_skills_drive.json"

test "a save with eight full skills opens at 72%, and the main road goes on to paths" {
  tab = open_saved(eight_skills_drive)
  for skill in Skill.all {
    expect has_bars(tab, skill, if Int(skill) < 8 { 5 } else { 0 })
  }

  expect tab.texts(css(".position, .score, .percent")) == ["Stop 3 of 12", "2 right", "72%"]
  var paths_dealt = 0
  for _ in 0..6 {
    drive_rightly(tab, 1)
    expect tab.count(css(".notice")) == 0
    paths_dealt += tab.count(css(".path-plan"))
  }

  expect paths_dealt >= 3
}

// The page saved these when every part was a whole number of decibels. The drive has had a margin
// right, has missed a question along the path, and is now working back.
const whole_rig: Str = embed "old_saves/whole_rig.json"
const whole_rig_drive: Str = embed "old_saves/whole_rig_drive.json"

test "a rig and a drive that were saved in whole decibels open with the same figures" {
  tab = open_tab("/")
  tab.store(:local, "rig", whole_rig)
  tab.store(:local, "drive", whole_rig_drive)
  come_back(tab)
  figures = ["Part 1, dB", "Part 2, meters", "Part 2, dB per meter", "Part 3, dB", "Pass mark"]
  expect figures.map(field => tab.value(field)) == ["4", "12", "0.5", "3", "−95"]
  expect tab.is_checked("Drill my rig")
  tab.type("Reading", "-96")
  expect finding(tab) == ["Passes by 4 dB", "It’s −91 dBm outside, which is a margin of +4 dB."]

  tab.click("Drill")
  expect tab.texts(css(".position, .score, .story"))
    == ["Stop 3 of 12", "1 right", "The meter reads −96 dBm."]
  expect parts_on_the_sign(tab) == typed_van().on_the_sign()
  enter(tab, "−91 dBm")
  expect verdict(tab) == ["Right"]
  tab.click("Drive on")
  drive_rightly(tab, 4)
  expect tab.texts(css(".notice b, .story"))
    == ["Back on the main road.", "The level outside is −80 dBm."]
  expect parts_on_the_sign(tab) == typed_van().on_the_sign()
}
