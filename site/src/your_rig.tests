// Page tests of the screen where the driver builds his own path.
import test_tabs { BrowserTab, css, open_tab }
import ./driving { answer_from_the_sign, drive_rightly, parts_on_the_sign, pick, verdict }
import ./rigging { come_back, finding, open_rig, refusals, typed_van }

with test_tabs

fn expect_the_van(tab: BrowserTab) {
  tab.type("Reading", "-96")
  expect finding(tab)
    == ["Passes, right on the mark", "It’s −91 dBm outside, which is a margin of 0 dB."]
  expect tab.texts(css(".step, .reached, .total")) == [
    "At the meter",
    "−96 dBm",
    "Undo the splitter: 3 dB lost",
    "−93 dBm",
    "Undo the cable: 12 × 0.5 = 6 dB lost",
    "−87 dBm",
    "Undo the antenna: 4 dB gained",
    "−91 dBm",
    "3 + 6 − 4 = +5 dB.",
    "Outside minus the mark is −91 − (−91) = 0 dB.",
  ]
}

test "on a first visit, a reading is worked back through the starting rig" {
  tab = open_tab("/")
  tab.click("Your rig")
  tab.type("Reading", "−96")
  expect finding(tab) == ["Passes by 6 dB", "It’s −94 dBm outside, which is a margin of +6 dB."]
  expect tab.texts(css(".reached")) == ["−96 dBm", "−91 dBm", "−94 dBm"]
  expect tab.texts(css(".landing")) == ["−100 dBm", "−97 dBm", "−94 dBm"]
}

test "the weakest reading against the strongest mark takes the longest chain of hops" {
  tab = open_tab("/")
  tab.click("Your rig")
  tab.type("Reading", "−140")
  tab.type("Pass mark", "−40")
  expect finding(tab) == ["Fails by 98 dB", "It’s −138 dBm outside, which is a margin of −98 dB."]
  expect tab.texts(css(".working .hop"))
    == List<Text>.filled(8, "−10 dB") + List<Text>.filled(6, "−3 dB")
}

test "a rig gives the level outside and the margin, and it and the mark outlast a reload" {
  tab = open_rig(typed_van())
  expect_the_van(tab)
  tab.type("Reading", "97")
  tab.click("Reading, change the sign")
  expect finding(tab) == ["Fails by 1 dB", "It’s −92 dBm outside, which is a margin of −1 dB."]
  come_back(tab)
  expect tab.value("Pass mark") == "−91" and tab.value("Reading") == ""
  expect_the_van(tab)
}

test "an entry that breaks the limits gets its reason and no answer, and isn't kept" {
  cases: List<(Text, Text, Text)> = [
    ("Part 2, meters", "7.5", "Part 2 needs its length in whole meters"),
    ("Part 1, dB", "21", "Part 1 has to gain or lose from 0.1 to 20 dB."),
    ("Reading", "", "Type a reading, in whole dBm."),
    ("Reading", "−44", "A reading of −44 dBm would be −35 dBm before the cable"),
    ("Pass mark", "91", "The pass mark has to be from −140 to −40 dBm."),
  ]
  (field, text, why) = cases[each(0..cases.size)]
  tab = open_rig(typed_van())
  tab.press("enter")
  tab.type(field, text)
  expect refusals(tab) is [only] and only.contains(why)
  expect finding(tab).is_empty() and tab.count(css(".worked-answer")) == 0
  come_back(tab)
  expect_the_van(tab)
}

test "a good entry is kept as it's typed, but not on the way to a bad one" {
  (keys, kept) = each(("2", "2"), ("21", "4"))
  tab = open_rig(typed_van())
  for typed_so_far in 1..=keys.size { tab.type("Part 1, dB", keys[..typed_so_far]) }

  come_back(tab)
  expect tab.value("Part 1, dB") == kept and tab.value("Pass mark") == "−91"
}

test "a rig can't be given a sixth part, and gives no answer with just one" {
  tab = open_rig(typed_van())
  for _ in 0..2 { tab.click("Add a part") }

  expect tab.is_disabled("Add a part") and tab.is_visible("A rig has 5 parts at most.")
  for part in [5, 4, 2] { tab.click("Remove part {part}") }

  expect tab.texts(css(".step"))[1..]
    == ["Undo the splitter: 3 dB lost", "Undo the antenna: 4 dB gained"]
  tab.click("Remove part 1")
  expect refusals(tab) == ["A rig has 2 to 5 parts."] and finding(tab).is_empty()
  come_back(tab)
  expect ["Part 1, dB", "Part 2, dB"].map(field => tab.value(field)) == ["4", "3"]
}

test "a part's kind and direction can be changed" {
  tab = open_rig(typed_van())
  tab.type("Part 1, gains or loses", "loses")
  tab.type("Part 3, kind", "Amplifier")
  tab.type("Part 2, kind", "Filter")
  tab.type("Part 2, dB", "2")
  expect tab.texts(css(".total"))[0] == "−3 + 2 + 4 = +3 dB."
  tab.type("Part 3, kind", "Cable")
  tab.type("Part 3, meters", "10")
  tab.type("Part 3, dB per meter", "0.1")
  come_back(tab)
  tab.type("Reading", "-96")
  expect tab.texts(css(".total"))[0] == "1 + 2 + 4 = +7 dB."
}

test "two tabs share the rig, and neither undoes the other's change" {
  other = open_tab("/")
  other.click("Your rig")
  tab = open_rig(typed_van())
  expect_the_van(other)
  other.type("Part 3, dB", "6")
  tab.type("Pass mark", "-90")
  for one in [tab, other] { expect finding(one)[0] == "Passes by 2 dB" }
}

test "a damaged rig starts afresh, and leaves the drive alone" {
  tab = open_tab("/")
  tab.click("Show me")
  tab.store(:local, "rig", `{"path": {"parts": [{"device": ["antenna", 21]}]}}`)
  come_back(tab)
  expect tab.value("Part 1, dB") == "3"
  tab.click("Drill")
  expect tab.texts(css(".answer")) == ["It’s 40 times weaker."]
}

fn change_the_antenna(tab: BrowserTab, decibels: Str) {
  tab.click("Your rig")
  tab.type("Part 1, dB", decibels)
  tab.click("Drill")
}

fn drill_the_van() -> BrowserTab {
  tab = open_rig(typed_van())
  tab.click("Drill my rig")
  tab.click("Drill")
  tab
}

test "a change to the rig reaches new questions, but not the sign, the missed one or the log" {
  set_time_limit(120s)
  tab = drill_the_van()
  pick(tab, :working_back)
  tab.click("Show me")
  (story, answer) = (tab.texts(css(".story")), tab.texts(css(".answer b")))
  change_the_antenna(tab, "6")
  if each(true, false) { tab.reload() }
  expect parts_on_the_sign(tab) == typed_van().on_the_sign()
    and tab.texts(css(".answer b")) == answer
  expect tab.texts(css(".step")).last() == "Undo the antenna: 4 dB gained"
  tab.click("Take a detour: Working back")
  for _ in 0..2 {
    expect parts_on_the_sign(tab) == typed_van(antenna: "6").on_the_sign()
    drive_rightly(tab, 1)
  }

  expect parts_on_the_sign(tab) == typed_van().on_the_sign() and tab.texts(css(".story")) == story
  answer_from_the_sign(tab)
  expect verdict(tab) == ["Right"] and tab.texts(css(".answer b")) == answer
  tab.click("Drive on")
  drive_rightly(tab, 7)
  answer_from_the_sign(tab)
  tab.click("See the log")
  cells = tab.texts(css("tbody td"))
  log = cells.chunks(4).map(row => row.join(" | "))
  for at, antenna in [4, 6, 6, 4] {
    expect log[at].contains(
      "antenna gains {antenna} dB, cable 12 m at 0.5 dB/m, splitter loses 3 dB"
    )
  }

  expect cells[12] == cells[0] and [cells[1]] == answer and [cells[13]] == answer
}

test "a question that's still being asked keeps its rig, and its half-made answer" {
  tab = drill_the_van()
  pick(tab, :along_path)
  tab.type("Answer directly", "-8")
  change_the_antenna(tab, "6")
  expect parts_on_the_sign(tab) == typed_van().on_the_sign()
    and tab.value("Answer directly") == "-8"
}

test "the rig is drilled whatever the bars, and while an entry is bad, until it's unticked" {
  tab = drill_the_van()
  change_the_antenna(tab, "21")
  pick(tab, :pass_or_fail)
  for _ in 0..3 {
    expect parts_on_the_sign(tab) == typed_van().on_the_sign()
    drive_rightly(tab, 1)
  }

  tab.click("Your rig")
  expect tab.is_visible("Every new path question uses your last good rig.")
  come_back(tab)
  expect tab.is_checked("Drill my rig")
  tab.click("Drill my rig")
  tab.click("Drill")
  pick(tab, :pass_or_fail)
  expect tab.count(css(".part")) >= 4
}

test "if the rig's parts cancel, the screen says so, and the drill deals its own paths" {
  tab = open_rig(typed_van())
  tab.click("Drill my rig")
  expect tab.texts(css(".drilling")) == ["Every new path question uses this rig."]
  tab.type("Part 1, dB", "9")
  expect tab.texts(css(".drilling"))
    == ["The parts of this rig cancel, so the drill deals its own paths."]
  expect finding(tab) == ["Fails by 5 dB", "It’s −96 dBm outside, which is a margin of −5 dB."]
  tab.click("Drill")
  pick(tab, :working_back)
  for _ in 0..3 {
    expect tab.count(css(".part")) >= 2
      and parts_on_the_sign(tab) != typed_van(antenna: "9").on_the_sign()
    drive_rightly(tab, 1)
  }
}

