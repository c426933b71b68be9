// Page tests of the screen where the driver builds his own path.
import test_tabs { BrowserTab, css, open_tab }
import ./rigging { add_part, come_back, finding, open_rig, refusals, typed_rig_q, typed_van }

with test_tabs

fn expect_the_van(tab: BrowserTab) {
  tab.type("Reading", "-96")
  expect finding(tab)
    == ["Passes, right on the mark", "It’s −91 dBm outside, which is a margin of 0 dB."]
  expect tab.texts(css(".step, .reached, .total")) == [
    "At the meter",
    "−96 dBm",
    "Undo the splitter: 3 dB lost",
    "−93 dBm",
    "Undo the cable: 12 × 0.5 = 6 dB lost",
    "−87 dBm",
    "Undo the antenna: 4 dB gained",
    "−91 dBm",
    "3 + 6 − 4 = +5 dB.",
    "Outside minus the mark is −91 − (−91) = 0 dB.",
  ]
}

fn expect_rig_q_is_kept(tab: BrowserTab) {
  come_back(tab)
  figures = ["Part 1, dB", "Part 2, meters", "Part 2, dB per meter", "Part 3, dB", "Part 4, dB"]
  expect figures.map(field => tab.value(field)) == ["2.5", "7", "0.5", "0.4", "3.6"]
  expect tab.value("Pass mark") == "−95"
}

test "on a first visit, a reading is worked back through the starting rig" {
  tab = open_tab("/")
  tab.click("Your rig")
  tab.type("Reading", "−96")
  expect finding(tab) == ["Passes by 6 dB", "It’s −94 dBm outside, which is a margin of +6 dB."]
  expect tab.texts(css(".reached")) == ["−96 dBm", "−91 dBm", "−94 dBm"]
  expect tab.texts(css(".landing")) == ["−100 dBm", "−97 dBm", "−94 dBm"]
}

test "the weakest reading against the strongest mark takes the longest chain of hops" {
  tab = open_tab("/")
  tab.click("Your rig")
  tab.type("Reading", "−140")
  tab.type("Pass mark", "−40")
  expect finding(tab) == ["Fails by 98 dB", "It’s −138 dBm outside, which is a margin of −98 dB."]
  expect tab.texts(css(".working .hop"))
    == List<Text>.filled(8, "−10 dB") + List<Text>.filled(6, "−3 dB")
}

test "a rig gives the level outside and the margin, and it and the mark outlast a reload" {
  tab = open_rig(typed_van())
  expect_the_van(tab)
  tab.type("Reading", "97")
  tab.click("Reading, change the sign")
  expect finding(tab) == ["Fails by 1 dB", "It’s −92 dBm outside, which is a margin of −1 dB."]
  come_back(tab)
  expect tab.value("Pass mark") == "−91" and tab.value("Reading") == ""
  expect_the_van(tab)
}

test "a rig in tenths gives the level outside, the margin and the working, and is kept" {
  tab = open_rig(typed_rig_q())
  expect finding(tab) == ["Passes by 4 dB", "It’s −91 dBm outside, which is a margin of +4 dB."]
  expect tab.texts(css(".step, .reached, .total")) == [
    "At the meter",
    "−96 dBm",
    "Undo the splitter: 3.6 dB lost",
    "−92.4 dBm",
    "Undo the connector: 0.4 dB lost",
    "−92 dBm",
    "Undo the cable: 7 × 0.5 = 3.5 dB lost",
    "−88.5 dBm",
    "Undo the antenna: 2.5 dB gained",
    "−91 dBm",
    "3.6 + 0.4 + 3.5 − 2.5 = +5 dB.",
    "Outside minus the mark is −91 − (−95) = +4 dB.",
  ]
  expect tab.texts(css(".landing")) == ["−95 dBm", "−85 dBm", "−88 dBm", "−91 dBm"]
  expect_rig_q_is_kept(tab)
}

test "the strongest reading that stays in range all the way gets its answer" {
  tab = open_rig(typed_rig_q())
  tab.type("Reading", "−48")
  expect finding(tab) == ["Passes by 52 dB", "It’s −43 dBm outside, which is a margin of +52 dB."]
}

test "a tenth either side of the mark decides it, and such a margin has no hops" {
  cases: List<(Text, Text, Text, Text)> = [
    ("6.4", "Passes by 0.1 dB", "−94.9", "+0.1"),
    ("6.6", "Fails by 0.1 dB", "−95.1", "−0.1"),
  ]
  (antenna, headline, outside, margin) = cases[each(0..cases.size)]
  tab = open_rig(typed_rig_q(antenna: antenna))
  expect finding(tab) == [headline, "It’s {outside} dBm outside, which is a margin of {margin} dB."]
  expect tab.count(css(".passing")) == if antenna == "6.4" { 1 } else { 0 }
  expect tab.texts(css(".reached")).last() == "{outside} dBm"
  expect tab.texts(css(".total"))[1] == "Outside minus the mark is {outside} − (−95) = {margin} dB."
  expect tab.count(css(".landing")) == 0
  expect tab.is_visible("Hops only reach whole decibels, so this margin has none.")
}

test "tenths that cancel do so exactly" {
  tab = open_rig(typed_rig_q(antenna: "0.3"))
  for part in [4, 2] { tab.click("Remove part {part}") }

  tab.type("Part 2, dB", "0.1")
  add_part(tab, 3, "Adapter", "0.2")
  tab.type("Reading", "−95")
  expect finding(tab)
    == ["Passes, right on the mark", "It’s −95 dBm outside, which is a margin of 0 dB."]
  tab.click("Drill my rig")
  expect tab.texts(css(".drilling"))
    == ["The parts of this rig cancel, so the drill deals its own paths."]
}

test "an entry that breaks the limits gets its reason and no answer, and isn't kept" {
  cases: List<(Text, Text, Text)> = [
    ("Part 2, meters", "7.5", "Part 2 needs its length in whole meters"),
    ("Part 1, dB", "21", "Part 1 has to gain or lose from 0.1 to 20 dB."),
    ("Reading", "", "Type a reading, in whole dBm."),
    ("Reading", "−44", "A reading of −44 dBm would be −35 dBm before the cable"),
    ("Pass mark", "91", "The pass mark has to be from −140 to −40 dBm."),
  ]
  (field, text, why) = cases[each(0..cases.size)]
  tab = open_rig(typed_van())
  tab.press("enter")
  tab.type(field, text)
  expect refusals(tab) is [only] and only.contains(why)
  expect finding(tab).is_empty() and tab.count(css(".worked-answer")) == 0
  come_back(tab)
  expect_the_van(tab)
}

test "an entry that's too fine or out of range gets its reason and no answer" {
  cases: List<(Text, Text, Text)> = [
    ("Part 3, dB", "0.25", "Part 3 needs its gain or loss in tenths of a decibel, such as 0.4."),
    ("Part 3, dB", "0", "Part 3 has to gain or lose from 0.1 to 20 dB."),
    ("Part 4, dB", "20.1", "Part 4 has to gain or lose from 0.1 to 20 dB."),
    ("Part 2, meters", "41", "Part 2 loses 41 × 0.5 = 20.5 dB, and 20 dB is the most"),
    ("Reading", "−96.5", "The reading has to be a whole number of dBm"),
    ("Reading", "−47", "A reading of −47 dBm would be −39.5 dBm before the cable"),
    ("Pass mark", "−95.5", "The pass mark has to be a whole number of dBm"),
  ]
  (field, text, why) = cases[each(0..cases.size)]
  tab = open_rig(typed_rig_q())
  tab.press("enter")
  tab.type(field, text)
  expect refusals(tab) is [only] and only.starts_with(why)
  expect finding(tab).is_empty() and tab.count(css(".worked-answer")) == 0
  expect_rig_q_is_kept(tab)
}

test "a good entry is kept as it's typed, but not on the way to a bad one" {
  (keys, kept) = each(("2", "2"), ("21", "4"))
  tab = open_rig(typed_van())
  for typed_so_far in 1..=keys.size { tab.type("Part 1, dB", keys[..typed_so_far]) }

  come_back(tab)
  expect tab.value("Part 1, dB") == kept and tab.value("Pass mark") == "−91"
}

test "a rig can't be given a sixth part, and gives no answer with just one" {
  tab = open_rig(typed_van())
  for _ in 0..2 { tab.click("Add a part") }

  expect tab.is_disabled("Add a part") and tab.is_visible("A rig has 5 parts at most.")
  for part in [5, 4, 2] { tab.click("Remove part {part}") }

  expect tab.texts(css(".step"))[1..]
    == ["Undo the splitter: 3 dB lost", "Undo the antenna: 4 dB gained"]
  tab.click("Remove part 1")
  expect refusals(tab) == ["A rig has 2 to 5 parts."] and finding(tab).is_empty()
  come_back(tab)
  expect ["Part 1, dB", "Part 2, dB"].map(field => tab.value(field)) == ["4", "3"]
}

test "a part's kind and direction can be changed" {
  tab = open_rig(typed_van())
  tab.type("Part 1, gains or loses", "loses")
  tab.type("Part 3, kind", "Amplifier")
  tab.type("Part 2, kind", "Filter")
  tab.type("Part 2, dB", "2")
  expect tab.texts(css(".total"))[0] == "−3 + 2 + 4 = +3 dB."
  tab.type("Part 3, kind", "Cable")
  tab.type("Part 3, meters", "10")
  tab.type("Part 3, dB per meter", "0.1")
  come_back(tab)
  tab.type("Reading", "-96")
  expect tab.texts(css(".total"))[0] == "1 + 2 + 4 = +7 dB."
}

test "two tabs share the rig, and neither undoes the other's change" {
  other = open_tab("/")
  other.click("Your rig")
  tab = open_rig(typed_van())
  expect_the_van(other)
  other.type("Part 3, dB", "6")
  tab.type("Pass mark", "-90")
  for one in [tab, other] { expect finding(one)[0] == "Passes by 2 dB" }
}

test "a damaged rig starts afresh, and leaves the drive alone" {
  tab = open_tab("/")
  tab.click("Show me")
  tab.store(:local, "rig", `{"path": {"parts": [{"device": ["antenna", 21]}]}}`)
  come_back(tab)
  expect tab.value("Part 1, dB") == "3"
  tab.click("Drill")
  expect tab.texts(css(".answer")) == ["It’s 40 times weaker."]
}
