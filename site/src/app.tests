import test_tabs { css, open_tab }
import ./driving { answer_by_hops, drive_rightly, enter, open_question, verdict }
import ./rules/examples { level }

with test_tabs

test "the first question is answered from the keyboard" {
  tab = open_tab("/")
  expect tab.texts(css(".story")) == ["Over the hill, the reading goes from −80 dBm to −96 dBm."]
  expect tab.texts(css(".story b")) == ["−80 dBm", "−96 dBm"]
  enter(tab, each("40", "39.8", "1/40"))
  expect verdict(tab) == ["Right"]
  tab.press("enter")
  expect tab.is_focused("Answer directly") and tab.value("Answer directly") == ""
}

test "README.md's example of the drill runs as shown" {
  tab = open_tab("/")
  expect tab.texts(css(".sign h2")) == ["How many times weaker is the power?"]
  enter(tab, "16")
  expect verdict(tab) == ["Decibels taken for times"]
  tab.click("Take a detour: Tens and threes")
  drive_rightly(tab, 2)
  if each(true, false) { enter(tab, "40") } else { answer_by_hops(tab, ["−10", "−3", "−3"]) }
  expect tab.texts(css(".verdict h3, .answer, .sums"))
    == ["Right", "It’s 40 times weaker.", "−10 − 3 − 3 = −16 dB, and ÷10 ÷2 ÷2 = ÷40."]
}

test "a level is entered with the sign key and a unit key" {
  tab = open_question(:after_stage(level(-80), -6))
  tab.type("Answer directly", "86")
  tab.click("Change the sign")
  tab.click("dBm, a level")
  expect verdict(tab) == ["Right"]
}

test "an unfinished answer gets a nudge, and isn't marked" {
  tab = open_tab("/")
  tab.click("times, a factor")
  expect tab.is_visible("Type a number first.")
  enter(tab, "lots")
  expect tab.has_text(css(".nudge"), "isn’t a number")
  enter(tab, "16 dB")
  expect tab.is_visible("Now turn the decibels into a number of times.")
  enter(tab, "40")
  expect verdict(tab) == ["Right"]
}

test "two and a half, typed with a space, isn't marked as 21/2" {
  tab = open_question(:to_ratio(4))
  enter(tab, "2 1/2")
  expect verdict(tab).is_empty() and tab.has_text(css(".nudge"), "2.5")
  enter(tab, "2.5")
  expect verdict(tab) == ["Right"]
}

test "a reload doesn't take back an answer, and a second tab follows the first" {
  (tab, other) = (open_tab("/"), open_tab("/"))
  other.type("Answer directly", "12")
  enter(tab, "16")
  tab.reload()
  expect verdict(tab) == ["Decibels taken for times"] and verdict(other) == verdict(tab)
  tab.click(css(".verdict button"))
  expect other.value("Answer directly") == ""
}

test "a damaged save starts a new drive" {
  tab = open_tab("/")
  tab.store(:local, "drive", `{"phase": 7}`)
  tab.reload()
  enter(tab, "40")
  expect verdict(tab) == ["Right"]
}
