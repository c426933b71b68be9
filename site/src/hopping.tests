// Page tests of the hop keys and the road.
import test_tabs { css, open_tab }
import ./driving { answer_by_hops, enter, hop, open_question, verdict }
import ./rules/examples { level }

with test_tabs

test "hops are drawn, tallied, undone and given as the answer" {
  tab = open_tab("/")
  expect tab.is_disabled("Answer with these hops") and tab.is_disabled("Undo a hop")
  expect tab.texts(css(".pad small")) == ["power ÷10", "power ÷2", "power ×2", "power ×10"]
  hop(tab, ["−3", "−10", "+3"])
  tab.click("Undo a hop")
  expect tab.texts(css(".tally")) == ["So far −13 dB, power ÷20, at −93 dBm"]
  expect tab.texts(css(".tag.here")) == ["−93"]
  answer_by_hops(tab, ["−3"])
  expect verdict(tab) == ["Right"]
  expect tab.texts(css(".arc b")) == ["−3", "−10", "−3"]
  tab.click("Drive on")
  expect tab.count(css(".arc")) == 0 and not tab.is_focused("Answer directly")
  tab.press("tab")
  expect tab.is_focused("Hop −10 dB")
}

test "hops that go the wrong way leave a cone, and the worked ones take their place" {
  tab = open_question(:after_stage(level(-80), -7))
  expect tab.count(css(".finish-line")) == 0
  answer_by_hops(tab, ["+10", "−3"])
  expect verdict(tab) == ["Sign error: the wrong way"]
  expect tab.texts(css(".arc b")) == ["−10", "+3"]
  expect tab.texts(css(".arc.leftward b")) == ["−10"]
  expect tab.texts(css(".tag.wrong")) == ["−73"] and tab.texts(css(".tag.here")) == ["−87"]
  expect tab.count(css(".finish-line")) == 1
}

test "a chain stops growing at its limit" {
  tab = open_question(:to_ratio(13))
  for _ in 0..14 { hop(tab, ["+10"]) }

  expect tab.is_disabled("Hop +3 dB")
  expect tab.has_text(css(".tally"), "+140 dB, power ×100,000,000,000,000.")
  tab.click("Undo a hop")
  expect not tab.is_disabled("Hop +3 dB")
}

// The stretch in view is from -100 to -76, so each 6 dB is a quarter of it.
test "arcs, the van and the cone are drawn where their numbers say" {
  tab = open_question(:gap(level(-85), level(-91)))
  enter(tab, "-3 dB")
  expect tab.attribute(css(".arc:first-child"), "style") == "left: 50%; width: 12.5%; height: 30px;"
  expect tab.attribute(css(".start-line"), "style") == "left: 62.5%;"
  expect tab.attribute(css(".tag.wrong"), "style") == "--mark: 50%; --van: 37.5%;"
  expect tab.attribute(css(".cone"), "style") == "left: 50%;"
  expect tab.attribute(css(each(".van", ".finish-line")), "style") == "left: 37.5%;"
}
