// Page tests that go from stop to stop.
import test_tabs { css, open_tab }
import ./driving { answer_from_the_sign, enter, open_question, verdict }
import ./rules/examples { level }

with test_tabs

test "a sign error leads to two questions on signs, and then back to the one that was missed" {
  tab = open_question(:after_stage(level(-80), -6))
  missed = tab.texts(css(".story"))
  enter(tab, "-74 dBm")
  tab.click("Take a detour: Up or down")
  for _ in 0..2 {
    expect tab.texts(css(".notice b")) == ["Detour: Up or down."]
    answer_from_the_sign(tab)
    tab.click("Drive on")
  }

  expect tab.texts(css(".notice b")) == ["Back on the main road."]
  expect tab.texts(css(".story")) == missed
  enter(tab, "-86 dBm")
  tab.click("Drive on")
  expect tab.count(css(".notice")) == 0
  expect tab.texts(css(".position, .score")) == ["Stop 5 of 12", "3 right"]
  expect tab.count(css(".dots .right")) == 3 and tab.count(css(".dots .missed")) == 1
}

test "the right number in the wrong unit leads to levels and ratios" {
  tab = open_question(:gap(level(-80), level(-96)))
  enter(tab, "-16")
  expect tab.is_visible("Is that a level or a change? Press dBm or dB.")
  tab.click("dBm, a level")
  expect verdict(tab) == ["A level in place of a ratio"]
  expect tab.is_visible("Take a detour: Level or ratio")
}

test "a double click answers once, and stays on the verdict" {
  tab = open_tab("/")
  tab.type("Answer directly", "40")
  tab.double_click(each("dBm, a level", "times, a factor"))
  expect verdict(tab).size == 1 and tab.is_visible("Stop 1 of 12")
}

test "a whole drive ends in its log" {
  tab = open_tab("/")
  enter(tab, "400")
  tab.press("enter")
  for _ in 0..2 {
    for _ in 0..2 {
      answer_from_the_sign(tab)
      tab.press("enter")
    }

    enter(tab, "1.2")
    tab.press("enter")
  }

  for _ in 0..5 {
    answer_from_the_sign(tab)
    tab.press("enter")
  }

  expect tab.texts(css(".sign h2")) == ["9 of 12 right"]
  expect tab.texts(css("tbody td"))[..4]
    == ["−80 dBm to −96 dBm, as a ratio", "40 times weaker", "400 times", "Miscounted the tens"]
  expect tab.texts(css(".badge.danger"))
    == ["Miscounted the tens", "Divided two levels", "Divided two levels"]
  expect tab.texts(css(".lesson b")) == ["To remember: Level or ratio."]
  tab.click("Start another drive")
  expect tab.texts(css(".position, .score")) == ["Stop 1 of 12", "0 right"]
}
