// Page tests that go from stop to stop.
import test_tabs { css, open_tab }
import ./driving {
  answer_from_the_sign, drive_rightly, enter, has_bars, open_question, pick, verdict,
}
import ./rules/examples { level }

with test_tabs

test "a sign error leads to two questions on signs, and then back to the one that was missed" {
  tab = open_question(:after_stage(level(-80), -6))
  missed = tab.texts(css(".story"))
  enter(tab, "-74 dBm")
  tab.click("Take a detour: Up or down")
  for _ in 0..2 {
    expect tab.texts(css(".notice b")) == ["Detour: Up or down."]
    answer_from_the_sign(tab)
    tab.click("Drive on")
  }

  expect tab.texts(css(".notice b")) == ["Back on the main road."]
  expect tab.texts(css(".story")) == missed
  enter(tab, "-86 dBm")
  tab.click("Drive on")
  expect tab.count(css(".notice")) == 0
  expect tab.texts(css(".position, .score")) == ["Stop 5 of 12", "3 right"]
  expect tab.count(css(".dots .right")) == 3 and tab.count(css(".dots .missed")) == 1
}

test "a missed question outlasts another miss, the end of a drive, a reload and a chosen skill" {
  tab = open_tab("/")
  drive_rightly(tab, 9)
  missed = tab.texts(css(".story, .sign h2"))
  tab.click("Show me")
  tab.press("enter")
  drive_rightly(tab, 1)
  tab.click("Show me")
  tab.click("See the log")
  tab.reload()
  tab.click("Start another drive")
  drive_rightly(tab, 1)
  expect tab.has_text(css(".notice b"), "Detour")
  interrupted = tab.texts(css(".notice b"))
  pick(tab, :powers)
  drive_rightly(tab, 3)
  expect tab.texts(css(".notice b")) == interrupted
  drive_rightly(tab, 2)
  expect tab.texts(css(".notice b")) == ["Back on the main road."]
  expect tab.texts(css(".story, .sign h2")) == missed
  drive_rightly(tab, 1)
  expect tab.count(css(".notice")) == 0
}

test "the right number in the wrong unit leads to levels and ratios" {
  tab = open_question(:gap(level(-80), level(-96)))
  enter(tab, "-16")
  expect tab.is_visible("Is that a level or a change? Press dBm or dB.")
  tab.click("dBm, a level")
  expect verdict(tab) == ["A level in place of a ratio"]
  expect tab.is_visible("Take a detour: Level or ratio")
}

test "a whole drive ends in its log" {
  tab = open_tab("/")
  enter(tab, "400")
  tab.press("enter")
  for _ in 0..2 {
    for _ in 0..2 {
      answer_from_the_sign(tab)
      tab.press("enter")
    }

    enter(tab, "1.2")
    tab.press("enter")
  }

  for _ in 0..5 {
    answer_from_the_sign(tab)
    tab.press("enter")
  }

  expect tab.texts(css(".sign h2")) == ["9 of 12 right"]
  expect tab.texts(css("tbody td"))[..4]
    == ["−80 dBm to −96 dBm, as a ratio", "40 times weaker", "400 times", "Miscounted the tens"]
  expect tab.texts(css(".badge.danger"))
    == ["Miscounted the tens", "Divided two levels", "Divided two levels"]
  expect tab.texts(css(".lesson b")) == ["To remember: Level or ratio."]
  tab.click("Start another drive")
  expect tab.texts(css(".position, .score")) == ["Stop 1 of 12", "0 right"]
}

test "a skill that's picked on the last verdict waits until the log has been shown" {
  tab = open_tab("/")
  drive_rightly(tab, 11)
  tab.click("Show me")
  pick(tab, :powers)
  expect tab.texts(css(".sign h2")) == ["11 of 12 right"]
  expect tab.is_focused("Start another drive")
  tab.press("enter")
  expect tab.texts(css(".position, .notice b")) == ["Stop 1 of 12", "Detour: Signals together."]
}

test "a chosen skill is practiced three times, and its bars outlast a reload" {
  tab = open_tab("/")
  expect has_bars(tab, :powers, 0)
  pick(tab, :powers)
  expect tab.is_focused("Answer directly")
  for _ in 0..3 {
    expect tab.has_text(css(".story"), "unrelated signals")
    answer_from_the_sign(tab)
    tab.press("enter")
  }

  tab.reload()
  expect tab.count(css(".notice")) == 0
  expect has_bars(tab, :powers, 3)
  expect tab.count(css(".lit")) == 3 and tab.texts(css(".percent")) == ["5%"]
}

test "someone who goes by the sign and a calculator is always right, and fills every bar" {
  set_time_limit(120s)
  tab = open_tab("/")
  for _ in 0..8 {
    for _ in 0..12 {
      answer_from_the_sign(tab)
      expect verdict(tab) == ["Right"]
      tab.press("enter")
    }

    tab.click("Start another drive")
  }

  expect tab.texts(css(".percent")) == ["100%"]
}
