// Page tests of the detour that follows a sign error in a number of times.
import test_tabs { BrowserTab, css, open_tab }
import ./driving { answer_by_hops, drive_rightly, enter, open_question, pick, stops_ahead }
import ./rules/examples { level }

with test_tabs

fn expect_a_ratio(tab: BrowserTab, direction: Str) {
  expect tab.texts(css(".notice b, .sign h2"))
    == ["Detour: Up or down.", "How many times {direction} is the power?"]
  expect tab.has_text(css(".notice"), "a number of times is never negative")
}

fn expect_no_ratio(tab: BrowserTab) {
  expect tab.texts(css(".notice b")) == ["Detour: Up or down."]
  expect not tab.has_text(css(".sign h2"), "times") and not tab.has_text(css(".notice"), "times")
}

test "-40 times leads to another drop as a ratio, and then to a signed answer" {
  tab = open_tab("/")
  enter(tab, "−40 times")
  tab.reload()
  tab.click("Take a detour: Up or down")
  expect_a_ratio(tab, "weaker")
  drive_rightly(tab, 1)
  expect_no_ratio(tab)
  expect stops_ahead(tab, 2) == ["Detour: Up or down.", "Back on the main road."]
}

test "a gain's ratio upside down, or with a hop reversed, leads to another gain" {
  tab = open_question(:to_ratio(6))
  if each(true, false) { enter(tab, "1/4") } else { answer_by_hops(tab, ["+3", "−3"]) }

  tab.click("Take a detour: Up or down")
  expect_a_ratio(tab, "stronger")
}

type Interruption = pick_signs | pick_tens | show_me | another_slip

test "the ratio still comes first if the detour starts again before it's answered rightly" {
  tab = open_tab("/")
  enter(tab, "−40 times")
  match each(Interruption.all) {
    :pick_signs => pick(tab, :signs)
    :pick_tens => {
      pick(tab, :tens)
      drive_rightly(tab, 3)
    }
    :show_me => {
      tab.click("Take a detour: Up or down")
      tab.click("Show me")
      tab.click("Take a detour: Up or down")
    }
    :another_slip => {
      tab.click("Take a detour: Up or down")
      enter(tab, "-90 dBm")
      tab.click("Take a detour: Level or ratio")
      drive_rightly(tab, 2)
    }
  }

  expect_a_ratio(tab, "weaker")
}

test "a sign error in a level doesn't call for a ratio" {
  tab = open_question(:after_stage(level(-80), -6))
  enter(tab, "-74 dBm")
  tab.click("Take a detour: Up or down")
  expect_no_ratio(tab)
}

test "another slip in a ratio doesn't put one into practice on signs" {
  tab = open_tab("/")
  enter(tab, "400")
  pick(tab, :signs)
  expect_no_ratio(tab)
}
