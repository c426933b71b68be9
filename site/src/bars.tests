// Page tests of which answers earn the bars that hops can't.
import test_tabs { BrowserTab, open_tab }
import ./driving { enter, hop, open_drive, verdict }
import ./rules/coverage { Bars, Coverage }
import ./rules/drive { Drive }

with test_tabs

// Opens the first question, which is on Tens and threes.
fn open_with_bars(bars: Bars) -> BrowserTab {
  var earned = Coverage {}
  earned.earned[:mixing] = bars
  open_drive(Drive { coverage: earned })
}

fn has_bars(tab: BrowserTab, bars: Int) -> Bool {
  tab.is_visible("Practice Tens and threes, {bars} of 5 bars")
}

test "after a reload, an answer only earns a fourth bar if no hop was laid" {
  (uses_hops, bars) = each((true, 3), (false, 4))
  tab = open_with_bars(3)
  if uses_hops { hop(tab, ["−10", "−3", "−3"]) }
  tab.reload()
  enter(tab, "40")
  expect verdict(tab) == ["Right"]
  expect has_bars(tab, bars)
}

type Step = lay_a_hop | undo | reload | change_tabs | look_away
type Steps = List<Step> where it.size <= 6

test "whatever comes before an answer, it earns a top bar only if no hop was laid" (steps: Steps) {
  set_time_limit(120s)
  bars: Bars = each(3, 4)
  tabs = [open_with_bars(bars), open_tab("/")]
  var front = 0
  for step in steps {
    tab = tabs[front]
    match step {
      :lay_a_hop => hop(tab, ["−10"])
      :undo => if not tab.is_disabled("Undo a hop") { tab.click("Undo a hop") }
      :reload => tab.reload()
      :change_tabs => front = 1 - front
      :look_away => for screen in ["Compare readings", "Drill"] { tab.click(screen) }
    }
  }

  enter(tabs[front], "40")
  expect has_bars(tabs[front], if steps.has(:lay_a_hop) { bars } else { bars + 1 })
}
