// Page tests of which answers earn the bars that hops can't.
import test_tabs { BrowserTab }
import ./driving { enter, hop, open_drive, verdict }
import ./rules/coverage { Bars, Coverage }
import ./rules/drive { Drive }

with test_tabs

// Opens the first question, which is on Tens and threes.
fn open_with_bars(bars: Bars) -> BrowserTab {
  var earned = Coverage {}
  earned.earned[:mixing] = bars
  open_drive(Drive { coverage: earned })
}

fn has_bars(tab: BrowserTab, bars: Int) -> Bool {
  tab.is_visible("Practice Tens and threes, {bars} of 5 bars")
}

test "after a reload, an answer only earns a fourth bar if no hop was laid" {
  (uses_hops, bars) = each((true, 3), (false, 4))
  tab = open_with_bars(3)
  if uses_hops { hop(tab, ["−10", "−3", "−3"]) }
  tab.reload()
  enter(tab, "40")
  expect verdict(tab) == ["Right"]
  expect has_bars(tab, bars)
}
