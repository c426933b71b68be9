// Page tests of which answers earn the bars that hops can't.
import json
import random
import test_tabs { BrowserTab, css, open_tab }
import ./driving {
  answer_by_hops, answer_from_the_sign, drive_rightly, enter, has_bars, hop, open_drive,
  open_question, verdict,
}
import ./rules/coverage { Bars }
import ./rules/drive { Card, Drive }
import ./rules/examples { back_through_the_van, bars_in, level }

with test_tabs

fn first_stop(bars: Bars, scene: u8 = 0) -> Drive {
  card = Card { question: :gap_as_ratio(level(-80), level(-96)), skill: :mixing, scene }
  Drive { phase: :asking(card), coverage: bars_in([:mixing], bars) }
}

fn open_with_bars(bars: Bars) -> BrowserTab { open_drive(first_stop(bars)) }

test "an answer that's copied from the hops doesn't earn a fourth bar" {
  (uses_hops, bars) = each((true, 3), (false, 4))
  tab = open_drive(Drive { coverage: bars_in([:mixing], 3) })
  if uses_hops { hop(tab, ["−10", "−3", "−3"]) }
  enter(tab, "40")
  expect has_bars(tab, :mixing, bars)
}

test "with three bars in Working back, a right answer after a hop leaves three" {
  (uses_hops, bars) = each((true, 3), (false, 4))
  tab = open_question(
    back_through_the_van(),
    skill: :working_back,
    coverage: bars_in([:working_back], 3),
  )
  if uses_hops { hop(tab, ["+3"]) }
  answer_from_the_sign(tab)
  expect verdict(tab) == ["Right"] and has_bars(tab, :working_back, bars)
}

test "after a reload, an answer only earns a fourth bar if no hop was laid" {
  (uses_hops, bars) = each((true, 3), (false, 4))
  tab = open_with_bars(3)
  if uses_hops { hop(tab, ["−10", "−3", "−3"]) }
  tab.reload()
  enter(tab, "40")
  expect verdict(tab) == ["Right"]
  expect has_bars(tab, :mixing, bars)
}

test "hops in one tab count in another, whichever was opened first" {
  tab = open_with_bars(3)
  earlier = open_tab("/")
  hop(tab, ["−10", "−3", "−3"])
  later = open_tab("/")
  enter(if each(true, false) { earlier } else { later }, "40")
  expect verdict(tab) == ["Right"] and has_bars(tab, :mixing, 3)
}

test "a hop in one tab leaves a half-made answer in another alone" {
  (tab, other) = (open_with_bars(3), open_tab("/"))
  other.type("Answer directly", "4")
  hop(tab, ["−10"])
  expect other.value("Answer directly") == "4" and other.count(css(".arc")) == 0
}

test "hops still count when the browser has no room to save them" {
  tab = open_with_bars(3)
  tab.set_storage_full(true)
  hop(tab, ["−10", "−3", "−3"])
  tab.set_storage_full(each(true, false))
  enter(tab, "40")
  expect verdict(tab) == ["Right"] and has_bars(tab, :mixing, 3)
}

test "a question that was missed by hops comes back unhelped" {
  tab = open_with_bars(3)
  answer_by_hops(tab, ["+10", "+3", "+3"])
  tab.click("Take a detour: Up or down")
  drive_rightly(tab, 2)
  enter(tab, "40")
  expect has_bars(tab, :mixing, 4)
}

type Step = lay_a_hop | undo | reload | change_tabs | look_away

// Tabs are slow to open, so the same two play every round.
test "whatever comes before an answer, it earns a top bar only if no hop was laid" {
  set_time_limit(120s)
  tabs = [open_tab("/"), open_tab("/")]
  bars: Bars = each(3, 4)
  var rng = random.new(u32(bars)), front = 0
  for round in 0..20 {
    tabs[front].store(:local, "drive", json.encode(first_stop(bars, scene: u8(round))))
    steps = List.filled_by(round % 7, _ => Step.all[rng.below(Step.all.size)])
    for step in steps {
      tab = tabs[front]
      match step {
        :lay_a_hop => hop(tab, ["−10"])
        :undo => if not tab.is_disabled("Undo a hop") { tab.click("Undo a hop") }
        :reload => tab.reload()
        :change_tabs => front = 1 - front
        :look_away => for screen in ["Compare readings", "Drill"] { tab.click(screen) }
      }
    }

    enter(tabs[front], "40")
    expect has_bars(tabs[front], :mixing, if steps.has(:lay_a_hop) { bars } else { bars + 1 })
  }
}
