// Helpers for the page tests of Your rig.
import test_tabs { BrowserTab, css, open_tab }

// An antenna, a cable that loses 0.5 dB per meter, and then some parts that each have a kind and a
// loss. The figures are as they're typed.
pub data TypedRig { antenna: Text, meters: Text, losses: List<(Text, Text)>, mark: Text }

pub fn typed_van(antenna: Str = "4") -> TypedRig {
  TypedRig { antenna, meters: "12", losses: [("Splitter", "3")], mark: "−91" }
}

// The same van by its data sheets, in tenths of a decibel.
pub fn typed_rig_q(antenna: Str = "2.5") -> TypedRig {
  TypedRig {
    antenna,
    meters: "7",
    losses: [("Connector", "0.4"), ("Splitter", "3.6")],
    mark: "−95",
  }
}

// What `parts_on_the_sign` gives for a question on this rig.
pub fn TypedRig.on_the_sign(self) -> Text {
  losses = @losses.map(((_, decibels)) => "loses {decibels} dB").join(", ")
  "gains {@antenna} dB, {@meters} m at 0.5 dB/m, {losses}"
}

// Builds the rig on a first visit, and types a reading of −96 dBm. It doesn't leave the last field.
pub fn open_rig(rig: TypedRig) -> BrowserTab {
  tab = open_tab("/")
  tab.click("Your rig")
  tab.type("Part 1, dB", rig.antenna)
  tab.type("Part 2, meters", rig.meters)
  tab.type("Part 2, dB per meter", "0.5")
  for at, (kind, decibels) in rig.losses { add_part(tab, at + 3, kind, decibels) }

  tab.type("Reading", "−96")
  tab.type("Pass mark", rig.mark)
  tab
}

pub fn add_part(tab: BrowserTab, number: Int, kind: Str, decibels: Str) {
  tab.click("Add a part")
  tab.type("Part {number}, kind", kind)
  tab.type("Part {number}, dB", decibels)
}

pub fn finding(tab: BrowserTab) -> List<Text> { tab.texts(css(".findings h3, .finding")) }

pub fn refusals(tab: BrowserTab) -> List<Text> {
  tab.texts(css(".refusal")).filter(why => why != "")
}

pub fn come_back(tab: BrowserTab) {
  tab.reload()
  tab.click("Your rig")
}
