import ./examples { cable, level, rig_q, van }

fn device(decibels: Str, way: Way = :loses) -> Row { Row { way, decibels } }
fn wire(meters: Str, per_meter: Str) -> Row { Row { device: none, meters, per_meter } }

fn objection(rows: [Row]) -> Text {
  _ = read_path(rows) catch refusal { return refusal.why }
  "none"
}

test "any path reads back from its own rows" (path: Path) {
  expect read_path(path.parts.map(part => Row.of(part))) == path
}

test "parts may be typed in the ways that answers are, right up to their limits" {
  rows = [device("20 dB", :gains), wire("200", "0,1"), wire(" 1 ", "20"), device("1.0")]
  expect read_path(rows).parts
    == [:device(:connector, 20), cable(200, 1), cable(1, 200), :device(:connector, -1)]
}

test "every tenth from 0.1 to 20 dB is read exactly" {
  point = each(".", ",")
  for tenths in 1..=200 {
    text = "{tenths / 10}{point}{tenths % 10}"
    parts = read_path([device(text, :gains), device(text), wire("1", text)]).parts
    expect parts.map(part => part.decibels().units) == [tenths, -tenths, -tenths]
  }
}

test "a part has to gain or lose 0.1 to 20 dB" {
  row = device(each("21", "20.1", "0", "-3", "-0.1"), each(Way.all))
  expect objection([device("3"), row]) == "Part 2 has to gain or lose from 0.1 to 20 dB."
}

test "a part has to be a number of tenths" {
  row = device(each("0.25", "0.05", "19.99", "1/3", "", "lots", "3 dBm", "9999999"), each(Way.all))
  expect objection([device("3"), row])
    == "Part 2 needs its gain or loss in tenths of a decibel, such as 0.4."
}

test "a cable has whole meters and tenths of a decibel, which come to 20 dB at most" {
  cases: List<(Row, Text)> = [
    (wire("67", "0.3"), "loses 67 × 0.3 = 20.1 dB, and 20 dB is the most for one part."),
    (wire("42", "0.5"), "loses 42 × 0.5 = 21 dB, and 20 dB is the most for one part."),
    (wire("1000000", "1000000"), "1,000,000,000,000 dB, and 20 dB is the most for one part."),
    (wire(each("2.5", "0", "-10", ""), "-0.4"), "needs its length in whole meters, such as 12."),
    (wire("20", each("0.25", "0", "-0.5", "")), "in tenths of a decibel, such as 0.5."),
  ]
  for (row, why) in cases { expect objection([row, device("3")]).ends_with(why) }

  expect read_path([wire("7", "0.5"), wire("1", "0.5")]).parts == [cable(7, 5), cable(1, 5)]
}

test "a rig has two to five parts, which come to 40 dB at most" {
  expect objection(List.filled(each(0, 1, 6), device("1"))) == "A rig has 2 to 5 parts."
  (way, sum) = each((Way.gains, "+41"), (Way.loses, "−41"))
  most = List.filled(2, device("20", way))
  expect objection(most) == "none"
  expect objection(most + [device("1", way)])
    == "The parts come to {sum} dB, and 40 dB is the most, either way."
  expect objection(most + [device("0.1", way)]).contains("40.1 dB, and 40 dB is the most")
}

expect ["−96", "-40 dBm", "minus 140"].map(text => read_level(text, "reading").dbm)
  == [-96, -40, -140]

expect read_level(" ", "reading") fails Refusal { why: "Type a reading, in whole dBm." }

expect read_level(each("96", "-39", "-141"), "pass mark") fails Refusal {
  why: "The pass mark has to be from −140 to −40 dBm.",
}

expect read_level(each("-96.5", "-96 dB", "weak"), "reading") fails Refusal {
  why: "The reading has to be a whole number of dBm, such as −96.",
}

expect [-96, -49].map(dbm => work_back(van(), level(dbm)).outside) == [-91, -44]
expect [-96, -48].map(dbm => work_back(rig_q(), level(dbm)).outside) == [-91, -43]
expect work_back(rig_q(antenna: 2.1), level(-96)).margin_over(level(-90)) == -0.6

// The level outside would be in range, but the one between the antenna and the cable wouldn't.
expect work_back(van(), level(-48)) fails Refusal {
  why: "A reading of −48 dBm would be −39 dBm before the cable, and every level has to be from −140 to −40 dBm.",
}

expect work_back(van(antenna: 20), level(-130)) fails Refusal {
  why: "A reading of −130 dBm would be −141 dBm before the antenna, and every level has to be from −140 to −40 dBm.",
}
