import ./rig
import ./examples { level, rig_q, through, van }

expect van().parts.map(part => part.decibels()) == [4, -6, -3]
expect van().change() == -5 and van(antenna: 9).cancels() and not van().cancels()
expect van().forward(-80) == [-80, -76, -82, -85]
expect van().back(-96) == [-96, -93, -87, -91]
expect through(van(), -91).reading() == -96
expect [-95, -91, -88].map(mark => through(van(), -91).margin_over(level(mark))) == [4, 0, -3]
expect [4, 0, -1].map(margin => passes(Decibels(margin))) == [true, true, false]

expect rig_q().parts.map(part => part.decibels()) == [2.5, -3.5, -0.4, -3.6]
expect rig_q().forward(-80) == [-80, -77.5, -81, -81.4, -85]
expect rig_q().back(-96) == [-96, -92.4, -92, -88.5, -91]
expect rig_q().is_whole() and not rig_q(antenna: 2.1).is_whole()
expect rig_q(antenna: 7.5).cancels() and not rig_q(antenna: 7.4).cancels()
expect through(rig_q(antenna: 2.1), -80).reading() == -85.4
expect passes(0.1) and not passes(-0.1)

expect [Gain(1.9), 2, 2.1].map(gain => rig_q(antenna: gain).carries(level(-42)))
  == [true, true, false]

test "a path that was saved in whole decibels has the levels that it had then" (saved: PathV1) {
  path = json.decode_saved<rig.Rig>(`{"path":` + json.encode(saved) + "}").path
  var dbm = -80
  for at, part in saved.parts {
    dbm += part.decibels()
    expect path.forward(-80)[at + 1] == Decibels(dbm)
  }
}

test "a level has to stay in range between the parts, and not only at the ends" {
  expect [-43, -44, -135, -136].map(dbm => van().carries(level(dbm))) == [false, true, true, false]
}

test "working back retraces working forward" (passage: Passage) {
  expect passage.path.back(passage.reading())
    == passage.path.forward(passage.outside.fine()).reversed()
}
