import ./examples { level, through, van }

expect van().parts.map(part => part.decibels()) == [4, -6, -3]
expect van().change() == -5 and van(antenna: 9).cancels() and not van().cancels()
expect van().forward(level(-80)) == [-80, -76, -82, -85]
expect van().back(level(-96)) == [-96, -93, -87, -91]
expect through(van(), -91).reading() == level(-96)
expect [-95, -91, -88].map(mark => through(van(), -91).margin_over(level(mark))) == [4, 0, -3]
expect [4, 0, -1].map(margin => passes(margin)) == [true, true, false]

test "a level has to stay in range between the parts, and not only at the ends" {
  expect [-43, -44, -135, -136].map(dbm => van().carries(level(dbm))) == [false, true, true, false]
}

test "working back retraces working forward" (passage: Passage) {
  expect passage.path.back(passage.reading()) == passage.path.forward(passage.outside).reversed()
}
