expect stretch_around(-80, [-96]) == Stretch { low: -100, high: -76 }
expect stretch_around(-80, [-96]).posts([-80, -96]) == [-90, -85]
expect Stretch { low: -100, high: -60 }.place(-90) == 25.0

test "an arc that retraces another is lifted over it" {
  laid = arcs(-80, [:down_ten, :up_three, :down_three, :down_three])
  expect laid.map(arc => (arc.left(), arc.tier)) == [(-90, 0), (-90, 0), (-90, 1), (-93, 0)]
}

test "every mark is well inside the view" (start: i16, marks: List<i16>) {
  stretch = stretch_around(start, marks.map(mark => Int(mark)))
  expect (marks + [start]).all(mark => 8.0 < stretch.place(mark) < 92.0)
}
