import ../examples { level, said }

test "an older save's detour waits if a miss was behind it, and is dropped if it was only picked" {
  earlier = List.filled(each(0, 10, 11), Stop { card: first_card, attempt: said("40x") })
  var drive = Drive { stops: earlier }
  if each(true, false) { drive.answer(said("-40x")) }
  drive.drive_on(each(0, 1, 2))
  if each(true, false) { drive.practice(:tens, 0) }
  picked_at = drive.stops.size
  drive.drive_on(each(0, 1, 2))

  // A pick that was partly answered in the last drive is saved just as a second miss there would
  // be.
  could_be_owed = drive.missed is not none
    and drive.detour?.skill == :tens
    and drive.stops.size < picked_at < stops_per_drive

  var older = Drive {
    ..drive,
    detour: drive.detour.map(detour => Detour { ..detour, is_owed: none }),
  }

  if each(true, false) {
    drive.slip_on(:threes)
    older.slip_on(:threes)
  } else {
    drive.practice(:threes, 0)
    older.practice(:threes, 0)
  }

  if could_be_owed { drive.waiting.insert(0, :tens) }
  expect older == drive
}

test "an older save's pick of the skill that was missed is owed, unless that had been settled" {
  rights = each(0, 1, 2)
  var drive = Drive {}
  drive.answer(said("-40x"))
  drive.drive_on(rights)
  drive.practice(:signs, 0)
  drive.detour = Detour { skill: :signs, left: 3, is_owed: none }
  drive.practice(:tens, 0)
  expect drive.waiting.has(:signs) == (rights < 2)
}

test "an older save's detour is still owed if its miss now has another name" {
  cases: List<(Question, Text, Skill)> = [
    (:after_two_stages(level(-80), 10, -3), "-70 dBm", :threes),
    (:after_two_stages(level(-80), 10, -3), "-83 dBm", :tens),
    (:after_two_stages(level(-80), 9, -2), "-71 dBm", :signs),
    (:together(level(-80), :four), "-80 dBm", :threes),
  ]
  (question, answer, called_for) = cases[each(0..cases.size)]
  stop = Stop { card: Card { question, skill: :signs }, attempt: said(answer) }
  for skill in [Skill.tens, :threes, :signs, :powers] {
    // A detour on any other skill was picked after the miss.
    var drive = Drive {
      phase: :reviewing(stop),
      stops: [stop],
      detour: Detour { skill, left: if skill == called_for { 2 } else { 3 } },
      missed: stop.card,
    }

    drive.practice(:levels, 0)
    expect drive.waiting == if skill == called_for { [skill] } else { [] }
  }
}
