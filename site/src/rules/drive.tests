import ./examples { bars_in, level, right_number, said }

fn Drive.asked(self) -> Card {
  :asking(card) = @phase else panic("nothing is being asked")
  card
}

fn Drive.answer(edit self, attempt: Attempt?) {
  @record(Stop { card: @asked(), attempt })
  @go_on(u32(@stops.size + 100 * @coverage.total()))
}

fn Drive.answer_rightly(edit self) { @answer(right_number(@asked().question)) }

test "a slip is practiced twice, and then the missed question comes back" {
  var drive = Drive {}
  drive.answer(said("1.2x"))
  for _ in 0..2 {
    expect (drive.asked().skill, drive.asked().reason) == (:levels, :practice)
    drive.answer_rightly()
  }

  expect drive.asked() == Card { ..first_card, reason: :second_look }
  drive.answer_rightly()
  expect drive.asked().reason == :main_road
}

test "a miss on a detour starts it again, costs a bar, and keeps the first missed question" {
  var drive = Drive {}
  drive.answer(said("400x"))
  drive.answer_rightly()
  expect drive.coverage.bars(:tens) == 1
  drive.answer(none)
  expect drive.detour == Detour { skill: :tens, left: 2, is_owed: true }
  expect drive.coverage.bars(:tens) == 0
  expect drive.missed == first_card
}

test "a drive ends after twelve stops, and a detour goes on into the next" {
  var drive = Drive {}
  for _ in 0..11 { drive.answer_rightly() }

  drive.answer(none)
  expect drive.phase == :finished
  expect Set.of(drive.stops.map(stop => stop.card.question)).size == 12
  drive.go_on(0)
  expect drive.stops.is_empty() and drive.asked().reason == :practice
}

test "right answers fill every bar, but hops stop at three" {
  (used_hops, bars) = each((true, 3), (false, 5))
  var drive = Drive {}
  for seed in 0..200 {
    if copy drive.phase is :asking(card) {
      if used_hops { drive.note_hop(card) }
      drive.record(Stop { card, attempt: right_number(card.question) })
    }

    drive.go_on(u32(seed))
  }

  expect Skill.all.all(skill => drive.coverage.bars(skill) == bars)
}

test "a hop on a card that has gone doesn't count against the next" {
  var drive = Drive {}
  drive.answer_rightly()
  drive.note_hop(first_card)
  expect not drive.is_helped
}

test "picking a skill doesn't ask, unhelped, the question that was just hopped" (seed: u32) {
  skill = each(Skill.all)
  var drive = Drive {}
  drive.practice(skill, seed)
  hopped = drive.asked()
  drive.note_hop(hopped)
  drive.practice(skill, seed)
  expect drive.asked().question != hopped.question and not drive.is_helped
}

test "a drive is saved whole" (drive: Drive) {
  expect json.try_decode<Drive>(json.encode(drive)) == drive
}

test "choosing a skill doesn't lose the question that had come back" {
  var drive = Drive { phase: :asking(Card { ..first_card, reason: :second_look }) }
  drive.practice(:tens, 0)
  for _ in 0..3 { drive.answer_rightly() }

  expect drive.asked() == Card { ..first_card, reason: :second_look }
}

test "a slip costs a bar of the skill that failed, and not of the one that was asked" {
  var drive = Drive { coverage: bars_in(Skill.all, 2) }
  drive.answer(said("1.2x"))
  expect Skill.all.filter(skill => drive.coverage.bars(skill) < 2) == [:levels]
}

test "a detour on a hop asks for that hop" (seed: u32) {
  skill = each(Skill.tens, Skill.threes, Skill.mixing, Skill.hopping_back)
  var drive = Drive {}
  drive.practice(skill, seed)
  for _ in 0..3 {
    expect skills.skill_for(drive.asked().question.change()) == skill
    drive.answer_rightly()
  }
}

// Misses the card on the sign with a slip that calls for this skill.
fn Drive.slip_on(edit self, skill: Skill) {
  @phase = :asking(Card { ..@asked(), question: :after_stage(level(-80), -6) })
  @answer(said(match skill {
    :signs => "-74 dBm"
    :threes => "-83 dBm"
    :tens => "-96 dBm"
    else => panic("no slip is written for that")
  }))
}

// Answers some questions rightly, and goes past any log on the way.
fn Drive.drive_on(edit self, stops: Int) {
  @go_on(0)
  for _ in 0..stops {
    @answer_rightly()
    @go_on(0)
  }
}

// Answers rightly until the missed question is back, and returns the skills that came before it.
fn Drive.finish_detours(edit self) -> List<Skill> {
  var practiced = List<Skill>()
  @go_on(0)
  while @asked().reason == :practice {
    practiced.push(@asked().skill)
    @drive_on(1)
  }

  expect @asked() == Card { ..first_card, reason: :second_look }
  practiced
}

test "a miss brings a waiting skill to the front, wherever the log falls" {
  earlier = List.filled(each(0..12), Stop { card: first_card, attempt: said("40x") })
  var drive = Drive { stops: earlier }
  drive.answer(said("400x"))
  for skill in [Skill.signs, :threes, :tens] {
    drive.go_on(0)
    if skill == :tens { expect drive.waiting == [:signs, :tens] }
    drive.slip_on(skill)
  }

  expect drive.finish_detours() == [:tens, :tens, :threes, :threes, :signs, :signs]
}

test "practice that was only picked is dropped by another pick" {
  var drive = Drive {}
  drive.answer(said("-40x"))
  drive.practice(:tens, 0)
  drive.practice(:powers, 0)
  expect drive.finish_detours() == [:powers, :powers, :powers, :signs, :signs]
}

test "practice that was only picked is dropped by a miss" {
  skill = each(Skill.tens, Skill.threes)
  var drive = Drive {}
  drive.answer(said("-40x"))
  drive.practice(:tens, 0)
  drive.slip_on(skill)
  expect drive.finish_detours() == [skill, skill, :signs, :signs]
}

test "a waiting skill that's picked is settled by all three answers, and by no fewer" {
  var drive = Drive {}
  drive.answer(said("-40x"))
  drive.slip_on(:threes)
  drive.practice(:signs, 0)
  if each(true, false) {
    expect drive.finish_detours() == [:signs, :signs, :signs, :threes, :threes]
  } else {
    for _ in 0..each(0, 1, 2) { drive.answer_rightly() }

    drive.practice(:tens, 0)
    expect drive.finish_detours() == [:tens, :tens, :tens, :signs, :signs, :threes, :threes]
  }
}

test "picking the skill that's being practiced keeps it owed" {
  var drive = Drive {}
  drive.answer(said("-40x"))
  for skill in [Skill.signs, :signs, :tens] { drive.practice(skill, 0) }

  expect drive.finish_detours() == [:tens, :tens, :tens, :signs, :signs]
}
