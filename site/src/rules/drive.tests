import ./examples { right_number, said }

fn Drive.asked(self) -> Card {
  :asking(card) = @phase else panic("nothing is being asked")
  card
}

fn Drive.answer(edit self, attempt: Attempt?) {
  @record(Stop { card: @asked(), attempt })
  @go_on(u32(@stops.size + 100 * @coverage.total()))
}

fn Drive.answer_rightly(edit self) { @answer(right_number(@asked().question)) }

test "a slip is practiced twice, and then the missed question comes back" {
  var drive = Drive {}
  drive.answer(said("1.2x"))
  for _ in 0..2 {
    expect (drive.asked().skill, drive.asked().reason) == (:levels, :practice)
    drive.answer_rightly()
  }

  expect drive.asked() == Card { ..first_card, reason: :second_look }
  drive.answer_rightly()
  expect drive.asked().reason == :main_road
}

test "a miss on a detour starts it again, costs a bar, and keeps the first missed question" {
  var drive = Drive {}
  drive.answer(said("400x"))
  drive.answer_rightly()
  expect drive.coverage.bars(:tens) == 1
  drive.answer(none)
  expect drive.detour == Detour { skill: :tens, left: 2 }
  expect drive.coverage.bars(:tens) == 0
  expect drive.missed == first_card
}

test "a drive ends after twelve stops, and a detour goes on into the next" {
  var drive = Drive {}
  for _ in 0..11 { drive.answer_rightly() }

  drive.answer(none)
  expect drive.phase == :finished
  expect Set.of(drive.stops.map(stop => stop.card.question)).size == 12
  drive.go_on(0)
  expect drive.stops.is_empty() and drive.asked().reason == :practice
}

test "right answers fill every bar, but hops stop at three" {
  (used_hops, bars) = each((true, 3), (false, 5))
  var drive = Drive {}
  for seed in 0..200 {
    if drive.phase is :asking(card) {
      if used_hops { drive.note_hop(card) }
      drive.record(Stop { card, attempt: right_number(card.question) })
    }

    drive.go_on(u32(seed))
  }

  expect Skill.all.all(skill => drive.coverage.bars(skill) == bars)
}

test "a hop on a card that has gone doesn't count against the next" {
  var drive = Drive {}
  drive.answer_rightly()
  drive.note_hop(first_card)
  expect not drive.is_helped
}

test "picking a skill doesn't ask, unhelped, the question that was just hopped" (seed: u32) {
  skill = each(Skill.all)
  var drive = Drive {}
  drive.practice(skill, seed)
  hopped = drive.asked()
  drive.note_hop(hopped)
  drive.practice(skill, seed)
  expect drive.asked().question != hopped.question and not drive.is_helped
}

test "a drive is saved whole" (drive: Drive) {
  expect json.try_decode<Drive>(json.encode(drive)) == drive
}

test "choosing a skill doesn't lose the question that had come back" {
  var drive = Drive { phase: :asking(Card { ..first_card, reason: :second_look }) }
  drive.practice(:tens, 0)
  for _ in 0..3 { drive.answer_rightly() }

  expect drive.asked() == Card { ..first_card, reason: :second_look }
}

test "a slip costs a bar of the skill that failed, and not of the one that was asked" {
  var drive = Drive { coverage: Coverage { earned: Map.of(Skill.all, skill => (skill, 2)) } }
  drive.answer(said("1.2x"))
  expect Skill.all.filter(skill => drive.coverage.bars(skill) < 2) == [:levels]
}

test "a detour on a hop asks for that hop" (seed: u32) {
  skill = each(Skill.tens, Skill.threes, Skill.mixing, Skill.hopping_back)
  var drive = Drive {}
  drive.practice(skill, seed)
  for _ in 0..3 {
    expect skills.skill_for(drive.asked().question.change()) == skill
    drive.answer_rightly()
  }
}
