import ./decibels { Decibels }
import ./examples { level, said }
import ./paths
import ./ratios { taught_ratio }
import ./skills { skill_for }
import ./slips { slip_in }

fn many(skill: Skill) -> List<Question> {
  var rng = random.new(1), dealt = List<Question>()
  for count in 0..20_000 { dealt.push(deal(edit rng, skill, is_hard: count % 2 == 0)) }

  dealt
}

test "a hop's questions call for that hop" {
  skill = each(Skill.tens, Skill.threes, Skill.mixing, Skill.hopping_back)
  expect many(skill).all(question => skill_for(question.change()) == skill)
}

test "questions about signs have a signed answer, and go both ways" {
  dealt = many(:signs)
  expect dealt.all(question => question.unit() != :times)
  expect dealt.any(question => question.change() < 0)
    and dealt.any(question => question.change() > 0)
}

test "questions about levels and ratios use all three units" {
  expect Set.of(many(:levels).map(question => question.unit())).size == 3
}

test "practice on adding has a level to scale, two stages, and hops to combine" {
  dealt = many(:adding)
  expect dealt.any(question => question is :after_ratio(_, _))
  expect dealt.any(question => question is :two_stages(_, _))
  expect dealt.all(question => question is :after_ratio(_, _) | :two_stages(_, _) | :to_ratio(_))
}

test "practice on adding doesn't ask for the ratio of a single hop" {
  expect not many(:adding).has(:to_ratio(each(10, -3)))
}

test "practice on powers always asks for the total of several signals" {
  expect many(:powers).all(question => question.levels().size >= 2 and question.unit() == :dbm)
}

test "each path skill asks its own kind of question, and margins both pass and fail" {
  expect many(:along_path).all(question => question is :along(_))
  expect many(:working_back).all(question => question is :back(_))
  dealt = many(:pass_or_fail)
  expect dealt.all(question => question is :margin(_, _))
  expect dealt.any(question => question.change() < 0)
    and dealt.any(question => question.change() > 0)
}

test "a path has two or three parts, or four or five when it's hard, and they never cancel" {
  var sizes_dealt = [Set<Int>(), Set<Int>()]
  for count, question in many(each(Skill.along_path, Skill.working_back, Skill.pass_or_fail)) {
    parts = question.passage()?.path.parts else panic("there's no path")
    _ = sizes_dealt[count % 2].add(parts.size)
    decibels = parts.map(part => part.decibels().whole())
    expect decibels.sum() != 0 and question.change() != 0

    // Nor would multiplying them pass for adding.
    var product = 1
    for one in decibels { product *= one }

    expect product.abs() != decibels.sum().abs()
  }

  expect sizes_dealt == [Set.of([4, 5]), Set.of([2, 3])]
}

// What a driver types if he hasn't got the idea yet.
fn answer_without(idea: Skill, question: Question) -> Text {
  (change, right, unit) = (question.change(), question.answer_in_decibels(), question.unit())
  match (idea, question) {
    (:signs, _) => "{right - 2 * change} {unit.symbol}"
    (:levels, _) => if unit == :dbm { "{change} dB" } else { "{question.levels()[1]} dBm" }
    (:adding, :two_stages(first, second)) => "{first * second} dB"
    (:adding, :after_ratio(start, _)) => "{F64(start.dbm) * times_for(change)} dBm"
    (:adding, _) => "{question.worked_hops().sum(hop => times_for(hop.decibels))} times"
    (:powers, _) => "{question.levels().sum()} dBm"
    else => panic("that's a hop, and not an idea")
  }
}

fn times_for(change: Int) -> F64 { taught_ratio(change.abs()).to_float() }

test "a driver who hasn't got an idea is sent back to it by every question that practices it" {
  idea = each(Skill.signs, Skill.levels, Skill.adding, Skill.powers)
  for question in Set.of(many(idea)) {
    expect slip_in(question, said(answer_without(idea, question)))?.remedy(question) == idea
  }
}

test "a driver who doesn't undo a path is sent to Working back by every question that needs it" {
  for question in Set.of(many(each(Skill.working_back, Skill.pass_or_fail))) {
    gain = question.passage()?.path.change() else panic("there's no path")
    answer = said("{question.answer_in_decibels() + 2 * gain.whole()} {question.unit().symbol}")
    expect slip_in(question, answer)?.remedy(question) == :working_back
  }
}

test "so is one whose rig has a tenth, and one who ignores it is told so" {
  var rng = random.new(1)
  for tenths in -199..=199 {
    // Ignoring a mere tenth is near enough to be right.
    if tenths.abs() < 2 { continue }
    gain = Decibels.units(tenths)
    spare = if tenths < 0 { Decibels(-20) } else { Decibels(20) }
    rig = Path {
      parts: [:device(:antenna, spare), :device(:filter, gain), :device(:filter, -spare)],
    }

    for count in 0..40 {
      question = deal(edit rng, :pass_or_fail, is_hard: count % 2 == 0, rig)
      margin = Decibels(question.change())
      expect slip_in(question, said("{margin + 2 * gain} dB")) == :not_undone
      expect slip_in(question, said("{margin + gain} dB")) == :ignored_path
    }
  }
}

test "every question has something to work out" (seed: u32, skill: Skill, is_hard: Bool) {
  var rng = random.new(seed)
  expect deal(edit rng, skill, is_hard).change() != 0
}

test "any rig is drilled whatever the bars, unless its parts cancel or no hops would add up" (
  seed: u32,
  rig: Path,
  is_hard: Bool,
) {
  var rng = random.new(seed)
  skill = each(Skill.along_path, Skill.working_back, Skill.pass_or_fail)
  question = deal(edit rng, skill, is_hard, rig)
  path = question.passage()?.path else panic("there's no path")
  tenths = rig.change().units
  expect (path == rig) == (tenths != 0 and (tenths % 10 == 0 or skill == :pass_or_fail))
  expect path.change() != 0 and question.change() != 0
  expect_no_misused_reading_passes(question)
}

test "a rig that swings as far as any can still has levels and margins to ask about" {
  (way, skill) = (each(1, -1), each(Skill.along_path, Skill.working_back, Skill.pass_or_fail))
  swings: List<Int> = each([20, 20, 20, -10, -10], [-20, 20, 20, 20, -19], [-20, -20, 20, 20, 20])
  rig = Path { parts: swings.map(gain => paths.Part.device(:filter, Decibels(way * gain))) }
  var rng = random.new(1)
  for count in 0..500 {
    question = deal(edit rng, skill, is_hard: count % 2 == 0, rig)
    expect question.passage()?.path == rig
    expect_no_misused_reading_passes(question)
  }
}

test "-86 to -109 dBm isn't asked as a ratio, since 86 + 109 would pass for its 200 times" {
  question = Question.gap_as_ratio(level(-86), level(-109))
  expect question.accepts(said("195x"))
  expect not many(:mixing).has(question)
}

fn expect_no_misused_reading_passes(question: Question) {
  readings = question.levels().map(one => F64(one))
  var numbers = readings + [readings.sum()]
  if readings is [first, second] { numbers.extend([first / second, second / first]) }
  for number in numbers {
    for signed in [number, -number] {
      expect not question.accepts(said("{signed.to_fixed(2)} {question.unit().symbol}"))
    }
  }
}

test "no question that's dealt can be passed by copying, adding or dividing its readings" {
  for question in Set.of(many(each(Skill.all))) { expect_no_misused_reading_passes(question) }
}

test "a ratio that's dealt for a sign error catches it again, and no misused reading passes it" {
  (change, is_hard) = (each(-16, -6, 3, 20), each(true, false))
  missed = Question.gap_as_ratio(level(-80), level(-80 + change))
  var rng = random.new(1), dealt = Set<Question>()
  for _ in 0..5_000 { _ = dealt.add(deal_ratio_like(edit rng, missed, is_hard)) }

  expect dealt.any(question => question is :to_ratio(_))
    and dealt.any(question => question is :gap_as_ratio(_, _))
  for question in dealt {
    expect slip_in(question, said("-{times_for(question.change())}x")) == :negative_ratio
    expect_no_misused_reading_passes(question)
  }
}
