// What the drill can ask, and which answers it accepts.
import ./decibels { Decibels }
import ./hops { Chain, Change, hops_for, total }
import ./levels { Level }
import ./paths { Passage, WholePassage, sum_of_parts }
import ./ratios { Fraction, is_within, ratio_of, taught_ratio, true_ratio }
import ./typed { Unit }

// The gain or loss of one thing in the signal's path.
pub type Stage = Int where -40 <= it <= 40

// A number of equal signals, and how much stronger they are together than one is alone.
pub table Signals | count: Int | gain: Stage {
  two             | 2          | 3
  four            | 4          | 6
  five            | 5          | 7
  ten             | 10         | 10
}

// Each asks about a whole number of decibels, so that hops can reach it. A margin is whole through
// any path, since it's the reading that takes the tenth.
pub type Question =
  | to_ratio(Stage)
  | to_decibels(Stage)
  | gap(from: Level, to: Level)
  | gap_as_ratio(from: Level, to: Level)
  | after_stage(Level, Stage)
  | after_ratio(Level, Stage)
  | two_stages(Stage, Stage)
  | after_two_stages(Level, Stage, Stage)
  | together(Level, Signals)
  | along(WholePassage)
  | back(WholePassage)
  | margin(Passage, mark: Level)

// An answer is either a number with a unit, or a chain of hops.
pub type Attempt = said(Fraction, Unit) | hopped(Chain)

// The decibels that are asked about.
pub fn Question.change(self) -> Change {
  match self {
    :to_ratio(stage) | :to_decibels(stage) | :after_stage(_, stage) | :after_ratio(_, stage) =>
      stage
    :gap(from, to) | :gap_as_ratio(from, to) => from.change_to(to)
    :two_stages(first, second) | :after_two_stages(_, first, second) => first + second
    :together(_, signals) => signals.gain
    :along(passage) => passage.path.change().whole()
    :back(passage) => -passage.path.change().whole()
    :margin(passage, mark) => passage.margin_over(mark)
  }
}

// The signal and its path, if the question is about one.
pub fn Question.passage(self) -> Passage? {
  match self {
    :along(passage) | :back(passage) => passage
    :margin(passage, _) => passage
    else => none
  }
}

// Every level that the question states, with one for each signal. The claims about adding levels go
// by this, so don't give it an `else`: a new kind of question has to say what its levels are.
pub fn Question.levels(self) -> List<Decibels> {
  match self {
    :to_ratio(_) | :to_decibels(_) | :two_stages(_, _) => []
    :after_stage(level, _) | :after_ratio(level, _) | :after_two_stages(level, _, _) => [
      level.fine(),
    ]
    :gap(from, to) | :gap_as_ratio(from, to) => [from.fine(), to.fine()]
    :together(level, signals) => List.filled(signals.count, level.fine())
    :along(passage) => [passage.outside.fine()]
    :back(passage) => [passage.reading()]
    :margin(passage, mark) => [mark.fine(), passage.reading()]
  }
}

// The level that the hops set out from, if the question has one.
pub fn Question.start(self) -> Level? {
  claim result?.fine() == @levels().first()

  match self {
    :to_ratio(_) | :to_decibels(_) | :two_stages(_, _) => none
    :gap(level, _) | :gap_as_ratio(level, _) | :together(level, _) => level
    :after_stage(level, _) | :after_ratio(level, _) | :after_two_stages(level, _, _) => level
    :along(passage) => passage.outside
    :back(passage) => Level { dbm: passage.reading().whole() }
    :margin(_, mark) => mark
  }
}

// Whether the question itself says where the hops have to end.
pub fn Question.gives_finish(self) -> Bool { self is :gap(_, _) | :gap_as_ratio(_, _) }

// The unit that the answer is in.
pub fn Question.unit(self) -> Unit {
  match self {
    :to_ratio(_) | :gap_as_ratio(_, _) => :times
    :to_decibels(_) | :gap(_, _) | :two_stages(_, _) | :margin(_, _) => :db
    :after_stage(_, _) | :after_ratio(_, _) | :after_two_stages(_, _, _) | :together(_, _) => :dbm
    :along(_) | :back(_) => :dbm
  }
}

// What the answer would be if nothing changed.
pub fn Question.origin(self) -> Int {
  if @unit() == :dbm and @start() is some(level) { level.dbm } else { 0 }
}

// The answer as a level if one is asked for, and otherwise as a change.
pub fn Question.answer_in_decibels(self) -> Int { @origin() + @change() }

pub fn Question.worked_hops(self) -> Chain {
  claim total(result) == @change()

  hops_for(@change())
}

pub fn Question.accepts(self, attempt: Attempt) -> Bool {
  match attempt {
    :hopped(chain) => total(chain) == @change()
    :said(_, unit) if unit != @unit() => false
    :said(value, :times) => is_ratio_for(value, @change())
    :said(value, _) => value.is_within_a_tenth_of(@answer_in_decibels())
  }
}

// A drop to a fortieth may be given as 1/40, or as 40 times weaker.
pub fn is_ratio_for(value: Fraction, change: Change) -> Bool {
  ratio = taught_ratio(change)
  value.is_about(ratio) or (change < 0 and value.is_about(ratio.inverted()))
}

// The worked hops match the numbers that the question itself states.
pub proof fn worked_hops_add_up(question: Question) {
  spec hopped = total(question.worked_hops())
  claim match question {
    :to_ratio(stage) | :to_decibels(stage) => hopped == stage
    :after_stage(_, stage) | :after_ratio(_, stage) => hopped == stage
    :gap(from, to) | :gap_as_ratio(from, to) => from.dbm + hopped == to.dbm
    :two_stages(first, second) | :after_two_stages(_, first, second) => hopped == first + second
    :together(_, signals) => hopped == signals.gain
    :along(passage) => 10 * hopped == sum_of_parts(passage.path.parts).units
    :back(passage) => 10 * hopped == -sum_of_parts(passage.path.parts).units
    :margin(passage, mark) =>
      10 * (mark.dbm + hopped) == passage.reading().units - sum_of_parts(passage.path.parts).units
  }
}

// Any hops that get there are accepted, and so is the number that they lead to.
pub proof fn taught_answers_are_accepted(question: Question, chain: Chain, number: Fraction) {
  require total(chain) == question.change() and number.bottom == 1
  claim question.accepts(:hopped(chain))
  claim if question.unit() == :times { question.accepts(:said(ratio_of(chain), :times)) }
  claim if question.unit() == :times and total(chain) < 0 {
    question.accepts(:said(ratio_of(chain).inverted(), :times))
  }

  claim if question.unit() == :db {
    question.accepts(:said(number, :db)) == (number.top == total(chain))
  }

  claim if question.unit() == :dbm {
    question.start() is some(level)
      and question.accepts(:said(number, :dbm)) == (number.top == level.dbm + total(chain))
  }

  ratios.every_route_agrees(chain, question.change())
}

// Hops that end anywhere else are refused, and so is a level for a ratio or a ratio for a level.
pub proof fn other_answers_are_refused(
  question: Question,
  chain: Chain,
  number: Fraction,
  unit: Unit,
) {
  claim if total(chain) != question.change() { not question.accepts(:hopped(chain)) }
  claim if unit != question.unit() { not question.accepts(:said(number, unit)) }
}

// A number of times is accepted within 5% of the worked ratio, or of its inverse for a drop. Any
// other is refused.
pub proof fn other_ratios_are_refused(question: Question, value: Fraction) {
  require question.unit() == :times

  spec worked = ratio_of(question.worked_hops())
  claim question.accepts(:said(value, :times))
    == (is_within(value, 5, worked)
      or (question.change() < 0 and is_within(value, 5, worked.inverted())))
}

// The worked ratio could itself be wrong, so this goes by the true one. A number of times that's
// over 8% from it is refused, and one within 2% is accepted.
pub proof fn ratios_are_marked_truly(question: Question, value: Fraction) {
  spec change = question.change()
  spec is_accepted = question.accepts(:said(value, :times))
  claim if not is_true_within(value, 8, change) { not is_accepted }
  claim if question.unit() == :times and is_true_within(value, 2, change) { is_accepted }

  ratios.worked_ratio_is_true(change)
}

spec fn is_true_within(value: Fraction, percent: Int, change: Change) -> Bool {
  is_within(value, percent, true_ratio(change))
    or (change < 0 and is_within(value, percent, true_ratio(-change)))
}

// A level or a change, whole or not, is accepted within 0.1 dB of where the worked hops end. Any
// other is refused.
pub proof fn other_decibels_are_refused(question: Question, value: Fraction) {
  spec hopped = total(question.worked_hops())
  claim if question.unit() == :db {
    question.accepts(:said(value, :db)) == is_within_a_tenth(value, hopped)
  }

  claim if question.unit() == :dbm {
    question.start() is some(level)
      and question.accepts(:said(value, :dbm)) == is_within_a_tenth(value, level.dbm + hopped)
  }
}

spec fn is_within_a_tenth(value: Fraction, whole: Int) -> Bool {
  (10 * whole - 1) * value.bottom <= 10 * value.top <= (10 * whole + 1) * value.bottom
}

// The same, for a number that's counted in tenths.
spec fn is_next_to(value: Fraction, tenths: Int) -> Bool {
  (tenths - 1) * value.bottom <= 10 * value.top <= (tenths + 1) * value.bottom
}

// In any question that has several levels, the sum of them all is never a right answer, and nor is
// the sum of any two. Without its minus a sum can be a true ratio, which dealing.stet never asks.
pub proof fn levels_are_never_added(question: Question, sum: Fraction, unit: Unit) {
  spec stated = question.levels()
  spec is_refused = not question.accepts(:said(sum, unit))
  claim if stated.size >= 2 and is_next_to(sum, stated.sum(level => level.units)) { is_refused }

  claim every later in 0..stated.size {
    every earlier in 0..later {
      if is_next_to(sum, stated[earlier].units + stated[later].units) { is_refused }
    }
  }

  if question is :margin(passage, mark) {
    spec tenths = 10 * mark.dbm + passage.reading().units
    prove stated.sum(level => level.units) == tenths
    far_apart(sum, tenths, question.change())
  }
}

proof fn far_apart(value: Fraction, tenths: Int, whole: Int) {
  require tenths + 2 < 10 * whole
  claim not (is_next_to(value, tenths) and is_within_a_tenth(value, whole))
}

// A question does one of two things with several levels. If it asks for a level, they're equal
// signals whose powers add, so the worked hops multiply the power by their count. Otherwise there
// are two, and the hops go from one to the other, less any path that the second was read through. A
// kind that does anything else needs a rule here.
pub proof fn powers_are_added_or_compared(question: Question) {
  require question.levels().size >= 2

  spec stated = question.levels()
  spec ratio = ratio_of(question.worked_hops())
  spec path_gain = if question is :margin(passage, _) {
    sum_of_parts(passage.path.parts).units
  } else {
    0
  }

  claim if question.unit() == :dbm {
    ratio.top == stated.size * ratio.bottom and every level in stated { level == stated[0] }
  } else {
    stated.size == 2
      and stated[0].units + 10 * total(question.worked_hops()) == stated[1].units - path_gain
  }
}
