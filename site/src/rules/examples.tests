// Shorthand for the tests of the rules.
import ./levels { Dbm, Level }
import ./questions { Attempt, Question }
import ./ratios { Fraction, taught_ratio }
import ./typed

pub fn level(dbm: Dbm) -> Level { Level { dbm } }

pub fn said(text: Str) -> Attempt {
  entry = typed.parse(text) else panic("not a number")
  :said(entry.value, entry.unit else panic("no unit"))
}

pub fn right_number(question: Question) -> Attempt {
  if question.unit() == :times { return :said(taught_ratio(question.change()), :times) }
  :said(Fraction { top: question.answer_in_decibels() }, question.unit())
}
