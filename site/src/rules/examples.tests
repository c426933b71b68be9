// Shorthand for the tests of the rules.
import ./coverage { Bars, Coverage }
import ./levels { Dbm, Level }
import ./paths { Cable, Gain, Measure, Part, Passage, Path }
import ./questions { Attempt, Question }
import ./ratios { Fraction, taught_ratio }
import ./skills { Skill }
import ./typed

pub fn level(dbm: Dbm) -> Level { Level { dbm } }

pub fn said(text: Str) -> Attempt {
  entry = typed.parse(text) else panic("not a number")
  :said(entry.value, entry.unit else panic("no unit"))
}

pub fn right_number(question: Question) -> Attempt {
  if question.unit() == :times { return :said(taught_ratio(question.change()), :times) }
  :said(Fraction { top: question.answer_in_decibels() }, question.unit())
}

pub fn cable(meters: Measure, tenths: Measure) -> Part { :cable(Cable { meters, tenths }) }

// An antenna that gains 4 dB, 12 m of cable at 0.5 dB per meter, and a splitter that loses 3 dB.
pub fn van(antenna: Gain = 4) -> Path {
  Path { parts: [:device(:antenna, antenna), cable(12, 5), :device(:splitter, -3)] }
}

// The same van by its data sheets, whose parts come to 5 dB lost.
pub fn rig_q(antenna: Gain = 2.5) -> Path {
  Path {
    parts: [
      :device(:antenna, antenna),
      cable(7, 5),
      :device(:connector, -0.4),
      :device(:splitter, -3.6),
    ],
  }
}

pub fn through(path: Path, outside: Dbm) -> Passage { Passage { path, outside: level(outside) } }

// This many bars in each of these skills, and none in the others.
pub fn bars_in(skills: [Skill], bars: Bars) -> Coverage {
  Coverage { earned: Map.of(skills, skill => (skill, bars)) }
}

pub fn along_the_van() -> Question { :along(through(van(), -80)) }

// Both of these give a reading of -96 dBm.
pub fn back_through_the_van() -> Question { :back(through(van(), -91)) }

pub fn margin_through_the_van(mark: Dbm = -95) -> Question {
  :margin(through(van(), -91), level(mark))
}
