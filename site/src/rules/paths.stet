// A signal path: the parts that lie between the air outside and the meter.
import json { Json }
import ./decibels { Decibels }
import ./hops { Change }
import ./levels { Level, is_in_range }

part old_saves/paths_before_tenths

pub const min_parts = 2
pub const max_parts = 5
pub const max_part_size = 20
pub const max_path_size = 40

// Any part but a cable.
pub table Device | usually_gains: Bool {
  antenna        | true
  amplifier      | true
  connector      | false
  adapter        | false
  splitter       | false
  filter         | false
  attenuator     | false
}

// What one part gains, or loses if it's negative.
pub type Gain = Decibels
  where -10 * max_part_size <= it.units <= 10 * max_part_size and it.units != 0

// A cable's length in meters, or its loss per meter in tenths of a decibel. With more of either, it
// would lose too much.
pub type Measure = Int where 1 <= it <= 10 * max_part_size

pub data Cable { meters: Measure, tenths: Measure } where meters * tenths <= 10 * max_part_size

pub type Part = device(Device, Gain) | cable(Cable)

pub fn Part.decibels(self) -> Gain {
  claim match self {
    :device(_, gain) => result == gain
    :cable(cable) => result.units == -(cable.meters * cable.tenths)
  }

  match self {
    :device(_, gain) => gain
    :cable(cable) => Decibels.units(-(cable.meters * cable.tenths))
  }
}

pub fn sum_of_parts(parts: [Part]) -> Decibels {
  Decibels.units(parts.sum(part => part.decibels().units))
}

// The parts are in order, from outside to the meter.
pub data Path { parts: List<Part> }
  where min_parts <= parts.size <= max_parts
    and sum_of_parts(parts).units.abs() <= 10 * max_path_size

pub Path is Json {
  version = 2
  fn upgrade(take old: PathV1) -> Path { old.in_tenths() }
}

// How far the reading is above the level outside.
pub fn Path.change(self) -> Decibels { sum_of_parts(@parts) }

pub fn Path.cancels(self) -> Bool { @change() == 0 }

// Whether the parts come to a whole number of decibels, which is all that hops can reach.
pub fn Path.is_whole(self) -> Bool { @change().is_whole() }

// The level outside, and then the level after each part.
pub fn Path.forward(self, outside: Decibels) -> List<Decibels> {
  List.filled_by(@parts.size + 1, passed => outside + sum_of_parts(@parts[..passed]))
}

// The reading, and then the level before each part, from the last part to the first.
pub fn Path.back(self, reading: Decibels) -> List<Decibels> {
  size = @parts.size
  List.filled_by(size + 1, undone => reading - sum_of_parts(@parts[size - undone..]))
}

pub fn Path.carries(self, outside: Level) -> Bool {
  @forward(outside.fine()).all(dbm => is_in_range(dbm))
}

// One part of a path. It's known by its place, since two parts may be alike.
pub data PathPart { path: Path, at: Size } where at < path.parts.size

pub fn PathPart.gain(self) -> Gain { @path.parts[@at].decibels() }

// A signal on its way along a path, which keeps it in range all the way.
pub data Passage { path: Path, outside: Level } where path.carries(outside)

// One that hops can follow from end to end.
pub type WholePassage = Passage where it.path.is_whole()

pub fn Passage.reading(self) -> Decibels { @outside.fine() + @path.change() }

pub fn Passage.margin_over(self, mark: Level) -> Change { mark.change_to(@outside) }

pub fn passes(margin: Decibels) -> Bool { margin >= 0 }

// Working back from the reading passes through the same levels as working forward, and ends at the
// level outside. None of them is out of range.
pub proof fn working_back_undoes_working_forward(passage: Passage) {
  spec size = passage.path.parts.size
  spec there = passage.path.forward(passage.outside.fine())
  spec back = passage.path.back(passage.reading())
  claim there.size == size + 1 and back.size == size + 1
  claim there[0] == passage.outside.fine() and there[size] == passage.reading()
  claim every at in 0..size {
    there[at + 1] == there[at] + passage.path.parts[at].decibels()
  }

  claim every at in 0..=size { back[size - at] == there[at] and -140 <= there[at] <= -40 }
}

pub proof fn a_margin_passes_at_or_above_the_mark(passage: Passage, mark: Level) {
  claim passage.margin_over(mark) == passage.outside.dbm - mark.dbm
  claim passes(Decibels(passage.margin_over(mark))) == (passage.outside.dbm >= mark.dbm)
}
