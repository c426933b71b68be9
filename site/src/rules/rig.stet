// The driver's own path, and how it's read from what he types.
import json { Json }
import ./decibels { Decibels }
import ./levels { Dbm, Level, is_in_range, strongest, weakest }
import ./notation { db, dbm, in_tenths, number }
import ./paths {
  Cable, Device, Part, Path, max_part_size, max_parts, max_path_size, min_parts, passes,
  sum_of_parts,
}
import ./typed { Unit }
import ./walks { walk_back }
import ./wording { part_name, pass_or_fail }

// A first visit starts with this, so that there's something to change.
const first_path = Path { parts: [:device(:antenna, 3), :cable(Cable { meters: 10, tenths: 5 })] }

pub data Rig {
  path: Path = first_path,
  mark: Level = Level { dbm: -100 },
  is_drilled: Bool = false,
}

pub Rig is Json { is_saved = true }

pub fn Rig.path_to_drill(self) -> Path? {
  if @is_drilled { @path } else { none }
}

// Why an entry breaks the limits, in a sentence.
pub data Refusal { why: Text }

pub type Way = gains | loses

// A part as it's typed. It's a cable if it has no device, and then only its last two fields count.
pub data Row {
  device: Device? = some(:connector),
  way: Way = :loses,
  decibels: Text = "",
  meters: Text = "",
  per_meter: Text = "",
}

pub fn Row.of(part: Part) -> Row {
  match part {
    :device(device, gain) => Row {
      device,
      way: if gain < 0 { :loses } else { :gains },
      decibels: number(gain.abs()),
    }
    :cable(cable) => Row {
      device: none,
      meters: "{cable.meters}",
      per_meter: in_tenths(cable.tenths),
    }
  }
}

pub fn read_path(rows: [Row]) -> Path {
  if not (min_parts <= rows.size <= max_parts) {
    fail Refusal { why: "A rig has {min_parts} to {max_parts} parts." }
  }

  var parts = List<Part>()
  for at, row in rows { parts.push(read_part(row, "Part {at + 1}")) }

  sum = sum_of_parts(parts)
  if sum.abs() > Decibels(max_path_size) {
    fail Refusal {
      why: "The parts come to {db(sum)}, and {max_path_size} dB is the most, either way.",
    }
  }

  Path { parts }
}

fn read_part(row: Row, name: Str) -> Part {
  device = row.device else return :cable(read_cable(row, name))
  tenths = counted(row.decibels, per_unit: 10, unit: :db)
    else fail Refusal { why: "{name} needs its gain or loss in tenths of a decibel, such as 0.4." }
  if not (1 <= tenths <= 10 * max_part_size) {
    fail Refusal { why: "{name} has to gain or lose from 0.1 to {max_part_size} dB." }
  }

  :device(device, Decibels.units(if row.way == :gains { tenths } else { -tenths }))
}

fn read_cable(row: Row, name: Str) -> Cable {
  meters = counted(row.meters, per_unit: 1, unit: none) else 0
  if meters < 1 {
    fail Refusal { why: "{name} needs its length in whole meters, such as 12." }
  }

  tenths = counted(row.per_meter, per_unit: 10, unit: :db) else 0
  if tenths < 1 {
    fail Refusal { why: "{name} needs its loss per meter in tenths of a decibel, such as 0.5." }
  }

  loss = meters * tenths
  if loss > 10 * max_part_size {
    loses = "{name} loses {meters.with_commas()} × {in_tenths(tenths)} = {in_tenths(loss)} dB"
    fail Refusal { why: "{loses}, and {max_part_size} dB is the most for one part." }
  }

  Cable { meters, tenths }
}

const level_range = "from {number(weakest)} to {dbm(strongest)}"

// `name` is what the level is called, as in "reading".
pub fn read_level(text: Str, name: Str) -> Level {
  if text.is_blank() { fail Refusal { why: "Type a {name}, in whole dBm." } }
  whole = counted(text, per_unit: 1, unit: :dbm)
    else fail Refusal { why: "The {name} has to be a whole number of dBm, such as −96." }
  Level { dbm: Dbm.of(whole) else fail Refusal { why: "The {name} has to be {level_range}." } }
}

// The number that's typed, in wholes or in tenths, if it's exactly that and has no other unit.
fn counted(text: Str, per_unit: Int, unit: Unit?) -> Int? {
  entry = try typed.parse(text)
  scaled = entry.value.top * per_unit
  if entry.unit is not none and entry.unit != unit { return none }
  if scaled % entry.value.bottom == 0 { scaled / entry.value.bottom } else { none }
}

// A real reading, and the level outside that gives it. Unlike a question's, that may have a tenth.
pub data Measurement { path: Path, reading: Level, outside: Decibels }
  where is_in_range(outside) and outside + path.change() == reading.fine()

pub fn Measurement.margin_over(self, mark: Level) -> Decibels { @outside - mark.fine() }

// Finds the signal outside that gives this reading.
pub fn work_back(path: Path, reading: Level) -> Measurement {
  claim succeeds == every level in path.back(reading.fine()) { -140 <= level <= -40 }
  claim if succeeds { result.path == path and result.reading == reading }

  levels = path.back(reading.fine())
  if levels.find_where(level => not is_in_range(level)) is some(undone) {
    place = "before the {part_name(path.parts, path.parts.size - undone)}"
    fail Refusal {
      why: "A reading of {dbm(reading.dbm)} would be {dbm(levels[undone])} {place}, and every level has to be {level_range}.",
    }
  }

  Measurement { path, reading, outside: levels[path.parts.size] }
}

// Your rig's words say that a reading passes just when it's at least what the meter would read with
// the level outside right on the mark.
pub proof fn a_reading_passes_at_or_above_the_mark(measured: Measurement, mark: Level) {
  spec margin = measured.margin_over(mark)
  spec gain = measured.path.parts.sum(part => part.decibels().units)
  spec is_enough = 10 * measured.reading.dbm >= 10 * mark.dbm + gain
  claim is_enough == (measured.outside >= mark.fine())
  claim passes(margin) == is_enough
  claim pass_or_fail(margin).starts_with(if is_enough { "Passes" } else { "Fails" })
}

// Working forward from the level that Your rig finds gives the reading, through the levels that its
// working shows.
pub proof fn working_forward_gives_the_reading(measured: Measurement) {
  spec size = measured.path.parts.size
  spec there = measured.path.forward(measured.outside)
  spec walk = walk_back(measured.path, measured.reading.fine())
  claim there[size] == measured.reading.fine() and walk.landings[size] == measured.outside
  claim every at in 0..=size { walk.landings[size - at] == there[at] }
  claim every at in 0..size { walk.landings[at + 1] == walk.landings[at] + walk.moves[at] }
  claim measured.reading.fine() + walk.moves.sum() == measured.outside
}
