// Makes up the questions about a signal path.
import random { Rng }
import ./dealing { one_of }
import ./levels { Level }
import ./paths { Cable, Device, Gain, Part, Passage, Path, sum_of_parts }
import ./questions { Question }

// Uses the driver's own rig if there is one, unless its parts cancel.
pub fn deal_passage(edit rng: Rng, is_hard: Bool, rig: Path?) -> Passage {
  claim sum_of_parts(result.path.parts) != 0
  claim if rig is some(own) and sum_of_parts(own.parts) != 0 {
    result.path == own
  } else if is_hard {
    result.path.parts.size >= 4
  } else {
    result.path.parts.size <= 3
  }

  path = if rig is some(own) and not own.cancels() { own } else { deal_path(edit rng, is_hard) }
  usual = List.filled_by(51, below => Level { dbm: -60 - below })
  Passage { path, outside: one_of(edit rng, usual.filter(level => path.carries(level))) }
}

// No margin is as small as one reading divided by the other. Nor is it one whose sign would just be
// turned round by ignoring the path or by not undoing it, since those would go unnamed.
pub fn deal_margin(edit rng: Rng, passage: Passage, is_hard: Bool) -> Question {
  claim result is :margin(asked, mark) and asked == passage and mark != passage.outside

  sizes: List<Int> = if is_hard { [4, 7, 9, 13, 16] } else { [3, 6, 10] }
  tenths = passage.path.change().units
  margins = sizes + sizes.map(size => -size)
  margin =
    one_of(edit rng, margins.filter(one => tenths != -10 * one and (tenths + 20 * one).abs() > 1))
  :margin(passage, Level { dbm: passage.outside.dbm - margin })
}

// An antenna comes first, and then a cable and any other parts, in any order.
fn deal_path(edit rng: Rng, is_hard: Bool) -> Path {
  size = (if is_hard { 4 } else { 2 }) + rng.below(2)
  var devices = Device.all.filter(device => device != :antenna)
  rng.shuffle(edit devices)
  var rest: List<Part> = [:cable(one_of(edit rng, cables))]
  for device in devices[..size - 2] { rest.push(:device(device, one_of(edit rng, gains(device)))) }

  rng.shuffle(edit rest)
  gain = one_of(edit rng, gains(:antenna).filter(one => one + sum_of_parts(rest) != 0))
  Path { parts: [Part.device(:antenna, gain)] + rest }
}

const cables: List<Cable> = [
  Cable { meters: 4, tenths: 5 }, Cable { meters: 5, tenths: 4 }, Cable { meters: 5, tenths: 6 },
  Cable { meters: 5, tenths: 8 }, Cable { meters: 6, tenths: 5 }, Cable { meters: 8, tenths: 5 },
  Cable { meters: 10, tenths: 3 }, Cable { meters: 10, tenths: 7 }, Cable { meters: 12, tenths: 5 },
  Cable { meters: 15, tenths: 4 }, Cable { meters: 15, tenths: 6 }, Cable { meters: 20, tenths: 4 },
  Cable { meters: 20, tenths: 5 }, Cable { meters: 25, tenths: 2 }, Cable { meters: 30, tenths: 4 },
]

table gains(device: Device) -> List<Gain> {
  :antenna    => [3, 4, 5, 6, 8, 9, 12]
  :amplifier  => [10, 13, 15]
  :connector  => [-1, -2]
  :adapter    => [-1]
  :splitter   => [-3, -6]
  :filter     => [-2, -4]
  :attenuator => [-6, -10]
}
