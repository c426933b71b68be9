// A path as it was saved while every part was a whole number of decibels.
part of paths

type GainV1 = Int where -max_part_size <= it <= max_part_size and it != 0

data CableV1 { meters: Measure, tenths: Measure }
  where meters * tenths % 10 == 0 and meters * tenths <= 10 * max_part_size

type PartV1 = device(Device, GainV1) | cable(CableV1)

fn PartV1.decibels(self) -> GainV1 {
  match self {
    :device(_, gain) => gain
    :cable(cable) => -(cable.meters * cable.tenths / 10)
  }
}

// The last condition follows from the one before. It lets `stet accept` see that no upgrade fails.
data PathV1 { parts: List<PartV1> }
  where min_parts <= parts.size <= max_parts
    and parts.sum(part => part.decibels()).abs() <= max_path_size
    and sum_of_parts(parts.map(part => part.in_tenths())).units.abs() <= 10 * max_path_size

pub PathV1 is Json

fn PartV1.in_tenths(self) -> Part {
  claim result.decibels().units == 10 * @decibels()

  match self {
    :device(device, gain) => :device(device, Decibels(gain))
    :cable(cable) => :cable(Cable { meters: cable.meters, tenths: cable.tenths })
  }
}

// Every level along the path is what it was, so a saved question still fits its type.
fn PathV1.in_tenths(self) -> Path {
  claim never panics
  claim result.parts.size == @parts.size and result.is_whole()
  claim every passed in 0..=@parts.size {
    sum_of_parts(result.parts[..passed]).units == 10 * @parts[..passed].sum(part => part.decibels())
  }

  parts = @parts.map(part => part.in_tenths())
  prove every passed in 0..=@parts.size {
    sum_of_parts(parts[..passed]).units == 10 * @parts[..passed].sum(part => part.decibels())
  }

  Path { parts }
}
