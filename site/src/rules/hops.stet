// The four easy hops, and how to make any whole number of decibels out of them.

pub table Hop | decibels: Int {
  down_ten    | -10
  down_three  | -3
  up_three    | 3
  up_ten      | 10
}

// A gain or a loss in dB. No two readings on a phone are further apart than this.
pub type Change = Int where -100 <= it <= 100

// The longest worked answer is for 98 dB, which is eight tens and six threes.
pub const max_hops = 14

pub type Chain = List<Hop> where it.size <= max_hops

pub fn total(hops: [Hop]) -> Int { hops.sum(hop => hop.decibels) }

// Tens can't alter a number's last digit, so that digit decides how many threes it takes.
fn threes_for(size: Int) -> Int {
  match size % 10 {
    1 => -3
    2 => 4
    3 => 1
    4 => -2
    5 => 5
    6 => 2
    7 => -1
    8 => if size == 8 { -4 } else { 6 }
    9 => 3
    else => 0
  }
}

// The shortest chain for a change, with its tens first.
pub fn hops_for(change: Change) -> Chain {
  claim total(result) == change
  claim never panics

  threes = if change < 0 { -threes_for(-change) } else { threes_for(change) }
  tens = (change - 3 * threes) / 10
  repeated(tens, :up_ten, :down_ten) + repeated(threes, :up_three, :down_three)
}

fn repeated(count: Int, up: Hop, down: Hop) -> List<Hop> {
  List.filled(count.abs(), if count < 0 { down } else { up })
}
