// An absolute signal level. It's a record, and not a number, so adding two doesn't compile.
import ./hops { Change }

// This is about the range that a phone reports.
pub const weakest = -140
pub const strongest = -40

pub type Dbm = Int where weakest <= it <= strongest
pub data Level { dbm: Dbm }

pub fn Level.change_to(self, other: Level) -> Change {
  claim @dbm + result == other.dbm

  other.dbm - @dbm
}
