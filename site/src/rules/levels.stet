// An absolute signal level. It's a record, and not a number, so adding two doesn't compile.
import ./decibels { Decibels }
import ./hops { Change }

// This is about the range that a phone reports.
pub const weakest = -140
pub const strongest = -40

pub type Dbm = Int where weakest <= it <= strongest
pub data Level { dbm: Dbm }

// Between the parts of a path, a level may have a tenth.
pub fn is_in_range(dbm: Decibels) -> Bool { Decibels(weakest) <= dbm <= Decibels(strongest) }

pub fn Level.fine(self) -> Decibels { Decibels(@dbm) }

pub fn Level.change_to(self, other: Level) -> Change {
  claim @dbm + result == other.dbm

  other.dbm - @dbm
}
