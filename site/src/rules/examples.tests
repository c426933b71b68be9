// Shorthand for the tests of the rules.
import ./levels { Dbm, Level }
import ./questions { Attempt }
import ./typed

pub fn level(dbm: Dbm) -> Level { Level { dbm } }

pub fn said(text: Str) -> Attempt {
  entry = typed.parse(text) else panic("not a number")
  :said(entry.value, entry.unit else panic("no unit"))
}
