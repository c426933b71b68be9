// Reads an answer in the ways that people write one: "-96 dBm", "minus 16", "×40" or "1/40".
import ./ratios { Fraction, Top }

pub table Unit | symbol: Str | meaning: Str {
  dbm          | "dBm"       | "a level"
  db           | "dB"        | "a change"
  times        | "times"     | "a factor"
}

// An entry has no unit if none was typed.
pub data Entry { value: Fraction, unit: Unit? = none }

const billion = 1_000_000_000

const minuses: List<Text> = ["-", "−", "–", "minus"]

const suffixes: List<(Text, Unit)> = [
  ("dbm", :dbm), ("db", :db), ("decibels", :db), ("times", :times), ("x", :times),
]

// Returns none for text that isn't one number, or is over a million.
pub fn parse(typed: Str) -> Entry? {
  if has_two_numbers(typed) { return none }
  text = tidied(typed)
  for (suffix, unit) in suffixes {
    if text.strip_suffix(suffix) is some(rest) { return Entry { value: try value_of(rest), unit } }
  }

  if text.strip_prefix("x") is some(rest) {
    return Entry { value: try value_of(rest), unit: :times }
  }

  if text.starts_with("/") {
    return Entry { value: try value_of("1{text}"), unit: :times }
  }

  Entry { value: try value_of(text) }
}

// Why an entry can't be marked yet. None of these counts against the driver.
pub table Unfinished | nudge: Str {
  blank              | "Type a number first."
  unreadable         | "That isn’t a number I can use. Try one like −96, 2.5 or 1/40."
  no_unit            | "Is that a level or a change? Press dBm or dB."
  two_units          | "You typed one unit and pressed another."
  needs_times        | "Now turn the decibels into a number of times."
  needs_decibels     | "Now turn the number of times into decibels."
}

// Settles an entry's unit. "How many times?" names its own, but telling dBm from dB is part of the
// drill, so neither of those is assumed.
pub fn complete(typed: Str, pressed: Unit?, wanted: Unit) -> (Fraction, Unit) {
  if typed.is_blank() { fail Unfinished.blank }
  entry = parse(typed) else fail Unfinished.unreadable
  implied = if wanted == :times { some(wanted) } else { none }
  unit = entry.unit else pressed else implied else fail Unfinished.no_unit
  if pressed is not none and pressed != unit { fail Unfinished.two_units }
  if wanted == :times and unit == :db { fail Unfinished.needs_times }
  if wanted == :db and unit == :times { fail Unfinished.needs_decibels }
  (entry.value, unit)
}

// A phone's number pad may have no minus key, so the page has a button that does this.
pub fn with_sign_flipped(typed: Str) -> Text {
  text = typed.trim()
  for minus in minuses {
    if text.lower_ascii().starts_with(minus) { return text[minus.size..].trim() }
  }

  "−{text.trim_prefix("+")}"
}

const digits = ascii_set("0123456789")
const figures = ascii_set("0123456789.,")

// A space groups thousands in "1 000", but "2 1/2" mustn't be read as 21/2.
fn has_two_numbers(typed: Str) -> Bool {
  words = typed.words().list()
  for at in 1..words.size {
    (last, word) = (words[at - 1][words[at - 1].size - 1], words[at])
    is_group = digits.has(last) and word.bytes.skip(0, digits) == 3
    if figures.has(last) and figures.has(word[0]) and not is_group { return true }
  }

  false
}

fn tidied(typed: Str) -> Text {
  var text = typed.lower_ascii().replace(" ", "").replace("×", "x").replace("÷", "/")
  for minus in minuses { text = text.replace(minus, "-") }

  text
}

fn value_of(text: Str) -> Fraction? {
  (above, below) = text.cut('/')
  quotient = (try decimal(above)) / (try decimal(below else "1"))
  billionths = try (quotient * F64(billion)).round().to_int()
  Fraction { top: try Top.of(billionths), bottom: billion }
}

// A comma groups thousands in "1,000", and is a decimal mark in "2,5" and "0,025".
fn decimal(text: Str) -> F64? {
  if not text.bytes.all(byte => byte is '0'..='9' | '.' | ',' | '-' | '+') { return none }
  parts = text.split(',').list()
  leading = parts[0].to_int() else 0
  is_grouped = leading != 0 and parts[1..].all(part => part.cut('.').0.size == 3)
  text.replace(",", if is_grouped { "" } else { "." }).to_float()
}
