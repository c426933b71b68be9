fn read(text: Str) -> (F64, Unit?)? {
  entry = try parse(text)
  (entry.value.to_float(), entry.unit)
}

test "a level is read however its minus is written" {
  expect read(each("-96dBm", " −96 DBM ", "–96 dbm", "minus 96 dBm")) == (-96.0, some(:dbm))
}

test "a ratio is read however it's marked" {
  expect read(each("40x", "×40", "x 40", "40 times")) == (40.0, some(:times))
  expect read(each("÷40", "/40", "1/40 times")) == (0.025, some(:times))
}

test "a bare number has no unit" {
  expect read(each("1/40", "0.025", ".025", "0,025")) == (0.025, none)
  expect read(each("1,000", "1000", "1 000", "+1,000.0")) == (1000.0, none)
  expect read("2,5") == (2.5, none)
}

expect read("+16 dB") == (16.0, some(:db))
expect read("39.810717055349734") == (39.810717055, none)

test "what isn't a number is turned away" {
  expect parse(
    each("", "-", "dB", "forty", "1/0", "0/0", "1e3", "nan", "--3", "1.2.3", "10-3", "1000001")
  ) is none
}

test "any whole number reads back" (number: i16) {
  expect read("{number} dB") == (F64(number), some(:db))
}

test "a space only joins digits that are a group of thousands" (left: u8, right: u8) {
  (joined, ending) = (F64(1000 * Int(left) + right), each("", " dB", "x", "/1"))
  expect read("{left} {right}{ending}")?.0 == if right >= 100 { some(joined) } else { none }
  expect read("{left}{each(", ", ". ", " .")}{right}{ending}") is none
}

test "no text makes it panic" (text: Text) { _ = (parse(text), with_sign_flipped(text)) }

expect ["", "96", "-96", "−96", "+3"].map(text => with_sign_flipped(text))
  == ["−", "−96", "96", "96", "−3"]

expect with_sign_flipped("minus 16") == "16"

test "the sign key negates a number, however its sign is written" (size: u16) {
  text =
    "{each("", "+", "-", "−", "–", "minus ", " Minus", "- ")}{size}{each("", " dB", "dBm", "x")}"
  (value, unit) = read(text) else panic("that should be readable")
  expect read(with_sign_flipped(text)) == (0.0 - value, unit)
}

expect complete("40", none, :times).1 == :times
expect complete("-96", :db, :dbm).1 == :db
expect complete("-96", none, :dbm) fails Unfinished.no_unit
expect complete("-96 dBm", :db, :dbm) fails Unfinished.two_units
expect complete("40x", none, :db) fails Unfinished.needs_decibels

test "a level for a ratio, or a ratio for a level, gets through to be marked" {
  ratio = each(Unit.db, Unit.times)
  (given, wanted) = each((ratio, Unit.dbm), (Unit.dbm, ratio))
  expect complete("4", given, wanted).1 == given
  expect complete("4 {given.symbol}", none, wanted).1 == given
}
