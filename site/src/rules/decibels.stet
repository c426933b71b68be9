// Decibels, or a level in dBm, to the tenth. A data sheet gives those, and binary fractions
// wouldn't do, since 0.3 - 0.1 - 0.2 has to be exactly 0.
pub type Decibels = Decimal(1)

pub fn Decibels.is_whole(self) -> Bool { @units % 10 == 0 }

pub fn Decibels.whole(self) -> Int {
  require @is_whole()
  claim 10 * result == @units

  @units / 10
}

// Five places hold the product of five parts that each have a tenth.
pub type FivePlaces = Decimal(5)

pub fn Decibels.widened(self) -> FivePlaces { FivePlaces.units(10_000 * @units) }
