// How well each skill is known, as bars of signal.
import json { Json }
import ./skills { Skill }

pub const max_bars = 5

// The aim is to do it in your head, so answers that lean on hops only go this far.
pub const max_bars_by_hops = 3

pub type Bars = Int where 0 <= it <= max_bars
pub data Coverage is Json { earned: Map<Skill, Bars> = Map() }

pub fn Coverage.bars(self, skill: Skill) -> Bars { @earned.get(skill) else 0 }

pub fn Coverage.total(self) -> Int { Skill.all.sum(skill => @bars(skill)) }

pub fn Coverage.gain(edit self, skill: Skill, used_hops: Bool) {
  limit = if used_hops { max_bars_by_hops } else { max_bars }
  if @bars(skill) < limit { @earned[skill] = @bars(skill) + 1 }
}

pub fn Coverage.lose(edit self, skill: Skill) { @earned[skill] = max(@bars(skill) - 1, 0) }

// How often a skill should come up. Weak ones come up most, and after the first four, every two
// bars bring in another.
pub fn Coverage.weight(self, skill: Skill) -> Int {
  if Int(skill) >= 4 + @total() / 2 { return 0 }
  missing = max_bars - @bars(skill)
  1 + missing * missing
}
