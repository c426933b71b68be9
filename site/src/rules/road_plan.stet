// Lays out the road, which is a number line in decibels. A mark is a number on that line.
import ./hops { Hop, total }

// The part of the road that's in view.
pub data Stretch { low: Int, high: Int } where low < high

// An arc's tier is how many earlier arcs of its size it has to clear.
pub data Arc { hop: Hop, from: Int, tier: Int }

const least_length = 24

// A stretch that holds all of these marks, with room at each end for the van.
pub fn stretch_around(start: Int, marks: [Int]) -> Stretch {
  (low, high) = (min(start, marks.min() else start), max(start, marks.max() else start))
  margin = max((high - low) / 8 + 1, (least_length - (high - low)) / 2)
  Stretch { low: low - margin, high: high + margin }
}

// How far across a mark is, as a percentage.
pub fn Stretch.place(self, mark: Int) -> F64 { @width(mark - @low) }

pub fn Stretch.width(self, decibels: Int) -> F64 { 100.0 * F64(decibels) / F64(@high - @low) }

// Whether two labels this far apart would touch on a phone.
pub fn Stretch.is_tight(self, decibels: Int) -> Bool { @width(decibels.abs()) <= 10.0 }

// The round numbers to label, leaving out those that would run into a tagged mark or an edge.
pub fn Stretch.posts(self, tagged: [Int]) -> List<Int> {
  length = @high - @low
  spacing = if length <= 40 { 5 } else { 10 * length.ceil_div(80) }
  var found = List<Int>()
  for mark in @low..=@high {
    is_clear = tagged.all(other => not @is_tight(mark - other))
    if mark % spacing == 0 and is_clear and 4.0 < @place(mark) < 96.0 { found.push(mark) }
  }

  found
}

pub fn arcs(start: Int, chain: [Hop]) -> List<Arc> {
  var found = List<Arc>()
  for index, hop in chain {
    arc = Arc { hop, from: start + total(chain[..index]), tier: 0 }
    tier = found.count(
      other => other.length() == arc.length() and (other.left() - arc.left()).abs() < arc.length()
    )
    found.push(Arc { ..arc, tier })
  }

  found
}

pub fn Arc.to(self) -> Int { @from + @hop.decibels }
pub fn Arc.left(self) -> Int { min(@from, @to()) }
pub fn Arc.length(self) -> Int { @hop.decibels.abs() }
