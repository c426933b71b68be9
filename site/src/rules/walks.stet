// The part of a worked answer that comes before the hops. It walks through a question's parts, one
// at a time.
import ./decibels { Decibels }
import ./hops { total }
import ./paths { Path }
import ./questions { Question }

// `moves` has the decibels that each part adds, in the order that they're taken. `landings` has the
// start, and then where each move ends. Those are levels, or changes if the question has no level.
pub data Walk { moves: List<Decibels>, landings: List<Decibels> }

// Returns none for a question that has no parts to go through.
pub fn walk_through(question: Question) -> Walk? {
  match question {
    :two_stages(first, second) | :after_two_stages(_, first, second) => {
      start: Int = question.start()?.dbm else 0
      Walk {
        moves: [Decibels(first), Decibels(second)],
        landings: [Decibels(start), Decibels(start + first), Decibels(start + first + second)],
      }
    }
    :along(passage) => Walk {
      moves: passage.path.parts.map(part => Decibels(part.decibels())),
      landings: passage.path.forward(passage.outside.fine()),
    }
    :back(passage) => walk_back(passage.path, passage.reading())
    :margin(passage, _) => walk_back(passage.path, passage.reading())
    :to_ratio(_) | :to_decibels(_) | :gap(_, _) | :gap_as_ratio(_, _) => none
    :after_stage(_, _) | :after_ratio(_, _) | :together(_, _) => none
  }
}

pub fn walk_back(path: Path, reading: Decibels) -> Walk {
  claim result.moves.size == path.parts.size and result.landings == path.back(reading)
  claim every at in 0..path.parts.size {
    result.landings[at + 1] == result.landings[at] + result.moves[at]
  }

  claim result.moves.sum() == -path.change()

  Walk { moves: path.parts.reversed().map(part => -part.decibels()), landings: path.back(reading) }
}

// Each landing is the last one plus its move, and the walk ends where the worked hops do. For a
// margin that's the level outside, which the walk reaches from the meter and the hops from the
// mark.
pub proof fn the_walk_and_the_hops_agree(question: Question) {
  spec has_parts =
    question.passage() is not none or question is :two_stages(_, _) | :after_two_stages(_, _, _)
  spec start = if question.start() is some(level) { level.dbm } else { 0 }
  claim (walk_through(question) is not none) == has_parts
  claim if walk_through(question) is some(walk) {
    walk.landings.size == walk.moves.size + 1
      and walk.landings[0].units
        == if question is :margin(passage, _) { passage.reading().units } else { 10 * start }
      and (every at in 0..walk.moves.size {
        walk.landings[at + 1] == walk.landings[at] + walk.moves[at]
      })
      and walk.landings[walk.moves.size] == walk.landings[0] + walk.moves.sum()
      and walk.landings[walk.moves.size].units == 10 * (start + total(question.worked_hops()))
  }
}
