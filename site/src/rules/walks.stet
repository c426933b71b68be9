// The part of a worked answer that comes before the hops. It walks through a question's parts, one
// at a time.
import ./questions { Question }

// `moves` has the decibels that each part adds, in the order that they're taken. `landings` has the
// start, and then where each move ends. Those are levels, or changes if the question has no level.
pub data Walk { moves: List<Int>, landings: List<Int> }

// Returns none for a question that has no parts to go through.
pub fn walk_through(question: Question) -> Walk? {
  match question {
    :two_stages(first, second) | :after_two_stages(_, first, second) => {
      start: Int = question.start()?.dbm else 0
      Walk { moves: [first, second], landings: [start, start + first, start + first + second] }
    }
    :along(passage) => Walk {
      moves: passage.path.parts.map(part => Int(part.decibels())),
      landings: passage.path.forward(passage.outside),
    }
    :back(passage) | :margin(passage, _) => Walk {
      moves: passage.path.parts.reversed().map(part => Int(-part.decibels())),
      landings: passage.path.back(passage.reading()),
    }
    :to_ratio(_) | :to_decibels(_) | :gap(_, _) | :gap_as_ratio(_, _) => none
    :after_stage(_, _) | :after_ratio(_, _) | :together(_, _) => none
  }
}
