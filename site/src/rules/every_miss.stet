// Proves that no slip goes unpracticed, without going by the order of detours. The page never runs
// this.
import ./detours { Event, apply, asked_by }
import ./drive { Drive, Stop }
import ./skills { Skill }

// Whatever happens from the first visit on, a miss that calls for this skill gets two right answers
// in a row on it, before the missed question or the main road comes back.
pub fn every_miss_is_practiced(events: [Event], skill: Skill) -> Bool {
  claim result

  var trip = Drive {}, needed = 0
  for event in events {
    // Until it has had those answers, the skill is either being practiced or waiting.
    invariant will_practice(trip, skill, needed)

    follow(edit trip, edit needed, skill, event)
    if needed > 0 and asked_by(trip) is some(card) and card.reason != :practice { return false }
  }

  true
}

// `needed` is how many more right answers in a row the skill has to get.
fn follow(edit trip: Drive, edit needed: Int, skill: Skill, event: Event) {
  proved require will_practice(trip, skill, needed)
  claim will_practice(trip, skill, needed)

  if event is :answer(stop) and stop.card == asked_by(trip) {
    if not stop.is_right() and stop.remedy() == skill {
      needed = 2
    } else if needed > 0 {
      needed = if stop.is_right() and stop.card.skill == skill { needed - 1 } else { 2 }
    }
  }

  apply(edit trip, event)
}

spec fn will_practice(trip: Drive, skill: Skill, needed: Int) -> Bool {
  if needed == 0 { return true }
  detour = trip.detour else return false
  1 <= needed <= 2
    and (if trip.phase is :asking(card) {
      card.reason == :practice and card.skill == detour.skill
    } else {
      true
    })
    and if detour.skill == skill {
      detour.is_owed == true and detour.left >= needed
    } else {
      trip.waiting.has(skill)
    }
}
