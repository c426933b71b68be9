// Proves the rule about hops and bars for every history. The page never runs this.
import ./detours { Event, apply, asked_by }
import ./drive { Drive }
import ./skills { Skill }

// Whatever happens from the first visit on, an answer that hops helped never earns a fourth or
// fifth bar, and every other right answer earns a bar if there's room.
pub fn top_bars_are_earned_unhelped(events: [Event], skill: Skill) -> Bool {
  claim result

  var trip = Drive {}, has_hopped = false
  for event in events {
    invariant if trip.phase is :asking(_) { trip.is_helped == has_hopped } else { not has_hopped }

    asked = asked_by(trip)
    had = trip.coverage.bars(skill)
    apply(edit trip, event)
    earned = trip.coverage.bars(skill) - had
    match event {
      :answer(stop) if stop.card == asked => {
        most = if has_hopped or stop.attempt is some(:hopped(_)) { 3 } else { 5 }
        if had >= most and earned > 0 { return false }
        if had < most and stop.is_right() and stop.card.skill == skill and earned != 1 {
          return false
        }

        has_hopped = false
      }
      _ if earned != 0 => return false
      :hop(card) if card == asked => has_hopped = true
      :choose(_, _, _) => has_hopped = false
      else => {}
    }
  }

  true
}
