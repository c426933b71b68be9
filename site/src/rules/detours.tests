import json
import ./examples { said }
import ./hops { Hop }

type Move = right | wrong | hop_once | show_me | pick_a_skill

// A generated Event almost never names the card that's on the sign, so these moves do.
fn play(edit trip: Drive, edit owed: Account, move: Move, seed: u32, rig: Path?) {
  card = asked_by(trip) else panic("nothing is being asked")
  event: Event = match move {
    :right => :answer(Stop { card, attempt: :hopped(card.question.worked_hops()) })
    :wrong => :answer(Stop { card, attempt: said("999 dBm") })
    :hop_once => :answer(Stop { card, attempt: :hopped([Hop.all[Int(seed) % Hop.all.size]]) })
    :show_me => :answer(Stop { card, attempt: none })
    :pick_a_skill => :choose(Skill.all[Int(seed) % Skill.all.size], seed, rig)
  }

  // The second `go_on` gets past the log at the end of a drive.
  for next in [event, :go_on(seed, rig), :go_on(seed, rig)] {
    expect take_step(edit trip, edit owed, next)
    expect json.try_decode<Drive>(json.encode(trip)) == trip
  }
}

// The proof doesn't cover a panic while dealing, or a reload.
test "any history can be played and saved, and right answers then settle it" (
  moves: List<(Move, u32, Path?)>,
) {
  var trip = Drive {}, owed = Account {}
  for (move, seed, rig) in moves { play(edit trip, edit owed, move, seed, rig) }

  // A picked skill takes three answers, each waiting one two, and the missed question one.
  for seed in 0..4 + 2 * owed.other_debts().size {
    play(edit trip, edit owed, :right, u32(seed), none)
  }

  expect asked_by(trip)?.reason == :main_road and trip.missed is none
}
