// Proves the rule about detours for every history, by following a drive with a plain account of
// what its driver is owed. The page never runs this.
import ./drive { Card, Drive, Stop }
import ./paths { Path }
import ./questions { Attempt }
import ./skills { Skill }

// All that the page can do to a drive. A hop or an answer may be on any card, as a stale tab's is.
// The rig may be another one at every step.
pub type Event =
  | hop(Card)
  | answer(Stop)
  | go_on(seed: u32, rig: Path?)
  | choose(Skill, seed: u32, rig: Path?)

pub fn apply(edit trip: Drive, event: Event) {
  match event {
    :hop(card) => trip.note_hop(card)
    :answer(stop) => trip.record(stop)
    :go_on(seed, rig) => trip.go_on(seed, rig)
    :choose(skill, seed, rig) => trip.practice(skill, seed, rig)
  }
}

// `to_go` more right answers on `skill` end the detour. `debts` has each skill that a miss has
// called for, the latest to be taken up first, until a detour on it ends. After those, `missed` is
// asked again.
data Account { to_go: Int = 0, skill: Skill = :tens, debts: List<Skill> = [], missed: Card? = none }

// Whatever happens from the first visit on, each question is the one that's due.
pub fn detours_keep_their_word(events: [Event]) -> Bool {
  claim result

  var trip = Drive {}, owed = Account {}
  for event in events {
    // Each step keeps the drive and the account together, which is the whole of the proof.
    invariant agree(trip, owed)

    if not take_step(edit trip, edit owed, event) { return false }
  }

  true
}

// Going on begins the detour that was offered. That holds for any drive, whichever page saved it.
pub fn the_offered_detour_begins(take trip: Drive, seed: u32, rig: Path?) -> Bool {
  claim result

  offered = trip.offered_detour() else return true
  trip.go_on(seed, rig)
  asked_by(trip) is some(card) and card.reason == :practice and card.skill == offered
}

fn Account.note_answer(edit self, stop: Stop) {
  if not stop.is_right() {
    // Any miss starts the count again, and it's the first one that comes back.
    (@to_go, @skill) = (2, stop.remedy())
    @debts = [@skill] + @other_debts()
    if @missed is none { @missed = Card { ..stop.card, reason: :second_look } }
  } else if @to_go > 1 {
    @to_go -= 1
  } else if @to_go == 1 {
    @debts = @other_debts()
    @to_go = 0
    if @debts.first() is some(next) { (@to_go, @skill) = (2, next) }
  } else {
    @missed = none
  }
}

fn Account.note_choice(edit self, skill: Skill) {
  (@to_go, @skill) = (3, skill)
  if @debts.has(skill) { @debts = [skill] + @other_debts() }
}

fn Account.other_debts(self) -> List<Skill> { @debts.filter(debt => debt != @skill) }

fn Account.is_due(self, card: Card) -> Bool {
  if @to_go > 0 { return card.reason == :practice and card.skill == @skill }
  if @missed is some(missed) { card == missed } else { card.reason == :main_road }
}

fn take_step(edit trip: Drive, edit owed: Account, event: Event) -> Bool {
  proved require agree(trip, owed)
  claim result and agree(trip, owed)

  // No step loses an answer before the log has shown it, and only an answer changes the bars.
  claim if old trip.phase != :finished {
    trip.stops == old trip.stops
      or (event is :answer(stop) and trip.stops == old trip.stops + [stop])
  }

  claim if event is not :answer(_) { identical(trip.coverage, old trip.coverage) }

  match event {
    :hop(card) => trip.note_hop(card)
    :answer(stop) => answer_in_both(edit trip, edit owed, stop)
    :go_on(seed, rig) => go_on_by_the_account(edit trip, owed, seed, rig)
    :choose(skill, seed, rig) => choose_in_both(edit trip, edit owed, skill, seed, rig)
  }

  card = asked_by(trip) else return true
  owed.is_due(card)
}

// These are proved one at a time, since they're too much for the prover together.
fn answer_in_both(edit trip: Drive, edit owed: Account, stop: Stop) {
  proved require agree(trip, owed)
  claim agree(trip, owed)

  if stop.card == asked_by(trip) { owed.note_answer(stop) }
  trip.record(stop)
  prove same_detour(trip, owed)
  prove same_missed(trip, owed)
  prove same_debts(trip, owed)
}

fn go_on_by_the_account(edit trip: Drive, owed: Account, seed: u32, rig: Path?) {
  proved require agree(trip, owed)
  claim agree(trip, owed)

  trip.go_on(seed, rig)
}

fn choose_in_both(edit trip: Drive, edit owed: Account, skill: Skill, seed: u32, rig: Path?) {
  proved require agree(trip, owed)
  claim agree(trip, owed)

  owed.note_choice(skill)
  trip.practice(skill, seed, rig)
  prove same_detour(trip, owed)
  prove same_missed(trip, owed)
  prove same_debts(trip, owed)
}

pub fn asked_by(trip: Drive) -> Card? {
  if trip.phase is :asking(card) { card } else { none }
}

spec fn agree(trip: Drive, owed: Account) -> Bool {
  same_detour(trip, owed)
    and same_debts(trip, owed)
    and same_missed(trip, owed)
    and if trip.phase is :asking(card) { owed.is_due(card) and trip.stops.size < 12 } else { true }
}

spec fn same_detour(trip: Drive, owed: Account) -> Bool {
  detour = trip.detour else return owed.to_go == 0
  detour.left == owed.to_go and detour.left > 0 and detour.skill == owed.skill
}

// The account's debts include the detour's own, if it has one, and none is owed twice.
spec fn same_debts(trip: Drive, owed: Account) -> Bool {
  detour = trip.detour else return owed.debts.is_empty() and trip.waiting.is_empty()
  detour.is_owed is some(is_owed)
    and owed.debts == if is_owed { [detour.skill] + trip.waiting } else { trip.waiting }
    and not trip.waiting.has(detour.skill)
    and trip.waiting.all_distinct(skill => skill)
}

// A drive lets go of its missed card while that's being asked again, and the account doesn't.
spec fn same_missed(trip: Drive, owed: Account) -> Bool {
  if trip.phase is :asking(card) and card.reason == :second_look {
    trip.missed is none and owed.missed == card
  } else if trip.missed is some(missed) {
    owed.missed == Card { ..missed, reason: :second_look }
  } else {
    owed.missed is none
  }
}
