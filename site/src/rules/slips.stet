// Works out which mistake would lead to a wrong answer. Start at `slip_in`, which has the order
// that they're tried in.
import ./decibels { Decibels, FivePlaces }
import ./fits { Fit, lands_either_way, lands_on }
import ./hops { Chain, Hop, total }
import ./levels { Level }
import ./paths { Cable, Part, Passage, Path, PathPart }
import ./questions { Attempt, Question, Signals, Stage, is_ratio_for }
import ./ratios { Fraction, taught_ratio }
import ./skills { Skill, skill_for }
import ./stages { NamedStage, named_stages }
import ./typed { Unit }

part path_slips
part spotting
part spotting_proofs
part spotting_words

// A slip that's made on one thing holds that thing, so that the advice can name it.
pub type Slip =
  | wrong_way
  | dropped_minus
  | part_reversed(PathPart)
  | step_reversed  // A hop, or one of two stages.
  | negative_ratio
  | not_undone
  | ignored_path
  | left_out_part(PathPart)
  | left_out_stage(NamedStage)
  | forgot_length(PathPart, Cable)
  | one_signal(Signals)
  | multiplied_level
  | multiplied_decibels
  | added_factors
  | decibels_as_times
  | tripled
  | level_for_ratio
  | ratio_for_level
  | divided_levels
  | added_levels
  | miscounted_tens
  | miscounted_threes
  | astray

pub fn Slip.title(self) -> Str {
  claim result.starts_with("Sign error") == (is_about_signs(self) or self == :not_undone)

  match self {
    :wrong_way => "Sign error: the wrong way"
    :dropped_minus => "Sign error: a lost minus"
    :part_reversed(_) | :step_reversed => "Sign error: one step reversed"
    :negative_ratio => "Sign error: a negative ratio"
    :not_undone => "Sign error: didn’t undo the path"
    :ignored_path => "Ignored the path"
    :left_out_part(_) | :left_out_stage(_) => "Left out a part"
    :forgot_length(_, _) => "Forgot the cable’s length"
    :one_signal(_) => "Counted only one signal"
    :multiplied_level => "Multiplied a level"
    :multiplied_decibels => "Multiplied decibels"
    :added_factors => "Added the factors"
    :decibels_as_times => "Decibels taken for times"
    :tripled => "3 dB taken for triple"
    :level_for_ratio => "A level in place of a ratio"
    :ratio_for_level => "A ratio in place of a level"
    :divided_levels => "Divided two levels"
    :added_levels => "Added levels together"
    :miscounted_tens => "Miscounted the tens"
    :miscounted_threes => "Miscounted the threes"
    :astray => "Not quite"
  }
}

// What to practice after this slip, unless it points at nothing in particular.
pub fn Slip.remedy(self, question: Question) -> Skill? {
  match self {
    :wrong_way | :dropped_minus | :part_reversed(_) | :step_reversed | :negative_ratio => :signs
    :not_undone => :working_back
    :ignored_path if question is :back(_) => :working_back
    :ignored_path if question is :margin(_, _) => :pass_or_fail
    :ignored_path | :left_out_part(_) | :left_out_stage(_) | :forgot_length(_, _) => :along_path
    :one_signal(_) => :powers
    :multiplied_level | :multiplied_decibels | :added_factors => :adding
    :level_for_ratio | :ratio_for_level | :divided_levels => :levels
    :added_levels => if question is :together(_, _) { :powers } else { :levels }
    :miscounted_tens => :tens
    :miscounted_threes | :tripled => :threes
    :decibels_as_times => skill_for(question.change())
    :astray => none
  }
}

// The first slip in this list that fits is the one that's named.
pub fn slip_in(question: Question, attempt: Attempt) -> Slip? {
  claim (result is none) == question.accepts(attempt)
  claim never panics

  // This function is too long for a proof to look inside, so the lemmas on spotting go by these.
  claim keeps_its_order(question, attempt, result)
  claim question.accepts(attempt) or exact_slip_on_a_path_in(question, attempt) returns _
  claim ends_before_path_slips(question, attempt)
    or path_slip_in(question, attempt, :within_a_tenth) returns _

  if question.accepts(attempt) { return none }
  proof a_level_on_the_wrong_side_is_a_sign_error(question, attempt)
  exact_slip_on_a_path_in(question, attempt)
    else sign_error_in(question, attempt, :within_a_tenth)
    else path_slip_in(question, attempt, :within_a_tenth)
    else mix_up_in(question, attempt)  // A level for a ratio, and the like.
    else product_in(question, attempt)  // Stages or hops multiplied.
    else unsigned_sign_error_in(question, attempt)  // A sign error that has also lost its minus.
    else slip_in_number(question, attempt)  // A multiplied level, 3 dB for triple, and the like.
    else unsigned_readings_in(question, attempt)  // Readings copied or added, without their minus.
    else omission_in(question, attempt)  // A stage or a signal left out.
    else some(slip_in_landing(question, attempt))  // A miscount, or else "Not quite".
}

// On a path, two slips can be as little as a tenth apart. So one that gives exactly the typed
// number comes before any that's only near it.
fn exact_slip_on_a_path_in(question: Question, attempt: Attempt) -> Slip? {
  claim never panics
  claim terminates

  if question.passage() is none or attempt is :hopped(_) { return none }
  sign_error_in(question, attempt, :exactly) else path_slip_in(question, attempt, :exactly)
}

// The first that fits wins here too.
fn sign_error_in(question: Question, attempt: Attempt, fit: Fit) -> Slip? {
  if attempt is :said(ratio, :times) { return sign_error_in_ratio(question, ratio) }
  dropped_minus_in(question, attempt, fit)
    else wrong_way_in(question, attempt, fit)
    else path_not_undone_in(question, attempt, fit)
    else reversed_part_in(question, attempt, fit)
    else reversed_step_in(question, attempt, fit)
}

fn dropped_minus_in(question: Question, attempt: Attempt, fit: Fit) -> Slip? {
  if attempt is not :said(_, :dbm) { return none }
  change = FivePlaces(-question.answer_in_decibels() - question.origin())
  if lands_on(question, attempt, change, fit) { :dropped_minus } else { none }
}

fn wrong_way_in(question: Question, attempt: Attempt, fit: Fit) -> Slip? {
  // On the way back along a path, the wrong way is forward, which has its own name.
  if question is :back(_) { return none }
  if lands_on(question, attempt, FivePlaces(-question.change()), fit) { :wrong_way } else { none }
}

fn reversed_step_in(question: Question, attempt: Attempt, fit: Fit) -> Slip? {
  if attempt is :hopped(chain) and has_a_hop_reversed(question, chain) { return :step_reversed }
  :two_stages(first, second) | :after_two_stages(_, first, second) = question else return none
  change = FivePlaces(first - second)
  if lands_either_way(question, attempt, change, fit) { :step_reversed } else { none }
}

// A driver who thinks of -80 dBm as 80 can make a sign error and lose the minus too.
fn unsigned_sign_error_in(question: Question, attempt: Attempt) -> Slip? {
  sign_error_in(question, try with_minus_restored(attempt), :within_a_tenth)
}

fn with_minus_restored(attempt: Attempt) -> Attempt? {
  :said(value, :dbm) = attempt else return none
  if value.top > 0 { :said(value.negated(), :dbm) } else { none }
}

fn sign_error_in_ratio(question: Question, ratio: Fraction) -> Slip? {
  if ratio.top == 0 or is_second_reading(question, ratio) { return none }
  size = if ratio.top < 0 { ratio.negated() } else { ratio }
  is_right_size =
    question.accepts(:said(size, :times)) or question.accepts(:said(size.inverted(), :times))
  if not is_right_size { return none }
  if ratio.top < 0 { :negative_ratio } else { :wrong_way }
}

fn has_a_hop_reversed(question: Question, chain: Chain) -> Bool {
  error = total(chain) - question.change()
  chain.size == question.worked_hops().size and chain.any(hop => error == 2 * hop.decibels)
}

// An answer of the wrong sort: a level, a change or a number of times in place of another.
fn mix_up_in(question: Question, attempt: Attempt) -> Slip? {
  :said(value, unit) = attempt else return none
  match (question.unit(), unit) {
    (:dbm, :dbm) if value.is_within_a_tenth_of(question.change()) => :ratio_for_level
    (:db, :db) | (:times, :times) if is_second_reading(question, value) => :level_for_ratio
    (:dbm, :dbm) | (:db, :db) | (:times, :times) => none
    (:dbm, _) => :ratio_for_level
    (_, :dbm) => :level_for_ratio
    else => :decibels_as_times
  }
}

fn is_second_reading(question: Question, value: Fraction) -> Bool {
  question is :gap(_, to) | :gap_as_ratio(_, to) and value.is_within_a_tenth_of(to.dbm)
}

fn product_in(question: Question, attempt: Attempt) -> Slip? {
  product = match question {
    :two_stages(first, second) | :after_two_stages(_, first, second) => first * second
    :to_decibels(_) | :after_ratio(_, _) | :together(_, _) => {
      // Hops that are laid out get added by the page. And the product of tens alone is just the
      // number of times, which is another slip.
      if attempt is :hopped(_) or question.change() % 10 == 0 { return none }
      product_of_hops(question.worked_hops())
    }
    :to_ratio(_) | :gap(_, _) | :gap_as_ratio(_, _) | :after_stage(_, _) => return none
    // `path_slip_in` has already tried these.
    :along(_) | :back(_) | :margin(_, _) => return none
  }

  is_multiplied = lands_either_way(question, attempt, FivePlaces(product), :within_a_tenth)
  if is_multiplied { :multiplied_decibels } else { none }
}

fn slip_in_number(question: Question, attempt: Attempt) -> Slip? {
  claim result is none | some(
    :added_levels | :decibels_as_times | :multiplied_level | :divided_levels | :added_factors
      | :tripled
  )

  :said(value, unit) = attempt else return none
  match unit {
    :dbm => slip_in_level(question, value.to_float())
    :db => slip_in_change(question, value.to_float())
    :times => slip_in_ratio(question, value.to_float())
  }
}

fn slip_in_level(question: Question, dbm: F64) -> Slip? {
  start = F64((try question.start()).dbm)
  times = times_in(question)
  if question is :together(_, _) and dbm.abs() == -start * times { return :added_levels }
  if question is :after_ratio(_, _) | :together(_, _) and (dbm - start).abs() == times {
    return :decibels_as_times
  }

  for factor in [times, F64(question.change().abs())] {
    if factor < 2.0 { continue }
    if dbm.is_near(start * factor, 0.5) or dbm.is_near(start / factor, 0.5) {
      return :multiplied_level
    }

    if dbm == -start * factor { return :multiplied_level }
  }

  none
}

fn slip_in_change(question: Question, db: F64) -> Slip? {
  size = db.abs()
  match question {
    :gap(from, to) if size == -F64(from.dbm + to.dbm) => :added_levels
    :gap(from, to) if size != 1.0 and is_quotient(size, from, to) => :divided_levels
    :to_decibels(_) | :gap(_, _) if size == times_in(question) => :decibels_as_times
    else => none
  }
}

fn slip_in_ratio(question: Question, ratio: F64) -> Slip? {
  times = max(ratio.abs(), 1.0 / ratio.abs())
  if times.is_near(F64(question.change().abs()), 0.01) { return :decibels_as_times }
  if question is :gap_as_ratio(from, to) and is_quotient(times, from, to) { return :divided_levels }

  // The last two mistakes only have one obvious result if every hop goes the same way.
  worked = question.worked_hops()
  if worked.size < 2 or skill_for(question.change()) == :hopping_back { return none }
  sum_of_factors = worked.sum(hop => if hop.decibels.abs() == 3 { 2 } else { 10 })
  if times.is_near(F64(sum_of_factors), 0.01) { return :added_factors }
  if times.is_near(F64(product_of_hops(question.worked_hops())), 0.01) { return :tripled }
  none
}

// The second of two readings, or their sum, whatever its sign.
fn unsigned_readings_in(question: Question, attempt: Attempt) -> Slip? {
  :said(value, unit) = attempt else return none
  size = value.to_float().abs()

  // 100 times is likelier to come from miscounted hops than from a reading of -100 dBm.
  if unit == :times and is_a_worked_ratio(size) { return none }
  match question {
    :gap(_, to) | :gap_as_ratio(_, to) if size == -F64(to.dbm) => :level_for_ratio
    :gap_as_ratio(from, to) if size == -F64(from.dbm + to.dbm) => :added_levels
    else => none
  }
}

fn is_a_worked_ratio(times: F64) -> Bool {
  for change in 0..=100 {
    if taught_ratio(change).to_float() == times { return true }
  }

  false
}

// An answer that counts just one of two stages, or just one of several signals.
fn omission_in(question: Question, attempt: Attempt) -> Slip? {
  if question is :together(_, signals) and lands_on(question, attempt, 0, :within_a_tenth) {
    return :one_signal(signals)
  }

  :two_stages(first, second) | :after_two_stages(_, first, second) = question else return none
  (leading, following) = named_stages(first, second)
  if lands_on(question, attempt, FivePlaces(second), :within_a_tenth) {
    :left_out_stage(leading)
  } else if lands_on(question, attempt, FivePlaces(first), :within_a_tenth) {
    :left_out_stage(following)
  } else {
    none
  }
}

// What a wrong answer is called by nothing but where it lands.
fn slip_in_landing(question: Question, attempt: Attempt) -> Slip {
  change = landing(question, attempt) else return :astray
  error = change - question.change()
  if change == -question.change() { return :wrong_way }
  match error.abs() {
    10 | 20 => :miscounted_tens
    3 | 6 | 9 => :miscounted_threes
    else => :astray
  }
}

// The whole change in dB that an answer amounts to, if there is one.
pub fn landing(question: Question, attempt: Attempt) -> Int? {
  claim if result is some(change) { change.abs() <= 2 * ratios.max_part }

  match attempt {
    :hopped(chain) => total(chain)
    :said(_, unit) if unit != question.unit() => none
    :said(value, :times) => change_for_ratio(value, is_drop: question.change() < 0)
    :said(value, _) => {
      if value.top % value.bottom != 0 { return none }
      value.top / value.bottom - question.answer_in_decibels() + question.change()
    }
  }
}

fn change_for_ratio(value: Fraction, is_drop: Bool) -> Int? {
  for change in -100..=100 {
    if is_drop and is_ratio_for(value, change) { return change }
    if value.is_about(taught_ratio(change)) { return change }
  }

  none
}

// Whether a number is about what comes of dividing one reading by the other.
fn is_quotient(number: F64, from: Level, to: Level) -> Bool {
  number.is_near(F64(min(from.dbm, to.dbm)) / F64(max(from.dbm, to.dbm)), 0.05)
}

// How many times stronger or weaker the question's change is.
fn times_in(question: Question) -> F64 { taught_ratio(question.change().abs()).to_float() }

fn product_of_hops(chain: Chain) -> Int {
  claim result == hops_multiplied(chain) and result <= 100_000_000_000_000

  var product = 1
  for at, hop in chain {
    invariant product == hops_multiplied(chain[..at]) and product <= 10.pow(at)

    product *= hop.decibels.abs()
  }

  product
}
