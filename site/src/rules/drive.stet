// A drive is a dozen stops, with a question at each. A slip starts a detour, which practices the
// skill that failed. Once no detour is left, the first question that was missed comes back.
import json { Json }
import random
import ./coverage { Coverage }
import ./dealing { deal, deal_ratio_like }
import ./hops { Chain, total }
import ./levels { Level }
import ./paths { Path }
import ./questions { Attempt, Question }
import ./skills { Skill }
import ./slips { Slip, slip_in }

// To follow today's drive, skip this part and the calls of its `update_old_detour`. That only fills
// in an `is_owed` that an older page left out.
part old_saves/detours_before_waiting

pub const stops_per_drive = 12
const detour_length = 2
const chosen_detour_length = 3

// Why a question is being asked.
pub type Reason = main_road | practice | second_look

pub data Card { question: Question, skill: Skill, scene: u8 = 0, reason: Reason = :main_road }

// A card that's been answered. It has no attempt if the driver asked to be shown.
pub data Stop { card: Card, attempt: Attempt? }

// It ends once `left` more answers are right. It's owed if there's a miss behind it, and isn't if
// it was only picked.
pub data Detour { skill: Skill, left: u8, is_owed: Bool? = none }

// The page opens on the drop that it's there to explain.
const first_card = Card {
  question: :gap_as_ratio(Level { dbm: -80 }, Level { dbm: -96 }),
  skill: :mixing,
}

pub type Phase = asking(Card) | reviewing(Stop) | finished

pub data Drive {
  phase: Phase = :asking(first_card),
  stops: List<Stop> = [],
  detour: Detour? = none,
  // The skills whose detours are still owed after this one, in the order that they'll come.
  waiting: List<Skill> = [],
  missed: Card? = none,
  // A ratio question that had a sign error. Practice on signs asks ones like it until one is right.
  missed_ratio: Question? = none,
  coverage: Coverage = Coverage {},
  // Whether a hop has been laid, in any tab, since the card on the sign was asked.
  is_helped: Bool = false,
}

pub Drive is Json { is_saved = true }

pub fn Stop.is_right(self) -> Bool {
  claim result == (@attempt is not none and @slip() is none)

  @attempt is some(attempt) and @card.question.accepts(attempt)
}

pub fn Stop.slip(self) -> Slip? { slip_in(@card.question, try @attempt) }

// The driver's own hops if they got there, and otherwise the worked ones.
pub fn Stop.right_hops(self) -> Chain {
  claim total(result) == @card.question.change()

  if @attempt is some(:hopped(chain)) and @is_right() {
    chain
  } else {
    @card.question.worked_hops()
  }
}

// The change that a wrong answer amounts to, if that's near enough to draw beside the right one.
pub fn Stop.wrong_landing(self) -> Int? {
  change = try slips.landing(@card.question, try @attempt)
  if 0 < (change - @card.question.change()).abs() <= 60 { change } else { none }
}

// What to practice if this stop wasn't right.
pub fn Stop.remedy(self) -> Skill {
  claim if @attempt is some(attempt)
      and slip_in(@card.question, attempt) is some(slip)
      and slip.remedy(@card.question) is some(skill) {
    result == skill
  } else {
    result == @card.skill
  }

  @slip()?.remedy(@card.question) else @card.skill
}

fn Stop.is_sign_error_in_a_ratio(self) -> Bool {
  @card.question.unit() == :times and @slip()?.remedy(@card.question) == :signs
}

// The card that's on the sign.
pub fn Drive.card(self) -> Card? {
  match @phase {
    :asking(card) => card
    :reviewing(stop) => stop.card
    :finished => none
  }
}

pub fn Drive.answered(self) -> Stop? {
  if @phase is :reviewing(stop) { stop } else { none }
}

// The detour that a miss's verdict offers, unless the log comes first. It doesn't go by the miss,
// since the page that saved the drive may have called that something else.
pub fn Drive.offered_detour(self) -> Skill? {
  stop = try @answered()
  if stop.is_right() or @stops.size >= stops_per_drive { none } else { @detour?.skill }
}

// The skills to be practiced after the one on the sign, in order. On a verdict, the next detour may
// already have begun.
pub fn Drive.skills_to_come(self) -> List<Skill> {
  if @detour is some(detour) and detour.skill != @card()?.skill {
    [detour.skill] + @waiting
  } else {
    @waiting
  }
}

pub fn Drive.was_last_hopped(self) -> Bool { @stops.last()?.attempt is some(:hopped(_)) }

pub fn Drive.right_count(self) -> Int { @stops.count(stop => stop.is_right()) }

pub fn Drive.most_missed(self) -> Skill? {
  remedies = @stops.filter(stop => not stop.is_right()).map(stop => stop.remedy())
  remedies.max_by(skill => remedies.count(other => other == skill))
}

pub fn Drive.stop_number(self) -> Int {
  if @phase is :asking(_) { @stops.size + 1 } else { @stops.size }
}

// A hop on a card that's no longer being asked, as in a stale tab, is no help with the one that is.
pub fn Drive.note_hop(edit self, card: Card) {
  if @phase == Phase.asking(card) { @is_helped = true }
}

// Does nothing unless the stop's card is the one being asked, so no answer counts twice.
pub fn Drive.record(edit self, stop: Stop) {
  spec was_asked = old @phase == Phase.asking(stop.card)
  claim if not was_asked { identical(self, old self) }
  claim if was_asked {
    @phase == Phase.reviewing(stop) and @stops == old @stops + [stop]
  }

  claim if was_asked and not stop.is_right() {
    @detour is some(detour) and detour.skill == stop.remedy()
  }

  claim if was_asked and not stop.is_right() and @stops.size < 12 {
    @offered_detour() == stop.remedy()
  }

  if @phase != Phase.asking(stop.card) { return }
  if not stop.is_right() { @update_old_detour() }

  @stops.push(stop)
  @phase = :reviewing(stop)
  if stop.is_right() {
    used_hops = @is_helped or stop.attempt is some(:hopped(_))
    @coverage.gain(stop.card.skill, used_hops)
    @shorten_detour()
    if stop.card.skill == :signs { @missed_ratio = none }
  } else {
    @coverage.lose(stop.remedy())
    @turn_off(stop.remedy(), detour_length, is_for_a_miss: true)
    if @missed is none { @missed = stop.card }
    if stop.is_sign_error_in_a_ratio() { @missed_ratio = stop.card.question }
  }
}

// Starts a detour, which takes over whatever was owed on its skill.
fn Drive.turn_off(edit self, skill: Skill, length: u8, is_for_a_miss: Bool) {
  if @detour is some(interrupted) and interrupted.is_owed == true {
    @waiting.insert(0, interrupted.skill)
  }

  @detour = Detour { skill, left: length, is_owed: is_for_a_miss or @waiting.has(skill) }
  @waiting.retain(other => other != skill)
}

fn Drive.shorten_detour(edit self) {
  detour = @detour else return
  @detour = if detour.left > 1 {
    Detour { ..detour, left: detour.left - 1 }
  } else if @waiting.is_empty() {
    none
  } else {
    Detour { skill: @waiting.remove(0), left: detour_length, is_owed: true }
  }
}

// Leaves an answered stop for the next one, or the end of a drive for a new drive. A new question
// on a path uses `rig`, and keeps its own copy.
pub fn Drive.go_on(edit self, seed: u32, rig: Path? = none) {
  claim match old @phase {
    :asking(_) => identical(self, old self)
    :reviewing(_) if old @stops.size >= 12 =>
      identical(self, Drive { ..old self, phase: :finished })
    :reviewing(_) => @phase is :asking(_) and @stops == old @stops
    :finished => @phase is :asking(_) and @stops.size < 12
  }

  claim if old @phase is not :asking(_)
      and @phase is :asking(card)
      and old @detour is some(detour) {
    card.skill == detour.skill
  }

  if @phase is not :asking(_) { @advance(seed, rig) }
}

// Turns off to practice a skill, at once unless the log is due. A missed question still comes back
// afterward.
pub fn Drive.practice(edit self, skill: Skill, seed: u32, rig: Path? = none) {
  claim if old @phase is :reviewing(_) and old @stops.size >= 12 {
    @phase == :finished
  } else {
    @phase is :asking(card) and card.skill == skill and @stops.size < 12
  }

  if @phase is :asking(card) and card.reason == :second_look { @missed = card }
  @update_old_detour()
  @turn_off(skill, chosen_detour_length, is_for_a_miss: false)
  @advance(seed, rig)
}

fn Drive.advance(edit self, seed: u32, rig: Path?) {
  if @phase is :reviewing(_) and @stops.size >= stops_per_drive {
    @phase = :finished
  } else {
    @ask_next(seed, rig)
  }
}

fn Drive.ask_next(edit self, seed: u32, rig: Path?) {
  if @stops.size >= stops_per_drive { @stops.clear() }
  var rng = random.new(seed)
  card = if @detour is some(detour) {
    @fresh_card(edit rng, detour.skill, :practice, rig)
  } else if @missed.take() is some(missed) {
    Card { ..missed, reason: :second_look }
  } else {
    skill = @choose_skill(edit rng)
    @fresh_card(edit rng, skill, :main_road, rig)
  }

  @phase = :asking(card)
  @is_helped = false
}

fn Drive.choose_skill(self, edit rng: random.Rng) -> Skill {
  latest = @stops.last()?.card.skill
  weights = Skill.all.map(skill => if skill == latest { 0.0 } else { F64(@coverage.weight(skill)) })
  Skill.all[rng.weighted(weights) else panic("the first four skills always have weight")]
}

// Tries not to repeat a question within a drive, though a long detour can use up a skill's supply.
fn Drive.fresh_card(self, edit rng: random.Rng, skill: Skill, reason: Reason, rig: Path?) -> Card {
  claim result.skill == skill and result.reason == reason

  var question = @question_on(edit rng, skill, rig)
  for _ in 0..20 {
    is_repeat = @card()?.question == question or @stops.any(stop => stop.card.question == question)
    if not is_repeat { break }
    question = @question_on(edit rng, skill, rig)
  }

  Card { question, skill, scene: u8(rng.below(240)), reason }
}

fn Drive.question_on(self, edit rng: random.Rng, skill: Skill, rig: Path?) -> Question {
  is_hard = @coverage.bars(skill) >= 2
  if skill == :signs and @missed_ratio is some(missed) {
    deal_ratio_like(edit rng, missed, is_hard)
  } else {
    deal(edit rng, skill, is_hard, rig)
  }
}
