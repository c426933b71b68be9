// Explains a slip with the numbers of the question that it was made on.
import ./decibels { Decibels }
import ./hops { total }
import ./notation { db, dbm, direction, factor, in_tenths, meaning, number, product_of, sum_of }
import ./paths { PathPart }
import ./questions { Attempt, Question }
import ./ratios { taught_ratio }
import ./slips { Slip }
import ./wording { effect, part_name }

// Where a slip has several arms, the last is for any question that the others don't suit.
pub fn explain(slip: Slip, question: Question) -> Text {
  change = question.change()
  worked = question.worked_hops()
  match slip {
    :wrong_way | :added_levels if question is :margin(passage, mark) => "The margin is the level outside minus the mark. That’s the distance from {dbm(mark.dbm)} to {dbm(passage.outside.dbm)}, which is {db(change)}."
    :wrong_way if question.unit() == :times => "The signal gets {direction(change)}, so the power is {factor(taught_ratio(change))}, and not {factor(taught_ratio(-change))}."
    :wrong_way if change < 0 =>
      "The signal gets weaker, so the change is minus, and a reading moves further below zero."
    :wrong_way =>
      "The signal gets stronger, so the change is plus, and a reading moves up toward zero."
    :added_levels if question is :together(_, signals) => "Adding levels doesn’t add their powers. Together these have {signals.name} times the power of one, which is just {db(change)}."
    :added_levels => "The sum of two levels means nothing. Take the first from the second, to get the distance between them."
    :dropped_minus =>
      "A received signal is far below 1 milliwatt, which is 0 dBm, so its level keeps its minus."
    :part_reversed(part) if question is :along(_) =>
      "{went_the_wrong_way(part)}, so it counts as {db(part.gain())}."
    :part_reversed(part) => "{went_the_wrong_way(part)}, so undoing it is {db(-part.gain())}."
    :step_reversed if question.passage() is not none =>
      "One hop went the wrong way. It takes {sum_of(worked)} dB."
    :step_reversed => "One step went the wrong way. A gain is plus and a loss is minus, and here they come to {db(change)}."
    :negative_ratio => "A minus belongs to decibels. Power never goes below nothing, so a number of times is always positive."
    :not_undone => "The reading has already been through the path. To get outside, undo it: put back each loss, and take off each gain."
    :ignored_path => "The level outside isn’t the reading, since the path lies between them."
    :left_out_part(part) => leaves_out(name_of(part), part.gain())
    :left_out_stage(stage) => leaves_out(stage.kind.noun, Decibels(stage.gain))
    :forgot_length(part, cable) => "That counts one meter of the {name_of(part)}. All {cable.meters} m lose {cable.meters} × {in_tenths(cable.tenths)} = {number(-part.gain())} dB."
    :one_signal(signals) => "That’s just one of the signals, but their powers add. Together they have {signals.name} times the power of one, which is {db(change)}."
    :multiplied_level => "It’s the power that gets {meaning(change)}, and not the number on the meter. That just moves by {db(change)}."
    :multiplied_decibels if question.passage() is some(passage) =>
      "Ratios multiply, but their decibels add. These parts add up to {db(passage.path.change())}."
    :multiplied_decibels =>
      "Ratios multiply, but their decibels add. Here they add up to {db(change)}."
    :added_factors => "The hops’ decibels add, but their factors multiply: {product_of(worked)}."
    :decibels_as_times =>
      "A number of decibels isn’t a number of times. {db(change)} is {meaning(change)}."
    :tripled => "A hop of 3 dB doubles or halves the power. It doesn’t triple it."
    :level_for_ratio => "A level, in dBm, says how strong one signal is. This asks how two powers compare, which is a ratio, in dB or times."
    :ratio_for_level if question is :back(_) => "A ratio only says how far the signal moved. This asks how strong it was outside, which is a level, in dBm."
    :ratio_for_level => "A ratio only says how far the signal moved. The meter shows where it ends up, which is a level, in dBm."
    :divided_levels => "Readings aren’t powers, so one over the other isn’t their ratio. Subtract them to get {db(change)}, and hop from there."
    :miscounted_tens => "That’s out by a ten or two. It takes {sum_of(worked)} dB."
    :miscounted_threes => "That has too many threes, or too few. It takes {sum_of(worked)} dB."
    :astray =>
      "That doesn’t match any of the usual slips. Follow the hops, and see where you turned off."
  }
}

fn name_of(part: PathPart) -> Text { part_name(part.path.parts, part.at) }

fn went_the_wrong_way(part: PathPart) -> Text {
  "The {name_of(part)} went the wrong way. It {effect(part.gain())}"
}

fn leaves_out(name: Str, gain: Decibels) -> Text {
  "That leaves out the {name}, which {effect(gain)}."
}

// An answer, as it's read back to the driver.
pub fn quote(attempt: Attempt) -> Text {
  match attempt {
    :hopped(chain) if chain.size == 1 => "a hop of {db(total(chain))}"
    :hopped(chain) => "{sum_of(chain)} = {db(total(chain))}"
    :said(value, unit) => {
      figures = value.to_float().to_fixed(9).without_trailing_zeros().with_commas()
      "{figures.replace("-", "−")} {unit.symbol}"
    }
  }
}
