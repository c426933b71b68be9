// Puts a question and its answer into words.
import ./decibels { Decibels }
import ./notation { db, dbm, direction, in_tenths, meaning, number }
import ./paths { Part, Path, passes }
import ./questions { Question, Stage }
import ./stages { NamedStage, named_stages }

// What has happened, and what's asked about it.
pub data Prompt { story: Text, ask: Text }

// `scene` chooses among the things that could cause a gain or a loss.
pub fn prompt(question: Question, scene: Size) -> Prompt {
  Prompt { story: story(question, scene), ask: ask(question) }
}

fn story(question: Question, scene: Size) -> Text {
  match question {
    :to_ratio(stage) => "{cause(stage, scene)} {effect(Decibels(stage))}."
    :to_decibels(stage) => "{place(scene)}, the signal gets {meaning(stage)}."
    :gap(from, to) | :gap_as_ratio(from, to) =>
      "{place(scene)}, the reading goes from {dbm(from.dbm)} to {dbm(to.dbm)}."
    :after_stage(level, stage) =>
      "A signal arrives at {dbm(level.dbm)}. {cause(stage, scene)} {effect(Decibels(stage))}."
    :after_ratio(level, stage) =>
      "You read {dbm(level.dbm)}. {place(scene)}, the signal gets {meaning(stage)}."
    :two_stages(first, second) => in_line(first, second)
    :after_two_stages(level, first, second) =>
      "A signal arrives at {dbm(level.dbm)}. {in_line(first, second)}"
    :together(level, signals) =>
      "Your scanner hears {signals.name} unrelated signals, each at {dbm(level.dbm)}."
    :along(passage) => "The level outside is {dbm(passage.outside.dbm)}."
    :back(passage) => "The meter reads {dbm(passage.reading())}."
    :margin(passage, mark) =>
      "The pass mark is {dbm(mark.dbm)} outside. The meter reads {dbm(passage.reading())}."
  }
}

fn ask(question: Question) -> Text {
  match question {
    :to_ratio(_) | :gap_as_ratio(_, _) =>
      "How many times {direction(question.change())} is the power?"
    :to_decibels(_) | :gap(_, _) => "What’s the change in decibels, plus or minus?"
    :two_stages(_, _) => "What’s the overall change, plus or minus?"
    :after_stage(_, _) | :after_ratio(_, _) | :after_two_stages(_, _, _) =>
      "What does the meter read after that?"
    :together(_, _) => "What does it read for their total power?"
    :along(_) => "What does the meter read?"
    :back(_) => "What’s the level outside?"
    :margin(_, _) => "What’s the margin, plus or minus?"
  }
}

fn in_line(first: Stage, second: Stage) -> Text {
  (leading, following) = named_stages(first, second)
  "{capitalized(told(leading))}, and then {told(following)}."
}

fn told(stage: NamedStage) -> Text { "{stage_name(stage)} {effect(Decibels(stage.gain))}" }

fn stage_name(stage: NamedStage) -> Text { "{stage.kind.article} {stage.kind.noun}" }

pub fn capitalized(words: Str) -> Text { words[..1].upper_ascii() + words[1..] }

pub fn effect(gain: Decibels) -> Text {
  if gain < 0 { "loses {size(gain)}" } else { "gains {size(gain)}" }
}

fn size(change: Decibels) -> Text { "{number(change.abs())} dB" }

// What a part is called, as in "splitter", or "second cable" if there's more than one.
pub fn part_name(parts: [Part], at: Size) -> Text {
  kind = kind_of(parts[at])
  if parts.count(part => kind_of(part) == kind) == 1 { return kind }
  earlier = parts[..at].count(part => kind_of(part) == kind)
  "{["first", "second", "third", "fourth", "fifth"][earlier]} {kind}"
}

fn kind_of(part: Part) -> Str {
  if part is :device(device, _) { device.name } else { "cable" }
}

// What a question tells of a part. A cable's loss is left for the driver to work out.
pub fn rating(part: Part) -> Text {
  match part {
    :device(_, gain) => effect(gain)
    :cable(cable) => "{cable.meters} m at {in_tenths(cable.tenths)} dB/m"
  }
}

fn listed(path: Path) -> Text {
  List
    .filled_by(path.parts.size, at => "{part_name(path.parts, at)} {rating(path.parts[at])}")
    .join(", ")
}

fn cause(stage: Stage, scene: Size) -> Str {
  causes = if stage < -13 {
    ["A concrete wall", "An attenuator", "A crushed cable"]
  } else if stage < 0 {
    ["The cable from the roof", "A corroded connector", "A long feeder cable"]
  } else if stage <= 13 {
    ["The roof antenna", "A preamplifier", "A panel antenna"]
  } else {
    ["A repeater", "An amplifier", "A signal booster"]
  }

  causes[scene % 3]
}

// A place mustn't give away the sign, so each of these could go either way.
fn place(scene: Size) -> Str {
  ["Over the hill", "Around the bend", "Past the bridge", "Through the village", "A mile on"][scene
    % 5]
}

// The question in a few symbols, for the log.
pub fn summary(question: Question) -> Text {
  match question {
    :to_ratio(stage) => "{db(stage)} as a ratio"
    :to_decibels(stage) => "{meaning(stage)}, in dB"
    :gap(from, to) => "{dbm(from.dbm)} to {dbm(to.dbm)}, in dB"
    :gap_as_ratio(from, to) => "{dbm(from.dbm)} to {dbm(to.dbm)}, as a ratio"
    :after_stage(level, stage) => "{dbm(level.dbm)}, then {db(stage)}"
    :after_ratio(level, stage) => "{dbm(level.dbm)}, then {meaning(stage)}"
    :two_stages(first, second) => "{db(first)}, then {db(second)}"
    :after_two_stages(level, first, second) => "{dbm(level.dbm)}, then {db(first)} and {db(second)}"
    :together(level, signals) => "{signals.count} signals at {dbm(level.dbm)}"
    :along(passage) => "Along from {dbm(passage.outside.dbm)}: {listed(passage.path)}"
    :back(passage) => "Back from {dbm(passage.reading())}: {listed(passage.path)}"
    :margin(passage, mark) =>
      "Margin over {dbm(mark.dbm)}, reading {dbm(passage.reading())}: {listed(passage.path)}"
  }
}

pub fn answer(question: Question) -> Text {
  match question.unit() {
    :times => meaning(question.change())
    :db => db(question.answer_in_decibels())
    :dbm => dbm(question.answer_in_decibels())
  }
}

pub fn pass_or_fail(margin: Decibels) -> Text {
  if not passes(margin) { return "Fails by {size(margin)}" }
  if margin == 0 { "Passes, right on the mark" } else { "Passes by {size(margin)}" }
}

// A label for each landing of the question's walk.
pub fn walk_labels(question: Question) -> List<Text> {
  match question {
    :two_stages(first, second) | :after_two_stages(_, first, second) => {
      (leading, following) = named_stages(first, second)
      ["Start"]
        + [leading, following].map(stage => taken(stage_name(stage), outcome(Decibels(stage.gain))))
    }
    :along(passage) => {
      parts = passage.path.parts
      ["Outside"] + List.filled_by(parts.size, at => taken(part_name(parts, at), worked(parts[at])))
    }
    :back(passage) => labels_back(passage.path.parts)
    :margin(passage, _) => labels_back(passage.path.parts)
    else => []
  }
}

pub fn labels_back(parts: [Part]) -> List<Text> {
  undone = List.filled_by(parts.size, at => "Undo the {part_name(parts, at)}: {worked(parts[at])}")
  ["At the meter"] + undone.reversed()
}

fn taken(name: Str, what_it_does: Str) -> Text { "{capitalized(name)}: {what_it_does}" }

fn outcome(gain: Decibels) -> Text {
  if gain < 0 { "{size(gain)} lost" } else { "{size(gain)} gained" }
}

fn worked(part: Part) -> Text {
  :cable(cable) = part else return outcome(part.decibels())
  "{cable.meters} × {in_tenths(cable.tenths)} = {outcome(part.decibels())}"
}
