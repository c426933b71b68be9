import ./examples { cable, level, rig_q, through, van }
import ./walks

fn in_words(question: Question) -> List<Text> {
  [story(question, 0), ask(question), summary(question), answer(question)]
}

expect in_words(:to_ratio(13)) == [
  "The roof antenna gains 13 dB.", "How many times stronger is the power?",
  "+13 dB as a ratio", "20 times stronger",
]

expect in_words(:to_decibels(-7)) == [
  "Over the hill, the signal gets 5 times weaker.",
  "What’s the change in decibels, plus or minus?",
  "5 times weaker, in dB",
  "−7 dB",
]

expect in_words(:gap(level(-96), level(-80))) == [
  "Over the hill, the reading goes from −96 dBm to −80 dBm.",
  "What’s the change in decibels, plus or minus?",
  "−96 dBm to −80 dBm, in dB",
  "+16 dB",
]

expect in_words(:gap_as_ratio(level(-80), level(-96))) == [
  "Over the hill, the reading goes from −80 dBm to −96 dBm.",
  "How many times weaker is the power?",
  "−80 dBm to −96 dBm, as a ratio",
  "40 times weaker",
]

expect in_words(:after_stage(level(-80), -6)) == [
  "A signal arrives at −80 dBm. The cable from the roof loses 6 dB.",
  "What does the meter read after that?",
  "−80 dBm, then −6 dB",
  "−86 dBm",
]

expect in_words(:after_ratio(level(-80), 6)) == [
  "You read −80 dBm. Over the hill, the signal gets 4 times stronger.",
  "What does the meter read after that?",
  "−80 dBm, then 4 times stronger",
  "−74 dBm",
]

expect in_words(:two_stages(-3, -10)) == [
  "The cable loses 3 dB, and then an attenuator loses 10 dB.",
  "What’s the overall change, plus or minus?",
  "−3 dB, then −10 dB",
  "−13 dB",
]

expect in_words(:after_two_stages(level(-90), 9, -2)) == [
  "A signal arrives at −90 dBm. The roof antenna gains 9 dB, and then the cable loses 2 dB.",
  "What does the meter read after that?",
  "−90 dBm, then +9 dB and −2 dB",
  "−83 dBm",
]

expect in_words(:together(level(-80), :two)) == [
  "Your scanner hears two unrelated signals, each at −80 dBm.",
  "What does it read for their total power?",
  "2 signals at −80 dBm",
  "−77 dBm",
]

const van_in_words = "antenna gains 4 dB, cable 12 m at 0.5 dB/m, splitter loses 3 dB"

expect in_words(:along(through(van(), -80))) == [
  "The level outside is −80 dBm.", "What does the meter read?",
  "Along from −80 dBm: {van_in_words}", "−85 dBm",
]

expect in_words(:back(through(van(), -91))) == [
  "The meter reads −96 dBm.", "What’s the level outside?",
  "Back from −96 dBm: {van_in_words}", "−91 dBm",
]

expect in_words(:margin(through(van(), -91), level(-95))) == [
  "The pass mark is −95 dBm outside. The meter reads −96 dBm.",
  "What’s the margin, plus or minus?",
  "Margin over −95 dBm, reading −96 dBm: {van_in_words}",
  "+4 dB",
]

expect [4, 0, -3].map(margin => pass_or_fail(Decibels(margin)))
  == ["Passes by 4 dB", "Passes, right on the mark", "Fails by 3 dB"]

expect [pass_or_fail(0.1), pass_or_fail(-3.4)] == ["Passes by 0.1 dB", "Fails by 3.4 dB"]

expect summary(:margin(through(rig_q(antenna: 2.1), -80), level(-84)))
  == "Margin over −84 dBm, reading −85.4 dBm: antenna gains 2.1 dB, cable 7 m at 0.5 dB/m, connector loses 0.4 dB, splitter loses 3.6 dB"

expect listed(Path { parts: [cable(1, 20), :device(:connector, -1), cable(20, 1)] })
  == "first cable 1 m at 2 dB/m, connector loses 1 dB, second cable 20 m at 0.1 dB/m"

test "every landing of a walk has a label" (question: Question) {
  expect walk_labels(question).size == (walks.walk_through(question)?.landings.size else 0)
}

// The levels that a reader finds in a story, where "four signals, each at" gives four of them.
fn levels_read_from(text: Str) -> List<Decibels> {
  plain = text.replace("−", "-")
  words = plain.words().list()
  var found = List<Decibels>(), copies = 1
  for at, word in words {
    if questions.Signals.from_name(word) is some(signals) { copies = signals.count }
    if word.starts_with("dBm") {
      found.grow_by(copies, Decibels.read(words[at - 1]) else panic("not a level"))
    }
  }

  found
}

test "the road only shows a finish that the sign has stated" (question: Question) {
  expect question.gives_finish() == story(question, 0).contains(" dBm to ")
}

// Questions are generated from their type, so a new kind is tried without being named here.
test "the levels on a sign are the ones that the claims go by" (question: Question, scene: u8) {
  sign = prompt(question, scene)
  expect levels_read_from("{sign.story} {sign.ask}") == question.levels()
}
