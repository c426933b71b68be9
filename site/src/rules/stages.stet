// What the two stages of a question are, which follows from whether each gains or loses.
import ./questions { Stage }

pub table StageKind | noun: Str      | article: Str {
  roof_antenna      | "roof antenna" | "the"
  cable             | "cable"        | "the"
  amplifier         | "amplifier"    | "an"
  attenuator        | "attenuator"   | "an"
}

pub data NamedStage { kind: StageKind, gain: Stage }

// The two are never of one kind, so a kind is enough to say which is meant.
pub fn named_stages(first: Stage, second: Stage) -> (NamedStage, NamedStage) {
  leading: StageKind = if first < 0 { :cable } else { :roof_antenna }
  if_it_loses: StageKind = if first < 0 { :attenuator } else { :cable }
  following: StageKind = if second > 0 { :amplifier } else { if_it_loses }
  (NamedStage { kind: leading, gain: first }, NamedStage { kind: following, gain: second })
}
