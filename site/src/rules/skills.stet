// The hops and ideas that the drill practices, in the order that it brings them in.
import ./hops { Change, hops_for }

pub table Skill | title: Str {
  tens          | "Tens"
  threes        | "Threes"
  mixing        | "Tens and threes"
  signs         | "Up or down"
  levels        | "Level or ratio"
  adding        | "Add, don’t multiply"
  hopping_back  | "Hopping back"
  powers        | "Signals together"
  along_path    | "Along the path"
  working_back  | "Working back"
  pass_or_fail  | "Pass or fail"
}

pub table rule_of(skill: Skill) -> Str {
  :tens         => "Each 10 dB is ten times the power. So 20 dB is ×100, and −30 dB is ÷1,000."
  :threes       => "Each 3 dB is about double the power. So 6 dB is ×4, and −9 dB is ÷8."
  :mixing       => "Take the tens, and then the threes. 16 dB is 10 + 3 + 3, which is ×10 ×2 ×2, or ×40."
  :signs        => "More negative is weaker. A loss moves a reading away from zero, and a gain moves it closer."
  :levels       => "A level, in dBm, is one signal’s power: a place on the road. A change, in dB, is the ratio of two powers: a distance."
  :adding       => "When the power is multiplied, decibels are added. Half the power of −80 dBm is −83 dBm."
  :hopping_back => "Go too far with a ten, and come back by threes. 7 dB is 10 − 3, which is ×10 ÷2, or ×5."
  :powers       => "Powers add, but levels don’t. Two equal signals are double the power, so 3 dB above one."
  :along_path   => "Count every part: add each gain, and take away each loss. A cable loses its length times its loss per meter."
  :working_back => "Start at the meter, and undo each part: put back what was lost, and take off what was gained."
  :pass_or_fail => "Work back to the level outside, and take away the mark. That’s the margin, and zero or more passes."
}

// The kind of hop that a change calls for.
pub fn skill_for(change: Change) -> Skill {
  worked = hops_for(change)
  if worked.all(hop => hop is :up_ten | :down_ten) { return :tens }
  if worked.all(hop => hop is :up_three | :down_three) { return :threes }
  if worked.any(hop => (hop.decibels < 0) != (change < 0)) { :hopping_back } else { :mixing }
}
