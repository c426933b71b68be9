// A drive as it was saved before detours could wait. Its detour has none for `is_owed`, so the log
// has to tell whether there's a miss behind it.
part of drive

// Call this just as the detour is to be interrupted, and not when the save is opened. Until then,
// right answers can still settle the miss, and leave a detour that was only picked.
fn Drive.update_old_detour(edit self) {
  if @detour is some(detour) and detour.is_owed is none {
    @detour = Detour { ..detour, is_owed: @is_owed_by_the_log(detour) }
  }
}

// Whether the latest miss called for this detour's skill, and hasn't yet had its right answers.
fn Drive.is_owed_by_the_log(self, detour: Detour) -> Bool {
  if @missed is none { return false }
  match @stops.find_last_where(stop => not stop.is_right()) {
    some(at) => @stops[at].old_remedy() == detour.skill and @stops.size - at <= detour_length
    // The miss was in an earlier drive, so only a picked detour's extra length gives it away.
    none => @stops.size + detour.left <= detour_length
  }
}

// What a miss called for on that page, which took anything that was left out for a miscount. These
// are that page's figures, and stay as they are if today's change.
fn Stop.old_remedy(self) -> Skill {
  if @slip() is not some(:left_out_part(_) | :left_out_stage(_) | :one_signal(_)) {
    return @remedy()
  }

  landed = @wrong_landing() else return @card.skill
  match (landed - @card.question.change()).abs() {
    10 | 20 => :tens
    3 | 6 | 9 => :threes
    else => @card.skill
  }
}
