// When a tip has to wait for one that it depends on.
part of plan

// Says whether the tips that this one depends on let it go in that week.
pub fn Plan.is_in_order(self, tip: Request, week: Week) -> Bool {
  @first_awaited(tip, week) is none
}

// Returns a tip that has to be played before this one can go in that week, if there is one.
pub fn Plan.first_awaited(self, tip: Request, week: Week) -> read Name? {
  if tip.after.first_where(id => not @is_covered_before(id, week)) is some(id) { return id }
  tip.prerequisites.first_where(id => @is_pending(id, week))
}

// Says whether the tips directly after `id` may go in that week, because it has an earlier call, is
// done, or was heard and can't be played again.
pub fn Plan.is_covered_before(self, id: Name, week: Week) -> Bool {
  if @weeks.get(id) is some(scheduled) { return scheduled < week }
  tip = @facts.requests.get(id) else return false
  if tip.is_done { return true }

  // A corrected date can leave a call outside its window. That shouldn't cost the farmer the rest
  // of the season's advice.
  not @could_still_play(id, tip, week) and @facts.was_heard_before(id, tip, week)
}

// Says whether the tip could still be played in that week or a later one. A tip that's done, or was
// heard out of order, lets the next go ahead, but not before its own prerequisites have had their
// turn.
pub fn Plan.is_pending(self, id: Name, week: Week) -> Bool {
  if @weeks.get(id) is some(scheduled) { return scheduled >= week }
  @facts.requests.get(id) is some(tip) and not tip.is_done and @could_still_play(id, tip, week)
}

// Says whether a call from that week on could carry the tip. None could if it can never be played.
fn Plan.could_still_play(self, id: Name, tip: Request, week: Week) -> Bool {
  not @unplayable.has(id) and @facts.has_call_left(tip, week)
}
