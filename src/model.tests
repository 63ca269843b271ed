// A slow, plain model of the rules in README.md and NOTES.md, which tries every way to give each
// tip a week. It calls none of the planner's code.
//
// A plan is a list called `weeks`, with each tip's week, or none if it has no call. A tip comes
// after those that it depends on, so the first few weeks can be judged without the rest.
import ./catalog { Priority }
import ./schedule { Recording, Slot }

// Days count from the first call, and tips are named by their positions.
pub data Tip {
  recording: Recording,
  opens: Int,
  closes: Int,
  after: List<Int>,
  is_planted: Bool = true,
  priority: Priority = :normal,
  is_done: Bool = false,  // The farmer's list names it.
}

// The model looks at only the first `week_count` weeks.
pub data Season { tips: List<Tip>, slots: List<Slot>, today: Int, week_count: Int }

pub fn Season.all_weeks(self) -> List<Int> { List.filled_by(@week_count, week => Int(week)) }

pub fn Tip.needs_call(self) -> Bool { @is_planted and not @is_done }

// Says whether that week's call is in the tip's window.
pub fn Tip.is_due(self, week: Int) -> Bool { @opens <= 7 * week <= @closes }

pub fn Season.was_heard(self, recording: Recording, week: Int) -> Bool {
  week < @slots.size and @slots[week] == :made(recording)
}

pub fn Season.is_past(self, week: Int) -> Bool {
  7 * week < @today or @slots.get(week) is some(:made(_))
}

// Says whether that week's call is in the tip's window, and is to come or played its recording.
pub fn Season.could_carry(self, own: Tip, week: Int) -> Bool {
  own.is_due(week) and (not @is_past(week) or @was_heard(own.recording, week))
}

// Says whether a tip that's directly after `earlier` may have that week.
pub fn Season.may_follow(self, earlier: Int, week: Int, weeks: [Int?]) -> Bool {
  if weeks[earlier] is some(earlier_week) { return earlier_week < week }
  needed = @tips[earlier]
  if needed.is_planted and needed.is_done { return true }
  needed.is_planted
    and not @could_come_after(earlier, week, weeks)
    and List.filled_by(week, n => @stands_in_for(earlier, n)).has(true)
}

// Says whether that week's call lets the tips after this one go ahead, though it's left out.
pub fn Season.stands_in_for(self, tip: Int, week: Int) -> Bool {
  own = @tips[tip]
  if not @was_heard(own.recording, week) { return false }
  if own.closes < 7 * week { return true }
  for at, other in @tips {
    is_rival = at != tip and other.is_planted and other.recording == own.recording
    if is_rival and other.is_due(week) { return false }
  }

  true
}

// The tips that this one depends on, directly or through others.
pub fn Season.chain_behind(self, own: Tip) -> List<Int> {
  own.after + own.after.flat_map(earlier => @chain_behind(@tips[earlier]))
}

// Says whether a call from that week on could carry the tip, if it were free.
pub fn Season.has_call_for(self, own: Tip, from: Int) -> Bool {
  @all_weeks()[from..].any(week => @could_carry(own, week))
}

pub fn Season.can_never_be_played(self, own: Tip) -> Bool {
  own.after.any(earlier => {
    needed = @tips[earlier]
    if not needed.is_planted { return true }
    not needed.is_done
      and not @all_weeks().any(week => @stands_in_for(earlier, week))
      and (not @has_call_for(needed, 0) or @can_never_be_played(needed))
  })
}

// Says whether the tip is in that week or a later one, or has no week and could still have one.
pub fn Season.could_come_after(self, earlier: Int, week: Int, weeks: [Int?]) -> Bool {
  if weeks[earlier] is some(earlier_week) { return earlier_week >= week }
  needed = @tips[earlier]
  needed.needs_call() and @has_call_for(needed, week) and not @can_never_be_played(needed)
}

pub fn Season.is_in_order(self, own: Tip, week: Int, weeks: [Int?]) -> Bool {
  own.after.all(earlier => @may_follow(earlier, week, weeks))
    and not @chain_behind(own).any(earlier => @could_come_after(earlier, week, weeks))
}

// Says whether one more tip may have that week, given the weeks of the tips before it.
fn Season.allows_next(self, weeks: [Int?], week: Int) -> Bool {
  own = @tips[weeks.size]
  if not own.needs_call() or not @could_carry(own, week) { return false }
  if not @is_in_order(own, week, weeks) { return false }
  for other, taken in weeks {
    if taken == week and @tips[other].recording != own.recording { return false }
  }

  true
}

pub fn Season.allows(self, weeks: [Int?]) -> Bool {
  for at, placed in weeks {
    if placed is some(week) and not @allows_next(weeks[..at], week) { return false }
  }

  true
}

// The fewest high, normal and low tips left out, then the fewest new calls, and then the earliest
// weeks.
pub type Cost = ((Int, Int, Int), Int, Int)

pub fn Season.cost(self, weeks: [Int?]) -> Cost {
  var high = 0, normal = 0, low = 0
  for at, week in weeks {
    if week is not none or @tips[at].is_done { continue }
    match @tips[at].priority {
      :high => high += 1
      :normal => normal += 1
      :low => low += 1
    }
  }

  used = weeks.filter_map(week => week)
  ((high, normal, low), Set.of(used).count(week => not @is_past(week)), used.sum())
}

// Tries every way to go on from the weeks of the first few tips.
pub fn Season.least_cost(self, weeks: List<Int?>) -> Cost? {
  if weeks.size == @tips.size {
    return if @allows(weeks) { @cost(weeks) } else { none }
  }

  var choices: List<Int?> = [none]
  for week in @all_weeks() { choices.push(week) }
  choices.filter_map(choice => @least_cost(weeks + [choice])).min()
}

// Looks for an allowed plan that costs less, in seasons that are too large for `least_cost`. No
// part of a cost ever falls as tips are added, so it gives up on a start that already costs as
// much.
pub fn Season.can_beat(self, cost: Cost, weeks: List<Int?> = []) -> Bool {
  if @cost(weeks) >= cost { return false }
  if weeks.size == @tips.size { return true }
  @all_weeks().any(week => @allows_next(weeks, week) and @can_beat(cost, weeks + [week]))
    or @can_beat(cost, weeks + [none])
}

pub fn Tip.matters_as_much_as(self, other: Tip) -> Bool {
  @priority == other.priority or @priority is :high or other.priority is :low
}

// Says whether that week's call has a tip that matters as much as this one.
pub fn Season.has_match_for(self, own: Tip, week: Int, weeks: [Int?]) -> Bool {
  for at, other in @tips {
    if weeks[at] == week and other.matters_as_much_as(own) { return true }
  }

  false
}

// Says whether a scheduled tip matters as much as `own`, and depends on one in that week's call.
pub fn Season.defends(self, later: Int, week: Int, own: Tip, weeks: [Int?]) -> Bool {
  weeks[later] is not none
    and @tips[later].matters_as_much_as(own)
    and @chain_behind(@tips[later]).any(earlier => weeks[earlier] == week)
}

// Gives each tip the first week that its window and its order allow, of those that play its
// recording or could.
pub fn Season.first_weeks(self, could_play: fn(Recording, Int) -> Bool) -> List<Int?> {
  var weeks = List<Int?>()
  for own in @tips {
    weeks.push(@all_weeks().first_where(week => {
      own.needs_call()
        and @could_carry(own, week)
        and (@is_past(week) or could_play(own.recording, week))
        and @is_in_order(own, week, weeks)
    }))
  }

  weeks
}

// Says of each tip whether it would be played if every call to come were free for it.
pub fn Season.feasible_tips(self) -> List<Bool> {
  @first_weeks((_, _) => true).map(week => week is not none)
}

// Tries every way to give each wanted tip a past call, or one to come that's all its own.
pub fn Season.fits_a_call_each(self, is_wanted: [Bool], weeks: List<Int?> = []) -> Bool {
  if weeks.size == @tips.size { return true }
  if not is_wanted[weeks.size] { return @fits_a_call_each(is_wanted, weeks + [none]) }
  @all_weeks().any(week => {
    (@is_past(week) or not weeks.has(week))
      and @allows_next(weeks, week)
      and @fits_a_call_each(is_wanted, weeks + [week])
  })
}
