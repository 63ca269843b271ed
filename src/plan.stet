// One farmer's schedule, along with the week that each tip is in. Only this module can change a
// Plan, so its rules hold whichever weeks a caller proposes.
import time { Date }
import ./catalog { Name, Priority, Request }
import ./schedule { Recording, Schedule, Week }

pub type Plan {
  pub readonly requests: Map<Name, Request>,
  pub readonly recorded: Schedule,     // what the phone service has now
  pub readonly first_open: Week,       // the first week that may be changed
  pub readonly unplayable: Set<Name>,  // the tips that can never be played
  pub readonly schedule: Schedule,
  pub readonly weeks: Map<Name, Week>,  // the tips that are scheduled
}
  // A tip is never scheduled outside its window.
  claim every id, week in @weeks {
    @requests.get(id) is some(tip) and tip.opens <= @schedule.day(week) <= tip.closes
  }

  // A done tip is never scheduled.
  claim every id, _ in @weeks { @requests.get(id) is some(tip) and not tip.is_done }

  // The tips that can never be played are all known, and indeed none of them is scheduled.
  claim are_unplayable(@unplayable, @requests, @recorded, @first_open)
  claim every id, _ in @weeks { not @unplayable.has(id) }

  // A tip is never scheduled before one that it depends on, or in the same call. If that one is
  // left out, the farmer has heard its recording, and it can't follow.
  claim every id, week in @weeks {
    @requests.get(id) is some(tip) and every earlier in tip.after {
      if @weeks.get(earlier) is some(earlier_week) {
        earlier_week < week
      } else {
        @requests.get(earlier) is some(needed)
          and (needed.is_done
            or (is_heard_before(earlier, needed, week, @requests, @recorded)
              and (@unplayable.has(earlier)
                or not could_follow(needed, week, @recorded, @first_open))))
      }
    }
  }

  // Nor is it scheduled while one that it depends on through others could still follow it.
  claim every id, week in @weeks {
    @requests.get(id) is some(tip) and every earlier in tip.prerequisites {
      if @requests.get(earlier) is some(needed)
          and not needed.is_done
          and not @unplayable.has(earlier)
          and could_follow(needed, week, @recorded, @first_open) {
        @weeks.get(earlier) is some(earlier_week) and earlier_week < week
      }
    }
  }

  // No tip is overwritten, or counted in a call that was missed.
  claim every id, week in @weeks {
    @requests.get(id) is some(tip) and match @schedule.slot(week) {
      :made(recording) => recording == tip.recording
      :planned(recording) => recording == tip.recording and week >= @first_open
      :empty => false
    }
  }

  // Every call that's still to come is for some tip.
  claim every week, slot in @schedule.slots {
    week < @first_open or slot is :empty or any _, placed in @weeks { placed == week }
  }

  // The past stays as it was recorded, and that includes every call that was made.
  claim @schedule.first_call == @recorded.first_call
  claim every week in 0..@first_open { @schedule.slot(week) == @recorded.slot(week) }
  claim every week, slot in @recorded.slots {
    if slot is :made(_) { week < @first_open }
  }
  claim every week, slot in @schedule.slots {
    if slot is :made(_) { week < @first_open }
  }

spec fn is_heard_before(
  id: Name,
  tip: Request,
  week: Week,
  requests: Map<Name, Request>,
  recorded: Schedule,
) -> Bool {
  any heard, slot in recorded.slots {
    heard < week
      and slot is :made(recording)
      and recording == tip.recording
      and (tip.closes < recorded.day(heard)
        or not has_rival(id, recording, recorded.day(heard), requests))
  }
}

pub spec fn could_follow(tip: Request, week: Week, recorded: Schedule, first_open: Week) -> Bool {
  any later: Week {
    later >= week
      and tip.opens <= recorded.day(later) <= tip.closes
      and (later >= first_open
        or (recorded.slot(later) is :made(played) and played == tip.recording))
  }
}

// A tip is in the set exactly if it's directly after one that's lost.
spec fn are_unplayable(
  unplayable: Set<Name>,
  requests: Map<Name, Request>,
  recorded: Schedule,
  first_open: Week,
) -> Bool {
  every id, tip in requests {
    unplayable.has(id)
      == any earlier in tip.after { is_lost(earlier, unplayable, requests, recorded, first_open) }
  }
}

// Says whether the farmer will go without the tip, whatever is planned.
pub fn is_lost(
  id: Name,
  unplayable: Set<Name>,
  requests: Map<Name, Request>,
  recorded: Schedule,
  first_open: Week,
) -> Bool {
  tip = requests.get(id) else return true
  not tip.is_done
    and (unplayable.has(id) or not has_call_left(tip, 0, recorded, first_open))
    and not was_heard_before(id, tip, recorded.slots.size, requests, recorded)
}

fn unplayable_tips(
  requests: Map<Name, Request>,
  recorded: Schedule,
  first_open: Week,
) -> Set<Name> {
  claim are_unplayable(result, requests, recorded, first_open)

  // A tip may be listed before one that it depends on, so this goes round until it finds no more.
  var found = Set<Name>()
  loop {
    invariant every id, tip in requests {
      if found.has(id) {
        any earlier in tip.after { is_lost(earlier, found, requests, recorded, first_open) }
      }
    }

    more = requests.keys().filter(id => {
      not found.has(id)
        and requests[id].after.any(
          earlier => is_lost(earlier, found, requests, recorded, first_open)
        )
    })

    if more.is_empty() { return found }
    found.extend(more)
  }
}

// Says whether the tip's window has a call, in that week or a later one, that's still to come or
// that played its recording.
fn has_call_left(tip: Request, week: Week, recorded: Schedule, first_open: Week) -> Bool {
  claim result == could_follow(tip, week, recorded, first_open)

  start = max(week, tip.start_week(recorded))
  for later in start..tip.end_week(recorded) {
    invariant every past in start..later {
      past < first_open and recorded.slot(past) != :made(tip.recording)
    }

    if later >= first_open or recorded.slot(later) == :made(tip.recording) { return true }
  }

  false
}

// The string doesn't say which tip a call was for. If another tip with the recording was due that
// day, the call is taken to be that one's, unless it came after this one's window.
pub fn was_heard_before(
  id: Name,
  tip: Request,
  week: Week,
  requests: Map<Name, Request>,
  recorded: Schedule,
) -> Bool {
  for heard, slot in recorded.slots {
    if heard >= week or slot != :made(tip.recording) { continue }
    day = recorded.day(heard)
    if tip.closes < day or not has_rival(id, tip.recording, day, requests) { return true }
  }

  false
}

// Says whether another tip with the recording is due on that day. A done one counts, or marking it
// would pass its call off as this tip's.
pub fn has_rival(id: Name, recording: Recording, day: Int, requests: Map<Name, Request>) -> Bool {
  requests.any((other, tip) => {
    other != id and tip.recording == recording and tip.opens <= day <= tip.closes
  })
}

pub data CallInFuture { date: Date }

// Starts a plan that keeps the past, and has no tips yet.
pub fn Plan.new(requests: Map<Name, Request>, recorded: Schedule, today: Date) -> Plan {
  claim if succeeds {
    identical(result.requests, requests) and result.recorded == recorded
  }

  // A week is open unless its day has passed or its call has been made.
  claim if succeeds {
    every week: Week {
      (week < result.first_open)
        == (recorded.day(week) < today.day_number() or recorded.slot(week) is :made(_))
    }
  }

  for week, slot in recorded.slots {
    if slot is :made(_) and recorded.day(week) > today.day_number() {
      fail CallInFuture { date: recorded.date(week) }
    }
  }

  var first_open = recorded.weeks_before(today.day_number())
  if recorded.slot(first_open) is :made(_) { first_open += 1 }
  schedule = Schedule { ..recorded, slots: copy recorded.slots.first_items(first_open) }
  unplayable = unplayable_tips(requests, recorded, first_open)
  Plan { requests, recorded, first_open, unplayable, schedule, weeks: Map() }
}

// Returns the first week in which a call that was made played the recording.
pub fn Plan.first_heard(self, recording: Recording) -> Week? {
  @recorded.slots.find_where(slot => slot is :made(played) and played == recording)
}

// Says whether the tip is requested, isn't done and has no week yet.
pub fn Plan.needs_call(self, id: Name) -> Bool {
  not @weeks.has(id) and @requests.get(id) is some(tip) and not tip.is_done
}

// Says whether the tips directly after `id` may go in that week, because it has an earlier call, is
// done, or was heard and can't be played again.
pub fn Plan.is_covered_before(self, id: Name, week: Week) -> Bool {
  if @weeks.get(id) is some(scheduled) { return scheduled < week }
  tip = @requests.get(id) else return false
  if tip.is_done { return true }

  // A corrected date can leave a call outside its window. That shouldn't cost the farmer the rest
  // of the season's advice.
  not @could_still_play(id, tip, week) and was_heard_before(id, tip, week, @requests, @recorded)
}

// Says whether a call from that week on could carry the tip. None could if it can never be played.
fn Plan.could_still_play(self, id: Name, tip: Request, week: Week) -> Bool {
  not @unplayable.has(id) and has_call_left(tip, week, @recorded, @first_open)
}

// Says whether the tip could still be played in that week or a later one. A tip that's done, or was
// heard out of order, lets the next go ahead, but not before its own prerequisites have had their
// turn.
pub fn Plan.is_pending(self, id: Name, week: Week) -> Bool {
  if @weeks.get(id) is some(scheduled) { return scheduled >= week }
  @requests.get(id) is some(tip) and not tip.is_done and @could_still_play(id, tip, week)
}

// Returns a tip that has to be played before this one can go in that week, if there is one.
pub fn Plan.first_awaited(self, tip: Request, week: Week) -> Name? {
  tip.after.first_where(id => not @is_covered_before(id, week))
    else tip.prerequisites.first_where(id => @is_pending(id, week))
}

fn Plan.can_play(self, recording: Recording, week: Week) -> Bool {
  match @schedule.slot(week) {
    :made(played) => played == recording
    :planned(playing) => playing == recording and week >= @first_open
    :empty => week >= @first_open
  }
}

pub fn Plan.can_place(self, id: Name, week: Week) -> Bool {
  tip = @requests.get(id) else return false
  tip.opens <= @schedule.day(week) <= tip.closes
    and @needs_call(id)
    and @can_play(tip.recording, week)
    and tip.after.all(earlier => @is_covered_before(earlier, week))
    and tip.prerequisites.all(earlier => not @is_pending(earlier, week))
}

// Says whether that week's call has a tip of at least that priority.
pub fn Plan.carries(self, week: Week, priority: Priority) -> Bool {
  @weeks.any((id, placed) => placed == week and @requests[id].priority.rank >= priority.rank)
}

// Returns the scheduled tips of at least that priority that depend on one in that week's call, in
// the order of the requests.
pub fn Plan.tips_needing(self, week: Week, priority: Priority) -> List<Name> {
  claim every id in result {
    @weeks.has(id)
      and @requests.get(id) is some(tip)
      and tip.priority.rank >= priority.rank
      and any earlier in tip.prerequisites { @weeks.get(earlier) == week }
  }

  @requests.keys().filter(id => {
    tip = @requests[id]
    tip.priority.rank >= priority.rank
      and @weeks.has(id)
      and tip.prerequisites.any(earlier => @weeks.get(earlier) == week)
  })
}

// Says whether the tip could take over that week's call, and cost only less important tips.
pub fn Plan.can_displace(self, tip: Request, week: Week) -> Bool {
  week >= @first_open
    and tip.opens <= @schedule.day(week) <= tip.closes
    and not @carries(week, tip.priority)
    and @first_awaited(tip, week) is none
    and @tips_needing(week, tip.priority).is_empty()
}

proof fn covered_is_not_lost(plan: Plan, id: Name, week: Week) {
  claim if plan.is_covered_before(id, week) {
    not is_lost(id, plan.unplayable, plan.requests, plan.recorded, plan.first_open)
  }
}

// Schedules a tip for that week, in the same call as any others that have its recording.
pub fn Plan.place(edit self, id: Name, week: Week) {
  require @can_place(id, week)
  claim @weeks.get(id) == week
  claim identical(self, Plan { ..old self, schedule: @schedule, weeks: @weeks })

  prove every earlier in @requests[id].after {
    not is_lost(earlier, @unplayable, @requests, @recorded, @first_open)
  } by {
    covered_is_not_lost(self, earlier, week)
  }

  prove not @unplayable.has(id)
  prove every past in 0..=week { could_follow(@requests[id], past, @recorded, @first_open) }

  if @schedule.slot(week) is :empty {
    if week >= @schedule.slots.size { @schedule.slots.grow_to(week + 1, :empty) }
    @schedule.slots[week] = :planned(@requests[id].recording)
  }

  @weeks[id] = week
}

// Schedules every tip that the recording can carry in that week.
pub fn Plan.play(edit self, recording: Recording, week: Week) {
  claim identical(self, Plan { ..old self, schedule: @schedule, weeks: @weeks })

  for id in @requests.keys() {
    if @requests[id].recording == recording and @can_place(id, week) { @place(id, week) }
  }
}

// Drops every call that's still to come.
pub fn Plan.keep_only_past(edit self) {
  claim identical(self, Plan { ..old self, schedule: @schedule, weeks: @weeks })

  first_open = @first_open
  @weeks.retain((_, week) => week < first_open)
  @schedule.slots.truncate(first_open)
}

// Returns the week after the last one that any tip which needs a call could use.
pub fn Plan.end(self) -> Week {
  claim every id, tip in @requests { not @needs_call(id) or tip.closes < @schedule.day(result) }

  var end: Week = 0
  for id, tip in @requests {
    if @needs_call(id) { end = max(end, tip.end_week(@schedule)) }
  }

  end
}

// Returns the next week in which the window of a tip that needs a call opens or has closed, or
// `end` if that's sooner.
fn Plan.next_change(self, week: Week, end: Week) -> Week {
  require week < end
  claim week < result <= end
  claim every id, tip in @requests {
    if @needs_call(id) {
      not (week < tip.start_week(@schedule) < result)
        and not (week < tip.end_week(@schedule) < result)
    }
  }

  var next = end
  for id, tip in @requests {
    if not @needs_call(id) { continue }
    start = tip.start_week(@schedule)
    closed = tip.end_week(@schedule)
    if week < start < next { next = start }
    if week < closed < next { next = closed }
  }

  next
}

// Gives each tip that needs a call the first one before `end` that it can use. Those in `first`
// get the first choice of each week, in that order.
pub fn Plan.fill(edit self, end: Week, first: List<Name> = []) {
  claim identical(self, Plan { ..old self, schedule: @schedule, weeks: @weeks })
  claim every id, _ in old @weeks { @weeks.has(id) }
  claim every id, _ in @requests {
    every week in 0..end { not @can_place(id, week) }
  }

  ids = first + @requests.keys()
  var week: Week = 0
  while week < end {
    // The weeks that were skipped are full too.
    invariant @is_full_before(ids, week)

    @fill_week(ids, week)

    // After the last call, each week is like the one before until a window opens or closes.
    next = if week < max(@first_open, @schedule.slots.size) {
      week + 1
    } else {
      @next_change(week, end)
    }

    prove every id in ids {
      every later in week..next { not @can_place(id, later) }
    } by {
      if later > week { weeks_are_alike(self, id, week, later) }
    }

    week = next
  }
}

spec fn Plan.is_full_before(self, ids: [Name], end: Int) -> Bool {
  every id in ids {
    every week: Week { week >= end or not @can_place(id, week) }
  }
}

fn Plan.fill_week(edit self, ids: [Name], week: Week) {
  proved require @is_full_before(ids, week)
  claim identical(self, Plan { ..old self, schedule: @schedule, weeks: @weeks })
  claim every id, _ in old @weeks { @weeks.has(id) }
  claim @is_full_before(ids, week + 1)

  for at, id in ids {
    invariant every placed, _ in old @weeks { @weeks.has(placed) }
    invariant @is_full_before(ids, week)
    invariant every tried in ids[..at] { not @can_place(tried, week) }

    if @can_place(id, week) { @place(id, week) }
  }
}

proof fn weeks_are_alike(plan: Plan, id: Name, week: Week, later: Week) {
  require max(plan.first_open, plan.schedule.slots.size) <= week <= later
  require every other, tip in plan.requests {
    if plan.needs_call(other) {
      not (week < tip.start_week(plan.schedule) <= later)
        and not (week < tip.end_week(plan.schedule) <= later)
    }
  }

  claim if plan.can_place(id, later) { plan.can_place(id, week) }

  prove every other, tip in plan.requests {
    if plan.needs_call(other) and could_follow(tip, week, plan.recorded, plan.first_open) {
      could_follow(tip, later, plan.recorded, plan.first_open)
    }
  }
}
