// Gives tips the calls that have room for them, a week at a time.
part proofs/filling

import ./catalog { Name }
import ./plan { Plan }
import ./schedule { Week }

// Counts each call that was made for the tips that it carried.
pub fn count_past_calls(edit plan: Plan) {
  claim identical(plan.facts, old plan.facts)

  fill_before(edit plan, plan.facts.first_open, [])
}

// Gives each tip that needs a call the first one that it can use. Those in `first` get the first
// choice of each week, in that order.
pub fn fill(edit plan: Plan, first: List<Name> = []) {
  claim identical(plan.facts, old plan.facts)
  claim is_full(plan)

  fill_before(edit plan, end_of_windows(plan), first)
}

pub spec fn is_full(plan: Plan) -> Bool {
  every id, _ in plan.facts.requests {
    every week: Week { not plan.can_place(id, week) }
  }
}

fn fill_before(edit plan: Plan, end: Week, first: List<Name>) {
  claim identical(plan.facts, old plan.facts)
  claim every id, _ in old plan.weeks { plan.weeks.has(id) }
  claim every id, _ in plan.facts.requests {
    every week in 0..end { not plan.can_place(id, week) }
  }

  ids = first + plan.facts.requests.keys()
  var week: Week = 0
  while week < end {
    // The weeks that were skipped are full too.
    invariant is_full_before(plan, ids, week)

    fill_week(edit plan, ids, week)

    // After the last call, each week is like the one before until a window opens or closes.
    next = if week < max(plan.facts.first_open, plan.schedule.slots.size) {
      week + 1
    } else {
      next_change(plan, week, end)
    }

    prove every id in ids {
      every later in week..next { not plan.can_place(id, later) }
    } by {
      if later > week { weeks_are_alike(plan, id, week, later) }
    }

    week = next
  }
}

spec fn is_full_before(plan: Plan, ids: [Name], end: Int) -> Bool {
  every id in ids {
    every week: Week { week >= end or not plan.can_place(id, week) }
  }
}

fn fill_week(edit plan: Plan, ids: [Name], week: Week) {
  proved require is_full_before(plan, ids, week)
  claim identical(plan.facts, old plan.facts)
  claim every id, _ in old plan.weeks { plan.weeks.has(id) }
  claim is_full_before(plan, ids, week + 1)

  for at, id in ids {
    invariant every placed, _ in old plan.weeks { plan.weeks.has(placed) }
    invariant is_full_before(plan, ids, week)
    invariant every tried in ids[..at] { not plan.can_place(tried, week) }

    if plan.can_place(id, week) { plan.place(id, week) }
  }
}

// Returns the week after the last one that any tip which needs a call could use.
fn end_of_windows(plan: Plan) -> Week {
  claim every id, tip in plan.facts.requests {
    not plan.needs_call(id) or tip.closes < plan.schedule.day(result)
  }

  var end: Week = 0
  for id, tip in plan.facts.requests {
    if plan.needs_call(id) { end = max(end, tip.end_week(plan.schedule)) }
  }

  end
}

// Returns the next week in which the window of a tip that needs a call opens or has closed, or
// `end` if that's sooner.
fn next_change(plan: Plan, week: Week, end: Week) -> Week {
  require week < end
  claim week < result <= end
  claim every id, tip in plan.facts.requests {
    if plan.needs_call(id) {
      not (week < tip.start_week(plan.schedule) < result)
        and not (week < tip.end_week(plan.schedule) < result)
    }
  }

  var next = end
  for id, tip in plan.facts.requests {
    if not plan.needs_call(id) { continue }
    start = tip.start_week(plan.schedule)
    closed = tip.end_week(plan.schedule)
    if week < start < next { next = start }
    if week < closed < next { next = closed }
  }

  next
}
