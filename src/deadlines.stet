// Gives each call to the tip that can least afford to wait. That takes no search, and if the tips
// that can be played would all fit with a call each, it fits them all.
import ./catalog { Name }
import ./plan { Plan }
import ./schedule { Schedule, Week }

// `start` is the first week that a tip could have if every call were free. By `deadline`, its
// window has closed, or that of a playable tip which depends on it.
type Range { start: Week, deadline: Week }

// The plan has only its past.
pub fn propose(take plan: Plan) -> Schedule {
  ranges = playable_ranges(plan)
  plan.fill(plan.end(), first: ranges.keys().sorted_by(id => ranges[id].deadline))
  plan.schedule
}

// Has just the tips that need a call and could have one. Any other would hurry its prerequisites
// for nothing, and they could take a week that a playable tip needs.
fn playable_ranges(plan: Plan) -> Map<Name, Range> {
  var ranges = Map<Name, Range>()

  // A tip has more prerequisites than any that it depends on, so this goes from first to last.
  for id in plan.requests.keys().sorted_by(id => plan.requests[id].prerequisites.size) {
    if not plan.needs_call(id) { continue }
    tip = plan.requests[id]
    var start = max(plan.first_open, plan.schedule.weeks_before(tip.opens))
    for earlier in tip.prerequisites {
      if ranges.get(earlier) is some(range) {
        start = max(start, range.start + 1)
      } else if plan.is_pending(earlier, start) {
        start = plan.schedule.weeks_before(plan.requests[earlier].closes + 1)
      }
    }

    deadline = plan.schedule.weeks_before(tip.closes + 1)
    is_playable = start < deadline
      and tip.after.all(earlier => ranges.has(earlier) or plan.is_done_before(earlier, start))
    if not is_playable { continue }

    ranges[id] = Range { start, deadline }
    for earlier in tip.prerequisites {
      if edit ranges.get(earlier) is some(range) { range.deadline = min(range.deadline, deadline) }
    }
  }

  ranges
}
