// Gives each call to the tip that can least afford to wait. That takes no search, and if the
// feasible tips would all fit with a call each, it fits them all.
//
// A tip is feasible if it needs a call, and its window and its order would give it one if every
// call to come were free. That rules out more than the tips that can never be played, such as one
// whose window ends too soon to follow a tip that it depends on.
import ./catalog { Name }
import ./filling
import ./plan { Plan }
import ./schedule { Schedule, Week }

// `start` is the first week that a tip could have if every call were free. By `deadline`, its
// window has closed, or that of a feasible tip which depends on it.
type Range { start: Week, deadline: Week }

// The plan has only its past.
pub fn propose(take plan: Plan) -> Schedule {
  ranges = feasible_ranges(plan)
  filling.fill(edit plan, first: ranges.keys().sorted_by(id => ranges[id].deadline))
  plan.schedule
}

// Has just the feasible tips. Any other would hurry its prerequisites for nothing, and they could
// take a week that a feasible one needs.
fn feasible_ranges(plan: Plan) -> Map<Name, Range> {
  var ranges = Map<Name, Range>()

  // A tip has more prerequisites than any that it depends on, so this goes from first to last.
  for id in plan.facts.requests.keys().sorted_by(id => plan.facts.requests[id].prerequisites.size) {
    if not plan.needs_call(id) { continue }
    tip = plan.facts.requests[id]
    var start = max(plan.facts.first_open, tip.start_week(plan.schedule))
    for earlier in tip.prerequisites {
      if ranges.get(earlier) is some(range) {
        start = max(start, range.start + 1)
      } else if plan.is_pending(earlier, start) {
        start = plan.facts.requests[earlier].end_week(plan.schedule)
      }
    }

    deadline = tip.end_week(plan.schedule)
    is_feasible = start < deadline
      and tip.after.all(earlier => ranges.has(earlier) or plan.is_covered_before(earlier, start))
    if not is_feasible { continue }

    ranges[id] = Range { start, deadline }
    for earlier in tip.prerequisites {
      if edit ranges.get(earlier) is some(range) { range.deadline = min(range.deadline, deadline) }
    }
  }

  ranges
}
