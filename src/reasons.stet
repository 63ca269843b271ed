// Why a finished plan leaves a tip out. report.stet puts it in words.
import ./catalog { Name, Request }
import ./plan { Plan }
import ./schedule { Week }

pub type Reason =
  | no_call_day          // No weekly slot falls in the window.
  | too_late             // Some do, but they're all in the past, and none played it.
  | needs(Name)          // In each of them, it's still waiting for this tip.
  | crowded(List<Week>)  // It could go in these weeks, but they play other recordings.

pub fn left_out_of(plan: Plan) -> Map<Name, Reason> {
  claim every id, _ in plan.facts.requests { plan.needs_call(id) == result.has(id) }
  claim every id, _ in result { plan.facts.requests.has(id) }

  var omitted = Map<Name, Reason>()
  for id, tip in plan.facts.requests {
    if plan.needs_call(id) { omitted[id] = reason_for(tip, plan) }
  }

  omitted
}

fn reason_for(tip: Request, plan: Plan) -> Reason {
  start = tip.start_week(plan.schedule)
  end = tip.end_week(plan.schedule)
  if end <= start { return :no_call_day }

  var last = end - 1
  while not plan.facts.is_usable(tip, last) {
    if last == start { return :too_late }
    last -= 1
  }

  if plan.first_awaited(tip, last) is some(id) { return :needs(id) }

  // The last week is taken, so the window is no longer than the schedule.
  var taken = List<Week>()
  for week in start..=last {
    if plan.facts.is_usable(tip, week) and plan.is_in_order(tip, week) { taken.push(week) }
  }

  :crowded(taken)
}
