// A finished plan, with the reason for each tip that it leaves out.
import time { Date }
import ./catalog { Name, Priority, Request }
import ./fallbacks
import ./filling { is_full }
import ./plan { Plan }
import ./reasons { Reason }
import ./rules
import ./schedule { Recording, Schedule, Week }
import ./search

pub type Calendar {
  pub readonly plan: Plan,
  pub readonly omitted: Map<Name, Reason>,
  // If not, a better plan may exist: one with more tips, more important ones, fewer calls or
  // earlier advice.
  pub readonly is_search_complete: Bool,
}
  // Every requested tip is scheduled, done or listed as omitted, and only one of those.
  claim every id, tip in @plan.facts.requests {
    (@plan.weeks.has(id) or tip.is_done) != @omitted.has(id)
  }
  claim every id, _ in @omitted { @plan.facts.requests.has(id) }

  // No tip is left out while a call has room for it.
  claim every id, _ in @omitted {
    every week: Week { not @plan.can_place(id, week) }
  }

  // Nor is one left out for less important advice.
  claim every id, tip in @plan.facts.requests {
    every week: Week { not (@plan.needs_call(id) and @plan.can_displace(tip, week)) }
  }

pub fn Calendar.new(
  requests: Map<Name, Request>,
  recorded: Schedule,
  today: Date,
  max_drafts: Size = search.default_max_drafts,
) -> Calendar {
  claim fails == rules.has_call_made_after(recorded, today)
  claim if succeeds { result.plan.facts.are_from(requests, recorded, today) }

  var plan = Plan.new(requests, recorded, today)
  filling.count_past_calls(edit plan)
  proposal = search.propose(plan, max_drafts, :urgency)
  settle(edit plan, proposal.calls)

  if not proposal.is_complete and requests.any((id, _) => plan.needs_call(id)) {
    for calls in fallbacks.proposals(plan, max_drafts) { settle_if_better(edit plan, calls) }
  }

  omitted = reasons.left_out_of(plan)
  Calendar { plan, omitted, is_search_complete: proposal.is_complete }
}

// No left-out tip could have a free call, or take over one from less important tips.
spec fn is_settled(plan: Plan) -> Bool {
  is_full(plan) and every id, tip in plan.facts.requests {
    every week: Week { not plan.needs_call(id) or not plan.can_displace(tip, week) }
  }
}

// Counts the scheduled tips of each priority, from high to low.
fn tip_counts(plan: Plan) -> List<Int> {
  Priority.all.map(
    priority => plan.weeks.count((id, _) => plan.facts.requests[id].priority == priority)
  )
}

// Changes to the plan that these calls lead to, if that fits more. High tips count first.
fn settle_if_better(edit plan: Plan, calls: [(Week, Recording)]) {
  claim identical(plan.facts, old plan.facts)
  claim if is_settled(old plan) { is_settled(plan) }

  var other = copy plan
  settle(edit other, calls)
  if tip_counts(other) > tip_counts(plan) { plan = other }
}

// Gives the plan these calls. Unless a complete search chose them, they may be for the wrong tips,
// so more important ones then take over calls.
fn settle(edit plan: Plan, calls: [(Week, Recording)]) {
  claim identical(plan.facts, old plan.facts)
  claim is_settled(plan)

  set_calls(edit plan, calls)

  // Each round gains a tip and loses only less important ones, so this ends.
  while better_call(plan) is some((week, recording)) {
    set_calls(edit plan, calls_with(plan, week, recording))
  }

  // A week after the last call is free, so a tip that could use it would have been given it.
  prove every id, tip in plan.facts.requests {
    every week: Week {
      week < plan.schedule.slots.size or not plan.needs_call(id) or not plan.can_displace(tip, week)
    }
  }
}

// Replaces the calls to come with these, which are in order, and uses any room that they leave.
fn set_calls(edit plan: Plan, calls: [(Week, Recording)]) {
  claim identical(plan.facts, old plan.facts)
  claim is_full(plan)

  plan.keep_only_past()
  for (week, recording) in calls { plan.play(recording, week) }
  filling.fill(edit plan)
}

// Finds a call that a left-out tip should take over from less important ones.
fn better_call(plan: Plan) -> (Week, Recording)? {
  claim if result is none {
    every id, tip in plan.facts.requests {
      every week in 0..plan.schedule.slots.size {
        not plan.needs_call(id) or not plan.can_displace(tip, week)
      }
    }
  }

  for id, tip in plan.facts.requests {
    if not plan.needs_call(id) { continue }
    for week, _ in plan.schedule.slots {
      if plan.can_displace(tip, week) { return (week, tip.recording) }
    }
  }

  none
}

// Returns the plan's calls, with another recording in one week.
fn calls_with(plan: Plan, changed: Week, replacement: Recording) -> List<(Week, Recording)> {
  plan.schedule.planned_calls()
    .map(((week, recording)) => (week, if week == changed { replacement } else { recording }))
}
