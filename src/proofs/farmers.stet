// Lemmas that carry a plan's rules over to the report that shows it.
part of farmers

// The plan is for the outcome's inputs, and its string and its calls show the plan.
spec fn is_shown(plan: Plan, outcome: Outcome) -> Bool {
  inputs = outcome.inputs
  inputs.catalog.are_requests(plan.facts.requests, inputs.plantings)
    and inputs.catalog.have_priorities(plan.facts.requests, inputs.priorities)
    and catalog.are_marked(plan.facts.requests, inputs.done)
    and plan.facts.are_as_of(inputs.today)
    and identical(outcome.schedule, plan.schedule)
    and report.shows_calls(outcome.calls, plan)
}

// --- The planner's terms agree with those of the rules ---

proof fn shown_where_placed(plan: Plan, calls: [Call], id: Name) {
  require report.shows_calls(calls, plan)
  claim (any call in calls { call.tips.has(id) }) == plan.weeks.has(id)
  claim every call in calls {
    if call.tips.has(id) {
      plan.weeks.get(id) is some(week) and call.date.day_number() == plan.schedule.day(week)
    }
  }
}

proof fn placed_in_order(plan: Plan, earlier: Name, id: Name) {
  require plan.weeks.has(id) and plan.facts.requests[id].prerequisites.has(earlier)
  claim if plan.weeks.get(earlier) is some(placed) { placed < plan.weeks[id] }
}

proof fn same_rivals(plan: Plan, outcome: Outcome, id: Name, recording: Recording, day: Int) {
  require is_shown(plan, outcome)
  claim plan.facts.has_rival(id, recording, day)
    == outcome.inputs.is_another_due(id, recording, day)
}

proof fn same_calls_left(plan: Plan, outcome: Outcome, id: Name, week: Week) {
  require is_shown(plan, outcome)
  claim outcome.has_call_left(id, plan.schedule.day(week))
    == (plan.facts.requests.get(id) is some(tip) and plan.facts.could_follow(tip, week))
}

// The calls that are shown as made are the recorded ones, which is where the planner looks.
proof fn same_calls_heard(plan: Plan, outcome: Outcome, id: Name, week: Week) {
  spec recorded = plan.facts.recorded

  require is_shown(plan, outcome)

  claim if plan.facts.requests.get(id) is some(tip) {
    plan.facts.was_heard_before(id, tip, week) == any call in outcome.calls {
      call.date.day_number() < plan.schedule.day(week) and outcome.inputs.is_heard_in(call, id)
    }
  }

  prove every call in outcome.calls {
    if call.status is :made {
      any heard, slot in recorded.slots {
        slot == :made(call.recording) and call.date.day_number() == recorded.day(heard)
      }
    }
  }

  if plan.facts.requests.get(id) is some(tip) {
    prove every heard, _ in recorded.slots {
      plan.facts.has_rival(id, tip.recording, recorded.day(heard))
        == outcome.inputs.is_another_due(id, tip.recording, recorded.day(heard))
    } by {
      same_rivals(plan, outcome, id, tip.recording, recorded.day(heard))
    }
  }
}

proof fn same_tips_unplayable(plan: Plan, outcome: Outcome, id: Name) {
  require is_shown(plan, outcome)
  decreases outcome.inputs.catalog.prerequisites.position(id) else 0
  claim if plan.facts.requests.has(id) {
    plan.unplayable.has(id) == outcome.can_never_be_played(id)
  }

  if plan.facts.requests.get(id) is some(tip) {
    spec end = plan.facts.recorded.slots.size
    prove every earlier in tip.after {
      plan.facts.is_lost(earlier, plan.unplayable) == outcome.is_lost(earlier)
    } by {
      same_tips_unplayable(plan, outcome, earlier)
      same_calls_left(plan, outcome, earlier, 0)
      same_calls_heard(plan, outcome, earlier, end)
      prove every call in outcome.calls {
        if call.status is :made { call.date.day_number() < plan.schedule.day(end) }
      }
    }
  }
}

// The planner's test of order is neither looser nor stricter than the rule.
proof fn same_tips_covered(plan: Plan, outcome: Outcome, id: Name, week: Week) {
  require is_shown(plan, outcome)
  claim plan.is_covered_before(id, week) == outcome.is_covered_before(id, plan.schedule.day(week))

  shown_where_placed(plan, outcome.calls, id)
  same_calls_left(plan, outcome, id, week)
  same_calls_heard(plan, outcome, id, week)
  same_tips_unplayable(plan, outcome, id)
}

proof fn pending_is_not_over(plan: Plan, outcome: Outcome, id: Name, week: Week) {
  require is_shown(plan, outcome)
  claim plan.is_pending(id, week) != outcome.is_over_before(id, plan.schedule.day(week))

  shown_where_placed(plan, outcome.calls, id)
  same_calls_left(plan, outcome, id, week)
  same_tips_unplayable(plan, outcome, id)
  if plan.weeks.get(id) is some(placed) and placed >= week {
    prove plan.facts.could_follow(plan.facts.requests[id], placed)
  }
}

// A week that the rules let a tip use is one that the planner does.
proof fn usable_is_not_awaited(plan: Plan, outcome: Outcome, id: Name, week: Week) {
  spec day = plan.schedule.day(week)

  require is_shown(plan, outcome) and plan.facts.requests.has(id)

  claim if outcome.could_use(id, week) {
    tip = plan.facts.requests[id]
    tip.opens <= day <= tip.closes and plan.is_in_order(tip, week)
  }

  prove every earlier in plan.facts.requests[id].after {
    plan.is_covered_before(earlier, week) == outcome.is_covered_before(earlier, day)
  } by {
    same_tips_covered(plan, outcome, earlier, week)
  }

  prove every earlier in plan.facts.requests[id].prerequisites {
    plan.is_pending(earlier, week) != outcome.is_over_before(earlier, day)
  } by {
    pending_is_not_over(plan, outcome, earlier, week)
  }
}

// --- Calls and windows ---

proof fn shown_as_written(plan: Plan, outcome: Outcome) {
  require is_shown(plan, outcome)
  claim rules.are_calls_of(outcome.calls, plan.schedule, outcome.inputs.today)
}

proof fn shown_as_requested(plan: Plan, outcome: Outcome) {
  require is_shown(plan, outcome)
  claim every call in outcome.calls {
    every id in call.tips {
      outcome.inputs.planted_tip(id) is some((tip, planted))
        and tip.from_day <= time.days_between(planted, call.date) <= tip.to_day
        and call.recording == tip.recording
        and call.status != :missed
        and not outcome.inputs.done.has(id)
    }
  } by {
    shown_where_placed(plan, outcome.calls, id)
  }
}

// --- Order ---

proof fn shown_in_order(plan: Plan, outcome: Outcome) {
  require is_shown(plan, outcome)
  claim every call in outcome.calls {
    every id in call.tips {
      outcome.inputs.catalog.tips.get(id) is some(tip) and every earlier in tip.after {
        outcome.is_covered_before(earlier, call.date.day_number())
      }
    }
  } by {
    shown_where_placed(plan, outcome.calls, id)
    prove every earlier in plan.facts.requests[id].after {
      outcome.is_covered_before(earlier, plan.schedule.day(plan.weeks[id]))
    } by {
      same_tips_covered(plan, outcome, earlier, plan.weeks[id])
    }
  }
}

proof fn none_is_skipped(plan: Plan, outcome: Outcome) {
  require is_shown(plan, outcome)
  claim every call in outcome.calls {
    every id in call.tips {
      outcome.inputs.catalog.tips.get(id) is some(tip)
        and every earlier in tip.after { not outcome.inputs.is_skipped(earlier, outcome.calls) }
    }
  } by {
    shown_where_placed(plan, outcome.calls, id)
    prove every earlier in plan.facts.requests[id].after {
      not outcome.inputs.is_skipped(earlier, outcome.calls)
    } by {
      same_tips_covered(plan, outcome, earlier, plan.weeks[id])
      covered_is_not_skipped(plan, outcome, earlier, plan.schedule.day(plan.weeks[id]))
    }
  }
}

proof fn covered_is_not_skipped(plan: Plan, outcome: Outcome, id: Name, day: Int) {
  require is_shown(plan, outcome)
  claim if outcome.is_covered_before(id, day) { not outcome.inputs.is_skipped(id, outcome.calls) }

  shown_as_requested(plan, outcome)
  prove every call in outcome.calls { call.tips.is_empty() or call.tips.has(call.tips[0]) }
}

proof fn shown_after_prerequisites(plan: Plan, outcome: Outcome) {
  require is_shown(plan, outcome)
  claim every call in outcome.calls {
    every id in call.tips {
      outcome.inputs.catalog.prerequisites.get(id) is some(list) and every earlier in list {
        every other in outcome.calls {
          if other.tips.has(earlier) { other.date.day_number() < call.date.day_number() }
        }
      }
    }
  } by {
    shown_where_placed(plan, outcome.calls, id)
    prove every earlier in plan.facts.requests[id].prerequisites {
      every other in outcome.calls {
        if other.tips.has(earlier) { other.date.day_number() < call.date.day_number() }
      }
    } by {
      placed_in_order(plan, earlier, id)
    }
  }
}

// --- Done tips and room ---

proof fn done_tips_hold_nothing_up(calendar: Calendar, outcome: Outcome, omissions: [Omission]) {
  spec plan = calendar.plan

  require is_shown(plan, outcome) and report.shows_omissions(omissions, plan)

  claim every omitted in omissions {
    if outcome.inputs.follows_only_done_tips(omitted.tip) {
      rules.has_no_free_call(omitted, plan.schedule, outcome.inputs.today)
    }
  } by {
    done_tips_are_not_awaited(plan, outcome, omitted.tip)
    prove every week: Week { not plan.can_place(omitted.tip, week) }
  }
}

proof fn done_tips_are_not_awaited(plan: Plan, outcome: Outcome, id: Name) {
  require is_shown(plan, outcome) and plan.facts.requests.has(id)
  claim if outcome.inputs.follows_only_done_tips(id) {
    every week: Week { plan.is_in_order(plan.facts.requests[id], week) }
  }

  // These tips are all done, and have no week, so none is waited for.
  if outcome.inputs.follows_only_done_tips(id) {
    spec tip = plan.facts.requests[id]
    prove every earlier in tip.after { tip.prerequisites.has(earlier) }
    prove every earlier in tip.prerequisites {
      plan.facts.requests.get(earlier) is some(needed)
        and needed.is_done
        and not plan.weeks.has(earlier)
    }
  }
}

proof fn no_room_is_shown(calendar: Calendar, outcome: Outcome, omissions: [Omission]) {
  spec plan = calendar.plan

  require is_shown(plan, outcome) and report.shows_omissions(omissions, plan)

  claim every omitted in omissions {
    every week: Week { not outcome.has_room_for(omitted.tip, week) }
  } by {
    usable_is_not_awaited(plan, outcome, omitted.tip, week)
    prove not plan.can_place(omitted.tip, week)
  }
}

// --- Priority ---

// The planner keeps a call from a more important tip only where the rule does.
proof fn kept_call_is_used(plan: Plan, outcome: Outcome, week: Week, least: Priority) {
  require is_shown(plan, outcome)
  claim if plan.carries(week, least) or not plan.tips_needing(week, least).is_empty() {
    outcome.is_used_for(least, plan.schedule.day(week))
  }

  prove every id, placed in plan.weeks {
    any call in outcome.calls {
      call.tips.has(id) and call.date.day_number() == plan.schedule.day(placed)
    }
  }

  prove every id, tip in plan.facts.requests {
    rules.is_at_least(outcome.inputs.priority(id), least) == (tip.priority.rank >= least.rank)
  }

  if plan.tips_needing(week, least).first() is some(later) {
    spec needed = plan.facts.requests[later].prerequisites
    prove outcome.inputs.catalog.prerequisites.get(later) == needed
    prove any id in needed { plan.weeks.get(id) == week }
  }
}

proof fn calls_are_well_used(calendar: Calendar, outcome: Outcome, omissions: [Omission]) {
  spec plan = calendar.plan
  spec today = outcome.inputs.today

  require is_shown(plan, outcome) and report.shows_omissions(omissions, plan)

  claim every omitted in omissions { outcome.respects_priority_of(omitted) }
  claim every omitted in omissions {
    if outcome.passes_over_high_tip(omitted) { outcome.has_high_advice() }
  }

  prove every omitted in omissions {
    every week: Week {
      if rules.is_to_come(plan.schedule, week, today) and outcome.could_use(omitted.tip, week) {
        outcome.is_used_for(omitted.priority, plan.schedule.day(week))
      }
    }
  } by {
    usable_is_not_awaited(plan, outcome, omitted.tip, week)
    kept_call_is_used(plan, outcome, week, omitted.priority)
    prove not plan.can_displace(plan.facts.requests[omitted.tip], week)
  }

  prove every omitted in omissions {
    every week: Week {
      day = plan.schedule.day(week)
      if omitted.priority is :high
          and plan.facts.requests[omitted.tip].after.is_empty()
          and rules.is_to_come(plan.schedule, week, today)
          and omitted.useful_from.day_number() <= day <= omitted.useful_to.day_number() {
        outcome.has_high_advice()
      }
    }
  } by {
    prove outcome.could_use(omitted.tip, week)
  }
}
