// Lemmas that carry a plan's rules over to the report that shows it.
part of farmers

// The plan is for these tips, plantings and done tips, and the calls show it.
spec fn is_shown(
  plan: Plan,
  calls: [Call],
  tips: Catalog,
  plantings: Map<Name, Date>,
  done: [Text],
) -> Bool {
  tips.are_requests(plan.facts.requests, plantings)
    and catalog.are_marked(plan.facts.requests, done)
    and report.shows_calls(calls, plan)
}

proof fn shown_where_placed(plan: Plan, calls: [Call], id: Name) {
  require report.shows_calls(calls, plan)
  claim (any call in calls { call.tips.has(id) }) == plan.weeks.has(id)
  claim every call in calls {
    if call.tips.has(id) {
      plan.weeks.get(id) is some(week) and call.date.day_number() == plan.schedule.day(week)
    }
  }
}

proof fn shown_as_written(plan: Plan, calls: [Call], today: Date) {
  require report.shows_calls(calls, plan) and plan.facts.are_as_of(today)
  claim rules.are_calls_of(calls, plan.schedule, today)
}

proof fn shown_as_requested(
  plan: Plan,
  calls: [Call],
  tips: Catalog,
  plantings: Map<Name, Date>,
  done: [Text],
) {
  require is_shown(plan, calls, tips, plantings, done)
  claim every call in calls {
    every id in call.tips {
      tips.tips.get(id) is some(tip)
        and plantings.get(tip.crop) is some(planted)
        and tip.from_day <= time.days_between(planted, call.date) <= tip.to_day
        and call.recording == tip.recording
        and call.status != :missed
        and not done.has(id)
    }
  } by {
    shown_where_placed(plan, calls, id)
  }
}

proof fn rival_is_due(
  facts: Facts,
  tips: Catalog,
  plantings: Map<Name, Date>,
  id: Name,
  recording: Recording,
  day: Int,
) {
  require tips.are_requests(facts.requests, plantings)
  claim facts.has_rival(id, recording, day)
    == rules.is_another_due(id, recording, day, tips, plantings)
}

proof fn same_calls_left(
  plan: Plan,
  tips: Catalog,
  plantings: Map<Name, Date>,
  today: Date,
  id: Name,
  week: Week,
) {
  require tips.are_requests(plan.facts.requests, plantings) and plan.facts.are_as_of(today)
  claim if plan.facts.requests.get(id) is some(request) {
    tips.tips.get(id) is some(tip)
      and plantings.get(tip.crop) is some(planted)
      and plan.facts.could_follow(request, week)
        == rules.has_call_left(tip, planted, plan.schedule.day(week), plan.schedule, today)
  }
}

// The calls that are shown as made are the recorded ones, which is where the planner looks.
proof fn same_calls_heard(
  plan: Plan,
  calls: [Call],
  tips: Catalog,
  plantings: Map<Name, Date>,
  done: [Text],
  id: Name,
  week: Week,
) {
  require is_shown(plan, calls, tips, plantings, done)
  claim if plan.facts.requests.get(id) is some(request) {
    tips.tips.get(id) is some(tip)
      and plantings.get(tip.crop) is some(planted)
      and plan.facts.was_heard_before(id, request, week) == any call in calls {
        call.date.day_number() < plan.schedule.day(week)
          and rules.is_heard_in(call, id, tip, planted, tips, plantings)
      }
  }

  prove every call in calls {
    if call.status is :made {
      any heard, slot in plan.facts.recorded.slots {
        slot == :made(call.recording) and call.date.day_number() == plan.facts.recorded.day(heard)
      }
    }
  }

  if plan.facts.requests.get(id) is some(tip) {
    prove every heard, _ in plan.facts.recorded.slots {
      day = plan.facts.recorded.day(heard)
      plan.facts.has_rival(id, tip.recording, day)
        == rules.is_another_due(id, tip.recording, day, tips, plantings)
    } by {
      rival_is_due(plan.facts, tips, plantings, id, tip.recording, plan.facts.recorded.day(heard))
    }
  }
}

proof fn same_tips_unplayable(
  plan: Plan,
  calls: [Call],
  tips: Catalog,
  plantings: Map<Name, Date>,
  done: [Text],
  today: Date,
  id: Name,
) {
  require is_shown(plan, calls, tips, plantings, done) and plan.facts.are_as_of(today)
  decreases tips.prerequisites.position(id) else 0
  claim if plan.facts.requests.has(id) {
    plan.unplayable.has(id)
      == rules.can_never_be_played(id, plan.schedule, calls, tips, plantings, done, today)
  }

  if plan.facts.requests.get(id) is some(own) {
    prove every earlier in own.after {
      plan.facts.is_lost(earlier, plan.unplayable)
        == if tips.tips.get(earlier) is some(tip) and plantings.get(tip.crop) is some(planted) {
          not done.has(earlier)
            and not (any call in calls {
              rules.is_heard_in(call, earlier, tip, planted, tips, plantings)
            })
            and (not rules.has_call_left(
              tip,
              planted,
              rules.day_of_slot(plan.schedule, 0),
              plan.schedule,
              today,
            )
              or rules.can_never_be_played(
                earlier, plan.schedule, calls, tips, plantings, done, today,
              ))
        } else {
          true
        }
    } by {
      same_tips_unplayable(plan, calls, tips, plantings, done, today, earlier)
      same_calls_left(plan, tips, plantings, today, earlier, 0)
      same_calls_heard(plan, calls, tips, plantings, done, earlier, plan.facts.recorded.slots.size)
      prove every call in calls {
        if call.status is :made {
          call.date.day_number() < plan.schedule.day(plan.facts.recorded.slots.size)
        }
      }
    }
  }
}

// The planner's test of order is neither looser nor stricter than the rule.
proof fn same_tips_covered(
  plan: Plan,
  calls: [Call],
  tips: Catalog,
  plantings: Map<Name, Date>,
  done: [Text],
  today: Date,
  id: Name,
  week: Week,
) {
  require is_shown(plan, calls, tips, plantings, done) and plan.facts.are_as_of(today)
  claim plan.is_covered_before(id, week) == rules.is_covered_before(
    id,
    plan.schedule.day(week),
    plan.schedule,
    calls,
    tips,
    plantings,
    done,
    today,
  )

  shown_where_placed(plan, calls, id)
  same_calls_left(plan, tips, plantings, today, id, week)
  same_calls_heard(plan, calls, tips, plantings, done, id, week)
  same_tips_unplayable(plan, calls, tips, plantings, done, today, id)
}

proof fn shown_in_order(
  plan: Plan,
  calls: [Call],
  tips: Catalog,
  plantings: Map<Name, Date>,
  done: [Text],
  today: Date,
) {
  require is_shown(plan, calls, tips, plantings, done) and plan.facts.are_as_of(today)
  claim every call in calls {
    every id in call.tips {
      tips.tips.get(id) is some(tip) and every earlier in tip.after {
        rules.is_covered_before(
          earlier,
          call.date.day_number(),
          plan.schedule,
          calls,
          tips,
          plantings,
          done,
          today,
        )
      }
    }
  }

  prove every id, week in plan.weeks {
    every earlier in plan.facts.requests[id].after {
      rules.is_covered_before(
        earlier,
        plan.schedule.day(week),
        plan.schedule,
        calls,
        tips,
        plantings,
        done,
        today,
      )
    }
  } by {
    same_tips_covered(plan, calls, tips, plantings, done, today, earlier, week)
  }
}

proof fn none_is_skipped(
  plan: Plan,
  calls: [Call],
  tips: Catalog,
  plantings: Map<Name, Date>,
  done: [Text],
  today: Date,
) {
  require is_shown(plan, calls, tips, plantings, done) and plan.facts.are_as_of(today)
  claim every call in calls {
    every id in call.tips {
      tips.tips.get(id) is some(tip) and every earlier in tip.after {
        not rules.is_skipped(earlier, calls, tips, plantings, done)
      }
    }
  } by {
    shown_where_placed(plan, calls, id)
    prove every earlier in plan.facts.requests[id].after {
      not rules.is_skipped(earlier, calls, tips, plantings, done)
    } by {
      same_tips_covered(plan, calls, tips, plantings, done, today, earlier, plan.weeks[id])
      covered_is_not_skipped(
        plan,
        calls,
        tips,
        plantings,
        done,
        today,
        earlier,
        plan.schedule.day(plan.weeks[id]),
      )
    }
  }
}

proof fn covered_is_not_skipped(
  plan: Plan,
  calls: [Call],
  tips: Catalog,
  plantings: Map<Name, Date>,
  done: [Text],
  today: Date,
  id: Name,
  day: Int,
) {
  require is_shown(plan, calls, tips, plantings, done)
  claim if rules.is_covered_before(id, day, plan.schedule, calls, tips, plantings, done, today) {
    not rules.is_skipped(id, calls, tips, plantings, done)
  }

  shown_as_requested(plan, calls, tips, plantings, done)
  prove every call in calls { call.tips.is_empty() or call.tips.has(call.tips[0]) }
}

proof fn shown_after_prerequisites(
  plan: Plan,
  calls: [Call],
  tips: Catalog,
  plantings: Map<Name, Date>,
  done: [Text],
) {
  require is_shown(plan, calls, tips, plantings, done)
  claim every call in calls {
    every id in call.tips {
      tips.prerequisites.get(id) is some(list) and every earlier in list {
        every other in calls {
          if other.tips.has(earlier) { other.date.day_number() < call.date.day_number() }
        }
      }
    }
  } by {
    shown_where_placed(plan, calls, id)
    prove every earlier in plan.facts.requests[id].prerequisites {
      every other in calls {
        if other.tips.has(earlier) { other.date.day_number() < call.date.day_number() }
      }
    } by {
      placed_in_order(plan, earlier, id)
    }
  }
}

proof fn placed_in_order(plan: Plan, earlier: Name, id: Name) {
  require plan.weeks.has(id) and plan.facts.requests[id].prerequisites.has(earlier)
  claim if plan.weeks.get(earlier) is some(placed) { placed < plan.weeks[id] }
}

proof fn no_room_is_shown(
  calendar: Calendar,
  calls: [Call],
  tips: Catalog,
  plantings: Map<Name, Date>,
  done: [Text],
  today: Date,
) {
  spec plan = calendar.plan

  require is_shown(plan, calls, tips, plantings, done) and plan.facts.are_as_of(today)

  claim every id, _ in calendar.omitted {
    every week: Week {
      not rules.has_room_for(plan.schedule, week, id, calls, tips, plantings, done, today)
    }
  } by {
    usable_is_not_awaited(plan, calls, tips, plantings, done, today, id, week)
  }
}

proof fn done_tips_hold_nothing_up(
  calendar: Calendar,
  shown: Report,
  tips: Catalog,
  plantings: Map<Name, Date>,
  done: [Text],
  today: Date,
) {
  spec plan = calendar.plan

  require is_shown(plan, shown.calls, tips, plantings, done) and plan.facts.are_as_of(today)
  require report.shows_omissions(shown.omitted, plan)

  claim every omitted in shown.omitted {
    if rules.follows_only_done_tips(omitted.tip, tips, plantings, done) {
      rules.has_no_free_call(omitted, plan.schedule, today)
    }
  } by {
    done_tips_are_not_awaited(plan, tips, plantings, done, omitted.tip)
    prove every week: Week { not plan.can_place(omitted.tip, week) }
  }
}

proof fn done_tips_are_not_awaited(
  plan: Plan,
  tips: Catalog,
  plantings: Map<Name, Date>,
  done: [Text],
  id: Name,
) {
  require tips.are_requests(plan.facts.requests, plantings)
    and catalog.are_marked(plan.facts.requests, done)
  require plan.facts.requests.has(id)
  claim if rules.follows_only_done_tips(id, tips, plantings, done) {
    tip = plan.facts.requests[id]
    every week: Week {
      (every earlier in tip.after { plan.is_covered_before(earlier, week) })
        and every earlier in tip.prerequisites { not plan.is_pending(earlier, week) }
    }
  }
}

proof fn pending_is_not_over(
  plan: Plan,
  calls: [Call],
  tips: Catalog,
  plantings: Map<Name, Date>,
  done: [Text],
  today: Date,
  id: Name,
  week: Week,
) {
  spec day = plan.schedule.day(week)

  require is_shown(plan, calls, tips, plantings, done) and plan.facts.are_as_of(today)

  claim plan.is_pending(id, week)
    != rules.is_over_before(id, day, plan.schedule, calls, tips, plantings, done, today)

  shown_where_placed(plan, calls, id)
  same_calls_left(plan, tips, plantings, today, id, week)
  same_tips_unplayable(plan, calls, tips, plantings, done, today, id)
  if plan.weeks.get(id) is some(placed) and placed >= week {
    prove plan.facts.could_follow(plan.facts.requests[id], placed)
  }
}

// A week that the rules let a tip use is one that the planner does.
proof fn usable_is_not_awaited(
  plan: Plan,
  calls: [Call],
  tips: Catalog,
  plantings: Map<Name, Date>,
  done: [Text],
  today: Date,
  id: Name,
  week: Week,
) {
  require is_shown(plan, calls, tips, plantings, done) and plan.facts.are_as_of(today)
  require plan.facts.requests.has(id)
  claim if rules.could_use(plan.schedule, week, id, calls, tips, plantings, done, today) {
    tip = plan.facts.requests[id]
    tip.opens <= plan.schedule.day(week) <= tip.closes
      and (every earlier in tip.after { plan.is_covered_before(earlier, week) })
      and every earlier in tip.prerequisites { not plan.is_pending(earlier, week) }
  }

  prove every earlier in plan.facts.requests[id].after {
    plan.is_covered_before(earlier, week) == rules.is_covered_before(
      earlier,
      plan.schedule.day(week),
      plan.schedule,
      calls,
      tips,
      plantings,
      done,
      today,
    )
  } by {
    same_tips_covered(plan, calls, tips, plantings, done, today, earlier, week)
  }

  prove every earlier in plan.facts.requests[id].prerequisites {
    plan.is_pending(earlier, week) != rules.is_over_before(
      earlier,
      plan.schedule.day(week),
      plan.schedule,
      calls,
      tips,
      plantings,
      done,
      today,
    )
  } by {
    pending_is_not_over(plan, calls, tips, plantings, done, today, earlier, week)
  }
}

// The planner keeps a call from a more important tip only where the rule does.
proof fn kept_call_is_used(
  plan: Plan,
  calls: [Call],
  tips: Catalog,
  plantings: Map<Name, Date>,
  done: [Text],
  priorities: Map<Text, Priority>,
  week: Week,
  least: Priority,
) {
  require is_shown(plan, calls, tips, plantings, done)
    and tips.have_priorities(plan.facts.requests, priorities)
  claim if plan.carries(week, least) or not plan.tips_needing(week, least).is_empty() {
    rules.is_used_for(least, plan.schedule.day(week), calls, tips, priorities)
  }

  prove every id, placed in plan.weeks {
    any call in calls {
      call.tips.has(id) and call.date.day_number() == plan.schedule.day(placed)
    }
  }

  prove every id, tip in plan.facts.requests {
    rules.is_at_least(rules.priority_of(id, tips, priorities), least)
      == (tip.priority.rank >= least.rank)
  }

  if plan.tips_needing(week, least).first() is some(later) {
    prove tips.prerequisites.get(later) == plan.facts.requests[later].prerequisites
    prove any id in plan.facts.requests[later].prerequisites { plan.weeks.get(id) == week }
  }
}

proof fn calls_are_well_used(
  calendar: Calendar,
  shown: Report,
  tips: Catalog,
  plantings: Map<Name, Date>,
  done: [Text],
  priorities: Map<Text, Priority>,
  today: Date,
) {
  spec plan = calendar.plan
  spec calls = shown.calls

  require is_shown(plan, calls, tips, plantings, done) and plan.facts.are_as_of(today)
  require tips.have_priorities(plan.facts.requests, priorities)
  require report.shows_omissions(shown.omitted, plan)

  claim rules.respects_priority(shown, plan.schedule, tips, plantings, done, priorities, today)
  claim if rules.passes_over_high_tip(shown, plan.schedule, tips, today) {
    rules.has_high_advice(calls, tips, priorities)
  }

  prove every omitted in shown.omitted {
    every week: Week {
      if rules.is_to_come(plan.schedule, week, today)
          and rules.could_use(
            plan.schedule, week, omitted.tip, calls, tips, plantings, done, today,
          ) {
        rules.is_used_for(omitted.priority, plan.schedule.day(week), calls, tips, priorities)
      }
    }
  } by {
    usable_is_not_awaited(plan, calls, tips, plantings, done, today, omitted.tip, week)
    kept_call_is_used(plan, calls, tips, plantings, done, priorities, week, omitted.priority)
    prove not plan.can_displace(plan.facts.requests[omitted.tip], week)
  }

  prove every omitted in shown.omitted {
    every week: Week {
      if omitted.priority is :high
          and plan.facts.requests[omitted.tip].after.is_empty()
          and rules.is_to_come(plan.schedule, week, today)
          and omitted.useful_from.day_number()
            <= plan.schedule.day(week)
            <= omitted.useful_to.day_number() {
        rules.has_high_advice(calls, tips, priorities)
      }
    }
  } by {
    prove rules.could_use(plan.schedule, week, omitted.tip, calls, tips, plantings, done, today)
  }
}
