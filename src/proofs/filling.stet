// The lemma that lets `fill_before` skip weeks.
part of filling

proof fn weeks_are_alike(plan: Plan, id: Name, week: Week, later: Week) {
  require max(plan.facts.first_open, plan.schedule.slots.size) <= week <= later
  require every other, tip in plan.facts.requests {
    if plan.needs_call(other) {
      not (week < tip.start_week(plan.schedule) <= later)
        and not (week < tip.end_week(plan.schedule) <= later)
    }
  }

  claim if plan.can_place(id, later) { plan.can_place(id, week) }

  prove every other, tip in plan.facts.requests {
    if plan.needs_call(other) and plan.facts.could_follow(tip, week) {
      plan.facts.could_follow(tip, later)
    }
  }
}
