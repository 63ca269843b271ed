// A lemma for `Plan.place`.
part of plan

proof fn covered_is_not_lost(plan: Plan, id: Name, week: Week) {
  claim if plan.is_covered_before(id, week) { not plan.facts.is_lost(id, plan.unplayable) }
}
