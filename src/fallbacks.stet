// The other plans to try when the search met its limit and left a tip out, since it may have
// dropped the draft that fits the most.
import ./catalog { Name, Request }
import ./deadlines
import ./plan { Plan }
import ./schedule { Recording, Week }
import ./search

// Returns the calls of each. Of two that fit as much, the earlier is kept, so their order matters.
pub fn proposals(take plan: Plan, max_drafts: Size) -> List<List<(Week, Recording)>> {
  plan.keep_only_past()
  var proposed = List<List<(Week, Recording)>>()

  // The first search went by urgency, and may have dropped a tip that a more important one depends
  // on. A search by priority often finds it, but promises nothing.
  if priorities_differ(plan.facts.requests) {
    proposed.push(search.propose(plan, max_drafts, :priority).calls)
  }

  // The string's own calls keep the promise that a rerun never fits less than they would.
  proposed.push(plan.facts.recorded.planned_calls())

  // The deadlines keep the promise that if the feasible tips all fit with a call each, none of them
  // is left out.
  proposed.push(deadlines.propose(plan).planned_calls())
  proposed
}

fn priorities_differ(requests: Map<Name, Request>) -> Bool {
  Set.of(requests.filter_map((_, tip) => if tip.is_done { none } else { tip.priority })).size > 1
}
