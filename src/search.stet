// Chooses a recording for each open week. It only proposes calls: Plan decides which tips they
// carry, so a mistake here can cost a tip but can't break a rule.
//
// It goes a week at a time, and tries each recording that's due, and no call, after each draft of
// the weeks before. Two drafts that agree on the tips that still matter have the same future, so
// only the better one is kept.
import ./catalog { Priority }
import ./plan { Plan }
import ./schedule { Recording, Week }

// The number of drafts can grow exponentially with the number of overlapping windows.
pub const default_max_drafts = 1000

// `is_complete` is false if drafts had to be dropped, so that a better answer may exist.
pub data Proposal { calls: List<(Week, Recording)>, is_complete: Bool }

// How to choose the drafts to keep when there are too many. Neither way is always the better one.
pub type Guide = urgency | priority

// A position in the plan's requests.
type TipIndex = Size

// `end` is the week after a tip's window. From `matters_until` on, the windows of the tips that
// depend on it have closed too. It has to be played before `deadline` to leave them all a week.
// `worth` is what it adds to a score, and `stake` is the highest worth among it and those tips.
type Span { start: Week, end: Week, matters_until: Week, deadline: Int, worth: Int, stake: Int }

// A done tip is never due, and only passes on the deadline and stake of those that depend on it.
const done_span = Span {
  start: 0,
  end: 0,
  matters_until: 0,
  deadline: Int.max_value(),
  worth: 0,
  stake: 0,
}

// A tip that can go in this week's call, in any draft that has the tips it waits for.
type Due { tip: TipIndex, waits_for: List<TipIndex> }

type Score { tips: Int = 0, worth: Int = 0, calls: Int = 0, delay: Int = 0 }

// Lower is better: the most worth, then the fewest calls, and then the earliest advice.
fn Score.rank(self) -> (Int, Int, Int) { (-@worth, @calls, @delay) }

// Drafts share their earlier calls, as a chain through one list of these.
type Link { week: Week, recording: Recording, previous: Size? }

// `placed` is sorted, and has just the tips that still matter.
type Draft { placed: List<TipIndex> = [], score: Score = Score {}, last_link: Size? = none }

// What a draft becomes if this week's call plays the recording at that position, or if there's
// none.
type Move { score: Score, last_link: Size?, recording: Size? }

pub fn propose(plan: Plan, max_drafts: Size, guide: Guide) -> Proposal {
  require max_drafts > 0

  spans = spans_of(plan)
  var drafts: List<Draft> = [Draft {}], links = List<Link>(), is_complete = true
  for week in weeks_to_try(plan, spans) {
    due = due_by_recording(plan, spans, week)
    if due.is_empty() { continue }

    var moves = best_moves(drafts, due, spans, week).into_list()
    if moves.size > max_drafts {
      moves.sort_by(((placed, move)) => promise(placed, move.score, spans, week, guide))
      moves.truncate(max_drafts)
      is_complete = false
    }

    drafts.clear()
    for (placed, move) in take moves {
      var last_link = move.last_link
      if move.recording is some(at) {
        links.push(Link { week, recording: due.key_at(at), previous: last_link })
        last_link = links.size - 1
      }

      drafts.push(Draft { placed, score: move.score, last_link })
    }
  }

  best = drafts.min_by(draft => draft.score.rank()) else panic("making no call is always a move")
  Proposal { calls: calls_of(best, links), is_complete }
}

// A tip is worth more than all the less important ones together.
fn worth_of(priority: Priority, plan: Plan) -> Int {
  var worth = 1
  for lower in Priority.all.filter(other => other.rank < priority.rank) {
    worth *= 1 + plan.facts.requests.count((_, tip) => tip.priority == lower and not tip.is_done)
  }

  worth
}

fn spans_of(plan: Plan) -> List<Span> {
  worths = Map.of(Priority.all, priority => (priority, worth_of(priority, plan)))
  var spans = plan.facts.requests.map((_, tip) => {
    if tip.is_done { return done_span }
    end = tip.end_week(plan.schedule)
    start = tip.start_week(plan.schedule)
    worth = worths[tip.priority]
    Span { start, end, matters_until: end, deadline: end, worth, stake: worth }
  })

  // A tip has more prerequisites than any that it depends on, so this goes from last to first.
  positions = List.filled_by(spans.size, at => at)
  for at in positions.sorted_by(at => -plan.facts.requests.value_at(at).prerequisites.size) {
    tip = plan.facts.requests.value_at(at)
    weeks_taken = if tip.is_done { 0 } else { 1 }
    for id in tip.after {
      earlier = plan.facts.requests.position(id) else continue
      spans[earlier].matters_until = max(spans[earlier].matters_until, spans[at].end)
      spans[earlier].deadline = min(spans[earlier].deadline, spans[at].deadline - weeks_taken)
      spans[earlier].stake = max(spans[earlier].stake, spans[at].stake)
    }
  }

  spans
}

// Until a window opens or closes, there's nothing to gain by leaving a week empty before a call. So
// the best plan's calls come straight after such a change, and there's at most one for each tip.
fn weeks_to_try(plan: Plan, spans: [Span]) -> List<Week> {
  var changes: List<Week> = [plan.facts.first_open]
  for span in spans { changes.extend([span.start, span.end]) }
  changes.retain(week => week >= plan.facts.first_open)
  changes.sort()

  var weeks = List<Week>()
  for at in 1..changes.size {
    start = changes[at - 1]
    open_count = spans.count(span => span.start <= start < span.end)
    for week in start..min(changes[at], start + open_count) { weeks.push(week) }
  }

  weeks
}

fn due_by_recording(plan: Plan, spans: [Span], week: Week) -> Map<Recording, List<Due>> {
  var due = Map<Recording, List<Due>>()
  for at, span in spans {
    if week < span.start or week >= span.end or plan.weeks.has(plan.facts.requests.key_at(at)) {
      continue
    }

    tip = plan.facts.requests.value_at(at)
    if not tip.after.all(id => plan.facts.requests.has(id)) { continue }
    var waits_for: List<TipIndex> = tip.after.filter_map(id => {
      if plan.is_covered_before(id, week) { none } else { plan.facts.requests.position(id) }
    })

    // A tip that's placed has waited for its own prerequisites, but one that's done or was only
    // heard hasn't. A pending one's window is still open, so a draft that has placed it still lists
    // it.
    if tip.after.any(id => not plan.weeks.has(id) and plan.is_covered_before(id, week)) {
      for id in tip.prerequisites {
        if plan.is_pending(id, week) and plan.facts.requests.position(id) is some(earlier) {
          waits_for.push(earlier)
        }
      }
    }

    due.get_or_insert(tip.recording, []).push(Due { tip: at, waits_for })
  }

  due
}

// Returns the best way to reach each set of placed tips by the end of the week.
fn best_moves(
  drafts: [Draft],
  due: Map<Recording, List<Due>>,
  spans: [Span],
  week: Week,
) -> Map<List<TipIndex>, Move> {
  var moves = Map<List<TipIndex>, Move>(), placed = List<TipIndex>()
  for draft in drafts {
    kept = draft.placed.filter(tip => spans[tip].matters_until > week + 1)
    offer(edit moves, kept, Move {
      score: draft.score,
      last_link: draft.last_link,
      recording: none,
    })

    for at in 0..due.size {
      var score = Score { ..draft.score, calls: draft.score.calls + 1 }
      placed.clear()

      // A call carries every tip that it can, since having a tip sooner never rules out another.
      for option in due.value_at(at) {
        if draft.placed.has(option.tip) or not option.waits_for.all(tip => draft.placed.has(tip)) {
          continue
        }

        score.tips += 1
        score.worth += spans[option.tip].worth
        score.delay += week
        if spans[option.tip].matters_until > week + 1 { placed.push(option.tip) }
      }

      if score.tips == draft.score.tips { continue }
      placed.extend(kept)
      placed.sort()
      offer(edit moves, placed, Move { score, last_link: draft.last_link, recording: at })
    }
  }

  moves
}

fn offer(edit moves: Map<List<TipIndex>, Move>, placed: [TipIndex], move: Move) {
  edit best = moves.get_or_insert(placed, move)
  if move.score.rank() < best.score.rank() { best = move }
}

// Guesses which drafts will end best, lowest first. Ties go to those that took the most urgent
// tips.
fn promise(
  placed: [TipIndex],
  score: Score,
  spans: [Span],
  week: Week,
  guide: Guide,
) -> (Int, Int, Int) {
  weeks_to_spare = placed.sum(tip => max(0, spans[tip].deadline - (week + 1)))
  match guide {
    // Those that have let the fewest windows close unused, and then those with the most tips.
    :urgency => {
      still_open = placed.count(tip => spans[tip].end > week + 1)
      (still_open - score.tips, -score.tips, weeks_to_spare)
    }
    // Those with the most worth, counting what their tips may yet make possible.
    :priority => {
      to_come = placed.sum(tip => spans[tip].stake - spans[tip].worth)
      (-(score.worth + to_come), 0, weeks_to_spare)
    }
  }
}

fn calls_of(draft: Draft, links: [Link]) -> List<(Week, Recording)> {
  var calls = List<(Week, Recording)>(), next = draft.last_link
  while next is some(at) {
    calls.push((links[at].week, links[at].recording))
    next = links[at].previous
  }

  calls.reversed()
}
