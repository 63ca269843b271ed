// Compares the planner with a model that tries every way to give each tip a week, in small random
// seasons. The model is written from the rules in NOTES.md, and calls none of the planner's code.
import random
import ./calendar { Calendar, Reason }
import ./catalog { Name, Request }
import ./helpers { day, recorded, tip }
import ./schedule { Recording, Slot }

const week_count = 5
const recordings: List<Recording> = ["A", "B", "C"]

// Days count from the first call, and tips are named by their positions.
type Tip { recording: Recording, opens: Int, closes: Int, after: List<Int> }
type Season { tips: List<Tip>, slots: List<Slot>, today: Int }

fn random_season(seed: u64) -> Season {
  var rng = random.new(seed), tips = List<Tip>(), slots = List<Slot>()
  for at in 0..1 + rng.below(5) {
    opens = rng.below(30) - 7
    var after = List<Int>()
    for earlier in 0..at {
      if rng.below(4) == 0 { after.push(earlier) }
    }

    closes = min(opens + rng.below(30), 7 * week_count - 1)
    tips.push(Tip { recording: recordings[rng.below(3)], opens, closes, after })
  }

  today = rng.below(28) - 7
  for week in 0..rng.below(week_count + 1) {
    recording = recordings[rng.below(3)]
    slots.push(match rng.below(4) {
      0 => :empty
      1 | 2 if 7 * week <= today => :made(recording)
      else => :planned(recording)
    })
  }

  Season { tips, slots, today }
}

fn Season.was_heard(self, recording: Recording, week: Int) -> Bool {
  week < @slots.size and @slots[week] == :made(recording)
}

fn Season.is_past(self, week: Int) -> Bool {
  7 * week < @today or recordings.any(recording => @was_heard(recording, week))
}

fn Season.may_follow(self, earlier: Int, week: Int, weeks: [Int?]) -> Bool {
  if weeks[earlier] is some(earlier_week) { return earlier_week < week }
  needed = @tips[earlier]
  needed.closes < 7 * week and List.filled_by(week, n => @was_heard(needed.recording, n)).has(true)
}

fn Season.allows(self, weeks: [Int?]) -> Bool {
  for at, own in @tips {
    week = weeks[at] else continue
    if 7 * week < own.opens or 7 * week > own.closes { return false }
    if @is_past(week) and not @was_heard(own.recording, week) { return false }
    if not own.after.all(earlier => @may_follow(earlier, week, weeks)) { return false }
    for other in 0..at {
      if weeks[other] == week and @tips[other].recording != own.recording { return false }
    }
  }

  true
}

// The fewest tips left out, then the fewest new calls, and then the earliest weeks.
fn Season.cost(self, weeks: [Int?]) -> (Int, Int, Int) {
  used = weeks.filter_map(week => week)
  (weeks.size - used.size, Set.of(used).count(week => not @is_past(week)), used.sum())
}

// Tries every way to go on from the weeks of the first few tips.
fn Season.least_cost(self, weeks: List<Int?>) -> (Int, Int, Int)? {
  if weeks.size == @tips.size {
    return if @allows(weeks) { @cost(weeks) } else { none }
  }

  choices: List<Int?> = [none, 0, 1, 2, 3, 4]
  choices.filter_map(choice => @least_cost(weeks + [choice])).min()
}

fn Season.planned(self, max_drafts: Size) -> Calendar {
  // Tips are listed last first, so that they come before the ones they depend on.
  var requests = Map<Name, Request>()
  for at, own in reverse @tips {
    requests["{at}"] = tip(own.recording, own.opens, own.closes, own.after.map(n => "{n}"))
  }

  Calendar.new(requests, recorded(@slots), day(@today), max_drafts)
}

fn Season.weeks_in(self, made: Calendar) -> List<Int?> {
  List.filled_by(@tips.size, at => made.plan.weeks.get("{at}"))
}

fn Season.is_true(self, reason: Reason, own: Tip, weeks: [Int?]) -> Bool {
  in_window = [0, 1, 2, 3, 4].filter(week => own.opens <= 7 * week <= own.closes)
  usable = in_window.filter(week => not @is_past(week) or @was_heard(own.recording, week))
  match reason {
    :no_call_day => in_window.is_empty()
    :too_late => not in_window.is_empty() and usable.is_empty()
    :needs(id) => id.to_int() is some(earlier)
      and own.after.has(earlier)
      and not usable.is_empty()
      and not usable.any(week => @may_follow(earlier, week, weeks))
    :crowded(taken) => not taken.is_empty()
      and taken.map(week => Int(week))
        == usable.filter(week => own.after.all(earlier => @may_follow(earlier, week, weeks)))
      and taken.all(week => weeks.has(week))
  }
}

test "no allowed plan is better" (seed: u64) {
  season = random_season(seed)
  made = season.planned(1000)
  weeks = season.weeks_in(made)
  expect made.is_search_complete and season.allows(weeks)
  expect season.cost(weeks) == season.least_cost([])
}

test "even after a short search, the plan is allowed and its reasons are true" {
  for seed in 0..5000 {
    season = random_season(u64(seed))
    made = season.planned(if seed % 2 == 0 { 1 } else { 1000 })
    weeks = season.weeks_in(made)
    expect season.allows(weeks)
    for at, own in season.tips {
      if weeks[at] is none { expect season.is_true(made.omitted["{at}"], own, weeks) }
    }

    // Every call that's still to come is for some tip.
    for week, slot in made.plan.schedule.slots {
      if not season.is_past(week) { expect (slot is :empty) != weeks.has(week) }
    }
  }
}
