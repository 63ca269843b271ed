// Compares the planner with a model that tries every way to give each tip a week, in random
// seasons. The model is written from the rules in NOTES.md, and calls none of the planner's code.
import random
import tasks
import ./calendar { Calendar, Reason }
import ./catalog { Name, Priority, Request }
import ./deadlines
import ./helpers { day, recorded, tip }
import ./schedule { Recording, Slot }

const recordings: List<Recording> = ["A", "B", "C", "D", "E", "F", "G"]

// The most that a random season has of each. Today is one of its first `days`, which start a week
// before the first call.
pub data Limits { tips: Int, weeks: Int, recordings: Int, days: Int }

pub const small = Limits { tips: 5, weeks: 5, recordings: 3, days: 28 }
pub const large = Limits { tips: 14, weeks: 12, recordings: 7, days: 42 }
pub const crowded = Limits { tips: 14, weeks: 6, recordings: 7, days: 18 }

// Days count from the first call, and tips are named by their positions.
pub data Tip {
  recording: Recording,
  opens: Int,
  closes: Int,
  after: List<Int>,
  is_planted: Bool = true,
  priority: Priority = :normal,
  is_done: Bool = false,  // The farmer's list names it.
}

pub data Season { tips: List<Tip>, slots: List<Slot>, today: Int, week_count: Int }

pub fn random_season(seed: u64, limits: Limits) -> Season {
  var rng = random.new(seed), tips = List<Tip>(), slots = List<Slot>()
  for at in 0..1 + rng.below(limits.tips) {
    opens = rng.below(7 * limits.weeks - 5) - 7
    var after = List<Int>()
    for earlier in 0..at {
      if rng.below(limits.tips - 1) == 0 { after.push(earlier) }
    }

    closes = min(opens + rng.below(30), 7 * limits.weeks - 1)
    tips.push(Tip { recording: recordings[rng.below(limits.recordings)], opens, closes, after })
  }

  today = rng.below(limits.days) - 7
  for week in 0..rng.below(limits.weeks + 1) {
    recording = recordings[rng.below(limits.recordings)]
    slots.push(match rng.below(4) {
      0 => :empty
      1 | 2 if 7 * week <= today => :made(recording)
      else => :planned(recording)
    })
  }

  Season { tips, slots, today, week_count: limits.weeks }
}

pub fn Season.with_priorities(take self, seed: u64) -> Season {
  var rng = random.new(seed ^ 0x5eed_5eed)
  for edit own in @tips { own.priority = Priority.all[rng.below(3)] }
  self
}

pub fn Season.with_done_tips(take self, seed: u64) -> Season {
  var rng = random.new(seed ^ 0xd09e_d09e)
  for edit own in @tips { own.is_done = rng.below(4) == 0 }
  self
}

pub fn Tip.needs_call(self) -> Bool { @is_planted and not @is_done }

// Says whether that week's call is in the tip's window.
pub fn Tip.is_due(self, week: Int) -> Bool { @opens <= 7 * week <= @closes }

pub fn Season.was_heard(self, recording: Recording, week: Int) -> Bool {
  week < @slots.size and @slots[week] == :made(recording)
}

pub fn Season.is_past(self, week: Int) -> Bool {
  7 * week < @today or @slots.get(week) is some(:made(_))
}

// Says whether that week's call is in the tip's window, and is to come or played its recording.
pub fn Season.could_carry(self, own: Tip, week: Int) -> Bool {
  own.is_due(week) and (not @is_past(week) or @was_heard(own.recording, week))
}

pub fn Season.may_follow(self, earlier: Int, week: Int, weeks: [Int?]) -> Bool {
  if weeks[earlier] is some(earlier_week) { return earlier_week < week }
  needed = @tips[earlier]
  if needed.is_planted and needed.is_done { return true }
  needed.is_planted
    and not @could_come_after(earlier, week, weeks)
    and List.filled_by(week, n => @stands_in_for(earlier, n)).has(true)
}

// Says whether that week's call lets the tips after this one go ahead, though it's left out.
fn Season.stands_in_for(self, tip: Int, week: Int) -> Bool {
  own = @tips[tip]
  if not @was_heard(own.recording, week) { return false }
  if own.closes < 7 * week { return true }
  for at, other in @tips {
    is_rival = at != tip and other.is_planted and other.recording == own.recording
    if is_rival and other.is_due(week) { return false }
  }

  true
}

// The tips that this one depends on, directly or through others.
pub fn Season.chain_behind(self, own: Tip) -> List<Int> {
  own.after + own.after.flat_map(earlier => @chain_behind(@tips[earlier]))
}

// Says whether a call from that week on could carry the tip, if it were free.
fn Season.has_call_for(self, own: Tip, from: Int) -> Bool {
  @all_weeks()[from..].any(week => @could_carry(own, week))
}

pub fn Season.can_never_be_played(self, own: Tip) -> Bool {
  own.after.any(earlier => {
    needed = @tips[earlier]
    if not needed.is_planted { return true }
    not needed.is_done
      and not @all_weeks().any(week => @stands_in_for(earlier, week))
      and (not @has_call_for(needed, 0) or @can_never_be_played(needed))
  })
}

// Says whether the tip is in that week or a later one, or has no week and could still have one.
pub fn Season.could_come_after(self, earlier: Int, week: Int, weeks: [Int?]) -> Bool {
  if weeks[earlier] is some(earlier_week) { return earlier_week >= week }
  needed = @tips[earlier]
  needed.needs_call() and @has_call_for(needed, week) and not @can_never_be_played(needed)
}

pub fn Season.is_in_order(self, own: Tip, week: Int, weeks: [Int?]) -> Bool {
  own.after.all(earlier => @may_follow(earlier, week, weeks))
    and not @chain_behind(own).any(earlier => @could_come_after(earlier, week, weeks))
}

// Says whether one more tip may have that week, given the weeks of the tips before it.
fn Season.allows_next(self, weeks: [Int?], week: Int) -> Bool {
  own = @tips[weeks.size]
  if not own.needs_call() or not @could_carry(own, week) { return false }
  if not @is_in_order(own, week, weeks) { return false }
  for other, taken in weeks {
    if taken == week and @tips[other].recording != own.recording { return false }
  }

  true
}

pub fn Season.allows(self, weeks: [Int?]) -> Bool {
  for at, placed in weeks {
    if placed is some(week) and not @allows_next(weeks[..at], week) { return false }
  }

  true
}

pub fn Season.all_weeks(self) -> List<Int> { List.filled_by(@week_count, week => Int(week)) }

// The fewest high, normal and low tips left out, then the fewest new calls, and then the earliest
// weeks.
pub type Cost = ((Int, Int, Int), Int, Int)

pub fn Season.cost(self, weeks: [Int?]) -> Cost {
  var high = 0, normal = 0, low = 0
  for at, week in weeks {
    if week is not none or @tips[at].is_done { continue }
    match @tips[at].priority {
      :high => high += 1
      :normal => normal += 1
      :low => low += 1
    }
  }

  used = weeks.filter_map(week => week)
  ((high, normal, low), Set.of(used).count(week => not @is_past(week)), used.sum())
}

// Tries every way to go on from the weeks of the first few tips.
fn Season.least_cost(self, weeks: List<Int?>) -> Cost? {
  if weeks.size == @tips.size {
    return if @allows(weeks) { @cost(weeks) } else { none }
  }

  var choices: List<Int?> = [none]
  for week in @all_weeks() { choices.push(week) }
  choices.filter_map(choice => @least_cost(weeks + [choice])).min()
}

// Looks for an allowed plan that costs less, in seasons that are too large for `least_cost`. No
// part of a cost ever falls as tips are added, so it gives up on a start that already costs as
// much.
pub fn Season.can_beat(self, cost: Cost, weeks: List<Int?> = []) -> Bool {
  if @cost(weeks) >= cost { return false }
  if weeks.size == @tips.size { return true }
  @all_weeks().any(week => @allows_next(weeks, week) and @can_beat(cost, weeks + [week]))
    or @can_beat(cost, weeks + [none])
}

pub fn Tip.matters_as_much_as(self, other: Tip) -> Bool {
  @priority == other.priority or @priority is :high or other.priority is :low
}

// Says whether that week's call has a tip that matters as much as this one.
pub fn Season.has_match_for(self, own: Tip, week: Int, weeks: [Int?]) -> Bool {
  for at, other in @tips {
    if weeks[at] == week and other.matters_as_much_as(own) { return true }
  }

  false
}

// Says whether a scheduled tip matters as much as `own`, and depends on one in that week's call.
pub fn Season.defends(self, later: Int, week: Int, own: Tip, weeks: [Int?]) -> Bool {
  weeks[later] is not none
    and @tips[later].matters_as_much_as(own)
    and @chain_behind(@tips[later]).any(earlier => weeks[earlier] == week)
}

fn Season.planned(self, max_drafts: Size) -> Calendar {
  // Tips are listed last first, so that they come before the ones they depend on.
  var requests = Map<Name, Request>()
  for at, own in reverse @tips {
    requests["{at}"] = tip(
      own.recording,
      own.opens,
      own.closes,
      own.after.map(n => "{n}"),
      @chain_behind(own).map(n => "{n}"),
      own.priority,
    )

    requests["{at}"].is_done = own.is_done
  }

  Calendar.new(requests, recorded(@slots), day(@today), max_drafts)
}

fn Season.weeks_in(self, made: Calendar) -> List<Int?> {
  List.filled_by(@tips.size, at => made.plan.weeks.get("{at}"))
}

fn Season.is_true(self, reason: Reason, own: Tip, weeks: [Int?]) -> Bool {
  in_window = @all_weeks().filter(week => own.is_due(week))
  usable = @all_weeks().filter(week => @could_carry(own, week))
  match reason {
    :no_call_day => in_window.is_empty()
    :too_late => not in_window.is_empty() and usable.is_empty()
    :needs(id) => id.to_int() is some(earlier)
      and not usable.is_empty()
      and if own.after.has(earlier) {
        not usable.any(week => @may_follow(earlier, week, weeks))
      } else {
        @chain_behind(own).has(earlier)
          and usable.all(week => @could_come_after(earlier, week, weeks))
      }
    :crowded(taken) => not taken.is_empty()
      and taken.map(week => Int(week)) == usable.filter(week => @is_in_order(own, week, weeks))
      and taken.all(week => weeks.has(week))
  }
}

test "no allowed plan is better" (seed: u64) {
  plain = random_season(seed, small)
  season =
    each(plain, plain.with_priorities(seed), plain.with_priorities(seed).with_done_tips(seed))
  made = season.planned(1000)
  weeks = season.weeks_in(made)
  expect made.is_search_complete and season.allows(weeks)
  expect season.cost(weeks) == season.least_cost([])
}

test "the quicker model finds a better plan exactly when there is one" (seed: u64) {
  plain = random_season(seed, small)
  season =
    each(plain, plain.with_priorities(seed), plain.with_priorities(seed).with_done_tips(seed))
  (left_out, calls, delay) = season.least_cost([]) else panic("leaving every tip out is allowed")
  expect not season.can_beat((left_out, calls, delay))
  expect season.can_beat((left_out, calls, delay + 1))
}

test "no allowed plan is better in a large season" {
  set_time_limit(120s)
  (has_priorities, has_done_tips) = each((false, false), (true, false), (true, true))
  for seed in 0..3000 {
    var season = random_season(u64(seed), large)
    if has_done_tips { season = season.with_done_tips(u64(seed)) }
    if has_priorities { season = season.with_priorities(u64(seed)) }
    made = season.planned(1000)
    weeks = season.weeks_in(made)
    expect made.is_search_complete and season.allows(weeks)
    expect not season.can_beat(season.cost(weeks))
  }
}

// Builds a year's season around a plan that has every tip, and returns that plan's weeks too.
fn season_with_room_for_all(seed: u64) -> (Season, List<Int?>) {
  var rng = random.new(seed), tips = List<Tip>(), weeks = List<Int?>()
  for week in 0..52 {
    recording = recordings[rng.below(recordings.size)]
    earlier_count = tips.size
    for _ in 0..rng.below(4) {
      var after = List<Int>()
      if earlier_count > 0 and rng.below(3) == 0 {
        after.push(earlier_count - 1 - rng.below(min(earlier_count, 6)))
      }

      opens = 7 * week - rng.below(18)
      tips.push(Tip { recording, opens, closes: 7 * week + rng.below(18), after })
      weeks.push(week)
    }
  }

  (Season { tips, slots: [], today: 0, week_count: 54 }, weeks)
}

test "in a year of about eighty tips, a plan that's known to fit them all is matched" (seed: u64) {
  (season, known) = season_with_room_for_all(seed)
  made = season.planned(1000)
  weeks = season.weeks_in(made)
  expect season.allows(known) and season.allows(weeks)
  expect made.is_search_complete and season.cost(weeks) <= season.cost(known)
}

// Like that, but for half a year, with so many long windows that the search has to drop drafts.
fn season_with_long_windows(seed: u64) -> (Season, List<Int?>) {
  var rng = random.new(seed), tips = List<Tip>(), weeks = List<Int?>()
  for week in 0..36 + rng.below(10) {
    if week < 26 and rng.below(5) < 2 { continue }
    var own = Tip { recording: "R{week}", opens: 0, closes: 7 * week, after: [] }
    if week < 26 {
      if rng.below(3) == 0 {
        own.closes = 364
      } else {
        own.opens = 7 * week - rng.below(18)
        own.closes += rng.below(18)
      }

      if not tips.is_empty() and rng.below(5) < 2 {
        own.after.push(tips.size - 1 - rng.below(min(tips.size, 6)))
      }
    }

    tips.push(own)
    weeks.push(week)
  }

  (Season { tips, slots: [], today: 0, week_count: 53 }, weeks)
}

test "where there's room for every tip, a search that drops drafts still fits them all" {
  set_time_limit(120s)
  has_priorities = each(false, true)
  for seed in 0..100 {
    (plain, known) = season_with_long_windows(u64(seed))
    season = if has_priorities { plain.with_priorities(u64(seed)) } else { plain }
    made = season.planned(1000)
    expect season.allows(known) and season.allows(season.weeks_in(made))
    expect not made.is_search_complete and made.omitted.is_empty()
  }
}

test "even after a short search, the plan is allowed and its reasons are true" {
  (limits, season_count) = each((small, 5000), (large, 1000))
  has_priorities = each(false, true)
  has_done_tips = each(false, true)
  for seed in 0..season_count {
    var season = random_season(u64(seed), limits)
    if has_done_tips { season = season.with_done_tips(u64(seed)) }
    if has_priorities { season = season.with_priorities(u64(seed)) }
    made = season.planned(if seed % 2 == 0 { 1 } else { 1000 })
    weeks = season.weeks_in(made)
    expect season.allows(weeks)
    for at, own in season.tips {
      if own.is_done {
        expect not made.omitted.has("{at}")
      } else if weeks[at] is none {
        expect season.is_true(made.omitted["{at}"], own, weeks)
      }
    }

    // Every call that's still to come is for some tip.
    for week, slot in made.plan.schedule.slots {
      if not season.is_past(week) { expect (slot is :empty) != weeks.has(week) }
    }
  }
}

test "even after a short search, no tip is left out for less important advice" {
  set_time_limit(120s)

  // Done tips free their weeks, so it takes more tips to crowd a season.
  (has_done_tips, tips) = each((false, large.tips), (true, 20))
  limits = Limits { ..large, tips, weeks: 8 }
  var defended = 0
  for seed in 0..10_000 {
    var season = random_season(u64(seed), limits).with_priorities(u64(seed))
    if has_done_tips { season = season.with_done_tips(u64(seed)) }
    weeks = season.weeks_in(season.planned(1 + seed % 3))
    expect season.allows(weeks)
    for at, own in season.tips {
      for week in season.all_weeks() {
        could_use = own.needs_call()
          and not season.is_past(week)
          and own.is_due(week)
          and season.is_in_order(own, week, weeks)
        if weeks[at] is none and could_use and not season.has_match_for(own, week, weeks) {
          expect List
            .filled_by(weeks.size, later => season.defends(later, week, own, weeks))
            .has(true)
          defended += 1
        }
      }
    }
  }

  expect defended >= 100
}

// This doesn't use `is_in_order`, so that a rule of order that's too strict can't excuse itself.
test "a tip that was heard in its window counts, unless one before it is unheard or could follow" {
  var despite_omissions = 0
  for seed in 0..30_000 {
    season = random_season(u64(seed), Limits { ..small, days: 49 })
    weeks = season.weeks_in(season.planned(1000))
    for at, own in season.tips {
      for week in season.all_weeks() {
        if not season.was_heard(own.recording, week) or not own.is_due(week) { continue }

        are_heard = own.after.all(earlier => season.all_weeks().any(past => {
          past < week and (weeks[earlier] == past or season.stands_in_for(earlier, past))
        }))

        could_follow = season.chain_behind(own).any(earlier => {
          needed = season.tips[earlier]
          season.has_call_for(needed, week) and not season.can_never_be_played(needed)
        })

        if not are_heard or could_follow { continue }
        expect weeks[at] is some(counted) and counted <= week
        if own.after.any(earlier => weeks[earlier] is none) { despite_omissions += 1 }
      }
    }
  }

  expect despite_omissions >= 100
}

test "however long the windows are, the best plan is found promptly" {
  set_time_limit(120s)
  has_priorities = each(false, true)
  for seed in 0..100 {
    // Once the short windows have closed, each tip needs one more week at most.
    var season = Season { ..random_season(u64(seed), Limits { ..small, tips: 8 }), week_count: 14 }
    if has_priorities { season = season.with_priorities(u64(seed)) }
    var rng = random.new(~u64(seed))
    for edit own in season.tips {
      if rng.below(3) > 0 { own.closes += 999_999 }
    }

    made = tasks.isolated(limits: tasks.Limits { cpu: :total(2s) }, () => season.planned(1000))
    weeks = season.weeks_in(made)
    expect made.is_search_complete and season.allows(weeks)
    expect not season.can_beat(season.cost(weeks))
  }
}

// Stretches about half of the windows to that day.
fn Season.stretched(take self, seed: u64, closes: Int) -> Season {
  var rng = random.new(~seed)
  for edit own in @tips {
    if rng.below(2) == 0 { own.closes = closes }
  }

  self
}

test "however a tip comes to be left out, the length of its window costs no time" {
  var left_out_count = 0
  for seed in 0..1000 {
    var season = random_season(u64(seed), Limits { ..crowded, tips: 10 }).with_priorities(u64(seed))
    if seed % 2 == 0 { season = season.with_done_tips(u64(seed)) }
    if seed % 3 == 0 { season = season.as_chain(u64(seed)) }
    max_drafts: Size = if seed % 5 == 0 { 1 } else { 1000 }
    year = season.stretched(u64(seed), 365).planned(max_drafts)

    // A test measures this limit in steps, and it has too few to look at each week of a window.
    endless = season.stretched(u64(seed), 2_900_000)
    made =
      tasks.isolated(limits: tasks.Limits { cpu: :total(5ms) }, () => endless.planned(max_drafts))
    if made.is_search_complete { expect made.plan.weeks == year.plan.weeks }
    left_out_count += made.omitted.count(
      (id, _) => made.plan.requests[id].closes > day(365).day_number()
    )
  }

  expect left_out_count >= 100
}

// Says whether the plan that was made before tips were marked as done has one of the others, and
// went past a tip behind it that can only now be played.
fn Season.went_past_revived_tip(self, before: Season, weeks: [Int?]) -> Bool {
  for at, own in @tips {
    if weeks[at] is none or own.is_done { continue }
    for earlier in @chain_behind(own) {
      needed = @tips[earlier]
      if needed.needs_call()
          and before.can_never_be_played(needed)
          and not @can_never_be_played(needed) {
        return true
      }
    }
  }

  false
}

test "marking tips as done makes the plan worse for the others only by making one playable" {
  set_time_limit(120s)
  for seed in 0..2000 {
    before = random_season(u64(seed), large).with_priorities(u64(seed))
    after = before.with_done_tips(u64(seed))
    weeks = before.weeks_in(before.planned(1000))
    if after.went_past_revived_tip(before, weeks) { continue }
    (was_left_out, _, _) = after.cost(weeks)
    (left_out, _, _) = after.cost(after.weeks_in(after.planned(1000)))
    expect left_out <= was_left_out
  }
}

test "even in a short search, a done tip's window and priority don't sway a new farmer's plan" {
  set_time_limit(120s)
  has_priorities = each(false, true)
  for seed in 0..2000 {
    var season = Season { ..random_season(u64(seed), large), slots: [] }.with_done_tips(u64(seed))
    if has_priorities { season = season.with_priorities(u64(seed)) }
    var other = copy season
    for edit own in other.tips {
      if own.is_done {
        own = Tip { ..own, opens: 0, closes: 999_999, priority: :low }
      }
    }

    made = season.planned(1 + seed % 5)
    remade = other.planned(1 + seed % 5)
    expect made.plan.weeks == remade.plan.weeks and made.omitted == remade.omitted
    expect made.is_search_complete == remade.is_search_complete
  }
}

// Puts the tips in one chain, and leaves about half of their windows open to the season's end.
fn Season.as_chain(take self, seed: u64) -> Season {
  var rng = random.new(seed ^ 0xc4a1_c4a1)
  for at in 1..@tips.size {
    @tips[at].after = [at - 1]
    if rng.below(2) == 0 { @tips[at].closes = 7 * @week_count - 1 }
  }

  self
}

// A tip whose window falls between two calls holds nothing up.
test "a tip that can never be played costs the others no more than if its window had no call" {
  set_time_limit(120s)
  is_chain = each(false, true)
  var gone_past = 0
  for seed in 0..10_000 {
    plain = random_season(u64(seed), large).with_priorities(u64(seed)).with_done_tips(u64(seed))
    season = if is_chain { plain.as_chain(u64(seed)) } else { plain }

    // Its window would also say what a past call with its recording was for.
    var closed = copy season, stuck = List<Int>()
    for at, own in season.tips {
      was_heard = season.all_weeks().any(week => season.was_heard(own.recording, week))
      if season.can_never_be_played(own) and own.needs_call() and not was_heard {
        closed.tips[at] = Tip { ..own, opens: 1, closes: 6 }
        stuck.push(at)
      }
    }

    if stuck.is_empty() { continue }
    weeks = season.weeks_in(season.planned(1000))
    expect season.allows(weeks)
    expect season.cost(weeks) == season.cost(closed.weeks_in(closed.planned(1000)))
    for at, own in season.tips {
      if weeks[at] is some(week) and season.chain_behind(own).any(earlier => {
        stuck.has(earlier) and season.has_call_for(season.tips[earlier], week)
      }) {
        gone_past += 1
      }
    }
  }

  if is_chain { expect gone_past >= 100 }
}

// Gives each tip the first week that its window and its order allow, of those that play its
// recording or could.
fn Season.first_weeks(self, could_play: fn(Recording, Int) -> Bool) -> List<Int?> {
  var weeks = List<Int?>()
  for own in @tips {
    weeks.push(@all_weeks().first_where(week => {
      own.needs_call()
        and @could_carry(own, week)
        and (@is_past(week) or could_play(own.recording, week))
        and @is_in_order(own, week, weeks)
    }))
  }

  weeks
}

// Tries every way to give each wanted tip a past call, or one to come that's all its own.
fn Season.fits_a_call_each(self, is_wanted: [Bool], weeks: List<Int?> = []) -> Bool {
  if weeks.size == @tips.size { return true }
  if not is_wanted[weeks.size] { return @fits_a_call_each(is_wanted, weeks + [none]) }
  @all_weeks().any(week => {
    (@is_past(week) or not weeks.has(week))
      and @allows_next(weeks, week)
      and @fits_a_call_each(is_wanted, weeks + [week])
  })
}

test "even after a short search, if the playable tips fit with a call each, none is left out" {
  set_time_limit(120s)
  (has_priorities, has_done_tips) = each((false, false), (true, false), (true, true))
  var despite_omissions = 0
  for seed in 0..5000 {
    var season = random_season(u64(seed), Limits { ..large, recordings: 2 + seed % 6 })
    if has_priorities { season = season.with_priorities(u64(seed)) }
    if has_done_tips { season = season.with_done_tips(u64(seed)) }

    // These are the tips that would be played if every call to come were free for each of them.
    is_playable = season.first_weeks((_, _) => true).map(week => week is not none)
    if not season.fits_a_call_each(is_playable) { continue }
    made = season.planned(1 + seed % 3)
    expect season.weeks_in(made).map(week => week is not none) == is_playable
    if not made.is_search_complete and not made.omitted.is_empty() { despite_omissions += 1 }
  }

  expect despite_omissions >= 100
}

// A search often makes up for a slip in the deadlines, so this tries them without one. The windows
// are long and the tips depend on several others, so that it's the order that makes a tip urgent.
test "going by deadlines alone fits the playable tips, if they fit with a call each" {
  set_time_limit(120s)
  var fitted = 0
  for seed in 0..20_000 {
    var season = random_season(u64(seed), Limits { ..large, tips: 9, weeks: 8, days: 21 })
    var rng = random.new(~u64(seed))
    for at in 0..season.tips.size {
      edit own = season.tips[at]
      own.opens = rng.below(7 + 5 * at) - 7
      own.closes = min(own.opens + rng.below(56), 55)
      own.is_done = rng.below(5) == 0
      if at > 0 and rng.below(2) == 0 { own.after.push_unique(at - 1) }
    }

    is_playable = season.first_weeks((_, _) => true).map(week => week is not none)
    if not season.fits_a_call_each(is_playable) { continue }
    var past = season.planned(1).plan
    past.keep_only_past()
    slots = deadlines.propose(past).slots
    weeks = season.first_weeks((recording, week) => slots.get(week) == :planned(recording))
    expect weeks.map(week => week is not none) == is_playable
    fitted += 1
  }

  expect fitted >= 10_000
}

test "even after a short search, a rerun fits no less than the string's own calls would" {
  set_time_limit(120s)
  limits = each(large, crowded)
  for seed in 0..2000 {
    var season = random_season(u64(seed), limits).with_priorities(u64(seed))

    // Most strings are a best plan. Since then, tips may have been marked as done, or calls missed.
    if seed % 4 > 0 { season.slots = season.planned(1000).plan.schedule.slots }
    if seed % 4 == 2 { season = season.with_done_tips(u64(seed)) }
    if seed % 4 == 3 { season.today += 7 }

    kept = season.first_weeks((recording, week) => season.slots.get(week) == :planned(recording))
    weeks = season.weeks_in(season.planned(1 + seed % 3))
    expect season.allows(kept) and season.allows(weeks)
    expect season.cost(weeks).0 <= season.cost(kept).0
  }
}
