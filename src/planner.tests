// Compares the planner with the model, in random seasons.
import tasks
import ./calendar { Calendar }
import ./catalog { Name, Request }
import ./deadlines
import ./helpers { day, recorded, tip }
import ./model { Season, Tip }
import ./reasons { Reason }
import ./seasons { Extras, Limits, crowded, large, random_season, small }

fn Season.planned(self, max_drafts: Size) -> Calendar {
  // Tips are listed last first, so that they come before the ones they depend on.
  var requests = Map<Name, Request>()
  for at, own in reverse @tips {
    requests["{at}"] = tip(
      own.recording,
      own.opens,
      own.closes,
      own.after.map(n => "{n}"),
      @chain_behind(own).map(n => "{n}"),
      own.priority,
    )

    requests["{at}"].is_done = own.is_done
  }

  Calendar.new(requests, recorded(@slots), day(@today), max_drafts)
}

fn Season.weeks_in(self, made: Calendar) -> List<Int?> {
  List.filled_by(@tips.size, at => made.plan.weeks.get("{at}"))
}

fn Season.is_true(self, reason: Reason, own: Tip, weeks: [Int?]) -> Bool {
  in_window = @all_weeks().filter(week => own.is_due(week))
  usable = @all_weeks().filter(week => @could_carry(own, week))
  match reason {
    :no_call_day => in_window.is_empty()
    :too_late => not in_window.is_empty() and usable.is_empty()
    :needs(id) => id.to_int() is some(earlier)
      and not usable.is_empty()
      and if own.after.has(earlier) {
        not usable.any(week => @may_follow(earlier, week, weeks))
      } else {
        @chain_behind(own).has(earlier)
          and usable.all(week => @could_come_after(earlier, week, weeks))
      }
    :crowded(taken) => not taken.is_empty()
      and taken.map(week => Int(week)) == usable.filter(week => @is_in_order(own, week, weeks))
      and taken.all(week => weeks.has(week))
  }
}

test "no allowed plan is better" (seed: u64) {
  season = random_season(seed, small, each(:plain, :priorities, :both))
  made = season.planned(1000)
  weeks = season.weeks_in(made)
  expect made.is_search_complete and season.allows(weeks)
  expect season.cost(weeks) == season.least_cost([])
}

test "the quicker model finds a better plan exactly when there is one" (seed: u64) {
  season = random_season(seed, small, each(:plain, :priorities, :both))
  (left_out, calls, delay) = season.least_cost([]) else panic("leaving every tip out is allowed")
  expect not season.can_beat((left_out, calls, delay))
  expect season.can_beat((left_out, calls, delay + 1))
}

test "no allowed plan is better in a large season" {
  set_time_limit(120s)
  extras: Extras = each(:plain, :priorities, :both)
  for seed in 0..3000 {
    season = random_season(u64(seed), large, extras)
    made = season.planned(1000)
    weeks = season.weeks_in(made)
    expect made.is_search_complete and season.allows(weeks)
    expect not season.can_beat(season.cost(weeks))
  }
}

test "in a year of about eighty tips, a plan that's known to fit them all is matched" (seed: u64) {
  (season, known) = seasons.season_with_room_for_all(seed)
  made = season.planned(1000)
  weeks = season.weeks_in(made)
  expect season.allows(known) and season.allows(weeks)
  expect made.is_search_complete and season.cost(weeks) <= season.cost(known)
}

test "where there's room for every tip, a search that drops drafts still fits them all" {
  set_time_limit(120s)
  extras: Extras = each(:plain, :priorities)
  for seed in 0..100 {
    (plain, known) = seasons.season_with_long_windows(u64(seed))
    season = seasons.with_extras(plain, u64(seed), extras)
    made = season.planned(1000)
    expect season.allows(known) and season.allows(season.weeks_in(made))
    expect not made.is_search_complete and made.omitted.is_empty()
  }
}

test "even after a short search, the plan is allowed and its reasons are true" {
  (limits, season_count) = each((small, 5000), (large, 1000))
  extras = each(Extras.all)
  for seed in 0..season_count {
    season = random_season(u64(seed), limits, extras)
    made = season.planned(if seed % 2 == 0 { 1 } else { 1000 })
    weeks = season.weeks_in(made)
    expect season.allows(weeks)
    for at, own in season.tips {
      if own.is_done {
        expect not made.omitted.has("{at}")
      } else if weeks[at] is none {
        expect season.is_true(made.omitted["{at}"], own, weeks)
      }
    }

    // Every call that's still to come is for some tip.
    for week, slot in made.plan.schedule.slots {
      if not season.is_past(week) { expect (slot is :empty) != weeks.has(week) }
    }
  }
}

test "even after a short search, no tip is left out for less important advice" {
  set_time_limit(120s)

  // Done tips free their weeks, so it takes more tips to crowd a season.
  (extras, tips): (Extras, Int) = each((:priorities, large.tips), (:both, 20))
  limits = Limits { ..large, tips, weeks: 8 }
  var defended = 0
  for seed in 0..10_000 {
    season = random_season(u64(seed), limits, extras)
    weeks = season.weeks_in(season.planned(1 + seed % 3))
    expect season.allows(weeks)
    for at, own in season.tips {
      for week in season.all_weeks() {
        could_use = own.needs_call()
          and not season.is_past(week)
          and own.is_due(week)
          and season.is_in_order(own, week, weeks)
        if weeks[at] is none and could_use and not season.has_match_for(own, week, weeks) {
          expect List
            .filled_by(weeks.size, later => season.defends(later, week, own, weeks))
            .has(true)
          defended += 1
        }
      }
    }
  }

  expect defended >= 100
}

// This doesn't use `is_in_order`, so that a rule of order that's too strict can't excuse itself.
test "a tip that was heard in its window counts, unless one before it is unheard or could follow" {
  var despite_omissions = 0
  for seed in 0..30_000 {
    season = random_season(u64(seed), Limits { ..small, days: 49 })
    weeks = season.weeks_in(season.planned(1000))
    for at, own in season.tips {
      for week in season.all_weeks() {
        if not season.was_heard(own.recording, week) or not own.is_due(week) { continue }

        are_heard = own.after.all(earlier => season.all_weeks().any(past => {
          past < week and (weeks[earlier] == past or season.stands_in_for(earlier, past))
        }))

        could_follow = season.chain_behind(own).any(earlier => {
          needed = season.tips[earlier]
          season.has_call_for(needed, week) and not season.can_never_be_played(needed)
        })

        if not are_heard or could_follow { continue }
        expect weeks[at] is some(counted) and counted <= week
        if own.after.any(earlier => weeks[earlier] is none) { despite_omissions += 1 }
      }
    }
  }

  expect despite_omissions >= 100
}

test "however long the windows are, the best plan is found promptly" {
  set_time_limit(120s)
  extras: Extras = each(:plain, :priorities)
  for seed in 0..100 {
    short = random_season(u64(seed), Limits { ..small, tips: 8 }, extras)

    // Once the short windows have closed, each tip needs one more week at most.
    season = Season { ..seasons.with_endless_windows(short, u64(seed)), week_count: 14 }
    made = tasks.isolated(limits: tasks.Limits { cpu: :total(2s) }, () => season.planned(1000))
    weeks = season.weeks_in(made)
    expect made.is_search_complete and season.allows(weeks)
    expect not season.can_beat(season.cost(weeks))
  }
}

test "however a tip comes to be left out, the length of its window costs no time" {
  var left_out_count = 0
  for seed in 0..1000 {
    extras: Extras = if seed % 2 == 0 { :both } else { :priorities }
    var season = random_season(u64(seed), Limits { ..crowded, tips: 10 }, extras)
    if seed % 3 == 0 { season = seasons.as_chain(season, u64(seed)) }
    max_drafts: Size = if seed % 5 == 0 { 1 } else { 1000 }
    year = seasons.stretched(season, u64(seed), 365).planned(max_drafts)

    // A test measures this limit in steps, and it has too few to look at each week of a window.
    endless = seasons.stretched(season, u64(seed), 2_900_000)
    made =
      tasks.isolated(limits: tasks.Limits { cpu: :total(5ms) }, () => endless.planned(max_drafts))
    if made.is_search_complete { expect made.plan.weeks == year.plan.weeks }
    left_out_count += made.omitted.count(
      (id, _) => made.plan.facts.requests[id].closes > day(365).day_number()
    )
  }

  expect left_out_count >= 100
}

// Says whether the plan that was made before tips were marked as done has one of the others, and
// went past a tip behind it that can only now be played.
fn Season.went_past_revived_tip(self, before: Season, weeks: [Int?]) -> Bool {
  for at, own in @tips {
    if weeks[at] is none or own.is_done { continue }
    for earlier in @chain_behind(own) {
      needed = @tips[earlier]
      if needed.needs_call()
          and before.can_never_be_played(needed)
          and not @can_never_be_played(needed) {
        return true
      }
    }
  }

  false
}

test "marking tips as done makes the plan worse for the others only by making one playable" {
  set_time_limit(120s)
  for seed in 0..2000 {
    before = random_season(u64(seed), large, :priorities)
    after = random_season(u64(seed), large, :both)
    weeks = before.weeks_in(before.planned(1000))
    if after.went_past_revived_tip(before, weeks) { continue }
    (was_left_out, _, _) = after.cost(weeks)
    (left_out, _, _) = after.cost(after.weeks_in(after.planned(1000)))
    expect left_out <= was_left_out
  }
}

test "even in a short search, a done tip's window and priority don't sway a new farmer's plan" {
  set_time_limit(120s)
  extras: Extras = each(:done_tips, :both)
  for seed in 0..2000 {
    season = Season { ..random_season(u64(seed), large, extras), slots: [] }
    var other = copy season
    for edit own in other.tips {
      if own.is_done {
        own = Tip { ..own, opens: 0, closes: 999_999, priority: :low }
      }
    }

    made = season.planned(1 + seed % 5)
    remade = other.planned(1 + seed % 5)
    expect made.plan.weeks == remade.plan.weeks and made.omitted == remade.omitted
    expect made.is_search_complete == remade.is_search_complete
  }
}

// A tip whose window falls between two calls holds nothing up.
test "a tip that can never be played costs the others no more than if its window had no call" {
  set_time_limit(120s)
  is_chain = each(false, true)
  var gone_past = 0
  for seed in 0..10_000 {
    var season = random_season(u64(seed), large, :both)
    if is_chain { season = seasons.as_chain(season, u64(seed)) }

    // Its window would also say what a past call with its recording was for.
    var closed = copy season, stuck = List<Int>()
    for at, own in season.tips {
      was_heard = season.all_weeks().any(week => season.was_heard(own.recording, week))
      if season.can_never_be_played(own) and own.needs_call() and not was_heard {
        closed.tips[at] = Tip { ..own, opens: 1, closes: 6 }
        stuck.push(at)
      }
    }

    if stuck.is_empty() { continue }
    weeks = season.weeks_in(season.planned(1000))
    expect season.allows(weeks)
    expect season.cost(weeks) == season.cost(closed.weeks_in(closed.planned(1000)))
    for at, own in season.tips {
      if weeks[at] is some(week) and season.chain_behind(own).any(earlier => {
        stuck.has(earlier) and season.has_call_for(season.tips[earlier], week)
      }) {
        gone_past += 1
      }
    }
  }

  if is_chain { expect gone_past >= 100 }
}

test "even after a short search, if the feasible tips fit with a call each, none is left out" {
  set_time_limit(120s)
  extras: Extras = each(:plain, :priorities, :both)
  var despite_omissions = 0
  for seed in 0..5000 {
    season = random_season(u64(seed), Limits { ..large, recordings: 2 + seed % 6 }, extras)
    is_feasible = season.feasible_tips()
    if not season.fits_a_call_each(is_feasible) { continue }
    made = season.planned(1 + seed % 3)
    expect season.weeks_in(made).map(week => week is not none) == is_feasible
    if not made.is_search_complete and not made.omitted.is_empty() { despite_omissions += 1 }
  }

  expect despite_omissions >= 100
}

// A search often makes up for a slip in the deadlines, so this tries them without one.
test "going by deadlines alone fits the feasible tips, if they fit with a call each" {
  set_time_limit(120s)
  var fitted = 0
  for seed in 0..20_000 {
    season = seasons.season_with_tight_order(u64(seed))
    is_feasible = season.feasible_tips()
    if not season.fits_a_call_each(is_feasible) { continue }
    var past = season.planned(1).plan
    past.keep_only_past()
    slots = deadlines.propose(past).slots
    weeks = season.first_weeks((recording, week) => slots.get(week) == :planned(recording))
    expect weeks.map(week => week is not none) == is_feasible
    fitted += 1
  }

  expect fitted >= 10_000
}

test "even after a short search, a rerun fits no less than the string's own calls would" {
  set_time_limit(120s)
  limits = each(large, crowded)
  for seed in 0..2000 {
    var season = random_season(u64(seed), limits, :priorities)

    // Most strings are a best plan. Since then, tips may have been marked as done, or calls missed.
    if seed % 4 > 0 { season.slots = season.planned(1000).plan.schedule.slots }
    if seed % 4 == 2 { season = seasons.with_extras(season, u64(seed), :done_tips) }
    if seed % 4 == 3 { season.today += 7 }

    kept = season.first_weeks((recording, week) => season.slots.get(week) == :planned(recording))
    weeks = season.weeks_in(season.planned(1 + seed % 3))
    expect season.allows(kept) and season.allows(weeks)
    expect season.cost(weeks).0 <= season.cost(kept).0
  }
}
