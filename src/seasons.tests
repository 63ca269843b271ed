// Random seasons for the model. A seed always gives the same one.
import random
import ./catalog { Priority }
import ./model { Season, Tip }
import ./schedule { Recording, Slot }

const recordings: List<Recording> = ["A", "B", "C", "D", "E", "F", "G"]

// The most that a random season has of each. Today is one of its first `days`, which start a week
// before the first call.
pub data Limits { tips: Int, weeks: Int, recordings: Int, days: Int }

pub const small = Limits { tips: 5, weeks: 5, recordings: 3, days: 28 }
pub const large = Limits { tips: 14, weeks: 12, recordings: 7, days: 42 }
pub const crowded = Limits { tips: 14, weeks: 6, recordings: 7, days: 18 }

// What a season has besides windows, order and past calls.
pub table Extras | has_priorities: Bool | has_done_tips: Bool {
  plain          | false                | false
  priorities     | true                 | false
  done_tips      | false                | true
  both           | true                 | true
}

pub fn random_season(seed: u64, limits: Limits, extras: Extras = :plain) -> Season {
  var rng = random.new(seed), tips = List<Tip>(), slots = List<Slot>()
  for at in 0..1 + rng.below(limits.tips) {
    opens = rng.below(7 * limits.weeks - 5) - 7
    var after = List<Int>()
    for earlier in 0..at {
      if rng.below(limits.tips - 1) == 0 { after.push(earlier) }
    }

    closes = min(opens + rng.below(30), 7 * limits.weeks - 1)
    tips.push(Tip { recording: recordings[rng.below(limits.recordings)], opens, closes, after })
  }

  today = rng.below(limits.days) - 7
  for week in 0..rng.below(limits.weeks + 1) {
    recording = recordings[rng.below(limits.recordings)]
    slots.push(match rng.below(4) {
      0 => :empty
      1 | 2 if 7 * week <= today => :made(recording)
      else => :planned(recording)
    })
  }

  with_extras(Season { tips, slots, today, week_count: limits.weeks }, seed, extras)
}

// Each extra is drawn by itself, so the rest of the season is the same with or without it.
pub fn with_extras(take season: Season, seed: u64, extras: Extras) -> Season {
  if extras.has_priorities {
    var rng = random.new(seed ^ 0x5eed_5eed)
    for edit own in season.tips { own.priority = Priority.all[rng.below(3)] }
  }

  if extras.has_done_tips {
    var rng = random.new(seed ^ 0xd09e_d09e)
    for edit own in season.tips { own.is_done = rng.below(4) == 0 }
  }

  season
}

// Stretches about half of the windows to that day.
pub fn stretched(take season: Season, seed: u64, closes: Int) -> Season {
  var rng = random.new(~seed)
  for edit own in season.tips {
    if rng.below(2) == 0 { own.closes = closes }
  }

  season
}

// Puts the tips in one chain, and leaves about half of their windows open to the season's end.
pub fn as_chain(take season: Season, seed: u64) -> Season {
  var rng = random.new(seed ^ 0xc4a1_c4a1)
  for at in 1..season.tips.size {
    season.tips[at].after = [at - 1]
    if rng.below(2) == 0 { season.tips[at].closes = 7 * season.week_count - 1 }
  }

  season
}

// Makes about two windows in three last for thousands of years.
pub fn with_endless_windows(take season: Season, seed: u64) -> Season {
  var rng = random.new(~seed)
  for edit own in season.tips {
    if rng.below(3) > 0 { own.closes += 999_999 }
  }

  season
}

// The windows are long and the tips depend on several others, so that it's the order that makes a
// tip urgent.
pub fn season_with_tight_order(seed: u64) -> Season {
  var season = random_season(seed, Limits { ..large, tips: 9, weeks: 8, days: 21 })
  var rng = random.new(~seed)
  for at in 0..season.tips.size {
    edit own = season.tips[at]
    own.opens = rng.below(7 + 5 * at) - 7
    own.closes = min(own.opens + rng.below(56), 55)
    own.is_done = rng.below(5) == 0
    if at > 0 and rng.below(2) == 0 { own.after.push_unique(at - 1) }
  }

  season
}

// Builds a year's season around a plan that has every tip, and returns that plan's weeks too.
pub fn season_with_room_for_all(seed: u64) -> (Season, List<Int?>) {
  var rng = random.new(seed), tips = List<Tip>(), weeks = List<Int?>()
  for week in 0..52 {
    recording = recordings[rng.below(recordings.size)]
    earlier_count = tips.size
    for _ in 0..rng.below(4) {
      var after = List<Int>()
      if earlier_count > 0 and rng.below(3) == 0 {
        after.push(earlier_count - 1 - rng.below(min(earlier_count, 6)))
      }

      opens = 7 * week - rng.below(18)
      tips.push(Tip { recording, opens, closes: 7 * week + rng.below(18), after })
      weeks.push(week)
    }
  }

  (Season { tips, slots: [], today: 0, week_count: 54 }, weeks)
}

// Like that, but for half a year, with so many long windows that the search has to drop drafts.
pub fn season_with_long_windows(seed: u64) -> (Season, List<Int?>) {
  var rng = random.new(seed), tips = List<Tip>(), weeks = List<Int?>()
  for week in 0..36 + rng.below(10) {
    if week < 26 and rng.below(5) < 2 { continue }
    var own = Tip { recording: "R{week}", opens: 0, closes: 7 * week, after: [] }
    if week < 26 {
      if rng.below(3) == 0 {
        own.closes = 364
      } else {
        own.opens = 7 * week - rng.below(18)
        own.closes += rng.below(18)
      }

      if not tips.is_empty() and rng.below(5) < 2 {
        own.after.push(tips.size - 1 - rng.below(min(tips.size, 6)))
      }
    }

    tips.push(own)
    weeks.push(week)
  }

  (Season { tips, slots: [], today: 0, week_count: 53 }, weeks)
}
