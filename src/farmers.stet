// The farmers' file, and the way from one farmer's entry to their report.
part proofs/farmers

import json { Json }
import time { Date }
import ./calendar { Calendar }
import ./catalog { Catalog, Name, Priority }
import ./facts { CallInFuture }
import ./old_reader { OldReader, Unreadable }
import ./plan { Plan }
import ./report { Call, Omission, Report }
import ./rules { Outcome }
import ./schedule { Recording, Schedule, Week }

// A farmer who's already being called has a `schedule`, and a new one has a `first_call`.
// `priorities` is by tip, and `done` lists tips. One that couldn't even be a tip's name stops only
// this farmer.
pub data Farmer {
  plantings: Map<Name, Date>,
  schedule: Text?,
  first_call: Date?,
  priorities: Map<Text, Priority> = Map(),
  done: List<Text> = [],
}

pub Farmer is Json

pub fn parse(source: [u8]) -> Map<Name, Farmer> { json.decode_strict<Map<Name, Farmer>>(source) }

// Returns the crops that no farmer has planted, each with its tips, in the order of TIPS. No report
// shows those tips, so a misspelled crop would otherwise go unnoticed.
pub fn unplanted_crops(everyone: Map<Name, Farmer>, tips: Catalog) -> Map<Name, List<Name>> {
  var planted = Set<Name>()
  for _, farmer in everyone { planted.extend(farmer.plantings.keys()) }

  var unplanted = Map<Name, List<Name>>()
  for id, tip in tips.tips {
    if not planted.has(tip.crop) { unplanted.get_or_insert(tip.crop, []).push(id) }
  }

  unplanted
}

// This farmer gets no new schedule, but the others still do.
pub data Refusal { why: Text }

// The claims are grouped as README.md lists what's proved. In those about the new string, `now` is
// what the old reader reads in it.
pub fn Farmer.advise(self, tips: Catalog, today: Date) -> Report {
  spec inputs = rules.Inputs {
    catalog: tips,
    plantings: @plantings,
    priorities: @priorities,
    done: @done,
    today,
  }

  // --- The report shows the string's calls ---

  // It has each once and in order, with its slot's date, recording and status.
  claim if succeeds {
    any OldReader.parse(text) returned now {
      text == result.schedule and rules.are_calls_of(result.calls, now, today)
    }
  }

  // --- Windows ---

  // The farmer gets no advice for a crop that they don't grow, or that's too young or old for it.
  claim if succeeds {
    every call in result.calls {
      every id in call.tips {
        tips.tips.get(id) is some(tip)
          and @plantings.get(tip.crop) is some(planted)
          and tip.from_day <= time.days_between(planted, call.date) <= tip.to_day
      }
    }
  }

  // A tip's call plays its recording, and wasn't missed.
  claim if succeeds {
    every call in result.calls {
      every id in call.tips {
        tips.tips.get(id) is some(tip)
          and call.recording == tip.recording
          and call.status != :missed
      }
    }
  }

  // Every call to come is for some tip that isn't done. One without a tip would get past the rules
  // about tips.
  claim if succeeds {
    every call in result.calls {
      if call.status is :planned {
        not call.tips.is_empty() and every id in call.tips { not @done.has(id) }
      }
    }
  }

  // --- Order ---

  // A tip comes in a later call than each one in its `after`. If that one is left out, and not
  // done, the farmer has already heard its recording, and it can never be played or has no call
  // left in which to follow.
  claim if succeeds {
    any OldReader.parse(text) returned now {
      text == result.schedule and every call in result.calls {
        every id in call.tips {
          tips.tips.get(id) is some(tip) and every earlier in tip.after {
            inputs.outcome(now, result).is_covered_before(earlier, call.date.day_number())
          }
        }
      }
    }
  }

  // Whatever was left out, a tip is in a later call than each shown one that it depends on,
  // directly or through others.
  claim if succeeds {
    every call in result.calls {
      every id in call.tips {
        tips.prerequisites.get(id) is some(list) and every earlier in list {
          every other in result.calls {
            if other.tips.has(earlier) { other.date.day_number() < call.date.day_number() }
          }
        }
      }
    }
  }

  // The farmer never gets a tip without one that it depends on, just because they heard the same
  // recording about something else before that one's time was up.
  claim if succeeds {
    every call in result.calls {
      every id in call.tips {
        tips.tips.get(id) is some(tip)
          and every earlier in tip.after { not inputs.is_skipped(earlier, result.calls) }
      }
    }
  }

  // --- Nothing goes missing ---

  // Every tip for a planted crop is shown in just one way: in a call, as done or as omitted.
  claim if succeeds {
    every id, tip in tips.tips {
      if @plantings.has(tip.crop) { rules.ways_shown(id, result) == 1 }
    }
  }

  // No tip is shown in two calls, or twice as done or omitted.
  claim if succeeds { rules.shows_no_tip_twice(result) }

  // Only tips for a planted crop are shown as omitted, each with its own window.
  claim if succeeds {
    every omitted in result.omitted {
      tips.tips.get(omitted.tip) is some(tip)
        and @plantings.get(tip.crop) is some(planted)
        and time.days_between(planted, omitted.useful_from) == tip.from_day
        and time.days_between(planted, omitted.useful_to) == tip.to_day
    }
  }

  // --- Done tips ---

  // The tips that are shown as done are just the farmer's own, for the crops that they've planted.
  claim if succeeds {
    every id: Name { result.done.has(id) == inputs.is_done(id) }
  }

  // A farmer who has done every step behind a tip loses it only for want of a call, however late
  // they joined.
  claim if succeeds {
    any OldReader.parse(text) returned now {
      text == result.schedule and every omitted in result.omitted {
        if inputs.follows_only_done_tips(omitted.tip) {
          rules.has_no_free_call(omitted, now, today)
        }
      }
    }
  }

  // --- No room is wasted ---

  // No tip is left out while a call in its window, after those that it depends on, has room for it.
  claim if succeeds {
    any OldReader.parse(text) returned now {
      text == result.schedule and every omitted in result.omitted {
        every week: Week {
          not inputs.outcome(now, result).has_room_for(omitted.tip, week)
        }
      }
    }
  }

  // --- No tip is left out for less important advice ---

  // A left-out tip is shown with the priority that it has for this farmer.
  claim if succeeds {
    every omitted in result.omitted { inputs.priority(omitted.tip) == omitted.priority }
  }

  // Each call to come that it could use has advice that matters as much, or is needed for some.
  claim if succeeds {
    any OldReader.parse(text) returned now {
      text == result.schedule and every omitted in result.omitted {
        inputs.outcome(now, result).respects_priority_of(omitted)
      }
    }
  }

  // A farmer never ends up with no high advice at all, while a high tip that depends on nothing
  // has a call to come in its window.
  claim if succeeds {
    any OldReader.parse(text) returned now {
      text == result.schedule and every omitted in result.omitted {
        outcome = inputs.outcome(now, result)
        if outcome.passes_over_high_tip(omitted) { outcome.has_high_advice() }
      }
    }
  }

  // --- The past stays ---

  // To the old reader, the new string has every call that was made in the recorded one. The rest of
  // the past is the same too, and no other call is marked as made.
  claim if succeeds and @schedule is some(recorded) {
    any OldReader.parse(old_text) returned was {
      old_text == recorded
        and any OldReader.parse(new_text) returned now {
          new_text == result.schedule
            and rules.keeps_calls_made(was, now)
            and rules.changes_only_calls_to_come(was, now, today)
        }
    }
  }

  // A new farmer's string starts on the date that was asked for, and has no made or missed call.
  claim if succeeds and @schedule is none {
    any OldReader.parse(text) returned now {
      text == result.schedule and @first_call == now.first_call and rules.has_no_past(now, today)
    }
  }

  // A string says what happened on each of its days before today, so none goes out with such a day
  // unless we were given the farmer's own.
  claim if succeeds {
    any OldReader.parse(text) returned now {
      text == result.schedule
        and if rules.day_of_slot(now, 0) < today.day_number() { @schedule is not none }
    }
  }

  // --- Refusals ---

  // The claims above would let it refuse everyone. It refuses only for a fault in the entry, or
  // because the old reader doesn't accept a string.
  claim if fails {
    (@schedule is none) == (@first_call is none)
      or (@first_call is some(first_call) and first_call.day_number() < today.day_number())
      or rules.has_bad_planting(@plantings, tips)
      or rules.names_unknown_tip(@priorities, tips)
      or rules.marks_unknown_tip(@done, tips)
      or OldReader.parse failed _
      or Schedule.write failed _
      or any OldReader.parse(text) returned was {
        @schedule is some(recorded) and text == recorded and rules.has_call_made_after(was, today)
      }
  }

  // A misspelled tip doesn't quietly lose the priority that it was meant to have.
  claim if rules.names_unknown_tip(@priorities, tips) { fails }

  // Nor does a misspelled done tip quietly cost the farmer the ones that depend on it.
  claim if rules.marks_unknown_tip(@done, tips) { fails }

  for id, _ in @priorities {
    if not tips.tips.has(id) {
      fail Refusal { why: "there's a priority for {id}, which isn't a tip" }
    }
  }

  for id in @done {
    if not tips.tips.has(id) {
      fail Refusal { why: "{id} is marked as done, but isn't a tip" }
    }
  }

  requests = tips.requests(@plantings, @priorities, @done) catch e {
    fail Refusal {
      why: match e {
        :unknown_crop(crop) => "there are no tips for the crop {crop}"
        :outside_calendar(id) => "the window of {id} is outside the years 0 to 9999"
      },
    }
  }

  calendar = Calendar.new(requests, @recorded(today), today) catch CallInFuture(call) {
    fail Refusal { why: "the call on {call.date} is marked as made, but today is {today}" }
  }

  shown = Report.new(calendar) catch e {
    fail Refusal {
      why: match e {
        :unreadable(message) => "the old reader refuses the new schedule: {message}"
        :misread => "the old reader misreads the new schedule"
      },
    }
  }

  spec outcome = inputs.outcome(calendar.plan.schedule, shown)
  proof shown_as_written(calendar.plan, outcome)
  proof shown_as_requested(calendar.plan, outcome)
  proof shown_in_order(calendar.plan, outcome)
  proof none_is_skipped(calendar.plan, outcome)
  proof shown_after_prerequisites(calendar.plan, outcome)
  proof no_room_is_shown(calendar, outcome, shown.omitted)
  proof done_tips_hold_nothing_up(calendar, outcome, shown.omitted)
  proof calls_are_well_used(calendar, outcome, shown.omitted)
  shown
}

fn Farmer.recorded(self, today: Date) -> Schedule {
  match (@schedule, @first_call) {
    (some(text), none) => OldReader.parse(text) catch Unreadable(e) {
      fail Refusal { why: "the old reader refuses the recorded schedule: {e.message}" }
    }
    (none, some(first_call)) if first_call < today => fail Refusal {
      why: "the first_call {first_call} is before today, so give their schedule or a later first call",
    }
    (none, some(first_call)) => Schedule { first_call, slots: [] }
    else => fail Refusal { why: "give either a schedule or a first_call" }
  }
}
