// The terms in which `Farmer.advise` states the rules. They look only at what a user has: the two
// files, the strings as the old reader reads them, and the report. They mustn't call the planner or
// Schedule's methods, or one slip there would change both the code and its claims.
import time { Date }
import ./catalog { Catalog, Name, Priority, Tip }
import ./report { Call, Omission, Report }
import ./schedule { Recording, Schedule, Slot, Week }

pub spec fn day_of_slot(schedule: Schedule, week: Int) -> Int {
  schedule.first_call.day_number() + 7 * week
}

spec fn slot_in(schedule: Schedule, week: Week) -> Slot { schedule.slots.get(week) else :empty }

pub spec fn keeps_calls_made(was: Schedule, now: Schedule) -> Bool {
  now.first_call == was.first_call and every week, slot in was.slots {
    if slot is :made(_) { week < now.slots.size and now.slots[week] == slot }
  }
}

// A slot whose day has passed, or whose call has been made, is as it was. No other is marked as
// made.
pub spec fn changes_only_calls_to_come(was: Schedule, now: Schedule, today: Date) -> Bool {
  every week: Week {
    if day_of_slot(was, week) < today.day_number() or slot_in(was, week) is :made(_) {
      slot_in(now, week) == slot_in(was, week)
    } else {
      slot_in(now, week) is not :made(_)
    }
  }
}

pub spec fn has_no_past(schedule: Schedule, today: Date) -> Bool {
  every week, slot in schedule.slots {
    slot is :empty or (slot is :planned(_) and day_of_slot(schedule, week) >= today.day_number())
  }
}

// The call has the date, the recording and the status of that week's slot.
spec fn is_call_in(call: Call, schedule: Schedule, week: Int, today: Date) -> Bool {
  0 <= week < schedule.slots.size
    and call.date.day_number() == day_of_slot(schedule, week)
    and match schedule.slots[week] {
      :made(recording) => call.recording == recording and call.status is :made
      :planned(recording) => call.recording == recording
        and if call.date.day_number() < today.day_number() {
          call.status is :missed
        } else {
          call.status is :planned
        }
      :empty => false
    }
}

// The calls are the schedule's slots that aren't empty, each once and in order.
pub spec fn are_calls_of(calls: [Call], schedule: Schedule, today: Date) -> Bool {
  (every call in calls {
    any week in 0..schedule.slots.size { is_call_in(call, schedule, week, today) }
  })
    and (every week, slot in schedule.slots {
      slot is :empty or any call in calls { is_call_in(call, schedule, week, today) }
    })
    and is_in_date_order(calls)
}

pub spec fn is_in_date_order(calls: [Call]) -> Bool {
  every later, call in calls {
    every earlier in 0..later { calls[earlier].date.day_number() < call.date.day_number() }
  }
}

// The farmer's list names the tip, and they've planted its crop.
pub spec fn is_done(id: Name, tips: Catalog, plantings: Map<Name, Date>, done: [Text]) -> Bool {
  done.has(id) and tips.tips.get(id) is some(tip) and plantings.has(tip.crop)
}

// Every tip that this one depends on, directly or through others, is done.
pub spec fn follows_only_done_tips(
  id: Name,
  tips: Catalog,
  plantings: Map<Name, Date>,
  done: [Text],
) -> Bool {
  tips.prerequisites.get(id) is some(list)
    and every earlier in list { is_done(earlier, tips, plantings, done) }
}

// The tip isn't done or in a call, and any made call with its recording was for other tips, and
// came before this one's window had closed.
pub spec fn is_skipped(
  id: Name,
  calls: [Call],
  tips: Catalog,
  plantings: Map<Name, Date>,
  done: [Text],
) -> Bool {
  if tips.tips.get(id) is some(tip) and plantings.get(tip.crop) is some(planted) {
    not done.has(id) and every call in calls {
      not call.tips.has(id)
        and if call.status is :made and call.recording == tip.recording {
          not call.tips.is_empty() and call.date.day_number() <= planted.day_number() + tip.to_day
        }
    }
  } else {
    true
  }
}

// The tip's window has a call, on that day or later, that's still to come or played its recording.
pub spec fn has_call_left(
  tip: Tip,
  planted: Date,
  day: Int,
  schedule: Schedule,
  today: Date,
) -> Bool {
  any week: Week {
    later = day_of_slot(schedule, week)
    later >= day
      and tip.from_day <= later - planted.day_number() <= tip.to_day
      and match slot_in(schedule, week) {
        :made(played) => played == tip.recording
        else => later >= today.day_number()
      }
  }
}

// A call was made with the tip's recording, and came after its window or wasn't another tip's.
pub spec fn is_heard_in(
  call: Call,
  id: Name,
  tip: Tip,
  planted: Date,
  tips: Catalog,
  plantings: Map<Name, Date>,
) -> Bool {
  heard = call.date.day_number()
  call.status is :made
    and call.recording == tip.recording
    and (planted.day_number() + tip.to_day < heard
      or not is_another_due(id, tip.recording, heard, tips, plantings))
}

// The tip's `after` names one for a crop that isn't planted, or one that isn't done, wasn't heard,
// and either has no call that could carry it or can never be played itself.
pub spec fn can_never_be_played(
  id: Name,
  schedule: Schedule,
  calls: [Call],
  tips: Catalog,
  plantings: Map<Name, Date>,
  done: [Text],
  today: Date,
) -> Bool {
  decreases tips.prerequisites.position(id) else 0

  tips.prerequisites.has(id) and tips.tips.get(id) is some(own) and any earlier in own.after {
    if tips.tips.get(earlier) is some(tip) and plantings.get(tip.crop) is some(planted) {
      not done.has(earlier)
        and not (any call in calls { is_heard_in(call, earlier, tip, planted, tips, plantings) })
        and (not has_call_left(tip, planted, day_of_slot(schedule, 0), schedule, today)
          or can_never_be_played(earlier, schedule, calls, tips, plantings, done, today))
    } else {
      true
    }
  }
}

// Says whether the tips that depend on `id` may be played on that day.
pub spec fn is_covered_before(
  id: Name,
  day: Int,
  schedule: Schedule,
  calls: [Call],
  tips: Catalog,
  plantings: Map<Name, Date>,
  done: [Text],
  today: Date,
) -> Bool {
  if any call in calls { call.tips.has(id) } {
    any call in calls { call.tips.has(id) and call.date.day_number() < day }
  } else if is_done(id, tips, plantings, done) {
    true
  } else {
    tips.tips.get(id) is some(tip)
      and plantings.get(tip.crop) is some(planted)
      and (not has_call_left(tip, planted, day, schedule, today)
        or can_never_be_played(id, schedule, calls, tips, plantings, done, today))
      and any call in calls {
        call.date.day_number() < day and is_heard_in(call, id, tip, planted, tips, plantings)
      }
  }
}

// Some tip other than `id` has the recording, and that day is in its window.
pub spec fn is_another_due(
  id: Name,
  recording: Recording,
  day: Int,
  tips: Catalog,
  plantings: Map<Name, Date>,
) -> Bool {
  any other, tip in tips.tips {
    other != id
      and tip.recording == recording
      and plantings.get(tip.crop) is some(planted)
      and tip.from_day <= day - planted.day_number() <= tip.to_day
  }
}

// The tip is done, was played before that day, or can't be played from then on.
pub spec fn is_over_before(
  id: Name,
  day: Int,
  schedule: Schedule,
  calls: [Call],
  tips: Catalog,
  plantings: Map<Name, Date>,
  done: [Text],
  today: Date,
) -> Bool {
  if tips.tips.get(id) is some(tip) and plantings.get(tip.crop) is some(planted) {
    done.has(id)
      or not has_call_left(tip, planted, day, schedule, today)
      or can_never_be_played(id, schedule, calls, tips, plantings, done, today)
      or any call in calls { call.tips.has(id) and call.date.day_number() < day }
  } else {
    true
  }
}

// That week's call played the recording, or is still to come and has no other.
spec fn is_free_for(recording: Recording, schedule: Schedule, week: Week, today: Date) -> Bool {
  match slot_in(schedule, week) {
    :made(played) => played == recording
    :planned(playing) => playing == recording and is_to_come(schedule, week, today)
    :empty => is_to_come(schedule, week, today)
  }
}

// Says whether the tip could go in that week's call without breaking a rule or moving another tip.
pub spec fn has_room_for(
  schedule: Schedule,
  week: Week,
  id: Name,
  calls: [Call],
  tips: Catalog,
  plantings: Map<Name, Date>,
  done: [Text],
  today: Date,
) -> Bool {
  tips.tips.get(id) is some(tip)
    and is_free_for(tip.recording, schedule, week, today)
    and could_use(schedule, week, id, calls, tips, plantings, done, today)
}

// Says whether the tip's window and its order would let it go in that week.
pub spec fn could_use(
  schedule: Schedule,
  week: Week,
  id: Name,
  calls: [Call],
  tips: Catalog,
  plantings: Map<Name, Date>,
  done: [Text],
  today: Date,
) -> Bool {
  day = day_of_slot(schedule, week)
  tips.tips.get(id) is some(tip)
    and plantings.get(tip.crop) is some(planted)
    and tip.from_day <= day - planted.day_number() <= tip.to_day
    and every earlier in tip.after {
      is_covered_before(earlier, day, schedule, calls, tips, plantings, done, today)
    }
    and if tips.prerequisites.get(id) is some(list) {
      every earlier in list {
        is_over_before(earlier, day, schedule, calls, tips, plantings, done, today)
      }
    }
}

pub spec fn is_to_come(schedule: Schedule, week: Week, today: Date) -> Bool {
  day_of_slot(schedule, week) >= today.day_number() and slot_in(schedule, week) is not :made(_)
}

// Each call to come in the left-out tip's window is taken.
pub spec fn has_no_free_call(omitted: Omission, schedule: Schedule, today: Date) -> Bool {
  every week: Week {
    day = day_of_slot(schedule, week)
    if is_to_come(schedule, week, today)
        and omitted.useful_from.day_number() <= day <= omitted.useful_to.day_number() {
      slot_in(schedule, week) is :planned(_)
    }
  }
}

// The farmer's own priority for the tip, or else the one in TIPS.
pub spec fn priority_of(id: Name, tips: Catalog, priorities: Map<Text, Priority>) -> Priority? {
  tip = try tips.tips.get(id)
  if priorities.has(id) { priorities[id] } else { tip.priority }
}

pub spec fn is_at_least(own: Priority?, least: Priority) -> Bool {
  own == least or own == :high or (own == :normal and least is :low)
}

// That day's call carries a tip of at least that priority, or one that's needed by a scheduled tip
// of at least that priority.
pub spec fn is_used_for(
  least: Priority,
  day: Int,
  calls: [Call],
  tips: Catalog,
  priorities: Map<Text, Priority>,
) -> Bool {
  any call in calls {
    call.date.day_number() == day and any id in call.tips {
      is_at_least(priority_of(id, tips, priorities), least) or any other in calls {
        any later in other.tips {
          is_at_least(priority_of(later, tips, priorities), least)
            and tips.prerequisites.get(later) is some(list)
            and list.has(id)
        }
      }
    }
  }
}

// Each call to come that a left-out tip could use is used for advice that matters as much.
pub spec fn respects_priority(
  report: Report,
  schedule: Schedule,
  tips: Catalog,
  plantings: Map<Name, Date>,
  done: [Text],
  priorities: Map<Text, Priority>,
  today: Date,
) -> Bool {
  every omitted in report.omitted {
    every week: Week {
      if is_to_come(schedule, week, today)
          and could_use(schedule, week, omitted.tip, report.calls, tips, plantings, done, today) {
        is_used_for(omitted.priority, day_of_slot(schedule, week), report.calls, tips, priorities)
      }
    }
  }
}

// A high tip is left out, though it depends on nothing and its window has a call to come.
pub spec fn passes_over_high_tip(
  report: Report,
  schedule: Schedule,
  tips: Catalog,
  today: Date,
) -> Bool {
  any omitted in report.omitted {
    omitted.priority is :high
      and tips.tips.get(omitted.tip) is some(tip)
      and tip.after.is_empty()
      and any week: Week {
        day = day_of_slot(schedule, week)
        is_to_come(schedule, week, today)
          and omitted.useful_from.day_number() <= day <= omitted.useful_to.day_number()
      }
  }
}

pub spec fn has_high_advice(calls: [Call], tips: Catalog, priorities: Map<Text, Priority>) -> Bool {
  any call in calls {
    any id in call.tips { priority_of(id, tips, priorities) == :high }
  }
}

// Counts which of the three the tip is shown as: beside a call, as done, or as left out.
pub spec fn ways_shown(id: Name, report: Report) -> Int {
  is_called = any call in report.calls { call.tips.has(id) }
  is_left_out = any omitted in report.omitted { omitted.tip == id }
  (if is_called { 1 } else { 0 })
    + (if report.done.has(id) { 1 } else { 0 })
    + (if is_left_out { 1 } else { 0 })
}

pub spec fn shows_no_tip_twice(report: Report) -> Bool {
  (every later, call in report.calls {
    every earlier in 0..later {
      every id in call.tips { not report.calls[earlier].tips.has(id) }
    }
  })
    and every later, omitted in report.omitted {
      every earlier in 0..later { report.omitted[earlier].tip != omitted.tip }
    }
    and every later, id in report.done {
      every earlier in 0..later { report.done[earlier] != id }
    }
}

// A crop has no tips, or its date puts a window outside the calendar.
pub spec fn has_bad_planting(plantings: Map<Name, Date>, tips: Catalog) -> Bool {
  (any crop, _ in plantings {
    every _, tip in tips.tips { tip.crop != crop }
  })
    or any _, tip in tips.tips {
      plantings.get(tip.crop) is some(planted)
        and (planted.day_number() + tip.from_day < Date { year: 0, month: 1, day: 1 }.day_number()
          or planted.day_number() + tip.to_day
            > Date { year: 9999, month: 12, day: 31 }.day_number())
    }
}

pub spec fn names_unknown_tip(priorities: Map<Text, Priority>, tips: Catalog) -> Bool {
  any id, _ in priorities { not tips.tips.has(id) }
}

pub spec fn marks_unknown_tip(done: [Text], tips: Catalog) -> Bool {
  any id in done { not tips.tips.has(id) }
}

pub spec fn has_call_made_after(schedule: Schedule, today: Date) -> Bool {
  any week, slot in schedule.slots {
    slot is :made(_) and day_of_slot(schedule, week) > today.day_number()
  }
}
