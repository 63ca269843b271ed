// The terms in which `Farmer.advise` states the rules. They look only at what a user has: the two
// files, the strings as the old reader reads them, and the report. They mustn't call the planner or
// Schedule's methods, or one slip there would change both the code and its claims.
import time { Date }
import ./catalog { Catalog, Name, Priority, Tip }
import ./report { Call, Omission, Report }
import ./schedule { Recording, Schedule, Slot, Week }

// What a farmer's report is worked out from.
pub spec data Inputs {
  catalog: Catalog,
  plantings: Map<Name, Date>,
  priorities: Map<Text, Priority>,
  done: [Text],
  today: Date,
}

// What came of those: the new string as the old reader reads it, and the report's calls.
pub spec data Outcome { inputs: Inputs, schedule: Schedule, calls: [Call] }

pub spec fn Inputs.outcome(self, schedule: Schedule, report: Report) -> Outcome {
  Outcome { inputs: self, schedule, calls: report.calls }
}

// Returns the tip and its crop's planting date, if the farmer has planted that.
pub spec fn Inputs.planted_tip(self, id: Name) -> (Tip, Date)? {
  tip = try @catalog.tips.get(id)
  (tip, try @plantings.get(tip.crop))
}

// --- Strings and their calls ---

pub spec fn day_of_slot(schedule: Schedule, week: Int) -> Int {
  schedule.first_call.day_number() + 7 * week
}

spec fn slot_in(schedule: Schedule, week: Week) -> Slot { schedule.slots.get(week) else :empty }

pub spec fn is_to_come(schedule: Schedule, week: Week, today: Date) -> Bool {
  day_of_slot(schedule, week) >= today.day_number() and slot_in(schedule, week) is not :made(_)
}

// The call has the date, the recording and the status of that week's slot.
spec fn is_call_in(call: Call, schedule: Schedule, week: Int, today: Date) -> Bool {
  0 <= week < schedule.slots.size
    and call.date.day_number() == day_of_slot(schedule, week)
    and match schedule.slots[week] {
      :made(recording) => call.recording == recording and call.status is :made
      :planned(recording) => call.recording == recording
        and if call.date.day_number() < today.day_number() {
          call.status is :missed
        } else {
          call.status is :planned
        }
      :empty => false
    }
}

// The calls are the schedule's slots that aren't empty, each once and in order.
pub spec fn are_calls_of(calls: [Call], schedule: Schedule, today: Date) -> Bool {
  (every call in calls {
    any week in 0..schedule.slots.size { is_call_in(call, schedule, week, today) }
  })
    and (every week, slot in schedule.slots {
      slot is :empty or any call in calls { is_call_in(call, schedule, week, today) }
    })
    and is_in_date_order(calls)
}

pub spec fn is_in_date_order(calls: [Call]) -> Bool {
  every later, call in calls {
    every earlier in 0..later { calls[earlier].date.day_number() < call.date.day_number() }
  }
}

// --- Windows ---

// The farmer has planted the tip's crop, and that day is in its window.
pub spec fn Inputs.is_due(self, id: Name, day: Int) -> Bool {
  @planted_tip(id) is some((tip, planted))
    and tip.from_day <= day - planted.day_number() <= tip.to_day
}

// The tip's window has a call, on that day or later, that's still to come or played its recording.
pub spec fn Outcome.has_call_left(self, id: Name, day: Int) -> Bool {
  @inputs.catalog.tips.get(id) is some(tip) and any week: Week {
    later = day_of_slot(@schedule, week)
    later >= day and @inputs.is_due(id, later) and match slot_in(@schedule, week) {
      :made(played) => played == tip.recording
      else => later >= @inputs.today.day_number()
    }
  }
}

// --- Order ---

// Some tip other than `id` has the recording, and that day is in its window.
pub spec fn Inputs.is_another_due(self, id: Name, recording: Recording, day: Int) -> Bool {
  any other, tip in @catalog.tips {
    other != id and tip.recording == recording and @is_due(other, day)
  }
}

// A call was made with the tip's recording, and came after its window or wasn't another tip's.
pub spec fn Inputs.is_heard_in(self, call: Call, id: Name) -> Bool {
  heard = call.date.day_number()
  @planted_tip(id) is some((tip, planted))
    and call.status is :made
    and call.recording == tip.recording
    and (planted.day_number() + tip.to_day < heard or not @is_another_due(id, tip.recording, heard))
}

// The tip's `after` names one that's lost.
pub spec fn Outcome.can_never_be_played(self, id: Name) -> Bool {
  decreases (@inputs.catalog.prerequisites.position(id) else 0, 0)

  @inputs.catalog.prerequisites.has(id)
    and @inputs.catalog.tips.get(id) is some(tip)
    and any earlier in tip.after { @is_lost(earlier) }
}

// The tip is for a crop that isn't planted. Or it isn't done, wasn't heard, and either has no call
// that could carry it or can never be played.
pub spec fn Outcome.is_lost(self, id: Name) -> Bool {
  decreases (@inputs.catalog.prerequisites.position(id) else 0, 1)

  if @inputs.planted_tip(id) is none { return true }
  not @inputs.done.has(id)
    and not (any call in @calls { @inputs.is_heard_in(call, id) })
    and (not @has_call_left(id, day_of_slot(@schedule, 0)) or @can_never_be_played(id))
}

spec fn Outcome.is_played_before(self, id: Name, day: Int) -> Bool {
  any call in @calls { call.tips.has(id) and call.date.day_number() < day }
}

// Says whether the tips directly after `id` may be played on that day.
pub spec fn Outcome.is_covered_before(self, id: Name, day: Int) -> Bool {
  if any call in @calls { call.tips.has(id) } { return @is_played_before(id, day) }
  if @inputs.is_done(id) { return true }
  (not @has_call_left(id, day) or @can_never_be_played(id)) and any call in @calls {
    call.date.day_number() < day and @inputs.is_heard_in(call, id)
  }
}

// The tip is done, was played before that day, or can't be played from then on.
pub spec fn Outcome.is_over_before(self, id: Name, day: Int) -> Bool {
  @inputs.is_done(id)
    or @is_played_before(id, day)
    or not @has_call_left(id, day)
    or @can_never_be_played(id)
}

// The tip isn't done or in a call, and any made call with its recording was for other tips, and
// came before this one's window had closed.
pub spec fn Inputs.is_skipped(self, id: Name, calls: [Call]) -> Bool {
  (tip, planted) = @planted_tip(id) else return true
  not @done.has(id) and every call in calls {
    not call.tips.has(id)
      and if call.status is :made and call.recording == tip.recording {
        not call.tips.is_empty() and call.date.day_number() <= planted.day_number() + tip.to_day
      }
  }
}

// --- Nothing goes missing ---

// Counts which of the three the tip is shown as: beside a call, as done, or as left out.
pub spec fn ways_shown(id: Name, report: Report) -> Int {
  is_called = any call in report.calls { call.tips.has(id) }
  is_left_out = any omitted in report.omitted { omitted.tip == id }
  (if is_called { 1 } else { 0 })
    + (if report.done.has(id) { 1 } else { 0 })
    + (if is_left_out { 1 } else { 0 })
}

pub spec fn shows_no_tip_twice(report: Report) -> Bool {
  (every later, call in report.calls {
    every earlier in 0..later {
      every id in call.tips { not report.calls[earlier].tips.has(id) }
    }
  })
    and every later, omitted in report.omitted {
      every earlier in 0..later { report.omitted[earlier].tip != omitted.tip }
    }
    and every later, id in report.done {
      every earlier in 0..later { report.done[earlier] != id }
    }
}

// --- Done tips ---

// The farmer's list names the tip, and they've planted its crop.
pub spec fn Inputs.is_done(self, id: Name) -> Bool {
  @done.has(id) and @planted_tip(id) is not none
}

// Every tip that this one depends on, directly or through others, is done.
pub spec fn Inputs.follows_only_done_tips(self, id: Name) -> Bool {
  @catalog.prerequisites.get(id) is some(list) and every earlier in list { @is_done(earlier) }
}

// Each call to come in the left-out tip's window is taken.
pub spec fn has_no_free_call(omitted: Omission, schedule: Schedule, today: Date) -> Bool {
  every week: Week {
    day = day_of_slot(schedule, week)
    if is_to_come(schedule, week, today)
        and omitted.useful_from.day_number() <= day <= omitted.useful_to.day_number() {
      slot_in(schedule, week) is :planned(_)
    }
  }
}

// --- Room ---

// Says whether the tip's window and its order would let it go in that week.
pub spec fn Outcome.could_use(self, id: Name, week: Week) -> Bool {
  day = day_of_slot(@schedule, week)
  @inputs.is_due(id, day)
    and @inputs.catalog.tips.get(id) is some(tip)
    and (every earlier in tip.after { @is_covered_before(earlier, day) })
    and if @inputs.catalog.prerequisites.get(id) is some(list) {
      every earlier in list { @is_over_before(earlier, day) }
    }
}

// That week's call played the recording, or is still to come and has no other.
spec fn is_free_for(recording: Recording, schedule: Schedule, week: Week, today: Date) -> Bool {
  match slot_in(schedule, week) {
    :made(played) => played == recording
    :planned(playing) => playing == recording and is_to_come(schedule, week, today)
    :empty => is_to_come(schedule, week, today)
  }
}

// Says whether the tip could go in that week's call without breaking a rule or moving another tip.
pub spec fn Outcome.has_room_for(self, id: Name, week: Week) -> Bool {
  @inputs.catalog.tips.get(id) is some(tip)
    and is_free_for(tip.recording, @schedule, week, @inputs.today)
    and @could_use(id, week)
}

// --- Priority ---

// The farmer's own priority for the tip, or else the one in TIPS.
pub spec fn priority_of(id: Name, tips: Catalog, priorities: Map<Text, Priority>) -> Priority? {
  tip = try tips.tips.get(id)
  if priorities.has(id) { priorities[id] } else { tip.priority }
}

pub spec fn is_at_least(own: Priority?, least: Priority) -> Bool {
  own == least or own == :high or (own == :normal and least is :low)
}

pub spec fn Inputs.priority(self, id: Name) -> Priority? { priority_of(id, @catalog, @priorities) }

// That day's call carries a tip of at least that priority, or one that's needed by a scheduled tip
// of at least that priority.
pub spec fn Outcome.is_used_for(self, least: Priority, day: Int) -> Bool {
  any call in @calls {
    call.date.day_number() == day and any id in call.tips {
      is_at_least(@inputs.priority(id), least) or any other in @calls {
        any later in other.tips {
          is_at_least(@inputs.priority(later), least)
            and @inputs.catalog.prerequisites.get(later) is some(list)
            and list.has(id)
        }
      }
    }
  }
}

// Each call to come that the left-out tip could use is used for advice that matters as much.
pub spec fn Outcome.respects_priority_of(self, omitted: Omission) -> Bool {
  every week: Week {
    if is_to_come(@schedule, week, @inputs.today) and @could_use(omitted.tip, week) {
      @is_used_for(omitted.priority, day_of_slot(@schedule, week))
    }
  }
}

// The left-out tip is high, depends on nothing, and has a call to come in its window.
pub spec fn Outcome.passes_over_high_tip(self, omitted: Omission) -> Bool {
  omitted.priority is :high
    and @inputs.catalog.tips.get(omitted.tip) is some(tip)
    and tip.after.is_empty()
    and any week: Week {
      day = day_of_slot(@schedule, week)
      is_to_come(@schedule, week, @inputs.today)
        and omitted.useful_from.day_number() <= day <= omitted.useful_to.day_number()
    }
}

pub spec fn Outcome.has_high_advice(self) -> Bool {
  any call in @calls {
    any id in call.tips { @inputs.priority(id) == :high }
  }
}

// --- The past ---

pub spec fn keeps_calls_made(was: Schedule, now: Schedule) -> Bool {
  now.first_call == was.first_call and every week, slot in was.slots {
    if slot is :made(_) { week < now.slots.size and now.slots[week] == slot }
  }
}

// A slot whose day has passed, or whose call has been made, is as it was. No other is marked as
// made.
pub spec fn changes_only_calls_to_come(was: Schedule, now: Schedule, today: Date) -> Bool {
  every week: Week {
    if day_of_slot(was, week) < today.day_number() or slot_in(was, week) is :made(_) {
      slot_in(now, week) == slot_in(was, week)
    } else {
      slot_in(now, week) is not :made(_)
    }
  }
}

pub spec fn has_no_past(schedule: Schedule, today: Date) -> Bool {
  every week, slot in schedule.slots {
    slot is :empty or (slot is :planned(_) and day_of_slot(schedule, week) >= today.day_number())
  }
}

// --- Refusals ---

// A crop has no tips, or its date puts a window outside the calendar.
pub spec fn has_bad_planting(plantings: Map<Name, Date>, tips: Catalog) -> Bool {
  (any crop, _ in plantings {
    every _, tip in tips.tips { tip.crop != crop }
  })
    or any _, tip in tips.tips {
      plantings.get(tip.crop) is some(planted)
        and (planted.day_number() + tip.from_day < Date { year: 0, month: 1, day: 1 }.day_number()
          or planted.day_number() + tip.to_day
            > Date { year: 9999, month: 12, day: 31 }.day_number())
    }
}

pub spec fn names_unknown_tip(priorities: Map<Text, Priority>, tips: Catalog) -> Bool {
  any id, _ in priorities { not tips.tips.has(id) }
}

pub spec fn marks_unknown_tip(done: [Text], tips: Catalog) -> Bool {
  any id in done { not tips.tips.has(id) }
}

pub spec fn has_call_made_after(schedule: Schedule, today: Date) -> Bool {
  any week, slot in schedule.slots {
    slot is :made(_) and day_of_slot(schedule, week) > today.day_number()
  }
}
