// What planning can't change: the tips that a farmer needs, and the calls that they've had. This
// module says what those calls mean for each tip.
import time { Date }
import ./catalog { Name, Request }
import ./schedule { Recording, Schedule, Week }

pub type Facts {
  pub readonly requests: Map<Name, Request>,
  pub readonly recorded: Schedule,  // what the phone service has now
  pub readonly first_open: Week,    // the first week that may be changed
}
  // No call that was made may be changed.
  claim every week, slot in @recorded.slots {
    if slot is :made(_) { week < @first_open }
  }

pub data CallInFuture { date: Date }

pub fn Facts.new(requests: Map<Name, Request>, recorded: Schedule, today: Date) -> Facts {
  claim if succeeds { result.are_from(requests, recorded, today) }

  for week, slot in recorded.slots {
    if slot is :made(_) and recorded.day(week) > today.day_number() {
      fail CallInFuture { date: recorded.date(week) }
    }
  }

  var first_open = recorded.weeks_before(today.day_number())
  if recorded.slot(first_open) is :made(_) { first_open += 1 }
  Facts { requests, recorded, first_open }
}

pub spec fn Facts.are_from(
  self,
  requests: Map<Name, Request>,
  recorded: Schedule,
  today: Date,
) -> Bool {
  identical(@requests, requests) and @recorded == recorded and @are_as_of(today)
}

// A week is open unless its day has passed or its call has been made.
pub spec fn Facts.are_as_of(self, today: Date) -> Bool {
  every week: Week {
    (week < @first_open)
      == (@recorded.day(week) < today.day_number() or @recorded.slot(week) is :made(_))
  }
}

// Says whether that week's call is still to come, or played the tip's recording.
pub fn Facts.is_usable(self, tip: Request, week: Week) -> Bool {
  week >= @first_open or @recorded.slot(week) == :made(tip.recording)
}

// Says whether the tip's window has a usable call, in that week or a later one.
pub fn Facts.has_call_left(self, tip: Request, week: Week) -> Bool {
  claim result == @could_follow(tip, week)

  start = max(week, tip.start_week(@recorded))
  for later in start..tip.end_week(@recorded) {
    invariant every past in start..later { not @is_usable(tip, past) }

    if @is_usable(tip, later) { return true }
  }

  false
}

pub spec fn Facts.could_follow(self, tip: Request, week: Week) -> Bool {
  any later: Week {
    later >= week
      and tip.opens <= @recorded.day(later) <= tip.closes
      and (later >= @first_open
        or (@recorded.slot(later) is :made(played) and played == tip.recording))
  }
}

// Returns the first week in which a call that was made played the recording.
pub fn Facts.first_heard(self, recording: Recording) -> Week? {
  @recorded.slots.find_where(slot => slot is :made(played) and played == recording)
}

// The string doesn't say which tip a call was for. If another tip with the recording was due that
// day, the call is taken to be that one's, unless it came after this one's window.
pub fn Facts.was_heard_before(self, id: Name, tip: Request, week: Week) -> Bool {
  for heard, slot in @recorded.slots {
    if heard >= week or slot != :made(tip.recording) { continue }
    day = @recorded.day(heard)
    if tip.closes < day or not @has_rival(id, tip.recording, day) { return true }
  }

  false
}

pub spec fn Facts.is_heard_before(self, id: Name, tip: Request, week: Week) -> Bool {
  any heard, slot in @recorded.slots {
    heard < week
      and slot is :made(recording)
      and recording == tip.recording
      and (tip.closes < @recorded.day(heard) or not @has_rival(id, recording, @recorded.day(heard)))
  }
}

// Says whether another tip with the recording is due on that day. A done one counts, or marking it
// would pass its call off as this tip's.
pub fn Facts.has_rival(self, id: Name, recording: Recording, day: Int) -> Bool {
  @requests.any((other, tip) => {
    other != id and tip.recording == recording and tip.opens <= day <= tip.closes
  })
}

// Says whether the farmer will go without the tip, whatever is planned.
pub fn Facts.is_lost(self, id: Name, unplayable: Set<Name>) -> Bool {
  tip = @requests.get(id) else return true
  not tip.is_done
    and (unplayable.has(id) or not @has_call_left(tip, 0))
    and not @was_heard_before(id, tip, @recorded.slots.size)
}

// Returns the tips that can never be played.
pub fn Facts.unplayable_tips(self) -> Set<Name> {
  claim @are_unplayable(result)

  // A tip may be listed before one that it depends on, so this goes round until it finds no more.
  var found = Set<Name>()
  loop {
    invariant every id, tip in @requests {
      if found.has(id) {
        any earlier in tip.after { @is_lost(earlier, found) }
      }
    }

    more = @requests.keys().filter(id => {
      not found.has(id) and @requests[id].after.any(earlier => @is_lost(earlier, found))
    })

    if more.is_empty() { return found }
    found.extend(more)
  }
}

// A tip is in the set exactly if it's directly after one that's lost.
pub spec fn Facts.are_unplayable(self, unplayable: Set<Name>) -> Bool {
  every id, tip in @requests {
    unplayable.has(id) == any earlier in tip.after { @is_lost(earlier, unplayable) }
  }
}
