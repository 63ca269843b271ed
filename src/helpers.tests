import time { Date }
import ./catalog { Name, Priority, Request }
import ./schedule { Recording, Schedule, Slot }

pub fn date(text: Str) -> Date { Date.parse(text) else panic("that's a date") }

// Every test's first call is on this Monday.
pub fn first_call() -> Date { date("2027-04-05") }

pub fn day(days_from_first_call: Int) -> Date {
  first_call().plus_days(days_from_first_call) else panic("that's in the calendar")
}

// The window is in days from the first call, so week 2's call is on day 14.
pub fn tip(
  recording: Recording,
  opens: Int,
  closes: Int,
  after: List<Name> = [],
  indirectly_after: List<Name> = [],
  priority: Priority = :normal,
) -> Request {
  Request {
    recording,
    opens: day(opens).day_number(),
    closes: day(closes).day_number(),
    after,
    prerequisites: Set.of(after + indirectly_after).keys(),
    priority,
    is_done: false,
  }
}

pub fn recorded(slots: List<Slot>) -> Schedule { Schedule { first_call: first_call(), slots } }

pub fn done(request: Request) -> Request { Request { ..request, is_done: true } }
