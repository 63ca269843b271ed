// The farmers' file, and the way from one farmer's entry to their report.
import json { Json }
import time { Date }
import ./calendar { Calendar }
import ./catalog { Catalog, Name }
import ./old_reader { OldReader, Unreadable }
import ./plan { CallInFuture }
import ./report { Report }
import ./schedule { Schedule }

// A farmer who's already being called has a `schedule`, and a new one has a `first_call`.
pub data Farmer { plantings: Map<Name, Date>, schedule: Text?, first_call: Date? }

pub Farmer is Json

pub fn parse(source: [u8]) -> Map<Name, Farmer> { json.decode_strict<Map<Name, Farmer>>(source) }

// This farmer gets no new schedule, but the others still do.
pub data Refusal { why: Text }

pub fn Farmer.advise(self, tips: Catalog, today: Date) -> Report {
  requests = tips.requests(@plantings) catch e {
    fail Refusal {
      why: match e {
        :unknown_crop(crop) => "there are no tips for the crop {crop}"
        :outside_calendar(id) => "the window of {id} is outside the years 0 to 9999"
      },
    }
  }

  calendar = Calendar.new(requests, @recorded(), today) catch CallInFuture(call) {
    fail Refusal { why: "the call on {call.date} is marked as made, but today is {today}" }
  }

  Report.new(calendar) catch e {
    fail Refusal {
      why: match e {
        :unreadable(message) => "the old reader refuses the new schedule: {message}"
        :misread => "the old reader misreads the new schedule"
      },
    }
  }
}

fn Farmer.recorded(self) -> Schedule {
  match (@schedule, @first_call) {
    (some(text), none) => OldReader.parse(text) catch Unreadable(e) {
      fail Refusal { why: "the old reader refuses the recorded schedule: {e.message}" }
    }
    (none, some(first_call)) => Schedule { first_call, slots: [] }
    else => fail Refusal { why: "give either a schedule or a first_call" }
  }
}
