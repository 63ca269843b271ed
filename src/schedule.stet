// A farmer's weekly calls, and the writer that replaces the old one in Python.
import time { Date }
import ./old_reader { OldReader }

const code_characters = ascii_set_where(c => c is 'A'..='Z' | '0'..='9' | '_')

pub type Recording = Text
  where not it.is_empty() and it.bytes.all(c => code_characters.has(c)),
    "must be made of capital letters, digits and _"

pub type Slot = empty | planned(Recording) | made(Recording)

// Slots are a week apart, and a week is named by its slot's position.
pub type Week = Size
pub data Schedule { first_call: Date, slots: List<Slot> }

// There are no calls after the last slot.
pub fn Schedule.slot(self, week: Week) -> Slot {
  if week < @slots.size { @slots[week] } else { :empty }
}

// Returns the day number of that week's call.
pub fn Schedule.day(self, week: Week) -> Int { @first_call.day_number() + 7 * week }

pub fn Schedule.date(self, week: Week) -> Date {
  @first_call.plus_days(7 * week) else panic("the week is in the calendar")
}

// Counts the slots before a day, which is also the first week whose call is on or after it.
pub fn Schedule.weeks_before(self, day: Int) -> Week {
  claim every week: Week { (week < result) == (@day(week) < day) }

  max(0, (day - @first_call.day_number()).ceil_div(7))
}

// Returns the calls that aren't marked as made, in order.
pub fn Schedule.planned_calls(self) -> List<(Week, Recording)> {
  var calls = List<(Week, Recording)>()
  for week, slot in @slots {
    if slot is :planned(recording) { calls.push((week, recording)) }
  }

  calls
}

pub type Rejected = unreadable(Text) | misread

// Returns the schedule's string, once the old reader has read it back.
pub fn Schedule.write(self) -> Text {
  claim if succeeds {
    any OldReader.parse(text) returned understood { text == result and understood == self }
  }

  claim if fails {
    OldReader.parse failed _ or any OldReader.parse(_) returned understood { understood != self }
  }

  text = @unchecked_text()
  understood = OldReader.parse(text) catch e { fail Rejected.unreadable(e.message) }
  if understood != self { fail Rejected.misread }
  text
}

fn Schedule.unchecked_text(self) -> Text {
  slots = @slots.map(slot => match slot {
    :empty => "-"
    :planned(recording) => "{recording}"
    :made(recording) => "{recording}*"
  })

  "CS1;{@first_call};{slots.join(",")}"
}
