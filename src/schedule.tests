// These tests call the real Python, unless they set its answer.
import ./helpers { date }
import ./old_reader { Unreadable }

fn three_weeks() -> Schedule {
  Schedule { first_call: date("2027-04-05"), slots: [:made("PLANT"), :empty, :planned("WEED_2")] }
}

test "each kind of slot is written" {
  expect three_weeks().write() == "CS1;2027-04-05;PLANT*,-,WEED_2"
  expect Schedule { ..three_weeks(), slots: [] }.write() == "CS1;2027-04-05;"
}

test "the old reader understands whatever is written" (slots: List<Slot>) {
  schedule = Schedule { ..three_weeks(), slots }
  expect OldReader.parse(schedule.write()) == schedule
}

test "a string that the old reader refuses doesn't go out" {
  // Python's calendar has no year 0.
  expect Schedule {
    ..three_weeks(),
    first_call: date("0000-01-01"),
  }.write() fails Rejected.unreadable("'0000-01-01' isn't a date")
}

test "a string that the old reader takes for something else doesn't go out" {
  OldReader.parse.answer_next(Schedule { ..three_weeks(), slots: [:made("PLANT")] })
  expect three_weeks().write() fails Rejected.misread
}

test "a damaged string is refused with the reader's own message" {
  expect OldReader.parse("CS1;2027-04-05;weed") fails Unreadable { message: "'weed' isn't a slot" }
}
