import ./facts { CallInFuture }
import ./helpers { day, recorded, tip }
import ./schedule { Slot }

fn start(tips: List<(Name, Request)>, slots: List<Slot> = [], today: Int = 0) -> Plan {
  Plan.new(Map.of_pairs(tips), recorded(slots), day(today))
}

fn Plan.weeks_for(self, id: Name) -> List<Int> {
  [0, 1, 2, 3, 4, 5].filter(week => @can_place(id, week))
}

test "a window includes both of its ends" {
  plan = start([("exact", tip("A", 7, 21)), ("inside", tip("A", 8, 20))])
  expect plan.weeks_for("exact") == [1, 2, 3]
  expect plan.weeks_for("inside") == [2]
}

test "a call is shared only by tips that have its recording" {
  var plan = start([("a", tip("A", 7, 14)), ("same", tip("A", 7, 14)), ("other", tip("B", 7, 14))])
  plan.place("a", 1)
  expect plan.weeks_for("other") == [2]
  plan.place("same", 1)
  expect plan.schedule.slots == [:empty, :planned("A")]
}

test "a tip waits for a later call than the one it depends on, even with the same recording" {
  var plan = start([("first", tip("A", 0, 21)), ("second", tip("A", 0, 21, ["first"]))])
  expect plan.weeks_for("second") == []
  plan.place("first", 1)
  expect plan.weeks_for("second") == [2, 3]
}

test "the past is kept, and calls that are still to come are planned afresh" {
  slots: List<Slot> = [:made("A"), :planned("A"), :empty, :planned("B")]
  plan = start([("a", tip("A", 0, 28))], slots, today: 15)
  expect plan.schedule.slots == slots[..3]
  expect plan.weeks_for("a") == [0, 3, 4]  // The call in week 1 was missed.
}

test "today's call can be changed until it has been made" {
  expect start([], [:empty, :planned("A")], today: 7).facts.first_open == 1
  expect start([], [:empty, :made("A")], today: 7).facts.first_open == 2
}

test "a call can't have been made after today" {
  expect start([], [:empty, :made("A")], today: 6) fails CallInFuture { date: day(7) }
}

test "a tip that was heard too early holds up the next only while it could be played again" {
  tips: List<(Name, Request)> = [("first", tip("A", 7, 14)), ("second", tip("B", 0, 28, ["first"]))]
  expect start(tips, [:made("A")], today: 1).weeks_for("second") == [3, 4]
  expect start(tips, [:planned("A")], today: 1).weeks_for("second") == []
}
