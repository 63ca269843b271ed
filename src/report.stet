// What the command says about one farmer: the string, its calls, and the advice that's done or left
// out.
import format
import json { Json }
import time { Date }
import unicode
import ./calendar { Calendar }
import ./catalog { Name, Priority }
import ./old_reader { OldReader }
import ./plan { Plan }
import ./reasons { Reason }
import ./rules
import ./schedule { Recording, Week }

pub type Status = made | missed | planned
pub data Call { date: Date, recording: Recording, status: Status, tips: List<Name> }

pub data Omission {
  tip: Name,
  useful_from: Date,
  useful_to: Date,
  why: Text,
  priority: Priority = :normal,
}

Omission is Json { omits_defaults = true }

pub data Report {
  schedule: Text,
  calls: List<Call>,
  done: List<Name> = [],
  omitted: List<Omission>,
  is_search_complete: Bool,
}

Report is Json { omits_defaults = true }

pub fn Report.new(calendar: Calendar) -> Report {
  // The string is the plan's, as the old reader understands it.
  claim if succeeds {
    any OldReader.parse(text) returned understood {
      text == result.schedule and understood == calendar.plan.schedule
    }
  }

  // Every requested tip is shown in just one way.
  claim if succeeds {
    every id, _ in calendar.plan.facts.requests { rules.ways_shown(id, result) == 1 }
  }

  claim if succeeds { shows_done(result.done, calendar.plan) }
  claim if succeeds { rules.shows_no_tip_twice(result) }
  claim if succeeds { shows_omissions(result.omitted, calendar.plan) }
  claim if succeeds { shows_calls(result.calls, calendar.plan) }
  claim if succeeds {
    every call in result.calls {
      every id in call.tips {
        calendar.plan.weeks.get(id) is some(week) and is_faithful(call, calendar.plan, week)
      }
    }
  }

  Report {
    schedule: calendar.plan.schedule.write(),
    calls: calls_in(calendar.plan),
    done: done_in(calendar.plan),
    omitted: calendar.omitted.map((id, reason) => omission(id, reason, calendar.plan)),
    is_search_complete: calendar.is_search_complete,
  }
}

// The call is the one that the plan has in that week, with all of that week's tips and no others.
spec fn is_faithful(call: Call, plan: Plan, week: Int) -> Bool {
  0 <= week < plan.schedule.slots.size
    and call.date.day_number() == rules.day_of_slot(plan.schedule, week)
    and match plan.schedule.slots[week] {
      :made(recording) => call.recording == recording and call.status is :made
      :planned(recording) => call.recording == recording
        and if week < plan.facts.first_open {
          call.status is :missed
        } else {
          call.status is :planned
        }
      :empty => false
    }
    and (every id in call.tips { plan.weeks.get(id) is some(placed) and placed == week })
    and every id, placed in plan.weeks { placed != week or call.tips.has(id) }
}

pub spec fn shows_calls(calls: [Call], plan: Plan) -> Bool {
  (every call in calls {
    any week in 0..plan.schedule.slots.size { is_faithful(call, plan, week) }
  })
    and (every week, slot in plan.schedule.slots {
      slot is :empty or any call in calls { is_faithful(call, plan, week) }
    })
    and rules.is_in_date_order(calls)
}

fn calls_in(plan: Plan) -> List<Call> {
  claim shows_calls(result, plan)
  claim every id, _ in plan.weeks {
    any call in result { call.tips.has(id) }
  }

  var calls = List<Call>()
  for week, slot in plan.schedule.slots {
    invariant every call in calls {
      any past in 0..week { is_faithful(call, plan, past) }
    }

    invariant every past in 0..week {
      plan.schedule.slots[past] is :empty or any call in calls { is_faithful(call, plan, past) }
    }

    invariant rules.is_in_date_order(calls)

    (:made(recording) | :planned(recording)) = slot else continue
    status: Status = if slot is :made(_) {
      :made
    } else if week < plan.facts.first_open {
      :missed
    } else {
      :planned
    }

    tips = plan.weeks.keys().filter(id => plan.weeks[id] == week)
    calls.push(Call { date: plan.schedule.date(week), recording, status, tips })
  }

  calls
}

spec fn shows_done(done: [Name], plan: Plan) -> Bool {
  (every id in done { plan.facts.requests.has(id) })
    and every id, tip in plan.facts.requests { done.has(id) == tip.is_done }
}

fn done_in(plan: Plan) -> List<Name> {
  claim shows_done(result, plan)
  claim every later, id in result {
    every earlier in 0..later { result[earlier] != id }
  }

  plan.facts.requests.keys().filter(id => plan.facts.requests[id].is_done)
}

// Each is a requested tip that isn't done and has no week, with its window and priority.
pub spec fn shows_omissions(omissions: [Omission], plan: Plan) -> Bool {
  every omitted in omissions {
    not plan.weeks.has(omitted.tip)
      and plan.facts.requests.get(omitted.tip) is some(tip)
      and not tip.is_done
      and omitted.useful_from.day_number() == tip.opens
      and omitted.useful_to.day_number() == tip.closes
      and omitted.priority == tip.priority
  }
}

fn omission(id: Name, reason: Reason, plan: Plan) -> Omission {
  tip = plan.facts.requests[id]
  var why = explain(reason, tip.priority, plan)
  if plan.facts.first_heard(tip.recording) is some(week) {
    why += " The farmer did hear {tip.recording} on {plan.schedule.date(week)}."
  }

  Omission {
    tip: id,
    useful_from: Date.from_day_number(tip.opens),
    useful_to: Date.from_day_number(tip.closes),
    why,
    priority: tip.priority,
  }
}

fn explain(reason: Reason, priority: Priority, plan: Plan) -> Text {
  match reason {
    :no_call_day => "None of the farmer's weekly calls falls in its window."
    :too_late => "It's too late for every call in its window."
    :needs(id) => "It has to come after {id}, which {whereabouts(id, plan)}."
    :crowded(weeks) => {
      calls = weeks.map(week => taken(week, priority, plan))
      "Every call that it could use is taken: {calls.join(", ")}."
    }
  }
}

fn whereabouts(id: Name, plan: Plan) -> Text {
  if plan.weeks.get(id) is some(week) { return "isn't played until {plan.schedule.date(week)}" }
  if plan.facts.requests.has(id) {
    "is left out"
  } else {
    "is for a crop that this farmer hasn't planted"
  }
}

// Says what has that week's call, and why, if it's less important than the left-out tip.
fn taken(week: Week, priority: Priority, plan: Plan) -> Text {
  :planned(recording) = plan.schedule.slot(week) else panic("a free week would have been filled")
  call = "{plan.schedule.date(week)} by {recording}"
  if plan.carries(week, priority) { return call }

  first = plan.tips_needing(week, priority).min_by(id => plan.weeks[id])
    else panic("a call that nothing as important needs would have been taken over")
  "{call} (needed for {first})"
}

pub fn Report.for_people(self, farmer: Name) -> Text {
  var text = "{farmer}: {@schedule}\n"
  rows: List<List<Text>> =
    @calls.map(call => ["{call.date}", call.status.name, call.recording, call.tips.join(", ")])
  for line in unicode.format_table(rows, []).lines() { text += "  {line}\n" }
  if not @done.is_empty() { text += "  Done: {@done.join(", ")}.\n" }
  for omitted in @omitted {
    name = if omitted.priority is :normal {
      omitted.tip
    } else {
      "{omitted.tip} ({omitted.priority.name} priority)"
    }

    text += "  Left out: {name}, useful {omitted.useful_from} to {omitted.useful_to}.\n"
    text += "    {omitted.why}\n"
  }

  if not @is_search_complete and not @omitted.is_empty() {
    text += "  There were too many arrangements to try them all, so another might fit more tips.\n"
  }

  text
}

data JsonLine { farmer: Name, report: format.Flat<Report> }

JsonLine is Json

pub fn Report.for_programs(self, farmer: Name) -> Text {
  json.encode(JsonLine { farmer, report: format.Flat(self) }) + "\n"
}
