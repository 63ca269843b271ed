// One farmer's schedule, along with the week that each tip is in. Only this module can change a
// Plan, so its rules hold whichever weeks a caller proposes.
part order, proofs/plan

import time { Date }
import ./catalog { Name, Priority, Request }
import ./facts { Facts }
import ./schedule { Recording, Schedule, Week }

pub type Plan {
  pub readonly facts: Facts,
  pub readonly unplayable: Set<Name>,  // the tips that can never be played
  pub readonly schedule: Schedule,
  pub readonly weeks: Map<Name, Week>,  // the tips that are scheduled
}
  // A tip is never scheduled outside its window.
  claim every id, week in @weeks {
    @facts.requests.get(id) is some(tip) and tip.opens <= @schedule.day(week) <= tip.closes
  }

  // A done tip is never scheduled.
  claim every id, _ in @weeks { @facts.requests.get(id) is some(tip) and not tip.is_done }

  // The tips that can never be played are all known, and indeed none of them is scheduled.
  claim @facts.are_unplayable(@unplayable)
  claim every id, _ in @weeks { not @unplayable.has(id) }

  // A tip is never scheduled before one that it depends on, or in the same call. If that one is
  // left out, the farmer has heard its recording, and it can't follow.
  claim every id, week in @weeks {
    @facts.requests.get(id) is some(tip) and every earlier in tip.after {
      if @weeks.get(earlier) is some(earlier_week) {
        earlier_week < week
      } else {
        @facts.requests.get(earlier) is some(needed)
          and (needed.is_done
            or (@facts.is_heard_before(earlier, needed, week)
              and (@unplayable.has(earlier) or not @facts.could_follow(needed, week))))
      }
    }
  }

  // Nor is it scheduled while one that it depends on through others could still follow it.
  claim every id, week in @weeks {
    @facts.requests.get(id) is some(tip) and every earlier in tip.prerequisites {
      if @facts.requests.get(earlier) is some(needed)
          and not needed.is_done
          and not @unplayable.has(earlier)
          and @facts.could_follow(needed, week) {
        @weeks.get(earlier) is some(earlier_week) and earlier_week < week
      }
    }
  }

  // No tip is overwritten, or counted in a call that was missed.
  claim every id, week in @weeks {
    @facts.requests.get(id) is some(tip) and match @schedule.slot(week) {
      :made(recording) => recording == tip.recording
      :planned(recording) => recording == tip.recording and week >= @facts.first_open
      :empty => false
    }
  }

  // Every call that's still to come is for some tip.
  claim every week, slot in @schedule.slots {
    week < @facts.first_open or slot is :empty or any _, placed in @weeks { placed == week }
  }

  // The past stays as it was recorded, and that includes every call that was made.
  claim @schedule.first_call == @facts.recorded.first_call
  claim every week in 0..@facts.first_open { @schedule.slot(week) == @facts.recorded.slot(week) }
  claim every week, slot in @schedule.slots {
    if slot is :made(_) { week < @facts.first_open }
  }

// Starts a plan that keeps the past, and has no tips yet.
pub fn Plan.new(requests: Map<Name, Request>, recorded: Schedule, today: Date) -> Plan {
  claim if succeeds { result.facts.are_from(requests, recorded, today) }

  facts = Facts.new(requests, recorded, today)
  schedule = Schedule { ..recorded, slots: copy recorded.slots.first_items(facts.first_open) }
  unplayable = facts.unplayable_tips()
  Plan { facts, unplayable, schedule, weeks: Map() }
}

// Says whether the tip is requested, isn't done and has no week yet.
pub fn Plan.needs_call(self, id: Name) -> Bool {
  not @weeks.has(id) and @facts.requests.get(id) is some(tip) and not tip.is_done
}

fn Plan.can_play(self, recording: Recording, week: Week) -> Bool {
  match @schedule.slot(week) {
    :made(played) => played == recording
    :planned(playing) => playing == recording and week >= @facts.first_open
    :empty => week >= @facts.first_open
  }
}

pub fn Plan.can_place(self, id: Name, week: Week) -> Bool {
  tip = @facts.requests.get(id) else return false
  tip.opens <= @schedule.day(week) <= tip.closes
    and @needs_call(id)
    and @can_play(tip.recording, week)
    and @is_in_order(tip, week)
}

// Says whether that week's call has a tip of at least that priority.
pub fn Plan.carries(self, week: Week, priority: Priority) -> Bool {
  @weeks.any((id, placed) => placed == week and @facts.requests[id].priority.rank >= priority.rank)
}

// Returns the scheduled tips of at least that priority that depend on one in that week's call, in
// the order of the requests.
pub fn Plan.tips_needing(self, week: Week, priority: Priority) -> List<Name> {
  claim every id in result {
    @weeks.has(id)
      and @facts.requests.get(id) is some(tip)
      and tip.priority.rank >= priority.rank
      and any earlier in tip.prerequisites { @weeks.get(earlier) == week }
  }

  @facts.requests.keys().filter(id => {
    tip = @facts.requests[id]
    tip.priority.rank >= priority.rank
      and @weeks.has(id)
      and tip.prerequisites.any(earlier => @weeks.get(earlier) == week)
  })
}

// Says whether the tip could take over that week's call, and cost only less important tips.
pub fn Plan.can_displace(self, tip: Request, week: Week) -> Bool {
  week >= @facts.first_open
    and tip.opens <= @schedule.day(week) <= tip.closes
    and not @carries(week, tip.priority)
    and @is_in_order(tip, week)
    and @tips_needing(week, tip.priority).is_empty()
}

// Schedules a tip for that week, in the same call as any others that have its recording.
pub fn Plan.place(edit self, id: Name, week: Week) {
  require @can_place(id, week)
  claim @weeks.get(id) == week
  claim every other, _ in old @weeks { @weeks.has(other) }
  claim identical(self, Plan { ..old self, schedule: @schedule, weeks: @weeks })

  prove every earlier in @facts.requests[id].after { not @facts.is_lost(earlier, @unplayable) } by {
    covered_is_not_lost(self, earlier, week)
  }

  prove not @unplayable.has(id)
  prove every past in 0..=week { @facts.could_follow(@facts.requests[id], past) }

  if @schedule.slot(week) is :empty {
    if week >= @schedule.slots.size { @schedule.slots.grow_to(week + 1, :empty) }
    @schedule.slots[week] = :planned(@facts.requests[id].recording)
  }

  @weeks[id] = week
}

// Schedules every tip that the recording can carry in that week.
pub fn Plan.play(edit self, recording: Recording, week: Week) {
  claim identical(self, Plan { ..old self, schedule: @schedule, weeks: @weeks })

  for id in @facts.requests.keys() {
    if @facts.requests[id].recording == recording and @can_place(id, week) { @place(id, week) }
  }
}

// Drops every call that's still to come.
pub fn Plan.keep_only_past(edit self) {
  claim identical(self, Plan { ..old self, schedule: @schedule, weeks: @weeks })

  first_open = @facts.first_open
  @weeks.retain((_, week) => week < first_open)
  @schedule.slots.truncate(first_open)
}
