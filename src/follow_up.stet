// Who goes without high-priority advice that's still of use, so that they can be visited.
import json { Json }
import time { Date }
import ./catalog { Name }
import ./report { Report }

pub data Visit is Json { farmer: Name, tip: Name, useful_from: Date, useful_to: Date }

pub fn visits_for(farmer: Name, shown: Report, today: Date) -> List<Visit> {
  var visits = List<Visit>()
  for omitted in shown.omitted {
    if omitted.priority is :high and omitted.useful_to >= today {
      visits.push(Visit {
        farmer,
        tip: omitted.tip,
        useful_from: omitted.useful_from,
        useful_to: omitted.useful_to,
      })
    }
  }

  visits
}

// Visits whose windows end on the same day keep their order.
pub fn soonest_first(take visits: List<Visit>) -> List<Visit> {
  visits.sorted_by(visit => visit.useful_to.day_number())
}

pub fn Visit.for_people(self) -> Text {
  "{@farmer}: {@tip}, useful {@useful_from} to {@useful_to}.\n"
}

pub fn Visit.for_programs(self) -> Text { json.encode(self) + "\n" }
