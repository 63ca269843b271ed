// Who goes without high-priority advice that's still of use, so that they can be visited.
import json { Json }
import time { Date }
import ./catalog { Name }
import ./report { Report }
import ./rules

pub data Visit is Json { farmer: Name, tip: Name, useful_from: Date, useful_to: Date }

pub fn visits_for(farmer: Name, shown: Report, today: Date) -> List<Visit> {
  // Every left-out high tip whose window ends today or later is listed.
  claim every omitted in shown.omitted {
    if omitted.priority is :high and omitted.useful_to.day_number() >= today.day_number() {
      any visit in result { visit.tip == omitted.tip }
    }
  }

  // Nothing else is, and each has the right farmer and window.
  claim every visit in result {
    visit.farmer == farmer
      and visit.useful_to.day_number() >= today.day_number()
      and any omitted in shown.omitted {
        omitted.priority is :high
          and visit.tip == omitted.tip
          and visit.useful_from == omitted.useful_from
          and visit.useful_to == omitted.useful_to
      }
  }

  // No tip is listed twice. `Farmer.advise` claims this condition of every report.
  claim if rules.shows_no_tip_twice(shown) {
    every later, visit in result {
      every earlier in 0..later { result[earlier].tip != visit.tip }
    }
  }

  var visits = List<Visit>()
  for omitted in shown.omitted {
    if omitted.priority is :high and omitted.useful_to >= today {
      visits.push(Visit {
        farmer,
        tip: omitted.tip,
        useful_from: omitted.useful_from,
        useful_to: omitted.useful_to,
      })
    }
  }

  visits
}

// Visits whose windows end on the same day keep their order.
pub fn soonest_first(take visits: List<Visit>) -> List<Visit> {
  claim is_permutation(result, old visits)
  claim every at in 1..result.size {
    result[at - 1].useful_to.day_number() <= result[at].useful_to.day_number()
  }

  visits.sorted_by(visit => visit.useful_to.day_number())
}

pub fn Visit.for_people(self) -> Text {
  "{@farmer}: {@tip}, useful {@useful_from} to {@useful_to}.\n"
}

pub fn Visit.for_programs(self) -> Text { json.encode(self) + "\n" }
