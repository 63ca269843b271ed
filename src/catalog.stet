// The service's tips, and which of them a farmer's plantings request.
import graph
import json { Json }
import time { Date, DayNumber }
import ./rules
import ./schedule { Recording }

// The name of a tip, a crop or a farmer.
pub type Name = Text
  where not it.is_blank() and not it.chars.any(c => c.is_unsafe_to_print()),
    "must be one line of text that isn't blank"

// Days after planting, or before it if negative. No two dates are further apart than this.
pub type Offset = Int where -3_652_424 <= it <= 3_652_424

// The window includes both of its ends. `after` names the tips that this one depends on.
pub data Tip {
  crop: Name,
  recording: Recording,
  from_day: Offset,
  to_day: Offset,
  after: List<Name> = [],
} where from_day <= to_day, "from_day is after to_day"

Tip is Json

pub type Catalog { pub readonly tips: Map<Name, Tip> }

pub data BadOrder { message: Text }

pub fn Catalog.parse(source: [u8]) -> Catalog {
  Catalog.new(json.decode_strict<Map<Name, Tip>>(source))
}

pub fn Catalog.new(take tips: Map<Name, Tip>) -> Catalog {
  var edges = List<(Name, Name)>()
  for id, tip in tips {
    for earlier in tip.after {
      if not tips.has(earlier) {
        fail BadOrder { message: "{id} comes after {earlier}, which isn't a tip" }
      }

      edges.push((id, earlier))
    }
  }

  if graph.dependency_order(tips.keys(), edges) is :cycle(ids) {
    fail BadOrder { message: "these tips depend on each other in a circle: {ids.join(", ")}" }
  }

  Catalog { tips }
}

// A tip with one farmer's dates. It's useful from the day `opens` through the day `closes`.
pub data Request { recording: Recording, opens: DayNumber, closes: DayNumber, after: List<Name> }

pub type BadPlanting = unknown_crop(Name) | outside_calendar(Name)

pub fn Catalog.requests(self, plantings: Map<Name, Date>) -> Map<Name, Request> {
  claim if succeeds { @are_requests(result, plantings) }
  claim if fails { rules.has_bad_planting(plantings, self) }

  for crop, _ in plantings {
    if not @tips.any((_, tip) => tip.crop == crop) { fail BadPlanting.unknown_crop(crop) }
  }

  var requests = Map<Name, Request>()
  for id, tip in @tips {
    planted = plantings.get(tip.crop) else continue
    requests[id] = tip.dated(planted) else fail BadPlanting.outside_calendar(id)
  }

  requests
}

// Every tip for a planted crop is requested, with its window counted from that crop's date, and no
// other tip is.
pub spec fn Catalog.are_requests(
  self,
  requests: Map<Name, Request>,
  plantings: Map<Name, Date>,
) -> Bool {
  (every id, tip in @tips {
    if plantings.get(tip.crop) is some(planted) {
      requests.get(id) is some(request) and is_dated(request, tip, planted)
    }
  })
    and every id, request in requests {
      @tips.get(id) is some(tip)
        and plantings.get(tip.crop) is some(planted)
        and is_dated(request, tip, planted)
    }
}

spec fn is_dated(request: Request, tip: Tip, planted: Date) -> Bool {
  request.recording == tip.recording
    and request.after == tip.after
    and request.opens == planted.day_number() + tip.from_day
    and request.closes == planted.day_number() + tip.to_day
}

fn Tip.dated(self, planted: Date) -> Request? {
  opens = try DayNumber.of(planted.day_number() + @from_day)
  closes = try DayNumber.of(planted.day_number() + @to_day)
  Request { recording: @recording, opens, closes, after: @after }
}
