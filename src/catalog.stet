// The service's tips, and which of them a farmer's plantings request.
import graph
import json { Json }
import time { Date, DayNumber }
import unicode
import ./rules
import ./schedule { Recording, Schedule, Week }

// The name of a tip, a crop or a farmer.
pub type Name = Text
  where not it.is_blank() and not it.chars.any(c => c.is_unsafe_to_print()),
    "must be one line of text that isn't blank"

// Days after planting, or before it if negative. No two dates are further apart than this.
pub type Offset = Int where -3_652_424 <= it <= 3_652_424

// One tip outweighs any number of those with a lower rank.
pub table Priority | rank: Int {
  high             | 2
  normal           | 1
  low              | 0
}

// The window includes both of its ends. `after` names the tips that this one depends on.
pub data Tip {
  crop: Name,
  recording: Recording,
  from_day: Offset,
  to_day: Offset,
  after: List<Name> = [],
  priority: Priority = :normal,
} where from_day <= to_day, "from_day is after to_day"

Tip is Json

// A tip's prerequisites are the tips that it depends on, directly or through others, sorted by
// name.
pub type Catalog {
  pub readonly tips: Map<Name, Tip>,
  pub readonly prerequisites: Map<Name, List<Name>>,
}
  claim are_prerequisites(@prerequisites, @tips)

  // Crops that a person would take for the same one are the same, so a planting gets all its tips.
  claim every _, tip in @tips {
    every _, other in @tips {
      if unicode.name_key(tip.crop) == unicode.name_key(other.crop) { tip.crop == other.crop }
    }
  }

// Each list has the tips that its own comes after, their prerequisites, and nothing else. It comes
// after their lists, so no tips depend on each other in a circle.
spec fn are_prerequisites(lists: Map<Name, List<Name>>, tips: Map<Name, Tip>) -> Bool {
  every id, list in lists {
    tips.get(id) is some(tip)
      and (every earlier in tip.after {
        list.has(earlier)
          and (lists.position(earlier) else 0) < (lists.position(id) else 0)
          and lists.get(earlier) is some(theirs)
          and every name in theirs { list.has(name) }
      })
      and every name in list {
        any earlier in tip.after {
          name == earlier or (lists.get(earlier) is some(theirs) and theirs.has(name))
        }
      }
  }
}

pub data BadTips { message: Text }

pub fn Catalog.parse(source: [u8]) -> Catalog {
  Catalog.new(json.decode_strict<Map<Name, Tip>>(source))
}

pub fn Catalog.new(take tips: Map<Name, Tip>) -> Catalog {
  // The rules about a report are in terms of these, so they have to be the ones in the file.
  claim if succeeds { identical(result.tips, old tips) }

  var spellings = Map<Text, Name>()
  for id, tip in tips {
    invariant every seen, own in tips {
      _rest.has(seen) or spellings.get(unicode.name_key(own.crop)) == own.crop
    }

    first = spellings.get_or_insert(unicode.name_key(tip.crop), tip.crop)
    if tip.crop != first {
      fail BadTips {
        message: "{id} spells its crop \"{tip.crop}\", but another tip has \"{first}\"",
      }
    }
  }

  var edges = List<(Name, Name)>()
  for id, tip in tips {
    for earlier in tip.after {
      if not tips.has(earlier) {
        fail BadTips { message: "{id} comes after {earlier}, which isn't a tip" }
      }

      edges.push((id, earlier))
    }
  }

  match graph.dependency_order(tips.keys(), edges) {
    :cycle(ids) => fail BadTips {
      message: "these tips depend on each other in a circle: {ids.join(", ")}",
    }
    :sorted(ids) => Catalog { prerequisites: prerequisites_of(tips, ids), tips }
  }
}

// `order` has each tip once, after those that it depends on.
fn prerequisites_of(tips: Map<Name, Tip>, order: [Name]) -> Map<Name, List<Name>> {
  claim are_prerequisites(result, tips)

  var lists = Map<Name, List<Name>>()
  for id in order {
    invariant are_prerequisites(lists, tips)

    if lists.has(id) { panic("a tip is in the order twice") }
    lists[id] = with_prerequisites(tips[id].after, lists)
  }

  lists
}

fn with_prerequisites(after: [Name], lists: Map<Name, List<Name>>) -> List<Name> {
  claim every earlier in after {
    result.has(earlier)
      and lists.get(earlier) is some(theirs)
      and every name in theirs { result.has(name) }
  }

  claim every name in result {
    any earlier in after {
      name == earlier or (lists.get(earlier) is some(theirs) and theirs.has(name))
    }
  }

  var names = List<Name>()
  for earlier in after {
    names.push(earlier)
    names.extend(lists[earlier])
  }

  names.sort()
  names.dedup()
  names
}

// A tip with one farmer's dates and priority. It's useful from the day `opens` through the day
// `closes`. One that's done needs no call, but its window still says what a past call was for.
pub data Request {
  recording: Recording,
  opens: DayNumber,
  closes: DayNumber,
  after: List<Name>,
  prerequisites: List<Name>,
  priority: Priority,
  is_done: Bool,
}

// The weeks whose calls are in the tip's window are `start_week..end_week`, which may be empty.
pub fn Request.start_week(self, calls: Schedule) -> Week {
  claim every week: Week { (week >= result) == (calls.day(week) >= @opens) }

  calls.weeks_before(@opens)
}

pub fn Request.end_week(self, calls: Schedule) -> Week {
  claim every week: Week { (week < result) == (calls.day(week) <= @closes) }

  calls.weeks_before(@closes + 1)
}

pub type BadPlanting = unknown_crop(Name) | outside_calendar(Name)

// `priorities` are the farmer's own, which replace the tips'. `done` names their done tips.
pub fn Catalog.requests(
  self,
  plantings: Map<Name, Date>,
  priorities: Map<Text, Priority>,
  done: [Text],
) -> Map<Name, Request> {
  claim if succeeds { @are_requests(result, plantings) }
  claim if succeeds { @have_priorities(result, priorities) }
  claim if succeeds { are_marked(result, done) }
  claim if fails { rules.has_bad_planting(plantings, self) }

  for crop, _ in plantings {
    if not @tips.any((_, tip) => tip.crop == crop) { fail BadPlanting.unknown_crop(crop) }
  }

  var requests = Map<Name, Request>()
  for id, tip in @tips {
    invariant every seen, own in @tips {
      if not _rest.has(seen) and plantings.has(own.crop) { requests.has(seen) }
    }

    invariant every seen, request in requests { @is_request(seen, request, plantings) }
    invariant @have_priorities(requests, priorities)
    invariant are_marked(requests, done)

    planted = plantings.get(tip.crop) else continue
    priority = priorities.get(id) else tip.priority
    requests[id] = tip.dated(planted, @prerequisites[id], priority, done.has(id))
      else fail BadPlanting.outside_calendar(id)
  }

  requests
}

// Every tip for a planted crop is requested, with its window counted from that crop's date, and no
// other tip is.
pub spec fn Catalog.are_requests(
  self,
  requests: Map<Name, Request>,
  plantings: Map<Name, Date>,
) -> Bool {
  (every id, tip in @tips {
    if plantings.has(tip.crop) { requests.has(id) }
  }) and every id, request in requests { @is_request(id, request, plantings) }
}

pub spec fn Catalog.have_priorities(
  self,
  requests: Map<Name, Request>,
  priorities: Map<Text, Priority>,
) -> Bool {
  every id, request in requests { rules.priority_of(id, self, priorities) == request.priority }
}

pub spec fn are_marked(requests: Map<Name, Request>, done: [Text]) -> Bool {
  every id, request in requests { request.is_done == done.has(id) }
}

spec fn Catalog.is_request(self, id: Name, request: Request, plantings: Map<Name, Date>) -> Bool {
  @tips.get(id) is some(tip)
    and plantings.get(tip.crop) is some(planted)
    and is_dated(request, tip, planted)
    and @prerequisites.get(id) is some(list)
    and request.prerequisites == list
}

spec fn is_dated(request: Request, tip: Tip, planted: Date) -> Bool {
  request.recording == tip.recording
    and request.after == tip.after
    and request.opens == planted.day_number() + tip.from_day
    and request.closes == planted.day_number() + tip.to_day
}

fn Tip.dated(
  self,
  planted: Date,
  prerequisites: List<Name>,
  priority: Priority,
  is_done: Bool,
) -> Request? {
  opens = try DayNumber.of(planted.day_number() + @from_day)
  closes = try DayNumber.of(planted.day_number() + @to_day)
  Request { recording: @recording, opens, closes, after: @after, prerequisites, priority, is_done }
}
