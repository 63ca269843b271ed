import ./helpers { date, recorded, tip }

const two_crops = `
  {
    "clear": {"crop": "maize", "recording": "CLEAR", "from_day": -14, "to_day": -1},
    "weed": {"crop": "maize", "recording": "WEED", "from_day": 14, "to_day": 21, "after": ["clear"]},
    "stems": {"crop": "cassava", "recording": "STEMS", "from_day": 0, "to_day": 0}
  }
  `

fn requests_for(crop: Name, planted: Str) -> Map<Name, Request> {
  Catalog.parse(two_crops).requests(Map.of_pairs([(crop, date(planted))]), Map(), [])
}

// Returns why the catalog is refused once a part of it has been replaced.
fn refusal(part: Str, replacement: Str) -> Text {
  _ = Catalog.parse(two_crops.replace(part, replacement)) catch e {
    return match e {
      json.Error(error) => "{error}"
      BadTips(problem) => problem.message
    }
  }

  "accepted"
}

test "a planting requests its crop's tips, with windows counted from its date" {
  requests = requests_for("maize", "2028-03-05")
  expect requests.keys() == ["clear", "weed"]
  expect Date.from_day_number(requests["clear"].opens) == date("2028-02-20")
  expect Date.from_day_number(requests["weed"].closes) == date("2028-03-26")
}

test "a window's weeks are those whose calls are in it" {
  (opens, closes, weeks) =
    each((7, 21, (1, 4)), (8, 20, (2, 3)), (8, 13, (2, 2)), (-20, -1, (0, 0)))
  request = tip("A", opens, closes)
  expect (request.start_week(recorded([])), request.end_week(recorded([]))) == weeks
}

test "a misspelled crop doesn't pass for one that needs no advice" {
  expect requests_for("maze", "2027-04-05") fails BadPlanting.unknown_crop("maze")
}

test "a window can't leave the calendar" {
  expect requests_for("maize", "9999-12-15") fails BadPlanting.outside_calendar("weed")
  expect requests_for("maize", "0000-01-05") fails BadPlanting.outside_calendar("clear")
}

test "an order that can't be followed is refused" {
  expect refusal(`["clear"]`, `["burn"]`) == "weed comes after burn, which isn't a tip"
  expect refusal(`["clear"]`, `["weed"]`) == "these tips depend on each other in a circle: weed"
  expect refusal(`-1}`, `-1, "after": ["weed"]}`)
    == "these tips depend on each other in a circle: clear, weed"
}

test "a mistake in a tip is refused" {
  expect refusal("21", "13").contains("from_day is after to_day")
  expect refusal("21", "9223372036854775807").contains("to_day, line 3")
  expect refusal("WEED", "WE,ED").contains("must be made of capital letters")
  expect refusal(`"after"`, `"afterr"`).contains("afterr")
  expect refusal(`"stems"`, `"weed"`).contains("twice")
  expect refusal(`"stems"`, `"a\nb"`).contains("must be one line")
}

test "a tip's prerequisites include those of the tips that it comes after, each once" {
  var tips = Map<Name, Tip>()
  order: List<(Name, List<Name>)> = [
    ("top", ["right", "left"]),
    ("left", ["base"]),
    ("base", []),
    ("right", ["base"]),
    ("apart", []),
  ]
  for (id, after) in order {
    tips[id] = Tip { crop: "maize", recording: "A", from_day: 0, to_day: 0, after }
  }

  prerequisites = Catalog.new(tips).prerequisites
  expect prerequisites["top"] == ["base", "left", "right"] and prerequisites["left"] == ["base"]
  expect prerequisites["base"].is_empty() and prerequisites["apart"].is_empty()
}

test "a crop can't have two spellings, which would hide some of its tips from every farmer" {
  (one, other): (Text, Text) =
    each(("maize", "Maize"), ("maize", "maize "), ("\u{e0}gb\u{e0}do", "a\u{300}gba\u{300}do"))
  expect refusal(`"cassava"`, `"Cassava "`) == "accepted"
  expect Catalog.parse(two_crops.replace("maize", one).replace("cassava", other)) fails BadTips {
    message: "stems spells its crop \"{other}\", but another tip has \"{one}\"",
  }
}
