import ./catalog { Request }
import ./helpers { day, done, recorded, tip }

test "a tip that's held up until its window has closed doesn't hurry its other prerequisites" {
  tips: List<(Name, Request)> = [
    ("soil", tip("SOIL", 0, 70)),
    ("land", tip("LAND", 0, 14)),
    ("weed", tip("WEED", 0, 14)),
    ("gaps", tip("GAPS", 0, 14)),
    ("manure", tip("MANURE", 0, 0, ["land"])),  // It ends too soon to follow land.
    ("ridge", tip("RIDGE", 0, 70, ["manure"], ["land"])),
    ("plant", done(tip("PLANT", 0, 0, ["ridge"], ["manure", "land"]))),
    ("npk", tip("NPK", 7, 7, ["soil", "plant"], ["ridge", "manure", "land"])),
  ]

  expect propose(Plan.new(Map.of_pairs(tips), recorded([]), day(0))).slots
    == [:planned("LAND"), :planned("WEED"), :planned("GAPS"), :planned("SOIL")]
}
