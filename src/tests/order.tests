// When a tip waits for one that it depends on, and when it goes ahead.
import ../main { run_command }

test "a tip doesn't wait, through a done or a heard one, for one that can never be played" {
  tips = `
    "land": {"crop": "maize", "recording": "LAND", "from_day": -21, "to_day": -14},
    "manure": {"crop": "maize", "recording": "MANURE", "from_day": -7, "to_day": 60, "after": ["land"]},
    "plant": {"crop": "maize", "recording": "PLANT", "from_day": -7, "to_day": 0, "after": ["manure"]},
    "npk": {"crop": "maize", "recording": "NPK", "from_day": 7, "to_day": 21, "after": ["plant"]}
    `
  farmers = `
    "amina": {"plantings": {"maize": "2027-04-05"}, "first_call": "2027-04-12", "done": ["plant"]},
    "bola": {"plantings": {"maize": "2027-04-05"}, "first_call": "2027-04-12", "done": ["land", "plant"]},
    "chidi": {"plantings": {"maize": "2027-04-05"}, "first_call": "2027-04-12"},
    "dayo": {"plantings": {"maize": "2027-04-05"}, "schedule": "CS1;2027-03-22;LAND,MANURE*,PLANT*"}
    `

  ran = run_command(tips, farmers, "--today 2027-04-06")
  expect ran.exit_code == 0
  expect ran.output == `
    amina: CS1;2027-04-12;NPK
      2027-04-12  planned  NPK  npk
      Done: plant.
      Left out: land, useful 2027-03-15 to 2027-03-22.
        None of the farmer's weekly calls falls in its window.
      Left out: manure, useful 2027-03-29 to 2027-06-04.
        It has to come after land, which is left out.
    bola: CS1;2027-04-12;MANURE,NPK
      2027-04-12  planned  MANURE  manure
      2027-04-19  planned  NPK     npk
      Done: land, plant.
    chidi: CS1;2027-04-12;
      Left out: land, useful 2027-03-15 to 2027-03-22.
        None of the farmer's weekly calls falls in its window.
      Left out: manure, useful 2027-03-29 to 2027-06-04.
        It has to come after land, which is left out.
      Left out: plant, useful 2027-03-29 to 2027-04-05.
        None of the farmer's weekly calls falls in its window.
      Left out: npk, useful 2027-04-12 to 2027-04-26.
        It has to come after plant, which is left out.
    dayo: CS1;2027-03-22;LAND,MANURE*,PLANT*,NPK
      2027-03-22  missed   LAND
      2027-03-29  made     MANURE
      2027-04-05  made     PLANT   plant
      2027-04-12  planned  NPK     npk
      Left out: land, useful 2027-03-15 to 2027-03-22.
        It's too late for every call in its window.
      Left out: manure, useful 2027-03-29 to 2027-06-04.
        It has to come after land, which is left out. The farmer did hear MANURE on 2027-03-29.

    `
}

test "a tip after an unplanted crop's holds nothing up, but one after a crowded-out tip does" {
  tips = `
    "intercrop": {"crop": "cassava", "recording": "INTERCROP", "from_day": 0, "to_day": 7},
    "ridge": {"crop": "maize", "recording": "RIDGE", "from_day": 0, "to_day": 60, "after": ["intercrop"]},
    "plant": {"crop": "maize", "recording": "PLANT", "from_day": -7, "to_day": 0, "after": ["ridge"]},
    "npk": {"crop": "maize", "recording": "NPK", "from_day": 7, "to_day": 21, "after": ["plant"]},
    "stems": {"crop": "cassava", "recording": "STEMS", "from_day": 0, "to_day": 0, "priority": "high"},
    "gaps": {"crop": "cassava", "recording": "GAPS", "from_day": 7, "to_day": 7, "priority": "high"}
    `
  farmers = `
    "amina": {"plantings": {"maize": "2027-04-05"}, "first_call": "2027-04-05", "done": ["plant"]},
    "bola": {"plantings": {"maize": "2027-04-05", "cassava": "2027-04-05"}, "first_call": "2027-04-05", "done": ["plant"]}
    `

  ran = run_command(tips, farmers, "--today 2027-04-05")
  expect ran.exit_code == 0
  expect ran.output == `
    amina: CS1;2027-04-05;-,NPK
      2027-04-12  planned  NPK  npk
      Done: plant.
      Left out: ridge, useful 2027-04-05 to 2027-06-04.
        It has to come after intercrop, which is for a crop that this farmer hasn't planted.
    bola: CS1;2027-04-05;STEMS,GAPS
      2027-04-05  planned  STEMS  stems
      2027-04-12  planned  GAPS   gaps
      Done: plant.
      Left out: intercrop, useful 2027-04-05 to 2027-04-12.
        Every call that it could use is taken: 2027-04-05 by STEMS, 2027-04-12 by GAPS.
      Left out: ridge, useful 2027-04-05 to 2027-06-04.
        It has to come after intercrop, which is left out.
      Left out: npk, useful 2027-04-12 to 2027-04-26.
        It has to come after ridge, which is left out.

    `
}

test "a tip that only the order rules out still has a call that could carry it" {
  tips = `
    "land": {"crop": "maize", "recording": "LAND", "from_day": 7, "to_day": 13},
    "manure": {"crop": "maize", "recording": "MANURE", "from_day": 0, "to_day": 6, "after": ["land"]},
    "ridge": {"crop": "maize", "recording": "RIDGE", "from_day": 0, "to_day": 27, "after": ["manure"]},
    "plant": {"crop": "maize", "recording": "PLANT", "from_day": -7, "to_day": 0, "after": ["ridge"]},
    "gaps": {"crop": "maize", "recording": "GAPS", "from_day": 14, "to_day": 20, "after": ["plant"]},
    "npk": {"crop": "maize", "recording": "NPK", "from_day": 14, "to_day": 34, "after": ["plant"]}
    `
  farmers = `
    "amina": {"plantings": {"maize": "2027-04-05"}, "first_call": "2027-04-05", "done": ["plant"]},
    "bola": {"plantings": {"maize": "2027-04-05"}, "first_call": "2027-04-12", "done": ["plant"]}
    `

  ran = run_command(tips, farmers, "--today 2027-04-05")
  expect ran.exit_code == 0
  expect ran.output == `
    amina: CS1;2027-04-05;-,LAND,-,-,NPK
      2027-04-12  planned  LAND  land
      2027-05-03  planned  NPK   npk
      Done: plant.
      Left out: manure, useful 2027-04-05 to 2027-04-11.
        It has to come after land, which isn't played until 2027-04-12.
      Left out: ridge, useful 2027-04-05 to 2027-05-02.
        It has to come after manure, which is left out.
      Left out: gaps, useful 2027-04-19 to 2027-04-25.
        It has to come after ridge, which is left out.
    bola: CS1;2027-04-12;LAND,GAPS,NPK
      2027-04-12  planned  LAND  land
      2027-04-19  planned  GAPS  gaps
      2027-04-26  planned  NPK   npk
      Done: plant.
      Left out: manure, useful 2027-04-05 to 2027-04-11.
        None of the farmer's weekly calls falls in its window.
      Left out: ridge, useful 2027-04-05 to 2027-05-02.
        It has to come after manure, which is left out.

    `
}

test "a call that was another tip's doesn't let the next go ahead, but one that was nobody's does" {
  tips = `
    "cassava-weed": {"crop": "cassava", "recording": "WEED", "from_day": 0, "to_day": 6},
    "maize-weed": {"crop": "maize", "recording": "WEED", "from_day": 14, "to_day": 20},
    "maize-urea": {"crop": "maize", "recording": "UREA", "from_day": 21, "to_day": 27, "after": ["maize-weed"]}
    `
  farmers = `
    "amina": {"plantings": {"maize": "2027-04-05", "cassava": "2027-04-05"}, "schedule": "CS1;2027-04-05;WEED*,-,WEED,UREA"},
    "bola": {"plantings": {"maize": "2027-04-05"}, "schedule": "CS1;2027-04-05;WEED*,-,WEED,UREA"}
    `

  ran = run_command(tips, farmers, "--today 2027-04-20")
  expect ran.exit_code == 0
  expect ran.output == `
    amina: CS1;2027-04-05;WEED*,-,WEED
      2027-04-05  made    WEED  cassava-weed
      2027-04-19  missed  WEED
      Left out: maize-weed, useful 2027-04-19 to 2027-04-25.
        It's too late for every call in its window. The farmer did hear WEED on 2027-04-05.
      Left out: maize-urea, useful 2027-04-26 to 2027-05-02.
        It has to come after maize-weed, which is left out.
    bola: CS1;2027-04-05;WEED*,-,WEED,UREA
      2027-04-05  made     WEED
      2027-04-19  missed   WEED
      2027-04-26  planned  UREA  maize-urea
      Left out: maize-weed, useful 2027-04-19 to 2027-04-25.
        It's too late for every call in its window. The farmer did hear WEED on 2027-04-05.

    `
}
