// Tips that a farmer's entry marks as done.
import ../main { run_command }
import ./inputs { basic_tips }

const maize_steps = `
  "maize-seed": {"crop": "maize", "recording": "SEED", "from_day": -21, "to_day": -8},
  "maize-plant": {"crop": "maize", "recording": "PLANT", "from_day": -7, "to_day": 0, "after": ["maize-seed"]},
  "maize-npk": {"crop": "maize", "recording": "NPK", "from_day": 7, "to_day": 21, "after": ["maize-plant"]},
  "maize-urea": {"crop": "maize", "recording": "UREA", "from_day": 28, "to_day": 42, "after": ["maize-npk"]}
  `

test "a farmer who joins after planting gets the later tips once planting is done" {
  farmers = `
    "amina": {"plantings": {"maize": "2027-04-01"}, "first_call": "2027-04-05", "done": ["maize-plant", "maize-seed"]},
    "bola": {"plantings": {"maize": "2027-04-01"}, "first_call": "2027-04-05", "done": ["maize-plant"]},
    "chidi": {"plantings": {"maize": "2027-04-01"}, "first_call": "2027-04-05", "done": ["maize-seed"]}
    `

  ran = run_command(maize_steps, farmers, "--today 2027-04-05")
  expect ran.exit_code == 0
  expect ran.output == `
    amina: CS1;2027-04-05;-,NPK,-,-,UREA
      2027-04-12  planned  NPK   maize-npk
      2027-05-03  planned  UREA  maize-urea
      Done: maize-seed, maize-plant.
    bola: CS1;2027-04-05;-,NPK,-,-,UREA
      2027-04-12  planned  NPK   maize-npk
      2027-05-03  planned  UREA  maize-urea
      Done: maize-plant.
      Left out: maize-seed, useful 2027-03-11 to 2027-03-24.
        None of the farmer's weekly calls falls in its window.
    chidi: CS1;2027-04-05;
      Done: maize-seed.
      Left out: maize-plant, useful 2027-03-25 to 2027-04-01.
        None of the farmer's weekly calls falls in its window.
      Left out: maize-npk, useful 2027-04-08 to 2027-04-22.
        It has to come after maize-plant, which is left out.
      Left out: maize-urea, useful 2027-04-29 to 2027-05-13.
        It has to come after maize-npk, which is left out.

    `
}

test "a done tip's week is free for other advice, for that farmer alone" {
  tips = `
    "maize-weed": {"crop": "maize", "recording": "WEED", "from_day": 14, "to_day": 20, "priority": "high"},
    "maize-armyworm": {"crop": "maize", "recording": "ARMYWORM", "from_day": 14, "to_day": 20},
    "maize-striga": {"crop": "maize", "recording": "STRIGA", "from_day": 21, "to_day": 27},
    "maize-urea": {"crop": "maize", "recording": "UREA", "from_day": 28, "to_day": 34}
    `
  farmers = `
    "amina": {"plantings": {"maize": "2027-03-22"}, "schedule": "CS1;2027-04-05;WEED,STRIGA,UREA", "done": ["maize-weed", "maize-striga"]},
    "bola": {"plantings": {"maize": "2027-03-22"}, "schedule": "CS1;2027-04-05;WEED,STRIGA,UREA"},
    "chidi": {"plantings": {"maize": "2027-03-22"}, "schedule": "CS1;2027-04-05;WEED,STRIGA,UREA", "done": ["maize-weed", "maize-armyworm", "maize-striga", "maize-urea"]}
    `

  ran = run_command(tips, farmers, "--today 2027-04-05")
  expect ran.exit_code == 0
  expect ran.output == `
    amina: CS1;2027-04-05;ARMYWORM,-,UREA
      2027-04-05  planned  ARMYWORM  maize-armyworm
      2027-04-19  planned  UREA      maize-urea
      Done: maize-weed, maize-striga.
    bola: CS1;2027-04-05;WEED,STRIGA,UREA
      2027-04-05  planned  WEED    maize-weed
      2027-04-12  planned  STRIGA  maize-striga
      2027-04-19  planned  UREA    maize-urea
      Left out: maize-armyworm, useful 2027-04-05 to 2027-04-11.
        Every call that it could use is taken: 2027-04-05 by WEED.
    chidi: CS1;2027-04-05;
      Done: maize-weed, maize-armyworm, maize-striga, maize-urea.

    `
}

test "a past call for a done tip stays, without the tip's name" {
  farmers = `
    "amina": {"plantings": {"maize": "2027-04-06"}, "schedule": "CS1;2027-03-29;SEED*,PLANT,-,NPK,-,-,UREA", "done": ["maize-seed", "maize-plant"]},
    "bola": {"plantings": {"maize": "2027-04-06"}, "schedule": "CS1;2027-03-29;SEED*,PLANT,-,NPK,-,-,UREA"}
    `

  ran = run_command(maize_steps, farmers, "--today 2027-04-12")
  expect ran.exit_code == 0
  expect ran.output == `
    amina: CS1;2027-03-29;SEED*,PLANT,-,NPK,-,-,UREA
      2027-03-29  made     SEED
      2027-04-05  missed   PLANT
      2027-04-19  planned  NPK    maize-npk
      2027-05-10  planned  UREA   maize-urea
      Done: maize-seed, maize-plant.
    bola: CS1;2027-03-29;SEED*,PLANT
      2027-03-29  made    SEED   maize-seed
      2027-04-05  missed  PLANT
      Left out: maize-plant, useful 2027-03-30 to 2027-04-06.
        It's too late for every call in its window.
      Left out: maize-npk, useful 2027-04-13 to 2027-04-27.
        It has to come after maize-plant, which is left out.
      Left out: maize-urea, useful 2027-05-04 to 2027-05-18.
        It has to come after maize-npk, which is left out.

    `
}

test "a tip goes ahead of a done one's window, but still needs the others that it lists" {
  tips = `
    "maize-npk": {"crop": "maize", "recording": "NPK", "from_day": 14, "to_day": 35},
    "maize-weed": {"crop": "maize", "recording": "WEED", "from_day": 7, "to_day": 13},
    "maize-urea": {"crop": "maize", "recording": "UREA", "from_day": 7, "to_day": 27, "after": ["maize-npk", "maize-weed"]}
    `
  farmers = `
    "amina": {"plantings": {"maize": "2027-03-29"}, "done": ["maize-npk"], "first_call": "2027-04-05"},
    "bola": {"plantings": {"maize": "2027-03-29"}, "done": ["maize-npk"], "first_call": "2027-04-12"}
    `

  ran = run_command(tips, farmers, "--today 2027-04-05")
  expect ran.exit_code == 0
  expect ran.output == `
    amina: CS1;2027-04-05;WEED,UREA
      2027-04-05  planned  WEED  maize-weed
      2027-04-12  planned  UREA  maize-urea
      Done: maize-npk.
    bola: CS1;2027-04-12;
      Done: maize-npk.
      Left out: maize-weed, useful 2027-04-05 to 2027-04-11.
        None of the farmer's weekly calls falls in its window.
      Left out: maize-urea, useful 2027-04-05 to 2027-04-25.
        It has to come after maize-weed, which is left out.

    `
}

test "an unknown done tip gets its farmer refused, and one for an unplanted crop has no effect" {
  tips = `
    "maize-weed": {"crop": "maize", "recording": "WEED", "from_day": 0, "to_day": 13},
    "beans-sow": {"crop": "beans", "recording": "SOW", "from_day": 0, "to_day": 6},
    "maize-stake": {"crop": "maize", "recording": "STAKE", "from_day": 7, "to_day": 20, "after": ["beans-sow"]}
    `
  farmers = `
    "amina": {"plantings": {"maize": "2027-04-01"}, "first_call": "2027-04-05", "done": ["maize-wed"]},
    "bola": {"plantings": {"maize": "2027-04-01"}, "first_call": "2027-04-05", "done": ["beans-sow"]}
    `

  ran = run_command(tips, farmers, "--today 2027-04-05")
  expect ran.exit_code == 1
  expect ran.output == `
    bola: CS1;2027-04-05;WEED
      2027-04-05  planned  WEED  maize-weed
      Left out: maize-stake, useful 2027-04-08 to 2027-04-21.
        It has to come after beans-sow, which is for a crop that this farmer hasn't planted.

    `
  expect ran.messages[0].contains("beans") and ran.messages[1].contains("maize-wed")
}

test "done tips are listed once each, in the order of TIPS, if their crops are planted" {
  bola = `
    "bola": {"plantings": {"maize": "2027-04-06"}, "schedule": "CS1;2027-04-05;PLANT*,-,WEED",
      "done": ["maize-weed", "cassava-weed", "maize-plant", "maize-weed"]}
    `

  ran = run_command(basic_tips, bola, "--today 2027-04-06")
  expect ran.exit_code == 0
  expect ran.output == """
    bola: CS1;2027-04-05;PLANT*
      2027-04-05  made  PLANT
      Done: maize-plant, maize-weed.

    """

  as_json = run_command(basic_tips, bola, "--json --today 2027-04-06")
  expect as_json.exit_code == 0
  expect as_json.output.contains(`"tips":[]}],"done":["maize-plant","maize-weed"],"omitted":[],`)
}

test "in JSON, done tips come after the calls, unless there are none" {
  tips = `
    "maize-weed": {"crop": "maize", "recording": "WEED", "from_day": 14, "to_day": 27},
    "cassava-weed": {"crop": "cassava", "recording": "WEED", "from_day": 14, "to_day": 27},
    "cassava-gaps": {"crop": "cassava", "recording": "GAPS", "from_day": 0, "to_day": 6},
    "cassava-stems": {"crop": "cassava", "recording": "STEMS", "from_day": -14, "to_day": -1}
    `
  farmers = `
    "amina": {"plantings": {"maize": "2027-03-29", "cassava": "2027-04-05"}, "first_call": "2027-04-05", "done": ["cassava-gaps", "maize-weed", "cassava-gaps"]},
    "bola": {"plantings": {"maize": "2027-03-29", "cassava": "2027-04-05"}, "first_call": "2027-04-05", "done": []}
    `

  ran = run_command(tips, farmers, "--today 2027-04-05 --json")
  expect ran.exit_code == 0
  expect ran.output == `
    {"farmer":"amina","schedule":"CS1;2027-04-05;-,-,WEED","calls":[{"date":"2027-04-19","recording":"WEED","status":"planned","tips":["cassava-weed"]}],"done":["maize-weed","cassava-gaps"],"omitted":[{"tip":"cassava-stems","useful_from":"2027-03-22","useful_to":"2027-04-04","why":"None of the farmer's weekly calls falls in its window."}],"is_search_complete":true}
    {"farmer":"bola","schedule":"CS1;2027-04-05;GAPS,-,WEED","calls":[{"date":"2027-04-05","recording":"GAPS","status":"planned","tips":["cassava-gaps"]},{"date":"2027-04-19","recording":"WEED","status":"planned","tips":["maize-weed","cassava-weed"]}],"omitted":[{"tip":"cassava-stems","useful_from":"2027-03-22","useful_to":"2027-04-04","why":"None of the farmer's weekly calls falls in its window."}],"is_search_complete":true}

    `
}
