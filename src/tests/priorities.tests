// Which tip gets a call that several could use, and what the report says of the others.
import ../main { run_command }
import ./inputs { amina, competing_tips }

test "a more important tip wins a call from two that would share it" {
  tips = `
    "maize-weed": {"crop": "maize", "recording": "WEED", "from_day": 14, "to_day": 20},
    "cassava-weed": {"crop": "cassava", "recording": "WEED", "from_day": 14, "to_day": 20, "priority": "normal"},
    "maize-npk": {"crop": "maize", "recording": "NPK", "from_day": 14, "to_day": 20, "priority": "high"},
    "cassava-mulch": {"crop": "cassava", "recording": "MULCH", "from_day": 21, "to_day": 27, "priority": "low"},
    "maize-mulch": {"crop": "maize", "recording": "MULCH", "from_day": 21, "to_day": 27, "priority": "low"},
    "cassava-gaps": {"crop": "cassava", "recording": "GAPS", "from_day": 21, "to_day": 27},
    "maize-prices": {"crop": "maize", "recording": "PRICES", "from_day": 21, "to_day": 34, "priority": "low"}
    `
  farmers = `
    "amina": {"plantings": {"maize": "2027-04-05", "cassava": "2027-04-05"}, "first_call": "2027-04-05"}
    `

  ran = run_command(tips, farmers, "--today 2027-04-01")
  expect ran.exit_code == 0
  expect ran.output == `
    amina: CS1;2027-04-05;-,-,NPK,GAPS,PRICES
      2027-04-19  planned  NPK     maize-npk
      2027-04-26  planned  GAPS    cassava-gaps
      2027-05-03  planned  PRICES  maize-prices
      Left out: maize-weed, useful 2027-04-19 to 2027-04-25.
        Every call that it could use is taken: 2027-04-19 by NPK.
      Left out: cassava-weed, useful 2027-04-19 to 2027-04-25.
        Every call that it could use is taken: 2027-04-19 by NPK.
      Left out: cassava-mulch (low priority), useful 2027-04-26 to 2027-05-02.
        Every call that it could use is taken: 2027-04-26 by GAPS.
      Left out: maize-mulch (low priority), useful 2027-04-26 to 2027-05-02.
        Every call that it could use is taken: 2027-04-26 by GAPS.

    `
}

test "the reason says which tip needs a less important call" {
  tips = `
    "maize-urea": {"crop": "maize", "recording": "UREA", "from_day": 14, "to_day": 20, "after": ["maize-npk"], "priority": "high"},
    "maize-npk": {"crop": "maize", "recording": "NPK", "from_day": 7, "to_day": 13, "after": ["maize-soil"]},
    "maize-soil": {"crop": "maize", "recording": "SOIL", "from_day": 0, "to_day": 6, "priority": "low"},
    "cassava-stems": {"crop": "cassava", "recording": "STEMS", "from_day": 0, "to_day": 13},
    "cassava-land": {"crop": "cassava", "recording": "LAND", "from_day": 0, "to_day": 6, "priority": "low"}
    `
  farmers = `
    "amina": {"plantings": {"maize": "2027-04-05", "cassava": "2027-04-05"}, "first_call": "2027-04-05"}
    `

  ran = run_command(tips, farmers, "--today 2027-04-01")
  expect ran.exit_code == 0
  expect ran.output == `
    amina: CS1;2027-04-05;SOIL,NPK,UREA
      2027-04-05  planned  SOIL  maize-soil
      2027-04-12  planned  NPK   maize-npk
      2027-04-19  planned  UREA  maize-urea
      Left out: cassava-stems, useful 2027-04-05 to 2027-04-18.
        Every call that it could use is taken: 2027-04-05 by SOIL (needed for maize-npk), 2027-04-12 by NPK.
      Left out: cassava-land (low priority), useful 2027-04-05 to 2027-04-11.
        Every call that it could use is taken: 2027-04-05 by SOIL.

    `
}

test "a farmer's priorities are for that farmer alone" {
  farmers = `
    "amina": {"plantings": {"maize": "2027-04-05"}, "first_call": "2027-04-05", "priorities": {"maize-armyworm": "high", "cassava-gaps": "low"}},
    "bola": {"plantings": {"maize": "2027-04-05"}, "first_call": "2027-04-05"}
    `

  ran = run_command(competing_tips, farmers, "--today 2027-04-01 --json")
  expect ran.exit_code == 0
  expect ran.output == `
    {"farmer":"amina","schedule":"CS1;2027-04-05;-,ARMYWORM","calls":[{"date":"2027-04-12","recording":"ARMYWORM","status":"planned","tips":["maize-armyworm"]}],"omitted":[{"tip":"maize-npk","useful_from":"2027-04-12","useful_to":"2027-04-18","why":"Every call that it could use is taken: 2027-04-12 by ARMYWORM."}],"is_search_complete":true}
    {"farmer":"bola","schedule":"CS1;2027-04-05;-,NPK","calls":[{"date":"2027-04-12","recording":"NPK","status":"planned","tips":["maize-npk"]}],"omitted":[{"tip":"maize-armyworm","useful_from":"2027-04-12","useful_to":"2027-04-18","why":"Every call that it could use is taken: 2027-04-12 by NPK.","priority":"low"}],"is_search_complete":true}

    `
}

test "priority doesn't change the past or the order, or hurry a high tip" {
  tips = `
    "maize-prices": {"crop": "maize", "recording": "PRICES", "from_day": 0, "to_day": 6, "priority": "low"},
    "maize-seed": {"crop": "maize", "recording": "SEED", "from_day": 0, "to_day": 6, "priority": "high"},
    "maize-npk": {"crop": "maize", "recording": "NPK", "from_day": 7, "to_day": 20, "priority": "high"},
    "maize-gaps": {"crop": "maize", "recording": "GAPS", "from_day": 7, "to_day": 13, "priority": "low"},
    "maize-urea": {"crop": "maize", "recording": "UREA", "from_day": 21, "to_day": 27, "after": ["maize-seed"], "priority": "high"}
    `
  farmers = `
    "bola": {"plantings": {"maize": "2027-04-05"}, "schedule": "CS1;2027-04-05;PRICES*,NPK"}
    `

  ran = run_command(tips, farmers, "--today 2027-04-05")
  expect ran.exit_code == 0
  expect ran.output == `
    bola: CS1;2027-04-05;PRICES*,GAPS,NPK
      2027-04-05  made     PRICES  maize-prices
      2027-04-12  planned  GAPS    maize-gaps
      2027-04-19  planned  NPK     maize-npk
      Left out: maize-seed (high priority), useful 2027-04-05 to 2027-04-11.
        It's too late for every call in its window.
      Left out: maize-urea (high priority), useful 2027-04-26 to 2027-05-02.
        It has to come after maize-seed, which is left out.

    `
}

test "a left-out tip shows the priority that it has for that farmer, unless that's normal" {
  tips = `
    "maize-plant": {"crop": "maize", "recording": "PLANT", "from_day": -7, "to_day": 0, "priority": "high"},
    "maize-weed": {"crop": "maize", "recording": "WEED", "from_day": 14, "to_day": 20, "after": ["maize-plant"]},
    "cassava-weed": {"crop": "cassava", "recording": "WEED", "from_day": 7, "to_day": 13}
    `
  bola = `
    "bola": {"plantings": {"maize": "2027-04-06"}, "schedule": "CS1;2027-04-05;",
      "priorities": {"maize-plant": "normal", "maize-weed": "low", "cassava-weed": "high"}}
    `

  ran = run_command(tips, "{bola}, {amina}", "--today 2027-04-06")
  expect ran.exit_code == 0
  expect ran.output == """
    bola: CS1;2027-04-05;
      Left out: maize-plant, useful 2027-03-30 to 2027-04-06.
        It's too late for every call in its window.
      Left out: maize-weed (low priority), useful 2027-04-20 to 2027-04-26.
        It has to come after maize-plant, which is left out.
    amina: CS1;2027-04-05;-,-,-,WEED
      2027-04-26  planned  WEED  cassava-weed
      Left out: maize-plant (high priority), useful 2027-03-30 to 2027-04-06.
        It's too late for every call in its window.
      Left out: maize-weed, useful 2027-04-20 to 2027-04-26.
        It has to come after maize-plant, which is left out.

    """

  as_json = run_command(tips, amina, "--json --today 2027-04-06")
  expect as_json.exit_code == 0
  expect as_json.output.contains(`in its window.","priority":"high"}`)
  expect as_json.output.contains(`which is left out."}`)
}
