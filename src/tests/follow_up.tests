// The list of whom to visit, which --follow-up prints.
import ../main { run_command }
import ./inputs { competing_tips, farmer_entry, member, no_calls, object, tip_entry }

const mostly_high_tips = `
  "maize-plant": {"crop": "maize", "recording": "MAIZE_PLANT", "from_day": -7, "to_day": 0, "priority": "high"},
  "maize-urea": {"crop": "maize", "recording": "UREA", "from_day": 28, "to_day": 42, "after": ["maize-npk"], "priority": "high"},
  "maize-npk": {"crop": "maize", "recording": "NPK", "from_day": 7, "to_day": 21, "after": ["maize-plant"], "priority": "high"},
  "maize-gaps": {"crop": "maize", "recording": "GAPS", "from_day": 5, "to_day": 12, "after": ["maize-plant"]},
  "maize-weed": {"crop": "maize", "recording": "WEED", "from_day": 14, "to_day": 28, "priority": "high"}
  `

test "--follow-up lists the high tips that are left out, unless their windows have ended" {
  farmers = `
    "chidi": {"plantings": {"maize": "2027-04-07"}, "first_call": "2027-04-12"},
    "bola": {"plantings": {"maize": "2027-04-06"}, "first_call": "2027-04-12", "priorities": {"maize-gaps": "high", "maize-urea": "normal"}},
    "amina": {"plantings": {"maize": "2027-04-07"}, "first_call": "2027-04-12"},
    "dayo": {"plantings": {"maize": "2027-04-14"}, "first_call": "2027-04-12"}
    `

  ran = run_command(mostly_high_tips, farmers, "--today 2027-04-07 --follow-up")
  expect ran.exit_code == 0
  expect ran.output == `
    chidi: maize-plant, useful 2027-03-31 to 2027-04-07.
    amina: maize-plant, useful 2027-03-31 to 2027-04-07.
    bola: maize-gaps, useful 2027-04-11 to 2027-04-18.
    bola: maize-npk, useful 2027-04-13 to 2027-04-27.
    chidi: maize-npk, useful 2027-04-14 to 2027-04-28.
    amina: maize-npk, useful 2027-04-14 to 2027-04-28.
    chidi: maize-urea, useful 2027-05-05 to 2027-05-19.
    amina: maize-urea, useful 2027-05-05 to 2027-05-19.

    `
}

test "--follow-up --json goes on past a farmer who's refused" {
  farmers = `
    "amina": {"plantings": {"maize": "2027-04-07"}, "first_call": "2027-04-12", "priorities": {"maize-striga": "high"}},
    "bola": {"plantings": {"maize": "2027-04-06"}, "first_call": "2027-04-12"}
    `

  ran = run_command(mostly_high_tips, farmers, "--today 2027-04-07 --follow-up --json")
  expect ran.exit_code == 1
  expect ran.output == `
    {"farmer":"bola","tip":"maize-npk","useful_from":"2027-04-13","useful_to":"2027-04-27"}
    {"farmer":"bola","tip":"maize-urea","useful_from":"2027-05-04","useful_to":"2027-05-18"}

    `
  expect ran.messages[0].contains("maize-striga")
}

test "--follow-up prints nothing if no high tip is left out" {
  farmers = `
    "bola": {"plantings": {"maize": "2027-04-05", "cassava": "2027-04-05"}, "first_call": "2027-04-05"}
    `

  ran = run_command(competing_tips, farmers, "--today 2027-04-01 --follow-up")
  expect ran.exit_code == 0
  expect ran.output == ""
}

test "--follow-up doesn't list a done tip" {
  tips = `
    "maize-seed": {"crop": "maize", "recording": "SEED", "from_day": -21, "to_day": -8},
    "maize-plant": {"crop": "maize", "recording": "PLANT", "from_day": -7, "to_day": 0, "after": ["maize-seed"], "priority": "high"},
    "maize-npk": {"crop": "maize", "recording": "NPK", "from_day": 7, "to_day": 21, "after": ["maize-plant"], "priority": "high"},
    "maize-urea": {"crop": "maize", "recording": "UREA", "from_day": 28, "to_day": 42, "after": ["maize-npk"], "priority": "high"}
    `
  farmers = `
    "amina": {"plantings": {"maize": "2027-04-01"}, "first_call": "2027-04-05", "done": ["maize-plant"]},
    "bola": {"plantings": {"maize": "2027-04-01"}, "first_call": "2027-04-05"},
    "chidi": {"plantings": {"maize": "2027-04-01"}, "first_call": "2027-04-05", "done": ["maize-urea"]}
    `

  ran = run_command(tips, farmers, "--today 2027-04-01 --follow-up")
  expect ran.exit_code == 0
  expect ran.output == `
    bola: maize-plant, useful 2027-03-25 to 2027-04-01.
    chidi: maize-plant, useful 2027-03-25 to 2027-04-01.
    bola: maize-npk, useful 2027-04-08 to 2027-04-22.
    chidi: maize-npk, useful 2027-04-08 to 2027-04-22.
    bola: maize-urea, useful 2027-04-29 to 2027-05-13.

    `
}

test "a long follow-up list is sorted by last day, then as in FARMERS, and then as in TIPS" {
  // Neither file is in the order of its names, and every tip is too narrow for a call.
  ids = ["z", "a"]
  tips = ids.map(id => tip_entry(id, "maize", "A", 0, 0, priority: `"high"`))
  farmers = List.filled_by(60, n => {
    plantings = object(member("maize", "\"2027-04-0{8 - n % 3}\""))
    farmer_entry("{99 - n}", plantings, schedule: no_calls)
  })

  var expected = ""
  for day in 7..=8 {
    for n in 0..60 {
      if 8 - n % 3 != day { continue }
      for id in ids {
        expected += "{99 - n}: {id}, useful 2027-04-0{day} to 2027-04-0{day}.\n"
      }
    }
  }

  ran = run_command(tips.join(", "), farmers.join(", "), "--follow-up --today 2027-04-07")
  expect ran.exit_code == 0 and ran.output == expected
}
