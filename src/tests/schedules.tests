// The everyday job: a farmer's new string, and the calls in it.
import time
import ../main { run_command }
import ./inputs { amina, basic_tips, farmer_entry, maize_tips, two_crops }

test "a new farmer gets a schedule" {
  farmer = farmer_entry("amina", two_crops, first_call: "2027-04-05")
  ran = run_command(basic_tips, farmer, "--today 2027-04-01")
  expect ran.exit_code == 0 and ran.messages.is_empty()
  expect ran.output == """
    amina: CS1;2027-04-05;PLANT,-,-,WEED
      2027-04-05  planned  PLANT  maize-plant
      2027-04-26  planned  WEED   maize-weed, cassava-weed

    """
}

test "a corrected planting date moves only the calls that are still to come" {
  bola =
    `"bola": {"plantings": {"maize": "2027-04-20"}, "schedule": "CS1;2027-04-05;PLANT*,-,-,WEED"}`
  ran = run_command(basic_tips, bola, "--today 2027-04-06")
  expect ran.exit_code == 0
  expect ran.output.starts_with("bola: CS1;2027-04-05;PLANT*,-,PLANT,-,-,WEED\n")
}

test "--json prints a line for each farmer" {
  ran = run_command(basic_tips, amina, "--json --today 2027-04-06")
  expect ran.exit_code == 0
  expect ran.output
    == [
      `{"farmer":"amina","schedule":"CS1;2027-04-05;-,-,-,WEED",`,
      `"calls":[{"date":"2027-04-26","recording":"WEED","status":"planned","tips":["cassava-weed"]}],`,
      `"omitted":[{"tip":"maize-plant","useful_from":"2027-03-30","useful_to":"2027-04-06",`,
      `"why":"It's too late for every call in its window."},`,
      `{"tip":"maize-weed","useful_from":"2027-04-20","useful_to":"2027-04-26",`,
      `"why":"It has to come after maize-plant, which is left out."}],"is_search_complete":true}`,
      "\n",
    ].join("")
}

test "the last call in the calendar can be planned" {
  late = `"late": {"plantings": {"cassava": "9999-12-18"}, "first_call": "9999-12-24"}`
  ran = run_command(basic_tips, late, "--today 2027-04-06")
  expect ran.exit_code == 0 and ran.output.starts_with("late: CS1;9999-12-24;-,WEED\n")
}

test "today is Nigeria's, an hour ahead of UTC" {
  (now, calls) =
    each(("2027-04-05T22:59:00Z", "PLANT,-,-,WEED"), ("2027-04-05T23:00:00Z", "-,-,-,WEED"))
  Clock.now.answer_next(time.parse(now) else panic("that's a time"))
  ran = run_command(basic_tips, amina, "")
  expect ran.exit_code == 0 and ran.output.starts_with("amina: CS1;2027-04-05;{calls}\n")
}

test "a call that a corrected date puts outside its window is replayed if there's time" {
  farmers = `
    "amina": {"plantings": {"maize": "2027-04-15"}, "schedule": "CS1;2027-04-05;MAIZE_PLANT*,NPK,ARMYWORM,WEED,UREA"},
    "bola": {"plantings": {"maize": "2027-03-31"}, "schedule": "CS1;2027-04-05;MAIZE_PLANT*,NPK,ARMYWORM,WEED,UREA"}
    `

  ran = run_command(maize_tips, farmers, "--today 2027-04-06")
  expect ran.exit_code == 0
  expect ran.output == `
    amina: CS1;2027-04-05;MAIZE_PLANT*,MAIZE_PLANT,-,ARMYWORM,NPK,WEED,UREA
      2027-04-05  made     MAIZE_PLANT
      2027-04-12  planned  MAIZE_PLANT  maize-plant
      2027-04-26  planned  ARMYWORM     maize-armyworm
      2027-05-03  planned  NPK          maize-npk
      2027-05-10  planned  WEED         maize-weed
      2027-05-17  planned  UREA         maize-urea
    bola: CS1;2027-04-05;MAIZE_PLANT*,ARMYWORM,NPK,WEED,UREA
      2027-04-05  made     MAIZE_PLANT
      2027-04-12  planned  ARMYWORM     maize-armyworm
      2027-04-19  planned  NPK          maize-npk
      2027-04-26  planned  WEED         maize-weed
      2027-05-03  planned  UREA         maize-urea
      Left out: maize-plant, useful 2027-03-24 to 2027-03-31.
        None of the farmer's weekly calls falls in its window. The farmer did hear MAIZE_PLANT on 2027-04-05.

    `
}

test "a missed call is replayed, and one to come that isn't in TIPS is dropped" {
  tips = `
    "maize-npk": {"crop": "maize", "recording": "NPK", "from_day": 0, "to_day": 13},
    "maize-weed": {"crop": "maize", "recording": "WEED", "from_day": 14, "to_day": 27},
    "cassava-weed": {"crop": "cassava", "recording": "WEED", "from_day": 14, "to_day": 27}
    `
  farmers = `
    "amina": {"plantings": {"maize": "2028-02-22", "cassava": "2028-02-29"}, "schedule": "CS1;2028-02-22;NPK,-,WEED,-,PRICES"}
    `

  ran = run_command(tips, farmers, "--today 2028-02-29 --json")
  expect ran.exit_code == 0
  expect ran.output == `
    {"farmer":"amina","schedule":"CS1;2028-02-22;NPK,NPK,-,WEED","calls":[{"date":"2028-02-22","recording":"NPK","status":"missed","tips":[]},{"date":"2028-02-29","recording":"NPK","status":"planned","tips":["maize-npk"]},{"date":"2028-03-14","recording":"WEED","status":"planned","tips":["maize-weed","cassava-weed"]}],"omitted":[],"is_search_complete":true}

    `
}
