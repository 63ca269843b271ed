// A farmer who's refused gets a message and no schedule, and the others still get theirs.
import json
import ../helpers
import ../main { run_command }
import ../old_reader { OldReader }
import ./inputs { amina, basic_tips, farmer_entry, maize_tips, member, no_calls, object, two_crops }

test "a farmer whose entry is wrong doesn't stop the others" {
  (entry, why) = each(
    (`{"plantings": {}}`, "give either a schedule or a first_call"),
    (
      `{"plantings": {}, "first_call": "2027-04-05", "schedule": "CS1;2027-04-05;A*"}`,
      "give either a schedule or a first_call",
    ),
    (
      `{"plantings": {"maze": "2027-04-06"}, "first_call": "2027-04-06"}`,
      "there are no tips for the crop maze",
    ),
    (
      `{"plantings": {"maize": "9999-12-31"}, "first_call": "2027-04-06"}`,
      "the window of maize-weed is outside the years 0 to 9999",
    ),
    (
      `{"plantings": {}, "schedule": "CS1;2027-04-05;a"}`,
      "the old reader refuses the recorded schedule: 'a' isn't a slot",
    ),
    (
      `{"plantings": {}, "schedule": "CS1;2027-04-05;A*,B*"}`,
      "the call on 2027-04-12 is marked as made, but today is 2027-04-06",
    ),
  )

  expect_refused(member("bola", entry), why)
}

test "a farmer whose priorities name a tip that doesn't exist is refused" {
  id = each("maize-striga", "Maize-weed", "maize", "")
  priorities = object(member(id, `"high"`))
  bola = farmer_entry("bola", two_crops, schedule: no_calls, priorities: priorities)
  expect_refused(bola, "there's a priority for {id}, which isn't a tip")
}

test "a farmer whose done list names a tip that doesn't exist is refused" {
  id = each("maize-striga", "Maize-weed", "maize", "PLANT", "")
  bola = farmer_entry("bola", two_crops, schedule: no_calls, done: json.encode(["maize-weed", id]))
  expect_refused(bola, "{id} is marked as done, but isn't a tip")
}

fn expect_refused(bola: Str, why: Str) {
  ran = run_command(basic_tips, "{bola}, {amina}", "--today 2027-04-06")
  expect ran.exit_code == 1 and ran.messages == ["crop-calendar: bola: {why}"]
  expect ran.output.starts_with("amina: ") and not ran.output.contains("bola")
}

test "a farmer whose first_call has passed is refused, and one whose first is today isn't" {
  farmers = `
    "amina": {"plantings": {"maize": "2027-04-05"}, "first_call": "2027-04-05"},
    "bola": {"plantings": {"maize": "2027-04-06"}, "first_call": "2027-04-06"},
    "chidi": {"plantings": {"maize": "2027-04-05"}, "schedule": "CS1;2027-04-05;"}
    `

  ran = run_command(maize_tips, farmers, "--today 2027-04-06")
  expect ran.exit_code == 1
  expect ran.output == `
    bola: CS1;2027-04-06;MAIZE_PLANT,NPK,ARMYWORM,WEED,UREA
      2027-04-06  planned  MAIZE_PLANT  maize-plant
      2027-04-13  planned  NPK          maize-npk
      2027-04-20  planned  ARMYWORM     maize-armyworm
      2027-04-27  planned  WEED         maize-weed
      2027-05-04  planned  UREA         maize-urea
    chidi: CS1;2027-04-05;-,-,ARMYWORM,WEED
      2027-04-19  planned  ARMYWORM  maize-armyworm
      2027-04-26  planned  WEED      maize-weed
      Left out: maize-plant, useful 2027-03-29 to 2027-04-05.
        It's too late for every call in its window.
      Left out: maize-npk, useful 2027-04-12 to 2027-04-26.
        It has to come after maize-plant, which is left out.
      Left out: maize-urea, useful 2027-05-03 to 2027-05-17.
        It has to come after maize-npk, which is left out.

    `
  expect ran.messages == [
    "crop-calendar: amina: the first_call 2027-04-05 is before today, so give their schedule or a later first call",
  ]
}

test "a string that the old reader refuses isn't printed" {
  bola = farmer_entry("bola", two_crops, first_call: "0000-01-01")
  ran = run_command(basic_tips, bola, "--today 0000-01-01")
  expect ran.exit_code == 1 and ran.output == ""
  expect ran.messages
    == ["crop-calendar: bola: the old reader refuses the new schedule: '0000-01-01' isn't a date"]
}

test "a string that the old reader misreads isn't printed" {
  OldReader.parse.answer_next(helpers.recorded([]))
  bola = farmer_entry("bola", two_crops, first_call: "2027-04-05")
  ran = run_command(basic_tips, bola, "--today 2027-04-05")
  expect ran.exit_code == 1 and ran.output == ""
  expect ran.messages == ["crop-calendar: bola: the old reader misreads the new schedule"]
}

test "several farmers are refused in one run, each for their own fault" {
  tips = `
    "maize-weed": {"crop": "maize", "recording": "WEED", "from_day": 14, "to_day": 28}
    `
  farmers = `
    "amina": {"plantings": {"maize": "2027-04-05"}, "schedule": "CS1;2027-04-05;weed"},
    "bola": {"plantings": {"maize": "2027-04-05"}, "schedule": "CS1;2027-04-05;-,-,WEED*"},
    "chidi": {"plantings": {"maize": "2027-04-05"}, "schedule": "CS1;2027-04-12;", "first_call": "2027-04-12"},
    "dayo": {"plantings": {"maze": "2027-04-05"}, "first_call": "2027-04-12"},
    "efe": {"plantings": {"maize": "2027-04-05"}, "first_call": "2027-04-12"}
    `

  ran = run_command(tips, farmers, "--today 2027-04-06")
  expect ran.exit_code == 1
  expect ran.output == `
    efe: CS1;2027-04-12;-,WEED
      2027-04-19  planned  WEED  maize-weed

    `
  expect ran.messages == [
    "crop-calendar: amina: the old reader refuses the recorded schedule: 'weed' isn't a slot",
    "crop-calendar: bola: the call on 2027-04-19 is marked as made, but today is 2027-04-06",
    "crop-calendar: chidi: give either a schedule or a first_call",
    "crop-calendar: dayo: there are no tips for the crop maze",
  ]
}
