// Tips that can wait for months. Many of them take the search to its limit.
import ../main { run_command }
import ./inputs { farmer_entry, maize_tips, tip_entry }

// These tests make their tips high, so that the follow-up list has any that's left out.
fn high_tip(
  id: Str,
  crop: Str,
  recording: Str,
  from_day: Int,
  to_day: Int,
  after: List<Text> = [],
) -> Text {
  tip_entry(id, crop, recording, from_day, to_day, after, priority: `"high"`)
}

// Returns tips for maize and cassava, and that many recordings that both crops share all year.
fn with_all_year_tips(recording_count: Int) -> Text {
  var tips: List<Text> = [
    high_tip("maize-plant", "maize", "MAIZE_PLANT", -7, 0),
    high_tip("maize-npk", "maize", "NPK", 7, 21, after: ["maize-plant"]),
    high_tip("maize-weed", "maize", "WEED", 14, 28),
    high_tip("maize-armyworm", "maize", "ARMYWORM", 10, 16),
    high_tip("maize-urea", "maize", "UREA", 28, 42, after: ["maize-npk", "maize-weed"]),
    high_tip("cassava-stems", "cassava", "STEMS", -14, 0),
    high_tip("cassava-gaps", "cassava", "GAPS", 14, 28, after: ["cassava-stems"]),
    high_tip("cassava-weed", "cassava", "WEED", 14, 28),
  ]

  for n in 0..recording_count {
    for crop in ["maize", "cassava"] {
      tips.push(high_tip("{crop}-any-{n}", crop, "ANY{n}", 0, 365))
    }
  }

  tips.join(", ")
}

test "a tip with a deadline isn't lost to ones that could wait all year" {
  farmers = `
    "amina": {"plantings": {"cassava": "2027-04-05", "maize": "2027-05-08"}, "first_call": "2027-03-22"}
    `

  ran = run_command(with_all_year_tips(10), farmers, "--today 2027-03-22 --follow-up")
  expect ran.exit_code == 0
  expect ran.output == ""
}

test "a tip that can never be played doesn't cost the others their room" {
  farmers = `
    "bola": {"plantings": {"cassava": "2027-03-21", "maize": "2027-04-17"}, "first_call": "2027-03-22"}
    `

  ran = run_command(with_all_year_tips(12), farmers, "--today 2027-03-22 --follow-up")
  expect ran.exit_code == 0
  expect ran.output == "bola: cassava-gaps, useful 2027-04-04 to 2027-04-18.\n"
}

test "a rerun doesn't swap a string that fits every tip for one that fits less" {
  var tips = List<Text>()
  for n in 0..6 {
    tips.push(high_tip("maize-{n}", "maize", "S{n}", 0, 77))
    tips.push(high_tip("cassava-{n}", "cassava", "S{n}", 42, 77))
    tips.push(high_tip("other-{n}", "maize", "O{n}", 0, 84))
  }

  farmers = `
    "chidi": {"plantings": {"maize": "2027-04-05", "cassava": "2027-04-05"}, "schedule": "CS1;2027-04-05;O0*,O1,O2,O3,O4,O5,S0,S1,S2,S3,S4,S5"}
    `

  ran = run_command(tips.join(", "), farmers, "--today 2027-04-06 --follow-up")
  expect ran.exit_code == 0
  expect ran.output == ""
}

test "left-out tips with no deadline are explained promptly" {
  any_time = List.filled_by(12, n => {
    tip_entry("any-{n}", "maize", "ANY{n}", 0, 999_999, after: ["maize-plant"])
  })

  // They all join too late for the planting tip.
  maize = `{"maize": "2027-04-05"}`
  var farmers = List.filled_by(299, n => farmer_entry("f{n}", maize, first_call: "2027-04-12"))
  farmers.push(
    farmer_entry("f299", maize, first_call: "2027-04-12", priorities: `{"any-11": "high"}`)
  )

  tips = "{maize_tips}, {any_time.join(", ")}"
  ran = run_command(tips, farmers.join(", "), "--today 2027-04-06 --follow-up")
  expect ran.exit_code == 0
  expect ran.output == "f299: any-11, useful 2027-04-05 to 4765-03-01.\n"
}

test "at the search's limit, a report that leaves out any tip says that more might fit" {
  var tips = List<Text>()
  for n in reverse 0..18 { tips.push(tip_entry("any-{n}", "maize", "R{n}", 0, 7 * n)) }
  tips.push(tip_entry("seed", "maize", "SEED", -21, -8))
  farmers = `
    "amina": {"plantings": {"maize": "2027-04-05"}, "first_call": "2027-04-05"}
    `

  ran = run_command(tips.join(", "), farmers, "--today 2027-04-05")
  expect ran.exit_code == 0
  expect ran.output == `
    amina: CS1;2027-04-05;R0,R1,R2,R3,R4,R5,R6,R7,R8,R9,R10,R11,R12,R13,R14,R15,R16,R17
      2027-04-05  planned  R0   any-0
      2027-04-12  planned  R1   any-1
      2027-04-19  planned  R2   any-2
      2027-04-26  planned  R3   any-3
      2027-05-03  planned  R4   any-4
      2027-05-10  planned  R5   any-5
      2027-05-17  planned  R6   any-6
      2027-05-24  planned  R7   any-7
      2027-05-31  planned  R8   any-8
      2027-06-07  planned  R9   any-9
      2027-06-14  planned  R10  any-10
      2027-06-21  planned  R11  any-11
      2027-06-28  planned  R12  any-12
      2027-07-05  planned  R13  any-13
      2027-07-12  planned  R14  any-14
      2027-07-19  planned  R15  any-15
      2027-07-26  planned  R16  any-16
      2027-08-02  planned  R17  any-17
      Left out: seed, useful 2027-03-15 to 2027-03-28.
        None of the farmer's weekly calls falls in its window.
      There were too many arrangements to try them all, so another might fit more tips.

    `
}
