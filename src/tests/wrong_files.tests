// A file that's wrong gives nobody a schedule, and the message says where the mistake is.
import tasks
import ../catalog { Catalog }
import ../main { run_command }
import ./inputs { amina, basic_tips, farmer_entry, member, no_calls, object, tip_entry, two_crops }

// Returns the message for files of which one is wrong.
fn complaint(tips: Str, farmers: Str) -> Text {
  ran = run_command(tips, farmers, "--today 2027-04-06")
  expect ran.exit_code == 2 and ran.output == ""
  ran.messages[0]
}

test "a farmers' file that can't be understood gives no schedules" {
  farmers = each(
    "{amina}, {amina}",
    farmer_entry("amina", `{"maize": "2027-04-06", "maize": "2027-04-14"}`, schedule: no_calls),
    farmer_entry("amina", `{"maize": "2027-02-30", "cassava": "2027-04-14"}`, schedule: no_calls),
  )

  expect complaint(basic_tips, farmers).starts_with("crop-calendar: farmers: ")
}

test "a tips file that can't be used gives no schedules" {
  (tip, why) = each(
    (
      tip_entry("maize-npk", "maize", "NPK", 7, 21, after: ["burn"]),
      "maize-npk comes after burn, which isn't a tip",
    ),
    (tip_entry("maize-npk", "maize", "NPK", -7, -8), "from_day is after to_day"),
  )

  message = complaint("{basic_tips}, {tip}", amina)
  expect message.starts_with("crop-calendar: tips: ") and message.contains(why)
}

test "a priority that isn't high, normal or low makes either file wrong" {
  wrong =
    each(`"urgent"`, `"High"`, `""`, "null", "0", `["high"]`, `{"high": []}`, `{"high": null}`)
  npk = tip_entry("maize-npk", "maize", "NPK", 7, 21, priority: wrong)
  expect complaint("{basic_tips}, {npk}", amina).contains("maize-npk.priority")

  priorities = object(member("maize-weed", wrong))
  bola = farmer_entry("bola", two_crops, schedule: no_calls, priorities: priorities)
  expect complaint(basic_tips, bola).contains("bola.priorities.maize-weed")
}

test "a done list that isn't a list of strings makes the file wrong" {
  wrong = each(`"maize-weed"`, "null", "true", `{}`, "[1]", "[null]", `[["maize-weed"]]`)
  bola = farmer_entry("bola", two_crops, schedule: no_calls, done: wrong)
  expect complaint(basic_tips, "{amina}, {bola}").contains("bola.done")
}

test "a mistake in a file that's all on one line is put down to its farmer or tip" {
  bola =
    farmer_entry("bola", `{"maize": "2027-04-06", "cassava": "2027-02-30"}`, schedule: no_calls)
  expect complaint(basic_tips, "{amina}, {bola}").contains("bola.plantings.cassava")

  plant = tip_entry("maize-plant", "maize", "plant", -7, 0)
  weed = tip_entry("cassava-weed", "cassava", "WEED", 7, 13)
  expect complaint("{plant}, {weed}", amina).contains("maize-plant.recording")
}

// Changes one byte of the tips, or truncates them there.
test "damaged input doesn't hang the program" (position: u16, new_byte: u8?) {
  var input = object(basic_tips).into_bytes()
  index = Int(position) % input.size
  if new_byte is some(byte) { input[index] = byte } else { input.truncate(index) }
  _ = tasks.isolated(
    limits: tasks.Limits { cpu: :total(1s), memory: 1 << 28 },
    () => Catalog.parse(input).tips.size catch _ { 0 },
  )
}

test "tips that depend on each other in a circle give no schedules" {
  tips = `
    "maize-plant": {"crop": "maize", "recording": "MAIZE_PLANT", "from_day": -7, "to_day": 0, "after": ["maize-urea"]},
    "maize-npk": {"crop": "maize", "recording": "NPK", "from_day": 7, "to_day": 21, "after": ["maize-plant"]},
    "maize-weed": {"crop": "maize", "recording": "WEED", "from_day": 14, "to_day": 28},
    "maize-armyworm": {"crop": "maize", "recording": "ARMYWORM", "from_day": 10, "to_day": 16},
    "maize-urea": {"crop": "maize", "recording": "UREA", "from_day": 28, "to_day": 42, "after": ["maize-npk", "maize-weed"]}
    `
  farmers = `
    "efe": {"plantings": {"maize": "2027-04-05"}, "first_call": "2027-04-12"}
    `

  ran = run_command(tips, farmers, "--today 2027-04-06")
  expect ran.exit_code == 2
  expect ran.output == ""
  expect ran.messages == [
    "crop-calendar: tips: these tips depend on each other in a circle: maize-plant, maize-urea, maize-npk",
  ]
}
