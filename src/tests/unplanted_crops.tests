// The warning for a crop in TIPS that no farmer has planted.
import random
import ../main { run_command }
import ./inputs { basic_tips, farmer_entry, member, object, tip_entry }

test "a misspelled crop in TIPS gets a warning" {
  tips = `
    "maize-plant": {"crop": "maize", "recording": "MAIZE_PLANT", "from_day": -7, "to_day": 0},
    "maize-npk": {"crop": "maize", "recording": "NPK", "from_day": 7, "to_day": 21, "after": ["maize-plant"]},
    "maize-weed": {"crop": "maize", "recording": "WEED", "from_day": 14, "to_day": 28},
    "maize-armyworm": {"crop": "maise", "recording": "ARMYWORM", "from_day": 10, "to_day": 16, "priority": "high"},
    "maize-urea": {"crop": "maize", "recording": "UREA", "from_day": 28, "to_day": 42, "after": ["maize-npk", "maize-weed"]}
    `
  farmers = `
    "amina": {"plantings": {"maize": "2027-04-05"}, "first_call": "2027-04-05"}
    `

  ran = run_command(tips, farmers, "--today 2027-04-05")
  expect ran.exit_code == 0
  expect ran.output == `
    amina: CS1;2027-04-05;MAIZE_PLANT,NPK,WEED,-,UREA
      2027-04-05  planned  MAIZE_PLANT  maize-plant
      2027-04-12  planned  NPK          maize-npk
      2027-04-19  planned  WEED         maize-weed
      2027-05-03  planned  UREA         maize-urea

    `
  expect ran.messages
    == [`crop-calendar: no farmer has planted "maise", so nobody gets maize-armyworm`]
}

test "each crop that nobody has planted gets one warning, which names all its tips" {
  options = each("", "--json", "--follow-up", "--follow-up --json")
  crops: List<Text> = ["maize", "maise", "cassava", "yam"]
  for seed in 0..200 {
    var rng = random.new(u64(seed)), tips = List<Text>(), tips_of = Map<Text, List<Text>>()
    for n in reverse 0..rng.below(7) {
      crop = crops[rng.below(crops.size)]
      tips.push(tip_entry("tip-{n}", crop, "A", 0, 6))
      tips_of.get_or_insert(crop, []).push("tip-{n}")
    }

    // Some farmers are refused, for a crop that has no tips or for giving no calls.
    var farmers = List<Text>(), planted = List<Text>(), refused_count = 0
    for n in 0..rng.below(4) {
      own = crops.filter(_ => rng.below(4) == 0)
      first_call: Str? = if rng.below(4) == 0 { none } else { "2027-04-05" }
      plantings = object(own.map(crop => member(crop, `"2027-04-05"`)).join(", "))
      farmers.push(farmer_entry("farmer-{n}", plantings, first_call))
      planted.extend(own)
      if first_call is none or not own.all(crop => tips_of.has(crop)) { refused_count += 1 }
    }

    warnings = tips_of.filter((crop, _) => not planted.has(crop)).map((crop, ids) => {
      "crop-calendar: no farmer has planted \"{crop}\", so nobody gets {ids.join(", ")}"
    })

    ran = run_command(tips.join(", "), farmers.join(", "), "{options} --today 2027-04-05")
    expect ran.exit_code == if refused_count > 0 { 1 } else { 0 }
    expect ran.messages.size == warnings.size + refused_count
    expect ran.messages[..warnings.size] == warnings
  }
}

test "no crop gets a warning if a file or an option is wrong" {
  after_no_tip = tip_entry("maize-npk", "maize", "NPK", 7, 21, after: ["burn"])
  (tips, farmers, today): (Text, Text, Text) = each(
    (basic_tips, `"ada": {"plantings": {}, "first": 1}`, "2027-04-05"),
    (basic_tips, "", "tomorrow"),
    ("{basic_tips}, {after_no_tip}", "", "2027-04-05"),
  )

  ran = run_command(tips, farmers, "--today {today}")
  expect ran.exit_code == 2 and not ran.messages.any(line => line.contains("no farmer"))
}
