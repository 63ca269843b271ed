// These tests run main on a fake disk, with the real Python reader.
import random
import system { FakeDisk, FakeEnv, FakeLog, FakeStdout }
import ./farm { Farm }
import ./model
import ./tests/inputs

with Env = FakeEnv.new(),
  Fs, Disk = FakeDisk.new(),
  Log = FakeLog.new(),
  Stdout, Console = FakeStdout.new()

// `messages` are the lines on standard error.
pub data Ran { exit_code: u8, output: Text, messages: List<Text> }

// Runs the command on files that have these entries.
pub fn run_command(tip_entries: Str, farmer_entries: Str, options: Str) -> Ran {
  run_on_files(inputs.object(tip_entries), inputs.object(farmer_entries), options)
}

pub fn run_on_files(tips_file: Str, farmers_file: Str, options: Str) -> Ran {
  with Env = FakeEnv.new(),
      Fs, Disk = FakeDisk.new(),
      Log = FakeLog.new(),
      Stdout, Console = FakeStdout.new() {
    Fs.files["tips"] = copy tips_file.bytes
    Fs.files["farmers"] = copy farmers_file.bytes
    Env.arguments = "{options} tips farmers".words().map(word => "{word}")
    exit_code = main()
    Ran { exit_code, output: Stdout.out.utf8() else panic("it's text"), messages: Log.lines }
  }
}

const tips = `
  {
    "maize-plant": {"crop": "maize", "recording": "PLANT", "from_day": -7, "to_day": 0},
    "maize-weed": {"crop": "maize", "recording": "WEED", "from_day": 14, "to_day": 20, "after": ["maize-plant"]},
    "cassava-weed": {"crop": "cassava", "recording": "WEED", "from_day": 7, "to_day": 13}
  }
  `

const amina = `"amina": {"plantings": {"maize": "2027-04-06", "cassava": "2027-04-14"}, "schedule": "CS1;2027-04-05;"}`
const new_amina = amina.replace(`"schedule": "CS1;2027-04-05;"`, `"first_call": "2027-04-05"`)

fn run_with(
  entries: Str,
  options: List<Text> = ["--today", "2027-04-06"],
  catalog: Str = tips,
) -> u8 {
  Fs.files["tips"] = copy catalog.bytes
  Fs.files["farmers"] = concat(["\{{entries}}"])
  Env.arguments = options + ["tips", "farmers"]
  main()
}

test "a new farmer gets a schedule" {
  expect run_with(new_amina, ["--today", "2027-04-01"]) == 0 and Log.lines.is_empty()
  expect Stdout.out == """
    amina: CS1;2027-04-05;PLANT,-,-,WEED
      2027-04-05  planned  PLANT  maize-plant
      2027-04-26  planned  WEED   maize-weed, cassava-weed

    """
}

test "a corrected planting date moves only the calls that are still to come" {
  bola =
    `"bola": {"plantings": {"maize": "2027-04-20"}, "schedule": "CS1;2027-04-05;PLANT*,-,-,WEED"}`
  expect run_with(bola) == 0
  expect Stdout.out.starts_with("bola: CS1;2027-04-05;PLANT*,-,PLANT,-,-,WEED\n")
}

test "--json prints a line for each farmer" {
  expect run_with(amina, ["--json", "--today", "2027-04-06"]) == 0
  expect Stdout.out
    == [
      `{"farmer":"amina","schedule":"CS1;2027-04-05;-,-,-,WEED",`,
      `"calls":[{"date":"2027-04-26","recording":"WEED","status":"planned","tips":["cassava-weed"]}],`,
      `"omitted":[{"tip":"maize-plant","useful_from":"2027-03-30","useful_to":"2027-04-06",`,
      `"why":"It's too late for every call in its window."},`,
      `{"tip":"maize-weed","useful_from":"2027-04-20","useful_to":"2027-04-26",`,
      `"why":"It has to come after maize-plant, which is left out."}],"is_search_complete":true}`,
      "\n",
    ].join("")
}

test "the last call in the calendar can be planned" {
  late = `"late": {"plantings": {"cassava": "9999-12-18"}, "first_call": "9999-12-24"}`
  expect run_with(late) == 0 and Stdout.out.starts_with("late: CS1;9999-12-24;-,WEED\n")
}

test "today is Nigeria's, an hour ahead of UTC" {
  (now, calls) =
    each(("2027-04-05T22:59:00Z", "PLANT,-,-,WEED"), ("2027-04-05T23:00:00Z", "-,-,-,WEED"))
  Clock.now.answer_next(time.parse(now) else panic("that's a time"))
  expect run_with(amina, []) == 0 and Stdout.out.starts_with("amina: CS1;2027-04-05;{calls}\n")
}

// Returns what main prints for the farm's files.
fn output_for(farm: Farm, options: List<Text>) -> Text {
  Fs.files["tips"] = farm.tips_file().into_bytes()
  Fs.files["farmers"] = farm.farmers_file().into_bytes()
  Env.arguments = options + ["--today", "{farm.today()}", "tips", "farmers"]
  Stdout.out.clear()
  expect main() == 0
  Stdout.out.utf8() else panic("the output is text")
}

test "from the files to the last word printed, a random farm gets what the model says" {
  set_time_limit(120s)
  limits = each(model.small, model.large, model.crowded)
  (has_priorities, has_done_tips) = each((false, false), (true, false), (true, true))
  var everything = "", visit_count = 0

  // Done tips free their weeks, so it takes more farms to reach the rarer reasons.
  for seed in 0..if has_done_tips { 2000 } else { 1000 } {
    var farm = Farm.random(u64(seed), limits)
    if has_priorities { farm = farm.with_priorities(u64(seed)) }
    if has_done_tips { farm = farm.with_done_tips(u64(seed)) }
    line = output_for(farm, ["--json"])

    // Several plans may be best, so the model judges the program's and then works out the rest.
    weeks = farm.weeks_in(line)
    expect farm.season.allows(weeks) and not farm.season.can_beat(farm.season.cost(weeks))
    expect line == farm.json_for(weeks)
    text = output_for(farm, [])
    expect text == farm.text_for(weeks)
    everything += text
    visits = output_for(farm, ["--follow-up"])
    expect visits == farm.follow_up_for(weeks)
    visit_count += visits.count("\n")
  }

  // The farms have to reach each thing that a report can say.
  for words in [
    "None of the", "too late", "isn't played until", "which is left out", "hasn't planted",
    "is taken", "did hear", " made ", " missed ", "-02-29",
  ] {
    expect everything.count(words) >= 10
  }

  if has_done_tips { expect everything.count("Done: ") >= 100 }
  if has_priorities {
    expect visit_count >= 100
    expect everything.count("(high priority)") >= 10 and everything.count("(low priority)") >= 10
    if limits == model.crowded { expect everything.count("(needed for") >= 10 }
  }
}

test "each crop that nobody has planted gets one warning, which names all its tips" {
  options: List<Text> = each([], ["--json"], ["--follow-up"], ["--follow-up", "--json"])
  crops: List<Text> = ["maize", "maise", "cassava", "yam"]
  for seed in 0..200 {
    var rng = random.new(u64(seed)), listed = List<Text>(), tips_of = Map<Text, List<Text>>()
    for n in reverse 0..rng.below(7) {
      crop = crops[rng.below(crops.size)]
      listed.push(tip_entry("tip-{n}", crop, "A", 0, 6))
      tips_of.get_or_insert(crop, []).push("tip-{n}")
    }

    // Some farmers are refused, for a crop that has no tips or for giving no calls.
    var entries = List<Text>(), planted = List<Text>(), refused_count = 0
    for n in 0..rng.below(4) {
      own = crops.filter(_ => rng.below(4) == 0)
      calls = if rng.below(4) == 0 { "" } else { `, "first_call": "2027-04-05"` }
      dates = own.map(crop => "\"{crop}\": \"2027-04-05\"").join(", ")
      entries.push("\"farmer-{n}\": \{\"plantings\": \{{dates}}{calls}}")
      planted.extend(own)
      if calls == "" or not own.all(crop => tips_of.has(crop)) { refused_count += 1 }
    }

    warnings = tips_of.filter((crop, _) => not planted.has(crop)).map((crop, ids) => {
      "crop-calendar: no farmer has planted \"{crop}\", so nobody gets {ids.join(", ")}"
    })

    Log.lines.clear()
    catalog = "\{{listed.join(", ")}}"
    exit_code = run_with(entries.join(", "), options + ["--today", "2027-04-05"], catalog)
    expect exit_code == if refused_count > 0 { 1 } else { 0 }
    expect Log.lines.size == warnings.size + refused_count
    expect Log.lines[..warnings.size] == warnings
  }
}

test "no crop gets a warning if a file or an option is wrong" {
  (entries, today, catalog): (Text, Text, Text) = each(
    (`"ada": {"plantings": {}, "first": 1}`, "2027-04-05", tips),
    ("", "tomorrow", tips),
    ("", "2027-04-05", tips.replace(`["maize-plant"]`, `["burn"]`)),
  )

  expect run_with(entries, ["--today", today], catalog) == 2
  expect not Log.lines.any(line => line.contains("no farmer"))
}

// The cases that came with the ticket on lost calls and tips.

const maize_tips = `
  {
    "maize-plant": {"crop": "maize", "recording": "MAIZE_PLANT", "from_day": -7, "to_day": 0},
    "maize-npk": {"crop": "maize", "recording": "NPK", "from_day": 7, "to_day": 21, "after": ["maize-plant"]},
    "maize-weed": {"crop": "maize", "recording": "WEED", "from_day": 14, "to_day": 28},
    "maize-armyworm": {"crop": "maize", "recording": "ARMYWORM", "from_day": 10, "to_day": 16},
    "maize-urea": {"crop": "maize", "recording": "UREA", "from_day": 28, "to_day": 42, "after": ["maize-npk", "maize-weed"]}
  }
  `

// Returns the maize and cassava tips, and that many recordings that both crops share all year. All
// are high, so that the follow-up list has any that's left out.
fn with_all_year_tips(recording_count: Int) -> Text {
  var more = `
    "cassava-stems": {"crop": "cassava", "recording": "STEMS", "from_day": -14, "to_day": 0},
    "cassava-gaps": {"crop": "cassava", "recording": "GAPS", "from_day": 14, "to_day": 28, "after": ["cassava-stems"]},
    "cassava-weed": {"crop": "cassava", "recording": "WEED", "from_day": 14, "to_day": 28}
    `
  for n in 0..recording_count {
    for crop in ["maize", "cassava"] {
      more += ", {tip_entry("{crop}-any-{n}", crop, "ANY{n}", 0, 365)}"
    }
  }

  all_high("{maize_tips.trim().trim_suffix("}")}, {more}}")
}

fn tip_entry(id: Str, crop: Str, recording: Str, from_day: Int, to_day: Int) -> Text {
  window = "\"from_day\": {from_day}, \"to_day\": {to_day}"
  "\"{id}\": \{\"crop\": \"{crop}\", \"recording\": \"{recording}\", {window}}"
}

fn all_high(catalog: Str) -> Text { catalog.replace(`"crop"`, `"priority": "high", "crop"`) }

test "a tip with a deadline isn't lost to ones that could wait all year" {
  entries = `
    "amina": {"plantings": {"cassava": "2027-04-05", "maize": "2027-05-08"}, "first_call": "2027-03-22"}
    `

  expect run_with(entries, ["--today", "2027-03-22", "--follow-up"], with_all_year_tips(10)) == 0
  expect Stdout.out == ""
}

test "a tip that can never be played doesn't cost the others their room" {
  entries = `
    "bola": {"plantings": {"cassava": "2027-03-21", "maize": "2027-04-17"}, "first_call": "2027-03-22"}
    `

  expect run_with(entries, ["--today", "2027-03-22", "--follow-up"], with_all_year_tips(12)) == 0
  expect Stdout.out == "bola: cassava-gaps, useful 2027-04-04 to 2027-04-18.\n"
}

test "a rerun doesn't swap a string that fits every tip for one that fits less" {
  var listed = List<Text>()
  for n in 0..6 {
    listed.push(tip_entry("maize-{n}", "maize", "S{n}", 0, 77))
    listed.push(tip_entry("cassava-{n}", "cassava", "S{n}", 42, 77))
    listed.push(tip_entry("other-{n}", "maize", "O{n}", 0, 84))
  }

  entries = `
    "chidi": {"plantings": {"maize": "2027-04-05", "cassava": "2027-04-05"}, "schedule": "CS1;2027-04-05;O0*,O1,O2,O3,O4,O5,S0,S1,S2,S3,S4,S5"}
    `

  catalog = all_high("\{{listed.join(", ")}}")
  expect run_with(entries, ["--today", "2027-04-06", "--follow-up"], catalog) == 0
  expect Stdout.out == ""
}

test "a misspelled crop in TIPS gets a warning" {
  catalog = maize_tips.replace(
    `"maize", "recording": "ARMYWORM"`,
    `"maise", "priority": "high", "recording": "ARMYWORM"`,
  )
  entries = `
    "amina": {"plantings": {"maize": "2027-04-05"}, "first_call": "2027-04-05"}
    `

  expect run_with(entries, ["--today", "2027-04-05"], catalog) == 0
  expect Stdout.out == `
    amina: CS1;2027-04-05;MAIZE_PLANT,NPK,WEED,-,UREA
      2027-04-05  planned  MAIZE_PLANT  maize-plant
      2027-04-12  planned  NPK          maize-npk
      2027-04-19  planned  WEED         maize-weed
      2027-05-03  planned  UREA         maize-urea

    `
  expect Log.lines
    == [`crop-calendar: no farmer has planted "maise", so nobody gets maize-armyworm`]
}

test "left-out tips with no deadline are explained promptly" {
  any_time = List.filled_by(12, n => {
    tip_entry("any-{n}", "maize", "ANY{n}", 0, 999_999).replace("}", `, "after": ["maize-plant"]}`)
  })

  catalog = "{maize_tips.trim().trim_suffix("}")}, {any_time.join(", ")}}"
  late = `{"plantings": {"maize": "2027-04-05"}, "first_call": "2027-04-12"}`
  var entries = List.filled_by(299, n => "\"f{n}\": {late}")
  entries.push("\"f299\": {late.replace("}, ", `}, "priorities": {"any-11": "high"}, `)}")

  expect run_with(entries.join(", "), ["--today", "2027-04-06", "--follow-up"], catalog) == 0
  expect Stdout.out == "f299: any-11, useful 2027-04-05 to 4765-03-01.\n"
}
