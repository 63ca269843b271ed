// These tests run main on a fake disk, with the real Python reader.
import random
import system { FakeDisk, FakeEnv, FakeLog, FakeStdout }
import ./farm { Farm }
import ./model
import ./tests/inputs

with Env = FakeEnv.new(),
  Fs, Disk = FakeDisk.new(),
  Log = FakeLog.new(),
  Stdout, Console = FakeStdout.new()

// `messages` are the lines on standard error.
pub data Ran { exit_code: u8, output: Text, messages: List<Text> }

// Runs the command on files that have these entries.
pub fn run_command(tip_entries: Str, farmer_entries: Str, options: Str) -> Ran {
  run_on_files(inputs.object(tip_entries), inputs.object(farmer_entries), options)
}

pub fn run_on_files(tips_file: Str, farmers_file: Str, options: Str) -> Ran {
  with Env = FakeEnv.new(),
      Fs, Disk = FakeDisk.new(),
      Log = FakeLog.new(),
      Stdout, Console = FakeStdout.new() {
    Fs.files["tips"] = copy tips_file.bytes
    Fs.files["farmers"] = copy farmers_file.bytes
    Env.arguments = "{options} tips farmers".words().map(word => "{word}")
    exit_code = main()
    Ran { exit_code, output: Stdout.out.utf8() else panic("it's text"), messages: Log.lines }
  }
}

const tips = `
  {
    "maize-plant": {"crop": "maize", "recording": "PLANT", "from_day": -7, "to_day": 0},
    "maize-weed": {"crop": "maize", "recording": "WEED", "from_day": 14, "to_day": 20, "after": ["maize-plant"]},
    "cassava-weed": {"crop": "cassava", "recording": "WEED", "from_day": 7, "to_day": 13}
  }
  `

const amina = `"amina": {"plantings": {"maize": "2027-04-06", "cassava": "2027-04-14"}, "schedule": "CS1;2027-04-05;"}`
const new_amina = amina.replace(`"schedule": "CS1;2027-04-05;"`, `"first_call": "2027-04-05"`)

fn run_with(
  entries: Str,
  options: List<Text> = ["--today", "2027-04-06"],
  catalog: Str = tips,
) -> u8 {
  Fs.files["tips"] = copy catalog.bytes
  Fs.files["farmers"] = concat(["\{{entries}}"])
  Env.arguments = options + ["tips", "farmers"]
  main()
}

test "a new farmer gets a schedule" {
  expect run_with(new_amina, ["--today", "2027-04-01"]) == 0 and Log.lines.is_empty()
  expect Stdout.out == """
    amina: CS1;2027-04-05;PLANT,-,-,WEED
      2027-04-05  planned  PLANT  maize-plant
      2027-04-26  planned  WEED   maize-weed, cassava-weed

    """
}

test "a corrected planting date moves only the calls that are still to come" {
  bola =
    `"bola": {"plantings": {"maize": "2027-04-20"}, "schedule": "CS1;2027-04-05;PLANT*,-,-,WEED"}`
  expect run_with(bola) == 0
  expect Stdout.out.starts_with("bola: CS1;2027-04-05;PLANT*,-,PLANT,-,-,WEED\n")
}

test "--json prints a line for each farmer" {
  expect run_with(amina, ["--json", "--today", "2027-04-06"]) == 0
  expect Stdout.out
    == [
      `{"farmer":"amina","schedule":"CS1;2027-04-05;-,-,-,WEED",`,
      `"calls":[{"date":"2027-04-26","recording":"WEED","status":"planned","tips":["cassava-weed"]}],`,
      `"omitted":[{"tip":"maize-plant","useful_from":"2027-03-30","useful_to":"2027-04-06",`,
      `"why":"It's too late for every call in its window."},`,
      `{"tip":"maize-weed","useful_from":"2027-04-20","useful_to":"2027-04-26",`,
      `"why":"It has to come after maize-plant, which is left out."}],"is_search_complete":true}`,
      "\n",
    ].join("")
}

test "done tips are listed once each, in the order of TIPS, if their crops are planted" {
  bola = `
    "bola": {"plantings": {"maize": "2027-04-06"}, "schedule": "CS1;2027-04-05;PLANT*,-,WEED",
      "done": ["maize-weed", "cassava-weed", "maize-plant", "maize-weed"]}
    `
  expect run_with(bola) == 0
  expect Stdout.out == """
    bola: CS1;2027-04-05;PLANT*
      2027-04-05  made  PLANT
      Done: maize-plant, maize-weed.

    """

  Stdout.out.clear()
  expect run_with(bola, ["--json", "--today", "2027-04-06"]) == 0
  expect Stdout.out.contains(`"tips":[]}],"done":["maize-plant","maize-weed"],"omitted":[],`)
}

test "the last call in the calendar can be planned" {
  late = `"late": {"plantings": {"cassava": "9999-12-18"}, "first_call": "9999-12-24"}`
  expect run_with(late) == 0 and Stdout.out.starts_with("late: CS1;9999-12-24;-,WEED\n")
}

test "today is Nigeria's, an hour ahead of UTC" {
  (now, calls) =
    each(("2027-04-05T22:59:00Z", "PLANT,-,-,WEED"), ("2027-04-05T23:00:00Z", "-,-,-,WEED"))
  Clock.now.answer_next(time.parse(now) else panic("that's a time"))
  expect run_with(amina, []) == 0 and Stdout.out.starts_with("amina: CS1;2027-04-05;{calls}\n")
}

// Returns what main prints for the farm's files.
fn output_for(farm: Farm, options: List<Text>) -> Text {
  Fs.files["tips"] = farm.tips_file().into_bytes()
  Fs.files["farmers"] = farm.farmers_file().into_bytes()
  Env.arguments = options + ["--today", "{farm.today()}", "tips", "farmers"]
  Stdout.out.clear()
  expect main() == 0
  Stdout.out.utf8() else panic("the output is text")
}

test "from the files to the last word printed, a random farm gets what the model says" {
  set_time_limit(120s)
  limits = each(model.small, model.large, model.crowded)
  (has_priorities, has_done_tips) = each((false, false), (true, false), (true, true))
  var everything = "", visit_count = 0

  // Done tips free their weeks, so it takes more farms to reach the rarer reasons.
  for seed in 0..if has_done_tips { 2000 } else { 1000 } {
    var farm = Farm.random(u64(seed), limits)
    if has_priorities { farm = farm.with_priorities(u64(seed)) }
    if has_done_tips { farm = farm.with_done_tips(u64(seed)) }
    line = output_for(farm, ["--json"])

    // Several plans may be best, so the model judges the program's and then works out the rest.
    weeks = farm.weeks_in(line)
    expect farm.season.allows(weeks) and not farm.season.can_beat(farm.season.cost(weeks))
    expect line == farm.json_for(weeks)
    text = output_for(farm, [])
    expect text == farm.text_for(weeks)
    everything += text
    visits = output_for(farm, ["--follow-up"])
    expect visits == farm.follow_up_for(weeks)
    visit_count += visits.count("\n")
  }

  // The farms have to reach each thing that a report can say.
  for words in [
    "None of the", "too late", "isn't played until", "which is left out", "hasn't planted",
    "is taken", "did hear", " made ", " missed ", "-02-29",
  ] {
    expect everything.count(words) >= 10
  }

  if has_done_tips { expect everything.count("Done: ") >= 100 }
  if has_priorities {
    expect visit_count >= 100
    expect everything.count("(high priority)") >= 10 and everything.count("(low priority)") >= 10
    if limits == model.crowded { expect everything.count("(needed for") >= 10 }
  }
}

test "each crop that nobody has planted gets one warning, which names all its tips" {
  options: List<Text> = each([], ["--json"], ["--follow-up"], ["--follow-up", "--json"])
  crops: List<Text> = ["maize", "maise", "cassava", "yam"]
  for seed in 0..200 {
    var rng = random.new(u64(seed)), listed = List<Text>(), tips_of = Map<Text, List<Text>>()
    for n in reverse 0..rng.below(7) {
      crop = crops[rng.below(crops.size)]
      listed.push(tip_entry("tip-{n}", crop, "A", 0, 6))
      tips_of.get_or_insert(crop, []).push("tip-{n}")
    }

    // Some farmers are refused, for a crop that has no tips or for giving no calls.
    var entries = List<Text>(), planted = List<Text>(), refused_count = 0
    for n in 0..rng.below(4) {
      own = crops.filter(_ => rng.below(4) == 0)
      calls = if rng.below(4) == 0 { "" } else { `, "first_call": "2027-04-05"` }
      dates = own.map(crop => "\"{crop}\": \"2027-04-05\"").join(", ")
      entries.push("\"farmer-{n}\": \{\"plantings\": \{{dates}}{calls}}")
      planted.extend(own)
      if calls == "" or not own.all(crop => tips_of.has(crop)) { refused_count += 1 }
    }

    warnings = tips_of.filter((crop, _) => not planted.has(crop)).map((crop, ids) => {
      "crop-calendar: no farmer has planted \"{crop}\", so nobody gets {ids.join(", ")}"
    })

    Log.lines.clear()
    catalog = "\{{listed.join(", ")}}"
    exit_code = run_with(entries.join(", "), options + ["--today", "2027-04-05"], catalog)
    expect exit_code == if refused_count > 0 { 1 } else { 0 }
    expect Log.lines.size == warnings.size + refused_count
    expect Log.lines[..warnings.size] == warnings
  }
}

test "no crop gets a warning if a file or an option is wrong" {
  (entries, today, catalog): (Text, Text, Text) = each(
    (`"ada": {"plantings": {}, "first": 1}`, "2027-04-05", tips),
    ("", "tomorrow", tips),
    ("", "2027-04-05", tips.replace(`["maize-plant"]`, `["burn"]`)),
  )

  expect run_with(entries, ["--today", today], catalog) == 2
  expect not Log.lines.any(line => line.contains("no farmer"))
}

// The cases that came with the ticket on done tips.

const maize_steps = `
  {
    "maize-seed": {"crop": "maize", "recording": "SEED", "from_day": -21, "to_day": -8},
    "maize-plant": {"crop": "maize", "recording": "PLANT", "from_day": -7, "to_day": 0, "after": ["maize-seed"]},
    "maize-npk": {"crop": "maize", "recording": "NPK", "from_day": 7, "to_day": 21, "after": ["maize-plant"]},
    "maize-urea": {"crop": "maize", "recording": "UREA", "from_day": 28, "to_day": 42, "after": ["maize-npk"]}
  }
  `

test "a farmer who joins after planting gets the later tips once planting is done" {
  entries = `
    "amina": {"plantings": {"maize": "2027-04-01"}, "first_call": "2027-04-05", "done": ["maize-plant", "maize-seed"]},
    "bola": {"plantings": {"maize": "2027-04-01"}, "first_call": "2027-04-05", "done": ["maize-plant"]},
    "chidi": {"plantings": {"maize": "2027-04-01"}, "first_call": "2027-04-05", "done": ["maize-seed"]}
    `

  expect run_with(entries, ["--today", "2027-04-05"], maize_steps) == 0
  expect Stdout.out == `
    amina: CS1;2027-04-05;-,NPK,-,-,UREA
      2027-04-12  planned  NPK   maize-npk
      2027-05-03  planned  UREA  maize-urea
      Done: maize-seed, maize-plant.
    bola: CS1;2027-04-05;-,NPK,-,-,UREA
      2027-04-12  planned  NPK   maize-npk
      2027-05-03  planned  UREA  maize-urea
      Done: maize-plant.
      Left out: maize-seed, useful 2027-03-11 to 2027-03-24.
        None of the farmer's weekly calls falls in its window.
    chidi: CS1;2027-04-05;
      Done: maize-seed.
      Left out: maize-plant, useful 2027-03-25 to 2027-04-01.
        None of the farmer's weekly calls falls in its window.
      Left out: maize-npk, useful 2027-04-08 to 2027-04-22.
        It has to come after maize-plant, which is left out.
      Left out: maize-urea, useful 2027-04-29 to 2027-05-13.
        It has to come after maize-npk, which is left out.

    `
}

test "a done tip's week is free for other advice, for that farmer alone" {
  catalog = `
    {
      "maize-weed": {"crop": "maize", "recording": "WEED", "from_day": 14, "to_day": 20, "priority": "high"},
      "maize-armyworm": {"crop": "maize", "recording": "ARMYWORM", "from_day": 14, "to_day": 20},
      "maize-striga": {"crop": "maize", "recording": "STRIGA", "from_day": 21, "to_day": 27},
      "maize-urea": {"crop": "maize", "recording": "UREA", "from_day": 28, "to_day": 34}
    }
    `
  entries = `
    "amina": {"plantings": {"maize": "2027-03-22"}, "schedule": "CS1;2027-04-05;WEED,STRIGA,UREA", "done": ["maize-weed", "maize-striga"]},
    "bola": {"plantings": {"maize": "2027-03-22"}, "schedule": "CS1;2027-04-05;WEED,STRIGA,UREA"},
    "chidi": {"plantings": {"maize": "2027-03-22"}, "schedule": "CS1;2027-04-05;WEED,STRIGA,UREA", "done": ["maize-weed", "maize-armyworm", "maize-striga", "maize-urea"]}
    `

  expect run_with(entries, ["--today", "2027-04-05"], catalog) == 0
  expect Stdout.out == `
    amina: CS1;2027-04-05;ARMYWORM,-,UREA
      2027-04-05  planned  ARMYWORM  maize-armyworm
      2027-04-19  planned  UREA      maize-urea
      Done: maize-weed, maize-striga.
    bola: CS1;2027-04-05;WEED,STRIGA,UREA
      2027-04-05  planned  WEED    maize-weed
      2027-04-12  planned  STRIGA  maize-striga
      2027-04-19  planned  UREA    maize-urea
      Left out: maize-armyworm, useful 2027-04-05 to 2027-04-11.
        Every call that it could use is taken: 2027-04-05 by WEED.
    chidi: CS1;2027-04-05;
      Done: maize-weed, maize-armyworm, maize-striga, maize-urea.

    `
}

test "in JSON, done tips come after the calls, unless there are none" {
  catalog = `
    {
      "maize-weed": {"crop": "maize", "recording": "WEED", "from_day": 14, "to_day": 27},
      "cassava-weed": {"crop": "cassava", "recording": "WEED", "from_day": 14, "to_day": 27},
      "cassava-gaps": {"crop": "cassava", "recording": "GAPS", "from_day": 0, "to_day": 6},
      "cassava-stems": {"crop": "cassava", "recording": "STEMS", "from_day": -14, "to_day": -1}
    }
    `
  entries = `
    "amina": {"plantings": {"maize": "2027-03-29", "cassava": "2027-04-05"}, "first_call": "2027-04-05", "done": ["cassava-gaps", "maize-weed", "cassava-gaps"]},
    "bola": {"plantings": {"maize": "2027-03-29", "cassava": "2027-04-05"}, "first_call": "2027-04-05", "done": []}
    `

  expect run_with(entries, ["--today", "2027-04-05", "--json"], catalog) == 0
  expect Stdout.out == `
    {"farmer":"amina","schedule":"CS1;2027-04-05;-,-,WEED","calls":[{"date":"2027-04-19","recording":"WEED","status":"planned","tips":["cassava-weed"]}],"done":["maize-weed","cassava-gaps"],"omitted":[{"tip":"cassava-stems","useful_from":"2027-03-22","useful_to":"2027-04-04","why":"None of the farmer's weekly calls falls in its window."}],"is_search_complete":true}
    {"farmer":"bola","schedule":"CS1;2027-04-05;GAPS,-,WEED","calls":[{"date":"2027-04-05","recording":"GAPS","status":"planned","tips":["cassava-gaps"]},{"date":"2027-04-19","recording":"WEED","status":"planned","tips":["maize-weed","cassava-weed"]}],"omitted":[{"tip":"cassava-stems","useful_from":"2027-03-22","useful_to":"2027-04-04","why":"None of the farmer's weekly calls falls in its window."}],"is_search_complete":true}

    `
}

test "a past call for a done tip stays, without the tip's name" {
  entries = `
    "amina": {"plantings": {"maize": "2027-04-06"}, "schedule": "CS1;2027-03-29;SEED*,PLANT,-,NPK,-,-,UREA", "done": ["maize-seed", "maize-plant"]},
    "bola": {"plantings": {"maize": "2027-04-06"}, "schedule": "CS1;2027-03-29;SEED*,PLANT,-,NPK,-,-,UREA"}
    `

  expect run_with(entries, ["--today", "2027-04-12"], maize_steps) == 0
  expect Stdout.out == `
    amina: CS1;2027-03-29;SEED*,PLANT,-,NPK,-,-,UREA
      2027-03-29  made     SEED
      2027-04-05  missed   PLANT
      2027-04-19  planned  NPK    maize-npk
      2027-05-10  planned  UREA   maize-urea
      Done: maize-seed, maize-plant.
    bola: CS1;2027-03-29;SEED*,PLANT
      2027-03-29  made    SEED   maize-seed
      2027-04-05  missed  PLANT
      Left out: maize-plant, useful 2027-03-30 to 2027-04-06.
        It's too late for every call in its window.
      Left out: maize-npk, useful 2027-04-13 to 2027-04-27.
        It has to come after maize-plant, which is left out.
      Left out: maize-urea, useful 2027-05-04 to 2027-05-18.
        It has to come after maize-npk, which is left out.

    `
}

test "a tip goes ahead of a done one's window, but still needs the others that it lists" {
  catalog = `
    {
      "maize-npk": {"crop": "maize", "recording": "NPK", "from_day": 14, "to_day": 35},
      "maize-weed": {"crop": "maize", "recording": "WEED", "from_day": 7, "to_day": 13},
      "maize-urea": {"crop": "maize", "recording": "UREA", "from_day": 7, "to_day": 27, "after": ["maize-npk", "maize-weed"]}
    }
    `
  entries = `
    "amina": {"plantings": {"maize": "2027-03-29"}, "done": ["maize-npk"], "first_call": "2027-04-05"},
    "bola": {"plantings": {"maize": "2027-03-29"}, "done": ["maize-npk"], "first_call": "2027-04-12"}
    `

  expect run_with(entries, ["--today", "2027-04-05"], catalog) == 0
  expect Stdout.out == `
    amina: CS1;2027-04-05;WEED,UREA
      2027-04-05  planned  WEED  maize-weed
      2027-04-12  planned  UREA  maize-urea
      Done: maize-npk.
    bola: CS1;2027-04-12;
      Done: maize-npk.
      Left out: maize-weed, useful 2027-04-05 to 2027-04-11.
        None of the farmer's weekly calls falls in its window.
      Left out: maize-urea, useful 2027-04-05 to 2027-04-25.
        It has to come after maize-weed, which is left out.

    `
}

test "an unknown done tip gets its farmer refused, and one for an unplanted crop has no effect" {
  catalog = `
    {
      "maize-weed": {"crop": "maize", "recording": "WEED", "from_day": 0, "to_day": 13},
      "beans-sow": {"crop": "beans", "recording": "SOW", "from_day": 0, "to_day": 6},
      "maize-stake": {"crop": "maize", "recording": "STAKE", "from_day": 7, "to_day": 20, "after": ["beans-sow"]}
    }
    `
  entries = `
    "amina": {"plantings": {"maize": "2027-04-01"}, "first_call": "2027-04-05", "done": ["maize-wed"]},
    "bola": {"plantings": {"maize": "2027-04-01"}, "first_call": "2027-04-05", "done": ["beans-sow"]}
    `

  expect run_with(entries, ["--today", "2027-04-05"], catalog) == 1
  expect Stdout.out == `
    bola: CS1;2027-04-05;WEED
      2027-04-05  planned  WEED  maize-weed
      Left out: maize-stake, useful 2027-04-08 to 2027-04-21.
        It has to come after beans-sow, which is for a crop that this farmer hasn't planted.

    `
  expect Log.lines[0].contains("beans") and Log.lines[1].contains("maize-wed")
}

// The cases that came with the ticket on lost calls and tips.

const maize_tips = `
  {
    "maize-plant": {"crop": "maize", "recording": "MAIZE_PLANT", "from_day": -7, "to_day": 0},
    "maize-npk": {"crop": "maize", "recording": "NPK", "from_day": 7, "to_day": 21, "after": ["maize-plant"]},
    "maize-weed": {"crop": "maize", "recording": "WEED", "from_day": 14, "to_day": 28},
    "maize-armyworm": {"crop": "maize", "recording": "ARMYWORM", "from_day": 10, "to_day": 16},
    "maize-urea": {"crop": "maize", "recording": "UREA", "from_day": 28, "to_day": 42, "after": ["maize-npk", "maize-weed"]}
  }
  `

test "a tip doesn't wait, through a done or a heard one, for one that can never be played" {
  catalog = `
    {
      "land": {"crop": "maize", "recording": "LAND", "from_day": -21, "to_day": -14},
      "manure": {"crop": "maize", "recording": "MANURE", "from_day": -7, "to_day": 60, "after": ["land"]},
      "plant": {"crop": "maize", "recording": "PLANT", "from_day": -7, "to_day": 0, "after": ["manure"]},
      "npk": {"crop": "maize", "recording": "NPK", "from_day": 7, "to_day": 21, "after": ["plant"]}
    }
    `
  entries = `
    "amina": {"plantings": {"maize": "2027-04-05"}, "first_call": "2027-04-12", "done": ["plant"]},
    "bola": {"plantings": {"maize": "2027-04-05"}, "first_call": "2027-04-12", "done": ["land", "plant"]},
    "chidi": {"plantings": {"maize": "2027-04-05"}, "first_call": "2027-04-12"},
    "dayo": {"plantings": {"maize": "2027-04-05"}, "schedule": "CS1;2027-03-22;LAND,MANURE*,PLANT*"}
    `

  expect run_with(entries, ["--today", "2027-04-06"], catalog) == 0
  expect Stdout.out == `
    amina: CS1;2027-04-12;NPK
      2027-04-12  planned  NPK  npk
      Done: plant.
      Left out: land, useful 2027-03-15 to 2027-03-22.
        None of the farmer's weekly calls falls in its window.
      Left out: manure, useful 2027-03-29 to 2027-06-04.
        It has to come after land, which is left out.
    bola: CS1;2027-04-12;MANURE,NPK
      2027-04-12  planned  MANURE  manure
      2027-04-19  planned  NPK     npk
      Done: land, plant.
    chidi: CS1;2027-04-12;
      Left out: land, useful 2027-03-15 to 2027-03-22.
        None of the farmer's weekly calls falls in its window.
      Left out: manure, useful 2027-03-29 to 2027-06-04.
        It has to come after land, which is left out.
      Left out: plant, useful 2027-03-29 to 2027-04-05.
        None of the farmer's weekly calls falls in its window.
      Left out: npk, useful 2027-04-12 to 2027-04-26.
        It has to come after plant, which is left out.
    dayo: CS1;2027-03-22;LAND,MANURE*,PLANT*,NPK
      2027-03-22  missed   LAND
      2027-03-29  made     MANURE
      2027-04-05  made     PLANT   plant
      2027-04-12  planned  NPK     npk
      Left out: land, useful 2027-03-15 to 2027-03-22.
        It's too late for every call in its window.
      Left out: manure, useful 2027-03-29 to 2027-06-04.
        It has to come after land, which is left out. The farmer did hear MANURE on 2027-03-29.

    `
}

test "a tip after an unplanted crop's holds nothing up, but one after a crowded-out tip does" {
  catalog = `
    {
      "intercrop": {"crop": "cassava", "recording": "INTERCROP", "from_day": 0, "to_day": 7},
      "ridge": {"crop": "maize", "recording": "RIDGE", "from_day": 0, "to_day": 60, "after": ["intercrop"]},
      "plant": {"crop": "maize", "recording": "PLANT", "from_day": -7, "to_day": 0, "after": ["ridge"]},
      "npk": {"crop": "maize", "recording": "NPK", "from_day": 7, "to_day": 21, "after": ["plant"]},
      "stems": {"crop": "cassava", "recording": "STEMS", "from_day": 0, "to_day": 0, "priority": "high"},
      "gaps": {"crop": "cassava", "recording": "GAPS", "from_day": 7, "to_day": 7, "priority": "high"}
    }
    `
  entries = `
    "amina": {"plantings": {"maize": "2027-04-05"}, "first_call": "2027-04-05", "done": ["plant"]},
    "bola": {"plantings": {"maize": "2027-04-05", "cassava": "2027-04-05"}, "first_call": "2027-04-05", "done": ["plant"]}
    `

  expect run_with(entries, ["--today", "2027-04-05"], catalog) == 0
  expect Stdout.out == `
    amina: CS1;2027-04-05;-,NPK
      2027-04-12  planned  NPK  npk
      Done: plant.
      Left out: ridge, useful 2027-04-05 to 2027-06-04.
        It has to come after intercrop, which is for a crop that this farmer hasn't planted.
    bola: CS1;2027-04-05;STEMS,GAPS
      2027-04-05  planned  STEMS  stems
      2027-04-12  planned  GAPS   gaps
      Done: plant.
      Left out: intercrop, useful 2027-04-05 to 2027-04-12.
        Every call that it could use is taken: 2027-04-05 by STEMS, 2027-04-12 by GAPS.
      Left out: ridge, useful 2027-04-05 to 2027-06-04.
        It has to come after intercrop, which is left out.
      Left out: npk, useful 2027-04-12 to 2027-04-26.
        It has to come after ridge, which is left out.

    `
}

// Returns the maize and cassava tips, and that many recordings that both crops share all year. All
// are high, so that the follow-up list has any that's left out.
fn with_all_year_tips(recording_count: Int) -> Text {
  var more = `
    "cassava-stems": {"crop": "cassava", "recording": "STEMS", "from_day": -14, "to_day": 0},
    "cassava-gaps": {"crop": "cassava", "recording": "GAPS", "from_day": 14, "to_day": 28, "after": ["cassava-stems"]},
    "cassava-weed": {"crop": "cassava", "recording": "WEED", "from_day": 14, "to_day": 28}
    `
  for n in 0..recording_count {
    for crop in ["maize", "cassava"] {
      more += ", {tip_entry("{crop}-any-{n}", crop, "ANY{n}", 0, 365)}"
    }
  }

  all_high("{maize_tips.trim().trim_suffix("}")}, {more}}")
}

fn tip_entry(id: Str, crop: Str, recording: Str, from_day: Int, to_day: Int) -> Text {
  window = "\"from_day\": {from_day}, \"to_day\": {to_day}"
  "\"{id}\": \{\"crop\": \"{crop}\", \"recording\": \"{recording}\", {window}}"
}

fn all_high(catalog: Str) -> Text { catalog.replace(`"crop"`, `"priority": "high", "crop"`) }

test "a tip with a deadline isn't lost to ones that could wait all year" {
  entries = `
    "amina": {"plantings": {"cassava": "2027-04-05", "maize": "2027-05-08"}, "first_call": "2027-03-22"}
    `

  expect run_with(entries, ["--today", "2027-03-22", "--follow-up"], with_all_year_tips(10)) == 0
  expect Stdout.out == ""
}

test "a tip that can never be played doesn't cost the others their room" {
  entries = `
    "bola": {"plantings": {"cassava": "2027-03-21", "maize": "2027-04-17"}, "first_call": "2027-03-22"}
    `

  expect run_with(entries, ["--today", "2027-03-22", "--follow-up"], with_all_year_tips(12)) == 0
  expect Stdout.out == "bola: cassava-gaps, useful 2027-04-04 to 2027-04-18.\n"
}

test "a rerun doesn't swap a string that fits every tip for one that fits less" {
  var listed = List<Text>()
  for n in 0..6 {
    listed.push(tip_entry("maize-{n}", "maize", "S{n}", 0, 77))
    listed.push(tip_entry("cassava-{n}", "cassava", "S{n}", 42, 77))
    listed.push(tip_entry("other-{n}", "maize", "O{n}", 0, 84))
  }

  entries = `
    "chidi": {"plantings": {"maize": "2027-04-05", "cassava": "2027-04-05"}, "schedule": "CS1;2027-04-05;O0*,O1,O2,O3,O4,O5,S0,S1,S2,S3,S4,S5"}
    `

  catalog = all_high("\{{listed.join(", ")}}")
  expect run_with(entries, ["--today", "2027-04-06", "--follow-up"], catalog) == 0
  expect Stdout.out == ""
}

test "a misspelled crop in TIPS gets a warning" {
  catalog = maize_tips.replace(
    `"maize", "recording": "ARMYWORM"`,
    `"maise", "priority": "high", "recording": "ARMYWORM"`,
  )
  entries = `
    "amina": {"plantings": {"maize": "2027-04-05"}, "first_call": "2027-04-05"}
    `

  expect run_with(entries, ["--today", "2027-04-05"], catalog) == 0
  expect Stdout.out == `
    amina: CS1;2027-04-05;MAIZE_PLANT,NPK,WEED,-,UREA
      2027-04-05  planned  MAIZE_PLANT  maize-plant
      2027-04-12  planned  NPK          maize-npk
      2027-04-19  planned  WEED         maize-weed
      2027-05-03  planned  UREA         maize-urea

    `
  expect Log.lines
    == [`crop-calendar: no farmer has planted "maise", so nobody gets maize-armyworm`]
}

test "left-out tips with no deadline are explained promptly" {
  any_time = List.filled_by(12, n => {
    tip_entry("any-{n}", "maize", "ANY{n}", 0, 999_999).replace("}", `, "after": ["maize-plant"]}`)
  })

  catalog = "{maize_tips.trim().trim_suffix("}")}, {any_time.join(", ")}}"
  late = `{"plantings": {"maize": "2027-04-05"}, "first_call": "2027-04-12"}`
  var entries = List.filled_by(299, n => "\"f{n}\": {late}")
  entries.push("\"f299\": {late.replace("}, ", `}, "priorities": {"any-11": "high"}, `)}")

  expect run_with(entries.join(", "), ["--today", "2027-04-06", "--follow-up"], catalog) == 0
  expect Stdout.out == "f299: any-11, useful 2027-04-05 to 4765-03-01.\n"
}
