// These tests run main on a fake disk, with the real Python reader.
import system { FakeDisk, FakeEnv, FakeLog, FakeStdout }
import tasks
import ./farm { Farm }
import ./helpers
import ./model
import ./old_reader { OldReader }

with Env = FakeEnv.new(),
  Fs, Disk = FakeDisk.new(),
  Log = FakeLog.new(),
  Stdout, Console = FakeStdout.new()

const tips = `
  {
    "maize-plant": {"crop": "maize", "recording": "PLANT", "from_day": -7, "to_day": 0},
    "maize-weed": {"crop": "maize", "recording": "WEED", "from_day": 14, "to_day": 20, "after": ["maize-plant"]},
    "cassava-weed": {"crop": "cassava", "recording": "WEED", "from_day": 7, "to_day": 13}
  }
  `

const amina = `"amina": {"plantings": {"maize": "2027-04-06", "cassava": "2027-04-14"}, "first_call": "2027-04-05"}`

fn run_with(
  entries: Str,
  options: List<Text> = ["--today", "2027-04-06"],
  catalog: Str = tips,
) -> u8 {
  Fs.files["tips"] = copy catalog.bytes
  Fs.files["farmers"] = concat(["\{{entries}}"])
  Env.arguments = options + ["tips", "farmers"]
  main()
}

test "a new farmer gets a schedule" {
  expect run_with(amina, ["--today", "2027-04-01"]) == 0 and Log.lines.is_empty()
  expect Stdout.out == """
    amina: CS1;2027-04-05;PLANT,-,-,WEED
      2027-04-05  planned  PLANT  maize-plant
      2027-04-26  planned  WEED   maize-weed, cassava-weed

    """
}

test "a corrected planting date moves only the calls that are still to come" {
  bola =
    `"bola": {"plantings": {"maize": "2027-04-20"}, "schedule": "CS1;2027-04-05;PLANT*,-,-,WEED"}`
  expect run_with(bola) == 0
  expect Stdout.out.starts_with("bola: CS1;2027-04-05;PLANT*,-,PLANT,-,-,WEED\n")
}

test "--json prints a line for each farmer" {
  expect run_with(amina, ["--json", "--today", "2027-04-06"]) == 0
  expect Stdout.out
    == [
      `{"farmer":"amina","schedule":"CS1;2027-04-05;-,-,-,WEED",`,
      `"calls":[{"date":"2027-04-26","recording":"WEED","status":"planned","tips":["cassava-weed"]}],`,
      `"omitted":[{"tip":"maize-plant","useful_from":"2027-03-30","useful_to":"2027-04-06",`,
      `"why":"It's too late for every call in its window."},`,
      `{"tip":"maize-weed","useful_from":"2027-04-20","useful_to":"2027-04-26",`,
      `"why":"It has to come after maize-plant, which is left out."}],"is_search_complete":true}`,
      "\n",
    ].join("")
}

test "a farmer whose entry is wrong doesn't stop the others" {
  (entry, why) = each(
    (`{"plantings": {}}`, "give either a schedule or a first_call"),
    (
      `{"plantings": {}, "first_call": "2027-04-05", "schedule": "CS1;2027-04-05;A*"}`,
      "give either a schedule or a first_call",
    ),
    (
      `{"plantings": {"maze": "2027-04-06"}, "first_call": "2027-04-05"}`,
      "there are no tips for the crop maze",
    ),
    (
      `{"plantings": {"maize": "9999-12-31"}, "first_call": "2027-04-05"}`,
      "the window of maize-weed is outside the years 0 to 9999",
    ),
    (
      `{"plantings": {}, "schedule": "CS1;2027-04-05;a"}`,
      "the old reader refuses the recorded schedule: 'a' isn't a slot",
    ),
    (
      `{"plantings": {}, "schedule": "CS1;2027-04-05;A*,B*"}`,
      "the call on 2027-04-12 is marked as made, but today is 2027-04-06",
    ),
    (
      `{"plantings": {}, "first_call": "0000-01-01"}`,
      "the old reader refuses the new schedule: '0000-01-01' isn't a date",
    ),
  )

  expect run_with("\"bola\": {entry}, {amina}") == 1
  expect Log.lines == ["crop-calendar: bola: {why}"]
  expect Stdout.out.starts_with("amina: ") and not Stdout.out.contains("bola")
}

test "a farmer whose priorities name a tip that doesn't exist is refused" {
  id = each("maize-striga", "Maize-weed", "maize", "")
  bola = amina.replace("amina", "bola").replace("}, ", "}, \"priorities\": \{\"{id}\": \"high\"}, ")
  expect run_with("{bola}, {amina}") == 1
  expect Log.lines == ["crop-calendar: bola: there's a priority for {id}, which isn't a tip"]
  expect Stdout.out.starts_with("amina: ") and not Stdout.out.contains("bola")
}

test "a priority that isn't high, normal or low makes either file wrong" {
  wrong =
    each(`"urgent"`, `"High"`, `""`, "null", "0", `["high"]`, `{"high": []}`, `{"high": null}`)
  catalog = tips.replace(`"to_day": 0`, "\"to_day\": 0, \"priority\": {wrong}")
  expect run_with(amina, catalog: catalog) == 2
  expect run_with(amina.replace("}, ", "}, \"priorities\": \{\"maize-weed\": {wrong}}, ")) == 2
  expect Stdout.out == ""
  expect Log.lines[0].contains("maize-plant.priority")
  expect Log.lines[1].contains("amina.priorities.maize-weed")
}

test "a left-out tip shows the priority that it has for that farmer, unless that's normal" {
  catalog = tips.replace(`"to_day": 0`, `"to_day": 0, "priority": "high"`)
  bola = `
    "bola": {"plantings": {"maize": "2027-04-06"}, "first_call": "2027-04-05",
      "priorities": {"maize-plant": "normal", "maize-weed": "low", "cassava-weed": "high"}}
    `
  expect run_with("{bola}, {amina}", catalog: catalog) == 0
  expect Stdout.out == """
    bola: CS1;2027-04-05;
      Left out: maize-plant, useful 2027-03-30 to 2027-04-06.
        It's too late for every call in its window.
      Left out: maize-weed (low priority), useful 2027-04-20 to 2027-04-26.
        It has to come after maize-plant, which is left out.
    amina: CS1;2027-04-05;-,-,-,WEED
      2027-04-26  planned  WEED  cassava-weed
      Left out: maize-plant (high priority), useful 2027-03-30 to 2027-04-06.
        It's too late for every call in its window.
      Left out: maize-weed, useful 2027-04-20 to 2027-04-26.
        It has to come after maize-plant, which is left out.

    """

  expect run_with(amina, ["--json", "--today", "2027-04-06"], catalog) == 0
  expect Stdout.out.contains(`in its window.","priority":"high"}`)
  expect Stdout.out.contains(`which is left out."}`)
}

test "a farmers' file that can't be understood gives no schedules" {
  entries =
    each("{amina}, {amina}", amina.replace("cassava", "maize"), amina.replace("04-06", "02-30"))
  expect run_with(entries) == 2 and Stdout.out == ""
  expect Log.lines[0].starts_with("crop-calendar: farmers: ")
}

test "a tips file that can't be used gives no schedules" {
  (part, replacement, why) = each(
    (`["maize-plant"]`, `["burn"]`, "maize-weed comes after burn, which isn't a tip"),
    (`"to_day": 0`, `"to_day": -8`, "from_day is after to_day"),
  )

  expect run_with(amina, catalog: tips.replace(part, replacement)) == 2 and Stdout.out == ""
  expect Log.lines[0].starts_with("crop-calendar: tips: ") and Log.lines[0].contains(why)
}

test "a string that the old reader misreads isn't printed" {
  OldReader.parse.answer_next(helpers.recorded([]))
  expect run_with(amina) == 1 and Stdout.out == ""
  expect Log.lines == ["crop-calendar: amina: the old reader misreads the new schedule"]
}

test "the last call in the calendar can be planned" {
  late = `"late": {"plantings": {"cassava": "9999-12-18"}, "first_call": "9999-12-24"}`
  expect run_with(late) == 0 and Stdout.out.starts_with("late: CS1;9999-12-24;-,WEED\n")
}

test "today is Nigeria's, an hour ahead of UTC" {
  (now, calls) =
    each(("2027-04-05T22:59:00Z", "PLANT,-,-,WEED"), ("2027-04-05T23:00:00Z", "-,-,-,WEED"))
  Clock.now.answer_next(time.parse(now) else panic("that's a time"))
  expect run_with(amina, []) == 0 and Stdout.out.starts_with("amina: CS1;2027-04-05;{calls}\n")
}

test "a long follow-up list is sorted by last day, then as in FARMERS, and then as in TIPS" {
  // Neither file is in the order of its names, and every tip is too narrow for a call.
  tip = `{"crop": "maize", "recording": "A", "from_day": 0, "to_day": 0, "priority": "high"}`
  entries = List.filled_by(60, n => {
    planted = "2027-04-0{8 - n % 3}"
    "\"{99 - n}\": \{\"plantings\": \{\"maize\": \"{planted}\"}, \"first_call\": \"2027-04-05\"}"
  })

  var expected = ""
  for day in 7..=8 {
    for n in 0..60 {
      if 8 - n % 3 != day { continue }
      for id in ["z", "a"] {
        expected += "{99 - n}: {id}, useful 2027-04-0{day} to 2027-04-0{day}.\n"
      }
    }
  }

  options: List<Text> = ["--follow-up", "--today", "2027-04-07"]
  expect run_with(entries.join(", "), options, "\{\"z\": {tip}, \"a\": {tip}}") == 0
  expect Stdout.out == expected
}

// Returns what main prints for the farm's files.
fn output_for(farm: Farm, options: List<Text>) -> Text {
  Fs.files["tips"] = farm.tips_file().into_bytes()
  Fs.files["farmers"] = farm.farmers_file().into_bytes()
  Env.arguments = options + ["--today", "{farm.today()}", "tips", "farmers"]
  Stdout.out.clear()
  expect main() == 0
  Stdout.out.utf8() else panic("the output is text")
}

test "from the files to the last word printed, a random farm gets what the model says" {
  set_time_limit(120s)
  limits = each(model.small, model.large, model.crowded)
  has_priorities = each(false, true)
  var everything = "", visit_count = 0
  for seed in 0..1000 {
    var farm = Farm.random(u64(seed), limits)
    if has_priorities { farm = farm.with_priorities(u64(seed)) }
    line = output_for(farm, ["--json"])

    // Several plans may be best, so the model judges the program's and then works out the rest.
    weeks = farm.weeks_in(line)
    expect farm.season.allows(weeks) and not farm.season.can_beat(farm.season.cost(weeks))
    expect line == farm.json_for(weeks)
    text = output_for(farm, [])
    expect text == farm.text_for(weeks)
    everything += text
    visits = output_for(farm, ["--follow-up"])
    expect visits == farm.follow_up_for(weeks)
    visit_count += visits.count("\n")
  }

  // The farms have to reach each thing that a report can say.
  for words in [
    "None of the", "too late", "isn't played until", "which is left out", "hasn't planted",
    "is taken", "did hear", " made ", " missed ", "-02-29",
  ] {
    expect everything.count(words) >= 10
  }

  if has_priorities {
    expect visit_count >= 100
    expect everything.count("(high priority)") >= 10 and everything.count("(low priority)") >= 10
    if limits == model.crowded { expect everything.count("(needed for") >= 10 }
  }
}

// Changes one byte of the tips, or truncates them there.
test "damaged input doesn't hang the program" (position: u16, new_byte: u8?) {
  var input = copy tips.bytes
  index = Int(position) % input.size
  if new_byte is some(byte) { input[index] = byte } else { input.truncate(index) }
  _ = tasks.isolated(
    limits: tasks.Limits { cpu: :total(1s), memory: 1 << 28 },
    () => Catalog.parse(input).tips.size catch _ { 0 },
  )
}

test "a mistake in a file that's all on one line is put down to its farmer or tip" {
  bola = amina.replace("amina", "bola").replace("04-14", "02-30")
  expect run_with("{amina}, {bola}") == 2
  expect run_with(amina, catalog: tips.replace("\n", "").replace("PLANT", "plant")) == 2
  expect Log.lines[0].contains("bola.plantings.cassava")
  expect Log.lines[1].contains("maize-plant.recording")
}
