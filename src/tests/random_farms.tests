// Compares all that the command prints with what the model says that it should.
import ../farm { Farm }
import ../main { run_on_files }
import ../seasons { Extras }

fn output_for(farm: Farm, options: Str) -> Text {
  ran = run_on_files(farm.tips_file(), farm.farmers_file(), "{options} --today {farm.today()}")
  expect ran.exit_code == 0
  ran.output
}

test "from the files to the last word printed, a random farm gets what the model says" {
  set_time_limit(120s)
  limits = each(seasons.small, seasons.large, seasons.crowded)
  extras: Extras = each(:plain, :priorities, :both)
  var everything = "", visit_count = 0

  // Done tips free their weeks, so it takes more farms to reach the rarer reasons.
  for seed in 0..if extras.has_done_tips { 2000 } else { 1000 } {
    farm = Farm.random(u64(seed), limits, extras)
    line = output_for(farm, "--json")

    // Several plans may be best, so the model judges the program's and then works out the rest.
    weeks = farm.weeks_in(line)
    expect farm.season.allows(weeks) and not farm.season.can_beat(farm.season.cost(weeks))
    expect line == farm.json_for(weeks)
    text = output_for(farm, "")
    expect text == farm.text_for(weeks)
    everything += text
    visits = output_for(farm, "--follow-up")
    expect visits == farm.follow_up_for(weeks)
    visit_count += visits.count("\n")
  }

  // The farms have to reach each thing that a report can say.
  for words in [
    "None of the", "too late", "isn't played until", "which is left out", "hasn't planted",
    "is taken", "did hear", " made ", " missed ", "-02-29",
  ] {
    expect everything.count(words) >= 10
  }

  if extras.has_done_tips { expect everything.count("Done: ") >= 100 }
  if extras.has_priorities {
    expect visit_count >= 100
    expect everything.count("(high priority)") >= 10 and everything.count("(low priority)") >= 10
    if limits == seasons.crowded { expect everything.count("(needed for") >= 10 }
  }
}
