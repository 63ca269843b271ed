// Writes one of the model's seasons as a user's two files, and works out every word that the
// command should print for it. Like the model, it calls none of the program's code.
import json { Json }
import random
import time { Date }
import ./helpers { date }
import ./model { Season }
import ./schedule { Recording }
import ./seasons { Extras, Limits }

const crops: List<Text> = ["maize", "cassava", "yam"]

pub type Farm {
  pub season: Season,
  first_call: Date,
  crop_of: List<Int>,   // for each tip
  planted: List<Int?>,  // for each crop, in days from the first call
  listed: List<Int>,    // the tips, in the file's order
  is_new: Bool,
  // what TIPS says, for the tips that the farmer has a priority for
  replaced: Map<Int, Text>,
}

pub fn Farm.random(seed: u64, limits: Limits, extras: Extras) -> Farm {
  var season = seasons.random_season(seed, limits, extras), rng = random.new(~seed)
  crop_of = List.filled_by(season.tips.size, _ => Int(rng.below(crops.size)))
  planted: List<Int?> = List.filled_by(crops.size, crop => {
    if crop_of.has(crop) and rng.below(8) > 0 { rng.below(120) - 90 } else { none }
  })

  for at, crop in crop_of { season.tips[at].is_planted = planted[crop] is not none }
  var listed = List.filled_by(season.tips.size, at => Int(at))
  rng.shuffle(edit listed)

  // Seasons start on any weekday, and many cross a new year or a leap day.
  first_call = date("2027-11-15").plus_days(rng.below(110)) else panic("that's in the calendar")
  has_no_calls = rng.below(4) == 0
  if has_no_calls { season.slots.clear() }
  is_new = has_no_calls and season.today <= 0
  replaced = if extras.has_priorities { replaced_priorities(listed, seed) } else { Map() }
  Farm { season, first_call, crop_of, planted, listed, is_new, replaced }
}

fn replaced_priorities(tips: [Int], seed: u64) -> Map<Int, Text> {
  var rng = random.new(seed + 1), replaced = Map<Int, Text>()
  for at in tips {
    if rng.below(3) == 0 { replaced[at] = ["high", "normal", "low"][rng.below(3)] }
  }

  replaced
}

// A normal priority isn't written.
fn Farm.stated_priority(self, tip: Int) -> Text? {
  priority = @season.tips[tip].priority
  if priority is :normal { none } else { "{priority.name}" }
}

fn Farm.date_of(self, day: Int) -> Date {
  @first_call.plus_days(day) else panic("that's in the calendar")
}

pub fn Farm.today(self) -> Date { @date_of(@season.today) }

fn Farm.name(self, tip: Int) -> Text { "{crops[@crop_of[tip]]}-{tip}" }

fn Farm.names(self, tips: [Int]) -> List<Text> { tips.map(tip => @name(tip)) }

data Entry is Json {
  crop: Text,
  recording: Text,
  from_day: Int,
  to_day: Int,
  after: List<Text>,
  priority: Text?,
}

pub fn Farm.tips_file(self) -> Text {
  var entries = Map<Text, Entry>()
  for at in @listed {
    tip = @season.tips[at]
    planted = @planted[@crop_of[at]] else 0
    entries[@name(at)] = Entry {
      crop: crops[@crop_of[at]],
      recording: tip.recording,
      from_day: tip.opens - planted,
      to_day: tip.closes - planted,
      after: @names(tip.after),
      priority: @replaced.get(at) else @stated_priority(at),
    }
  }

  json.encode(entries)
}

pub fn Farm.farmers_file(self) -> Text {
  var plantings = Map<Text, Date>()
  for crop, planted in @planted {
    if planted is some(day) { plantings[crops[crop]] = @date_of(day) }
  }

  calls = if @is_new {
    "\"first_call\": \"{@first_call}\""
  } else {
    "\"schedule\": \"{@string(List.filled_by(@season.slots.size, week => @recorded_slot(week)))}\""
  }

  own = Map.of(@replaced.keys(), at => (@name(at), "{@season.tips[at].priority.name}"))
  priorities = if own.is_empty() { "" } else { ", \"priorities\": {json.encode(own)}" }

  // The list isn't in the order of TIPS, and has one tip twice.
  marked = @names(@listed.filter(at => @season.tips[at].is_done)).sorted()
  done = if marked.is_empty() { "" } else { ", \"done\": {json.encode(marked + [marked[0]])}" }
  "\{\"ada\": \{\"plantings\": {json.encode(plantings)}, {calls}{priorities}{done}}}"
}

fn Farm.recorded_slot(self, week: Int) -> Text {
  match @season.slots.get(week) else :empty {
    :empty => "-"
    :planned(recording) => "{recording}"
    :made(recording) => "{recording}*"
  }
}

fn Farm.string(self, slots: [Text]) -> Text { "CS1;{@first_call};{slots.join(",")}" }

// Returns each tip's week, as a line of the program's JSON has it.
pub fn Farm.weeks_in(self, line: Str) -> List<Int?> {
  var weeks = Map<Text, Int>()
  report = json.parse(line)
  for call in report.at("calls").items() {
    week = time.days_between(@first_call, date(call.at("date").text())) / 7
    for tip in call.at("tips").items() { weeks[tip.text()] = week }
  }

  List.filled_by(@season.tips.size, tip => weeks.get(@name(tip)))
}

fn Farm.recording_in(self, week: Int, weeks: [Int?]) -> Recording? {
  @season.tips[try weeks.find(week)].recording
}

// The past as it was recorded, and then the plan's calls.
fn Farm.new_slots(self, weeks: [Int?]) -> List<Text> {
  past_count =
    @season.all_weeks().count(week => week < @season.slots.size and @season.is_past(week))
  end = weeks.filter_map(week => week.map(used => used + 1)).max() else 0
  List.filled_by(max(past_count, end), week => {
    if @season.is_past(week) {
      @recorded_slot(week)
    } else if @recording_in(week, weeks) is some(recording) {
      "{recording}"
    } else {
      "-"
    }
  })
}

data Call is Json { date: Date, recording: Text, status: Text, tips: List<Text> }
data Omission is Json { tip: Text, useful_from: Date, useful_to: Date, why: Text, priority: Text? }

fn Farm.calls(self, weeks: [Int?]) -> List<Call> {
  var calls = List<Call>()
  for week, slot in @new_slots(weeks) {
    if slot == "-" { continue }
    calls.push(Call {
      date: @date_of(7 * week),
      recording: slot.trim_suffix("*"),
      status: if slot.ends_with("*") {
        "made"
      } else if @season.is_past(week) {
        "missed"
      } else {
        "planned"
      },
      tips: @names(@listed.filter(tip => weeks[tip] == week)),
    })
  }

  calls
}

fn Farm.done(self) -> List<Text> {
  @names(@listed.filter(at => @season.tips[at].is_planted and @season.tips[at].is_done))
}

fn Farm.omissions(self, weeks: [Int?]) -> List<Omission> {
  @listed.filter(at => @season.tips[at].needs_call() and weeks[at] is none).map(at => {
    tip = @season.tips[at]
    var why = @reason(tip, weeks)
    if @season.all_weeks().first_where(week => @season.was_heard(tip.recording, week))
        is some(week) {
      why += " The farmer did hear {tip.recording} on {@date_of(7 * week)}."
    }

    Omission {
      tip: @name(at),
      useful_from: @date_of(tip.opens),
      useful_to: @date_of(tip.closes),
      why,
      priority: @stated_priority(at),
    }
  })
}

fn Farm.reason(self, tip: model.Tip, weeks: [Int?]) -> Text {
  if not @season.all_weeks().any(week => tip.is_due(week)) {
    return "None of the farmer's weekly calls falls in its window."
  }

  usable = @season.all_weeks().filter(week => @season.could_carry(tip, week))
  if usable.is_empty() { return "It's too late for every call in its window." }

  // It names one that the tip lists if it can, and otherwise the first by name.
  listed =
    tip.after.filter(earlier => not usable.any(week => @season.may_follow(earlier, week, weeks)))
  behind = @season.chain_behind(tip)
    .filter(earlier => usable.all(week => @season.could_come_after(earlier, week, weeks)))
  if (listed + behind.sorted_by(earlier => @name(earlier))).first() is some(earlier) {
    start = "It has to come after {@name(earlier)}, which"
    if weeks[earlier] is some(week) { return "{start} isn't played until {@date_of(7 * week)}." }
    if @season.tips[earlier].is_planted { return "{start} is left out." }
    return "{start} is for a crop that this farmer hasn't planted."
  }

  var taken = List<Text>()
  for week in usable {
    if not @season.is_in_order(tip, week, weeks) { continue }
    recording = @recording_in(week, weeks) else panic("the best plan would use a free week")
    taken.push("{@date_of(7 * week)} by {recording}{@excuse(week, tip, weeks)}")
  }

  "Every call that it could use is taken: {taken.join(", ")}."
}

// What follows a call that the tip could have used.
fn Farm.excuse(self, week: Int, tip: model.Tip, weeks: [Int?]) -> Text {
  if @season.has_match_for(tip, week, weeks) { return "" }
  for played in @season.all_weeks() {
    for later in @listed {
      if weeks[later] == played and @season.defends(later, week, tip, weeks) {
        return " (needed for {@name(later)})"
      }
    }
  }

  panic("the best plan would give the week to the more important tip")
}

pub fn Farm.json_for(self, weeks: [Int?]) -> Text {
  var line = json.object()
    .put("farmer", "ada")
    .put("schedule", @string(@new_slots(weeks)))
    .put("calls", @calls(weeks))
  if not @done().is_empty() { line = line.put("done", @done()) }
  line.put("omitted", @omissions(weeks)).put("is_search_complete", true).finish() + "\n"
}

// What --follow-up prints, a day at a time.
pub fn Farm.follow_up_for(self, weeks: [Int?]) -> Text {
  var text = ""
  for day in @season.today..7 * @season.week_count {
    for at in @listed {
      tip = @season.tips[at]
      if tip.closes == day and tip.needs_call() and tip.priority is :high and weeks[at] is none {
        text += "ada: {@name(at)}, useful {@date_of(tip.opens)} to {@date_of(day)}.\n"
      }
    }
  }

  text
}

pub fn Farm.text_for(self, weeks: [Int?]) -> Text {
  var text = "ada: {@string(@new_slots(weeks))}\n"
  calls = @calls(weeks)
  width = calls.map(call => call.status.size).max() else 0
  for call in calls {
    row = "  {call.date}  {call.status.pad_end(width)}  {call.recording}  {call.tips.join(", ")}"
    text += "{row.trim_end()}\n"
  }

  if not @done().is_empty() { text += "  Done: {@done().join(", ")}.\n" }
  for omitted in @omissions(weeks) {
    note = if omitted.priority is some(priority) { " ({priority} priority)" } else { "" }
    text += "  Left out: {omitted.tip}{note}, useful {omitted.useful_from} to {omitted.useful_to}.\n"
    text += "    {omitted.why}\n"
  }

  text
}
