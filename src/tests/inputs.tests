// Entries for the two files. A test joins several with commas, or writes its own out as JSON.
import json

pub const basic_tips = `
  "maize-plant": {"crop": "maize", "recording": "PLANT", "from_day": -7, "to_day": 0},
  "maize-weed": {"crop": "maize", "recording": "WEED", "from_day": 14, "to_day": 20, "after": ["maize-plant"]},
  "cassava-weed": {"crop": "cassava", "recording": "WEED", "from_day": 7, "to_day": 13}
  `

pub const maize_tips = `
  "maize-plant": {"crop": "maize", "recording": "MAIZE_PLANT", "from_day": -7, "to_day": 0},
  "maize-npk": {"crop": "maize", "recording": "NPK", "from_day": 7, "to_day": 21, "after": ["maize-plant"]},
  "maize-weed": {"crop": "maize", "recording": "WEED", "from_day": 14, "to_day": 28},
  "maize-armyworm": {"crop": "maize", "recording": "ARMYWORM", "from_day": 10, "to_day": 16},
  "maize-urea": {"crop": "maize", "recording": "UREA", "from_day": 28, "to_day": 42, "after": ["maize-npk", "maize-weed"]}
  `

// The two for maize need the same call.
pub const competing_tips = `
  "maize-armyworm": {"crop": "maize", "recording": "ARMYWORM", "from_day": 7, "to_day": 13, "priority": "low"},
  "maize-npk": {"crop": "maize", "recording": "NPK", "from_day": 7, "to_day": 13},
  "cassava-gaps": {"crop": "cassava", "recording": "GAPS", "from_day": 14, "to_day": 28, "priority": "high"}
  `

pub const two_crops = `{"maize": "2027-04-06", "cassava": "2027-04-14"}`
pub const no_calls = "CS1;2027-04-05;"

// A farmer whose entry has nothing wrong with it.
pub const amina = farmer_entry("amina", two_crops, schedule: no_calls)

// `priority` is JSON, so that a test can give one of the wrong type.
pub fn tip_entry(
  id: Str,
  crop: Str,
  recording: Str,
  from_day: Int,
  to_day: Int,
  after: List<Text> = [],
  priority: Str? = none,
) -> Text {
  var fields: List<Text> = [
    member("crop", json.quote(crop)),
    member("recording", json.quote(recording)),
    member("from_day", "{from_day}"),
    member("to_day", "{to_day}"),
  ]

  if not after.is_empty() { fields.push(member("after", json.encode(after))) }
  if priority is some(value) { fields.push(member("priority", value)) }
  member(id, object(fields.join(", ")))
}

// `plantings`, `priorities` and `done` are JSON, for the same reason.
pub fn farmer_entry(
  name: Str,
  plantings: Str,
  first_call: Str? = none,
  schedule: Str? = none,
  priorities: Str? = none,
  done: Str? = none,
) -> Text {
  var fields: List<Text> = [member("plantings", plantings)]
  if first_call is some(date) { fields.push(member("first_call", json.quote(date))) }
  if schedule is some(text) { fields.push(member("schedule", json.quote(text))) }
  if priorities is some(value) { fields.push(member("priorities", value)) }
  if done is some(value) { fields.push(member("done", value)) }
  member(name, object(fields.join(", ")))
}

pub fn member(name: Str, value: Str) -> Text { "{json.quote(name)}: {value}" }

pub fn object(members: Str) -> Text { "\{{members}}" }
