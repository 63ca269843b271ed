// A farmer's weekly calls, and the writer that replaces the old one in Python.
import time { Date }
import ./old_reader { OldReader }

const code_characters = ascii_set_where(c => c is 'A'..='Z' | '0'..='9' | '_')

pub type Recording = Text
  where not it.is_empty() and it.bytes.all(c => code_characters.has(c)),
    "must be made of capital letters, digits and _"

pub type Slot = empty | planned(Recording) | made(Recording)

// Slots are a week apart, and a week is named by its slot's position.
pub data Schedule { first_call: Date, slots: List<Slot> }

pub type Rejected = unreadable(Text) | misread

// Returns the schedule's string, once the old reader has read it back.
pub fn Schedule.write(self) -> Text {
  claim if succeeds {
    any OldReader.parse(text) returned understood { text == result and understood == self }
  }

  text = @unchecked_text()
  understood = OldReader.parse(text) catch e { fail Rejected.unreadable(e.message) }
  if understood != self { fail Rejected.misread }
  text
}

fn Schedule.unchecked_text(self) -> Text {
  slots = @slots.map(slot => match slot {
    :empty => "-"
    :planned(recording) => "{recording}"
    :made(recording) => "{recording}*"
  })

  "CS1;{@first_call};{slots.join(",")}"
}
