// The phone service's own reader, in legacy/call_schedule.py. old_reader.py answers the port.
import ./schedule { Schedule }

pub data Unreadable { message: Text }

pub port OldReader {
  parse(text: Str) readonly -> Schedule fails Unreadable
}
