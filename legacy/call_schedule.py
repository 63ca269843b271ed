"""Writes and reads the phone service's schedule strings.

A string has three fields: the format's name, the date of the first slot, and the slots.

    CS1;2027-04-05;PLANT*,-,WEED

There's one slot a week. It's "-" for no call, or else the code of one recording. The dialer plays
a recording only on its slot's date, and adds "*" once it has made the call.
"""

import re
from dataclasses import dataclass, field
from datetime import date, timedelta

FORMAT = "CS1"
NO_CALL = "-"
MADE = "*"

_RECORDING = re.compile(r"[A-Z0-9_]+")
_DATE = re.compile(r"[0-9]{4}-[0-9]{2}-[0-9]{2}")


class ScheduleError(ValueError):
    """The text isn't a schedule string, or a schedule can't be written as one."""


@dataclass(frozen=True)
class Call:
    recording: str
    made: bool = False


@dataclass
class Schedule:
    first_call: date
    slots: list[Call | None] = field(default_factory=list)


def write_schedule(first_call, tips):
    """Returns the string for `tips`, which are pairs of a due date and a recording.

    Each goes in the first slot on or after its date. A slot holds one recording, so a later tip
    overwrites an earlier one that's due in the same week. That's why this writer was replaced.
    """
    slots = []
    for due, recording in tips:
        if not _RECORDING.fullmatch(recording):
            raise ScheduleError(f"{recording!a} isn't a recording's code")
        week = max(0, ((due - first_call).days + 6) // 7)
        slots += [NO_CALL] * (week + 1 - len(slots))
        slots[week] = recording
    return f"{FORMAT};{first_call.isoformat()};{','.join(slots)}"


def read_schedule(text):
    """Returns the Schedule that `text` holds, or raises ScheduleError."""
    fields = text.split(";")
    if len(fields) != 3 or fields[0] != FORMAT:
        raise ScheduleError(f"expected {FORMAT};DATE;SLOTS")

    first_call = _read_date(fields[1])
    slots = [_read_slot(slot) for slot in fields[2].split(",")] if fields[2] else []
    if timedelta(weeks=len(slots) - 1) > date.max - first_call:
        raise ScheduleError(f"the slots run past {date.max}")
    return Schedule(first_call, slots)


def _read_date(text):
    # fromisoformat alone would also take other spellings, such as 2027-W14-1.
    if _DATE.fullmatch(text):
        try:
            return date.fromisoformat(text)
        except ValueError:
            pass
    raise ScheduleError(f"{text!a} isn't a date")


def _read_slot(text):
    if text == NO_CALL:
        return None
    recording = text.removesuffix(MADE)
    if not _RECORDING.fullmatch(recording):
        raise ScheduleError(f"{text!a} isn't a slot")
    return Call(recording, made=text.endswith(MADE))
