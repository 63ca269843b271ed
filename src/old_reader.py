"""The Python side of old_reader.stet."""

import call_schedule
from stet import Schedule, Slot, Unreadable


def to_slot(call):
    if call is None:
        return Slot.empty
    return Slot.made(call.recording) if call.made else Slot.planned(call.recording)


def parse(text):
    try:
        schedule = call_schedule.read_schedule(text)
    except call_schedule.ScheduleError as error:
        raise Unreadable(str(error)) from error
    return Schedule(schedule.first_call, [to_slot(call) for call in schedule.slots])
