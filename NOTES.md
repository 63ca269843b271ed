# Notes

## Open questions
- **What does the real schedule string look like?** The spec doesn't say, so legacy/call_schedule.py defines one. It has one slot a week, and the dialer marks each call that it has made. If the real one differs, that module and src/schedule.stet are what change.
- **Is a tip more important than another?** The spec has no priorities, so every tip counts the same when they don't all fit.
- **Does a call count if a corrected planting date puts it outside the tip's window?** We say no. The call stays, and the tip is scheduled again or listed as omitted. The tips that depend on it may go ahead once its window has closed, since the farmer did hear it.
- **May a shared recording be played when only one of its tips is due?** We say yes. The call counts only for the tips that are due, though the farmer might apply it to another crop.

## What must always hold
1. A tip is never scheduled outside its useful window.
2. A tip is never scheduled before one that it depends on.
3. Every requested tip is either scheduled or listed as omitted, with the reason.
4. Calls already made stay exactly as recorded, even when a planting date is corrected.
5. No tip is overwritten: the week that it's scheduled for plays its recording.
6. No tip is left out while a call that could carry it is free.
7. No schedule goes out unless the old reader reads it as it was meant.
