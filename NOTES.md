# Notes

## Open questions
- **What does the real schedule string look like?** The spec doesn't say, so legacy/call_schedule.py defines one. It has one slot a week, and the dialer marks each call that it has made. If the real one differs, that module and src/schedule.stet are what change.
- **Should one missed tip cost the farmer every tip that depends on it?** We say yes. A farmer who joins after planting, or misses the one call in the planting tip's window, gets no NPK or urea advice in the example. The alternative is to let `after` mean only "not before".
- **Is a tip more important than another?** The spec has no priorities, so every tip counts the same when they don't all fit. That includes a replay, which can take the week of a tip that the farmer has never heard.
- **Does a call count if a corrected planting date puts it outside the tip's window?** We say no. The call stays, and the tip is scheduled again or listed as omitted. The tips that depend on it may go ahead once its window has no call left to replay it in, since the farmer did hear it.
- **Should a tip wait for a replay that ends up left out?** We say yes. The replay may be crowded out, or be waiting for a missed tip itself, and the next tip still waits until no call is left for it. That leaves out or repeats from one tip in 7,000 to one in 1,000, in generated seasons with missed calls and corrected dates. The alternative is to give up on the replay and go on.
- **Does a call for another tip with the same recording let the next tips go ahead?** The string doesn't say which tip a call was for. If another tip with that recording was due, we say only when the call came after this tip's window, as it does when a shared call is followed by an earlier planting date. So weeding cassava in April doesn't stand in for weeding maize in June. Counting every such call would fit about one more tip in 550, but one farmer in six would get a tip without its prerequisite, in generated seasons that share many recordings. A call that fits none of the farmer's tips always counts, and that includes last year's if a planting date is replaced and the string is kept.
- **Does a tip depend on the tips behind the ones that it lists?** We say yes, for order. Say urea is after NPK, NPK is after planting, and the farmer heard NPK out of order. Urea then waits until the planting tip has been played or its window has no call left, even if that leaves urea out. After that it goes ahead, even if the planting tip was never heard. In generated seasons with long chains, the wait leaves out about one more tip in 1,900, and without it the order is broken for about one farmer in 180.
- **May a shared recording be played when only one of its tips is due?** We say yes. The call counts only for the tips that are due, though the farmer might apply it to another crop.

## What must always hold
1. A tip is never scheduled outside its useful window.
2. A tip is never scheduled before one that it depends on, directly or through others.
3. Every requested tip is either scheduled or listed as omitted, with the reason.
4. Calls already made stay exactly as recorded, even when a planting date is corrected.
5. No tip is overwritten: the week that it's scheduled for plays its recording.
6. No tip is left out while a call that could carry it is free.
7. No schedule goes out unless the old reader reads it as it was meant.
8. The report shows exactly the calls that the string has, and every call to come is for some tip.

## Other rules
- Among plans with as many tips, the one with the fewest calls wins, and then the one with the earliest advice.
- Every call that's still to come is planned afresh, so one that was added by hand and isn't in TIPS is dropped.
- Today's call can be changed until it's marked as made. Earlier slots never change, whether they were made, missed or empty.
- A tip that was heard in its window and in order isn't repeated, unless one that it depends on has a later call left to be replayed in. Then it's scheduled again if there's room, as is one that was missed or heard out of order.
- A farmer is refused if a call after today is marked as made, since the string or the date has to be wrong.
- A farmer keeps the weekday of their first call.
- A farmer has one planting date for each crop. List a second season as a crop of its own, which can share recordings.
- A tip may depend on another crop's. It's left out for a farmer who hasn't planted that crop.
- TIPS is refused if a tip depends on one that doesn't exist, tips depend on each other in a circle, or two crops differ only in case, spaces at the ends or how an accent is encoded. Any other misspelling is taken for a crop of its own. Either file is refused for an unknown field or a repeated name.
