# Notes

## Open questions
- **Does a tip that only the order rules out have "no call that could carry it"?** Say manure is after land, but its window ends before land's opens. We say that it has a call, since the ticket lists the ways that a tip can never be played and this isn't one. So a tip directly after manure is left out, but still holds up the ones that wait for it through a done or a heard tip, until its window has no call left.

## What must always hold
1. A tip is never scheduled outside its useful window.
2. A tip is never scheduled before one that it depends on, directly or through others.
3. Every tip for a planted crop is shown in just one way: beside a call, as done, or as left out, with the reason.
4. Calls already made stay exactly as recorded, even when a planting date is corrected.
5. No tip is overwritten: the week that it's scheduled for plays its recording.
6. No tip is left out while a call that could carry it is free.
7. No schedule goes out unless the old reader reads it as it was meant.
8. The report shows exactly the calls that the string has, and every call to come is for some tip that isn't done.
9. No tip is left out for less important advice, even where the search meets its limit. Each call to come that it could use, by its window and its order, carries a tip of at least its priority, or one needed by a scheduled tip of at least its priority.
10. The follow-up list has every left-out high tip whose window ends today or later, once for each farmer, and nothing else.
11. No string goes out for a farmer whose past calls we weren't given.
12. No tip waits for one that can never be played.
13. If a farmer's playable tips all fit with a call each, they get them all, even where the search meets its limit. A tip is playable unless it's done, no call could carry it even if it were free, or it can never be played.
14. A rerun never fits less than keeping the string's calls to come would, within windows and order. High tips count first, then normal, then low.

## Other rules
- The best plan has the most high tips, then the most normal ones, then the most low ones, then the fewest calls, and then the earliest advice. Each tip counts at its own priority, also when it shares a call, is a replay or has others depending on it. Priority doesn't bend a window or the order, or change the past.
- Where the search meets its limit, another plan replaces its own only by fitting more. So a rerun may still move calls, and a plan that fits every tip may have more calls than it needs.
- A farmer's priorities replace the tips' own, for that farmer alone. One for a crop that they haven't planted has no effect, and one for a tip that doesn't exist gets the farmer refused. A priority other than high, normal or low makes its file wrong.
- A left-out tip is shown with its priority, unless that's normal. If a call that it could use has only less important tips, the reason names a scheduled tip that depends on one of them and is at least as important as the left-out one: the one played first, and then the first in TIPS.
- A tip is "needed" by every tip that depends on it, even one that could have gone ahead without it, as after a replay or through a done tip.
- A farmer's done tips get no call, and the tips that depend on them go ahead without them, whatever their windows and whether or not they were heard. They're listed once each, in the order of TIPS, and named nowhere else in the report or on the follow-up list. A past call that was for one stays, without its name.
- A tip still waits for the ones behind a done tip. Say urea is after NPK, NPK is after planting, and only NPK is done. Urea waits until the planting tip has been played or its window has no call left, even if that leaves urea out.
- A tip can never be played if its `after` names a tip for a crop that the farmer hasn't planted, or one that isn't done, wasn't heard, and either has no call that could carry it or can never be played itself. A call could carry a tip if it's in the tip's window, and is still to come or played its recording. A call that's taken to be another tip's doesn't count as hearing this one.
- Wherever a tip waits for one that can never be played, that one's window counts as having no call left. A tip directly after it is still left out unless the farmer heard it. One that's only crowded out holds up the rest as any other does.
- Marking a tip as done can let the next one be played after all. The tips that depend on that one then wait for it again, even if that leaves one out.
- A done tip for a crop that the farmer hasn't planted has no effect, and one that doesn't exist gets the farmer refused. A `done` that isn't a list of strings, even null, makes the file wrong. A planting date that puts a window outside the years 0 to 9999 is refused even if that tip is done.
- The follow-up list is sorted by the window's last day, then as in FARMERS, then as in TIPS. A farmer who's refused has no plan, and so isn't on it.
- The schedule string is the one that legacy/call_schedule.py defines. It has one slot a week, and the dialer marks each call that it has made.
- A missed tip costs the farmer every tip that depends on it, unless it's marked as done, or a tip between the two is. That includes a farmer who joins after the planting tip's window.
- A call that a corrected planting date puts outside its tip's window stays, but doesn't count, so the tip is scheduled again or listed as omitted. The tips that depend on it may go ahead once its window has no call left to replay it in. They wait until then even if the replay ends up left out.
- The string doesn't say which tip a call was for. If another tip with the same recording was due, even one that's now done, the call lets this tip's dependents go ahead only if it came after this tip's window. A call that fits none of the farmer's tips always does, and that includes last year's if a planting date is replaced and the string is kept.
- For order, a tip depends on the tips behind the ones that it lists. Say urea is after NPK, NPK is after planting, and the farmer heard NPK out of order. Urea then waits until the planting tip has been played or its window has no call left, even if that leaves urea out. After that it goes ahead, even if the planting tip was never heard.
- A shared recording may be played when only one of its tips is due. The call counts only for the tips that are due.
- Every call that's still to come is planned afresh, so one that was added by hand and isn't in TIPS is dropped.
- Today's call can be changed until it's marked as made. Earlier slots never change, whether they were made, missed or empty.
- A tip that was heard in its window and in order isn't repeated, unless one that it depends on has a later call left to be replayed in. Then it's scheduled again if there's room, as is one that was missed or heard out of order.
- A farmer is refused if a call after today is marked as made, since the string or the date has to be wrong.
- A farmer keeps the weekday of their first call.
- A farmer has one planting date for each crop. List a second season as a crop of its own, which can share recordings.
- A tip may depend on another crop's. It's left out for a farmer who hasn't planted that crop.
- TIPS is refused if a tip depends on one that doesn't exist, tips depend on each other in a circle, or two crops differ only in case, spaces at the ends or how an accent is encoded. Any other misspelling is taken for a crop of its own, and gets a warning if no farmer has planted it. Either file is refused for an unknown field or a repeated name.
- The warnings for crops that no farmer has planted come before any refusal, with the crops and their tips in the order of TIPS. With no farmers, every crop gets one.
