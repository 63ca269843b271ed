# Notes

## What must always hold
1. A tip is never scheduled outside its useful window.
2. A tip is never scheduled before one that it depends on, directly or through others.
3. Every tip for a planted crop is shown in just one way: beside a call, as done, or as left out, with the reason.
4. Calls already made stay exactly as recorded, even when a planting date is corrected.
5. No tip is overwritten: the week that it's scheduled for plays its recording.
6. No tip is left out while a call that it could use, by its window and its order, is free.
7. No schedule goes out unless the old reader reads it as it was meant.
8. The report shows exactly the calls that the string has, and every call to come is for some tip that isn't done.
9. No tip is left out for less important advice, even where the search meets its limit. Each call to come that it could use carries a tip of at least its priority, or one needed by a scheduled tip of at least its priority.
10. The follow-up list has every left-out high tip whose window ends today or later, once for each farmer, and nothing else.
11. No string goes out for a farmer whose past calls we weren't given.
12. No tip waits for one that can never be played.
13. If a farmer's feasible tips all fit with a call each, they get them all, even where the search meets its limit.
14. A rerun never fits less than keeping the string's calls to come would, within windows and order. High tips count first, then normal, then low.

## Other rules
### Order
- **A call could carry a tip** if it's in the tip's window, and is still to come or played its recording. So a tip that only the order rules out still has a call that could carry it. Say manure is after land, but its window ends before land's opens. A tip directly after manure is left out, but it isn't one that can never be played, so others still wait for it.
- **A tip waits** for each one that it depends on, until that one has been played or has no call left that could carry it, even if one of them or both end up left out. It doesn't wait for a done tip or one that can never be played, but does for those behind them, and for those behind a tip that was heard out of order. So marking a tip as done can cost a later one, by letting a tip between them be played after all.
- **After the wait, a tip goes ahead** only if each one in its own `after` was played, was heard or is done. So a tip whose window has passed unheard, as when a call was missed or the farmer joined late, costs them every tip that depends on it, unless a tip between the two was heard or is done.
- **A tip was heard** if a call that was made played its recording, even outside its window, and even last year. The string doesn't say which tip a call was for, so if another tip with that recording was due, even one that's now done, the call counts as hearing this one only if it came after this one's window.

### Calls
- A call is shown for a tip only if it's in the tip's window and in order, so a shared recording may be played for just one of its tips. A past call that isn't, as after a corrected planting date, or whose tip is now done, stays without the tip's name.
- A tip that was missed, or heard outside its window or out of order, is scheduled again if there's room. One that was heard in its window and in order isn't, unless a tip that it depends on has a later call left to be replayed in.
- Every call that's still to come is planned afresh, so one that was added by hand and isn't in TIPS is dropped. That includes today's, until it's marked as made.
- Where the search meets its limit, another plan replaces its own only by fitting more, so a rerun may move calls and gain nothing.

### Priorities and lists
- In choosing the best plan, each tip counts at its own priority, also when it shares a call, is a replay or has others depending on it.
- If a call that a left-out tip could use has only less important tips, the reason names a scheduled tip that needs one of them and is at least as important as the left-out one: the one played first, and then the first in TIPS. A tip needs all that it depends on, even one that it could have gone ahead without.
- Follow-up tips whose windows end on the same day are in the order of FARMERS, and then of TIPS.
- The warnings for crops that no farmer has planted come before any refusal, with the crops and their tips in the order of TIPS. With no farmers, every crop gets one.

### The files
- A farmer has one planting date for each crop. List a second season as a crop of its own, which can share recordings.
- A farmer's priority for a tip whose crop they haven't planted has no effect.
- A planting date that puts a window outside the years 0 to 9999 gets the farmer refused even if that tip is done.
- Either file is wrong if it has an unknown field, a repeated name, or a priority other than high, normal or low. So is FARMERS if a `done` isn't a list of strings, even if it's null.
- TIPS is wrong if a tip depends on one that doesn't exist, tips depend on each other in a circle, or two crops differ only in case, spaces at the ends or how an accent is encoded. Any other misspelling is taken for a crop of its own.
