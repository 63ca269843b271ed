# Reviews

## 2027-01-09, at 9ef90da
One bug, which costs time and gives no wrong answer, and five cases for the owner to decide.

### What I tried
- 6,400 random farmers of up to 13 tips, each replanned for ten weeks with made and missed calls, corrected dates, priorities and done tips. Whenever the search was complete, the plan scored the same as an exhaustive search written for this review. No plan lost a tip from one week to the next without cause, and no done tip was named twice.
- At the search's limit: 1,200 seasons built from a plan that fits every tip, 1,200 farmers with two to four crops of 15 tips, marking a tip as done, and seasons made to mislead the search.
- Wrong types, repeated keys, odd names, a byte-order mark, files and strings cut short, and dates at the calendar's ends. Input through pipes and links, and a full disk.
- 100,000 farmers (5 s), a string of 3 MB, and windows of up to 999,999 days.

### Bug: a left-out tip with no deadline takes minutes
- **Input.** TIPS is example/tips.json and twelve more, `any-0` to `any-11`, each with its own recording: `{"crop": "maize", "recording": "ANY0", "from_day": 0, "to_day": 999999, "after": ["maize-plant"]}`. FARMERS has 1,000 who joined just after planting: `{"plantings": {"maize": "2027-04-05"}, "first_call": "2027-04-12"}`. Run it with `--today 2027-04-06 --json`.
- **The right answer** takes under a second. With `"to_day": 365`, the same farmers get the same string, `CS1;2027-04-12;-,ARMYWORM,WEED`, and the same 15 left-out tips, in 0.2 s. A tip has to have a `to_day`, so one that's always useful gets a large number, as in the project's own test "tips whose windows have no real end are planned promptly". Late joiners are common, by the last ticket.
- **What it did.** It printed the right output after 90 s. The time grows with `to_day`: 9 ms a farmer at 99999, and 90 ms at 999999. With `"done": ["maize-plant"]`, so that the twelve are scheduled, a farmer takes 7 ms at 999999.

### For the owner to decide
README.md or NOTES.md allows each of these, but a farmer could be hurt. The worst is first.

1. **Should a tip wait, through a done one, for a tip that can never be played?** Four maize tips each come after the one before: land (days -21 to -14), manure (-7 to 60), plant (-7 to 0) and npk (7 to 21). A farmer plants on 2027-04-05, joins on 2027-04-12, and has `"done": ["plant"]`. They get no calls at all: npk "has to come after manure, which is left out". But land is past, so manure could never have been played. If manure's window ends on day 0, npk is scheduled. This is the loss that the last ticket set out to end. NOTES.md's first open question allows it, but its rule on a missed tip says that a done tip between the two lifts the cost, and README.md speaks only of waiting for a tip "that could yet be played". Marking manure as done too is the way round it.
2. **Is it acceptable to lose high tips in a season that has room for all?** Take 18 high tips, for `i` from 0 to 5: `maize-i` (recording `Si`, days 0 to 77), `cassava-i` (`Si`, 42 to 77) and `other-i` (maize, `Oi`, 0 to 84). Both plantings, the first call and today are 2027-04-05. `O0` to `O5` and then `S0` to `S5` fit all 18 in 12 calls. The program meets its search limit, makes 13 calls, plays three recordings twice, and leaves out `other-4` and `other-5`. The report warns that another plan might fit more, but `--follow-up` lists both for a visit with no warning. It seems rare in random seasons: I found 2 among the 1,200 farmers above who got fewer high tips than could fit.
3. **Should last year's call count as this year's step?** With example/tips.json, maize planted on 2027-04-05, `CS1;2026-04-06;MAIZE_PLANT*` and `--today 2027-04-06`, NPK and urea go ahead on a planting call that's a year old.
4. **Should a farmer be visited for advice that they heard on time?** With example/tips.json, maize planted on 2027-03-22, `CS1;2027-03-22;MAIZE_PLANT,NPK*`, maize-npk high and `--today 2027-04-06`, `--follow-up` lists maize-npk. They heard it in its window, but had missed the planting call. Only the full report says that they heard it.
5. **Should a mistyped year get a warning?** A planting on 2072-04-05 gets a string with 45 years of empty slots, and one on 0027-04-05 gets no calls. Both exit with 0, and the calls that were to come are dropped.
