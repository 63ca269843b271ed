# Reviews

## 2027-01-09, at 9ef90da
One bug, which costs time and gives no wrong answer, and five cases for the owner to decide.

### What I tried
- 6,400 random farmers of up to 13 tips, each replanned for ten weeks with made and missed calls, corrected dates, priorities and done tips. Whenever the search was complete, the plan scored the same as an exhaustive search written for this review. No plan lost a tip from one week to the next without cause, and no done tip was named twice.
- At the search's limit: 1,200 seasons built from a plan that fits every tip, 1,200 farmers with two to four crops of 15 tips, marking a tip as done, and seasons made to mislead the search.
- Wrong types, repeated keys, odd names, a byte-order mark, files and strings cut short, and dates at the calendar's ends. Input through pipes and links, and a full disk.
- 100,000 farmers (5 s), a string of 3 MB, and windows of up to 999,999 days.

### Bug: a left-out tip with no deadline takes minutes
- **Input.** TIPS is example/tips.json and twelve more, `any-0` to `any-11`, each with its own recording: `{"crop": "maize", "recording": "ANY0", "from_day": 0, "to_day": 999999, "after": ["maize-plant"]}`. FARMERS has 1,000 who joined just after planting: `{"plantings": {"maize": "2027-04-05"}, "first_call": "2027-04-12"}`. Run it with `--today 2027-04-06 --json`.
- **The right answer** takes under a second. With `"to_day": 365`, the same farmers get the same string, `CS1;2027-04-12;-,ARMYWORM,WEED`, and the same 15 left-out tips, in 0.2 s. A tip has to have a `to_day`, so one that's always useful gets a large number, as in the project's own test "tips whose windows have no real end are planned promptly". Late joiners are common, by the last ticket.
- **What it did.** It printed the right output after 90 s. The time grows with `to_day`: 9 ms a farmer at 99999, and 90 ms at 999999. With `"done": ["maize-plant"]`, so that the twelve are scheduled, a farmer takes 7 ms at 999999.

### For the owner to decide
README.md or NOTES.md allows each of these, but a farmer could be hurt. The worst is first.

1. **Should a tip wait, through a done one, for a tip that can never be played?** Four maize tips each come after the one before: land (days -21 to -14), manure (-7 to 60), plant (-7 to 0) and npk (7 to 21). A farmer plants on 2027-04-05, joins on 2027-04-12, and has `"done": ["plant"]`. They get no calls at all: npk "has to come after manure, which is left out". But land is past, so manure could never have been played. If manure's window ends on day 0, npk is scheduled. This is the loss that the last ticket set out to end. NOTES.md's first open question allows it, but its rule on a missed tip says that a done tip between the two lifts the cost, and README.md speaks only of waiting for a tip "that could yet be played". Marking manure as done too is the way round it.
2. **Is it acceptable to lose high tips in a season that has room for all?** Take 18 high tips, for `i` from 0 to 5: `maize-i` (recording `Si`, days 0 to 77), `cassava-i` (`Si`, 42 to 77) and `other-i` (maize, `Oi`, 0 to 84). Both plantings, the first call and today are 2027-04-05. `O0` to `O5` and then `S0` to `S5` fit all 18 in 12 calls. The program meets its search limit, makes 13 calls, plays three recordings twice, and leaves out `other-4` and `other-5`. The report warns that another plan might fit more, but `--follow-up` lists both for a visit with no warning. It seems rare in random seasons: I found 2 among the 1,200 farmers above who got fewer high tips than could fit.
3. **Should last year's call count as this year's step?** With example/tips.json, maize planted on 2027-04-05, `CS1;2026-04-06;MAIZE_PLANT*` and `--today 2027-04-06`, NPK and urea go ahead on a planting call that's a year old.
4. **Should a farmer be visited for advice that they heard on time?** With example/tips.json, maize planted on 2027-03-22, `CS1;2027-03-22;MAIZE_PLANT,NPK*`, maize-npk high and `--today 2027-04-06`, `--follow-up` lists maize-npk. They heard it in its window, but had missed the planting call. Only the full report says that they heard it.
5. **Should a mistyped year get a warning?** A planting on 2072-04-05 gets a string with 45 years of empty slots, and one on 0027-04-05 gets no calls. Both exit with 0, and the calls that were to come are dropped.

## 2027-01-09, a second review, at 1729326
No new bug, and six more cases for the owner to decide. The code hasn't changed since the review above, so its bug and its questions still stand.

### What I tried
- The gaps that NOTES.md and README.md name and the review above doesn't list, and changing TIPS in mid-season.
- 15,000 random farmers with made and missed calls, priorities and done tips. Feeding each new string back in, with FARMERS reversed, gave the same report. Shuffling TIPS gave as many tips of each priority, in as many calls. `--follow-up` matched the reports.
- The search's limit with tips that are useful all year, and 960 farmers with two to four crops replanned for 16 weeks.
- The released program and its Python: moved, linked, without main.foreign, with no environment or a misleading one, with closed standard streams, and 16 at once. Killing the Python gives exit 101 and only whole lines. Pausing it, or replacing FARMERS during a run, loses nothing.
- Strings with a NUL, an emoji or a slot of 20 MB, names with tone marks, and wrong options.
- 1,000,000 farmers (55 s, 0.5 GB), a TIPS of 2,000, and a chain of 200. Tips that are all useful all year take 20 ms a farmer for 20 of them, and 0.6 to 1.4 s for 100.

### For the owner to decide
README.md or NOTES.md allows each of these, or says both things. All exit with 0. The worst is first.

1. **Should a misspelled crop in TIPS get a warning?** In example/tips.json, make maize-armyworm high, and change its crop to `maise`, or to `maize` with an invisible U+200B after it. A maize farmer gets no armyworm call, and the tip isn't listed as left out, so it can't be on the follow-up list either. Nothing is said on standard error. One slip thus drops a tip for everyone, and no report shows it.
2. **Should marking the first weeding as done cancel the second?** `weed-1` (days 14 to 28) and `weed-2` (21 to 42, after `weed-1`) both play `WEED`. Maize is planted on 2027-04-05, the string is `CS1;2027-04-26;WEED*,WEED`, and today is 2027-04-27. The made call is shown for weed-1, and the next for weed-2. Add `"done": ["weed-1"]`, and the string becomes `CS1;2027-04-26;WEED*`: the made call is now shown for weed-2, and the second call is gone without a word. NOTES.md says that a past call for a done tip can't stand in for another tip, but also that a tip heard in its window isn't repeated. I don't count it as a bug, since the answer would be right if weed-1 had been done before that call, and FARMERS doesn't say when it was.
3. **Should a tip with a deadline be lost to ones that could wait all year?** This is question 2 above, but it isn't rare once crops share general advice. To example/tips.json add `maize-any-i` and `cassava-any-i`, for `i` from 0 to 9, both with the recording `ANYi` and days 0 to 365. Plant cassava on 2027-04-05 and maize on 2027-05-08, with the first call and today on 2027-03-22.
   - All 28 tips fit in `STEMS,-,-,-,GAPS,WEED,MAIZE_PLANT,-,NPK,ARMYWORM,WEED,UREA` and then `ANY0` to `ANY9`. The program leaves out maize-armyworm, gives NPK its only week, and plays ANY0 and ANY1 twice. It does so even if the farmer's `schedule` is that better string. The report warns that another plan might fit more.
   - Of 583 pairs of planting dates with room for every tip, 24 lost a tip. With 14 such recordings, 111 did. None did when the general tips were low priority. With 10, replanning every week won them all back.
   - Replanning can lose tips too. Of 480 farmers with 12 all-year tips, 5 got a worse plan than the week before, though every call was made and nothing else had changed. None lost a high tip.
4. **Should a farmer who's still listed by `first_call` get a warning once that day has passed?** With example/tips.json, and both the maize planting and `first_call` on 2027-04-05, the string is `CS1;2027-04-05;MAIZE_PLANT,NPK,ARMYWORM,WEED,UREA`. Run the same file on 2027-04-06, and it's `CS1;2027-04-05;-,-,ARMYWORM,WEED`. Loading that would erase the planting call from the service's record, and drop NPK and urea. They're listed as left out, just as for a late joiner.
5. **Can a recording be renamed in mid-season?** Take that farmer with `CS1;2027-04-05;MAIZE_PLANT*,NPK,ARMYWORM,WEED,UREA` on 2027-04-06, and change maize-plant's recording to `MAIZE_PLANT_2`. The call that they heard no longer counts, so NPK and urea are left out. That would hit everyone who is past planting, unless it's marked as done for each.
6. **Should growing cassava cost a farmer the maize urea tip?** With example/tips.json, the string `CS1;2027-03-29;STEMS*,MAIZE_PLANT*,NPK*,ARMYWORM*,WEED*,GAPS*,-,-,UREA` and today 2027-05-11, correct the maize planting from 2027-04-05 to 2027-04-13. WEED is now a day too early for maize. A farmer with only maize still gets urea on 2027-05-17. One who also planted cassava on 2027-04-05 loses it, since the shared call is now taken as cassava's alone.
