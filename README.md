# Crop Advice Calendar Writer

A Nigerian advice service phones each farmer once a week and plays one recording. This command decides which recording each call should play. It takes the service's tips and the farmers' planting dates, and prints a schedule string for each farmer, which the phone service can load.

It fits in as many tips as it can, the most important first, and keeps each one timely and in order. Tips that have the same recording can share a call, and each tip that's left out is explained. The command only prints, and changes no file.

It replaces the writer in legacy/call_schedule.py, where one crop's tip could overwrite another's. That module's reader, which this page calls the old reader, still checks every string.

## Writing schedules
Building needs Stet, Python 3.11 or later and a C compiler. Run these commands in the project's folder. If you move the program, keep the folder main.foreign beside it.

    stet release
    out/main example/tips.json example/farmers.json --today 2027-04-15

The first file is called TIPS, and the second is called FARMERS. In this example Amina is new and grows two crops, and Bola's planting date has been corrected after two calls. The command prints this:

```
amina: CS1;2027-04-19;MAIZE_PLANT,STEMS,ARMYWORM,NPK,WEED,GAPS,UREA
  2027-04-19  planned  MAIZE_PLANT  maize-plant
  2027-04-26  planned  STEMS        cassava-stems
  2027-05-03  planned  ARMYWORM     maize-armyworm
  2027-05-10  planned  NPK          maize-npk
  2027-05-17  planned  WEED         maize-weed, cassava-weed
  2027-05-24  planned  GAPS         cassava-gaps
  2027-05-31  planned  UREA         maize-urea
bola: CS1;2027-03-29;-,MAIZE_PLANT*,NPK*,WEED,-,UREA
  2027-04-05  made     MAIZE_PLANT
  2027-04-12  made     NPK          maize-npk
  2027-04-19  planned  WEED         maize-weed
  2027-05-03  planned  UREA         maize-urea
  Left out: maize-plant, useful 2027-03-25 to 2027-04-01.
    It's too late for every call in its window. The farmer did hear MAIZE_PLANT on 2027-04-05.
  Left out: maize-armyworm, useful 2027-04-11 to 2027-04-17.
    It's too late for every call in its window.
```

Each farmer's report starts with their new schedule string. It then lists each call with the tips that it's for, and each tip that was left out with the reason.

Without `--today`, the date is today's in Nigeria. With `--json`, each farmer's report is one line of JSON.

### The schedule string
Bola's string is `CS1;2027-03-29;-,MAIZE_PLANT*,NPK*,WEED,-,UREA`. It has the format's name, the date of the first slot, and then a slot for each week, so a farmer's calls are always on the same weekday. A slot is `-` for no call, or else a recording, and the phone service adds `*` once it has made the call. The command never changes a call that was made, or a slot before today.

### TIPS
TIPS is a JSON object with an entry for each tip, under the tip's name. This is one from example/tips.json:

```json
"maize-npk": {"crop": "maize", "recording": "NPK", "from_day": 7, "to_day": 21, "after": ["maize-plant"]}
```

- `recording` is what the call plays. It's written in capital letters, digits and `_`.
- `from_day` and `to_day` are the first and last days on which the tip is useful, which is its **window**. They count from planting, and are negative before it. A tip with no deadline can have a `to_day` such as 999999.
- `after` is optional, and lists the tips that have to come in earlier calls. A tip **depends on** those, and on all that they depend on, even through a done tip. If `after` names another crop's tip, this one is left out for a farmer who hasn't planted that crop.
- `priority` is optional, and is `"high"`, `"normal"` or `"low"`. A tip without one is normal.

### FARMERS
FARMERS is a JSON object with an entry for each farmer, under the farmer's name. This is example/farmers.json:

```json
{
  "amina": {"plantings": {"maize": "2027-04-20", "cassava": "2027-04-27"}, "first_call": "2027-04-19"},
  "bola": {"plantings": {"maize": "2027-04-01"}, "schedule": "CS1;2027-03-29;-,MAIZE_PLANT*,NPK*,ARMYWORM,WEED,UREA"}
}
```

- `plantings` gives the date on which each crop was or will be planted. To correct a date, change it and run the command again.
- `first_call` is for a new farmer, and is the date of their first slot. It has to be today or later.
- `schedule` is for any other farmer, and is the string that the phone service has now. Every farmer needs either this or `first_call`, and can't have both.
- `priorities` is optional. A value such as `{"maize-armyworm": "high"}` replaces those tips' priorities for that farmer alone.
- `done` is optional. A list such as `["maize-seed", "maize-plant"]` marks those tips as done for that farmer alone.

### Done tips
Mark a tip as done if the farmer doesn't need it, as when they join after planting or get the advice on a visit. A done tip gets no call, and the tips that depend on it go ahead without it, whatever its window and whether or not it was heard. Only the tips that you name are done, so those later tips still wait for any behind it that could yet be played. Marking a tip for a crop that the farmer hasn't planted has no effect.

Done tips are named only in this line, which follows the calls and has each once, in the order of TIPS. In JSON they're in a list called `done`, which is absent if there are none.

```
  Done: maize-seed, maize-plant.
```

### Finding whom to visit
With `--follow-up`, the command plans as usual, but prints only the high tips that are left out and whose window ends today or later. Those that end soonest come first. The example has no high tips, so it prints nothing, but a line looks like this:

    amina: maize-urea, useful 2027-05-03 to 2027-05-17.

With `--json` too, each line is an object with `farmer`, `tip`, `useful_from` and `useful_to`. A farmer who's refused isn't on the list, so look at standard error as well.

### Exit codes
| Exit code | Meaning |
|-|-|
| 0 | Every farmer has a schedule, though tips may be left out. |
| 1 | Some farmers were refused, as for an unknown crop or tip, or a damaged string. Standard error says why, and the others are printed. |
| 2 | A file or an option is wrong, and nothing is printed. |
| 3 | The output couldn't be written. |
| 101 | The program or its Python crashed, so the output is incomplete. |
| 141 | Whatever was reading the output closed it, as `head` does. |

## What to watch for
- **Use fresh strings from the phone service.** A past call that isn't marked as made is taken as missed.
- **A farmer whose `first_call` is before today is refused,** since a new string would erase any calls that they've had. If they really had none, give a `schedule` with no slots, such as `CS1;2027-04-05;`.
- **A mistyped planting year isn't caught.** The farmer gets calls in that year, or none if it has passed, in place of those that were to come.
- **Renaming a recording in mid-season forgets its past calls,** since a string names only recordings. The calls stay in the string, but no longer count for its tips, which are played again or left out along with those that depend on them. To avoid that, mark such a tip as done for each farmer who heard it.
- **A misspelled crop in TIPS gets only a warning.** Any crop that no farmer has planted gets a line like the one below on standard error, whatever the options. A refused farmer's crops count as planted, and the exit code doesn't change.

```
crop-calendar: no farmer has planted "maise", so nobody gets maize-armyworm
```

## How the calls are chosen
**The best plan** has the most high tips, then the most normal ones, then the most low ones, and then the fewest calls and the earliest advice. Priority never bends a window or the order. A left-out tip shows its priority unless that's normal, and its reason explains any call that went to less important tips:

```
  Left out: cassava-stems (high priority), useful 2027-04-05 to 2027-04-18.
    Every call that it could use is taken: 2027-04-05 by SOIL (needed for maize-npk), 2027-04-12 by NPK.
```

**A tip can never be played** if its `after` names a tip for a crop that the farmer hasn't planted, or one that isn't done, wasn't heard, and either has no call that could carry it or can never be played itself. No tip waits for such a tip, though one directly after it is left out unless the farmer heard it. A tip that's only crowded out still holds up the rest. NOTES.md has the finer rules on waiting and on past calls.

**The search has a limit.** Where many windows overlap, it keeps only its 1,000 most promising drafts each week. If that leaves a tip out, it tries up to three more plans, and keeps the one that fits the most. One comes from a second search that favors the important tips, one has the calls that the string already has, and one gives each call to the tip that can least afford to wait. So it keeps two promises even there:
- If all of a farmer's feasible tips would fit with a call each, none of them is left out. A tip is **feasible** if it isn't done, and its window and its order would give it a call if every call to come were free.
- A rerun never fits less than keeping the string's calls to come would, within windows and order. High tips count first, then normal, then low.

The proved rules below hold at the limit too, but a better plan may exist. It may have fewer calls, and even a high tip can be left out of a season whose tips all fit only by sharing calls. `is_search_complete` is then false in the JSON, and the report says so if it left a tip out. The follow-up list doesn't say.

In generated seasons of 15 tips a crop, farmers with two crops and windows of one to three weeks didn't meet the limit, and took 1 or 2 ms each. With three or four crops, priorities and windows of two to six weeks, all of them met it, and took 10 to 45 ms.

## What's proved
The proofs start from the tips, one farmer's entry and today's date, once the files have been read. They end at that farmer's report, before it's printed. What they say of a string is what the old reader reads in it. The claims are on `Farmer.advise` in src/farmers.stet, under the same headings as here. They're in the terms of src/rules.stet, which uses none of the planner's code.

A tip's call is the one that the report shows it beside. The farmer may also hear its recording at other times, as when a tip that shares it is due.

These rules are proved for every farmer who gets a schedule:
- **The report shows the string's calls,** each once and in order, with its slot's date and recording, and rightly as made, missed or planned.
- **Windows.** A tip's call is inside its window, plays its recording and wasn't missed. Every call to come is for at least one tip, and no call is shown for a done one.
- **Order.** A tip is in a later call than each scheduled one that it depends on. It goes ahead of a left-out tip in its `after` only if the farmer has already heard that tip's recording, and either that tip can never be played, or no later call in its window played it or still could. A call for another tip counts as hearing it only if that call came after the window.
- **Nothing goes missing.** Every tip for a planted crop is shown just once: in a call, as done, or as omitted, with the right window. No other tip is shown. No two of the tips' crops differ only in case, spaces at the ends or how an accent is encoded.
- **Done tips.** The tips shown as done are exactly those in the farmer's list whose crops they've planted. So none of them is left out or on the follow-up list. If all that a tip depends on is done, it's left out only if every call to come in its window is taken.
- **No room is wasted.** A tip is left out only if no call has room for it without moving another. Each week of its window has passed without playing it, has another recording, or is ruled out by a tip that it depends on and that isn't done. That tip may itself be left out: one behind a done or a heard tip holds up the rest until its window has no call left, unless it can never be played.
- **No tip is left out for less important advice.** Each call to come that it could use, by its window and its order, carries a tip of at least its priority, or one that a scheduled tip of at least its priority depends on. The priority is the farmer's own, or else the one in TIPS. This isn't proved of a tip that's lost because one that it depends on was left out or played too late, since it then has no call that it could use.
- **The past stays.** The first call's date, the calls that were made, and the missed and empty slots before today are all unchanged, and no other call is marked as made. A new farmer's string starts on their `first_call`, which is today or later, and has no made or missed call.

**Refusals.** A farmer is refused only for giving both or neither of `schedule` and `first_call`, a `first_call` before today, a crop that has no tips, a priority or a `done` entry for a tip that doesn't exist, a window outside the years 0 to 9999, a call marked as made after today, or a string that the old reader refuses or misreads.

**The follow-up tips** for a farmer are exactly their report's left-out high tips whose window ends today or later, each once and with its window. Sorting the list loses and adds nothing, and orders it by last day. Those claims are in src/follow_up.stet.

**One rule is checked on every run.** The old reader reads each new string back, and has to find the schedule that was meant. It's proved that no schedule is reported without that. A few guards also stop the program on a bug of its own, such as tips that weren't sorted into their order.

## What's only tested
- The Python is only tested, and so is whether it accepts the strings that are written.
- So are reading the files, refusing a misspelled crop or tips that depend on each other in a circle, warning of a crop that nobody has planted, finding today's date, printing and the exit codes.
- Tests check that the reasons are true, name no done tip and name the right tip as needing a call, and that done tips are in the order of TIPS. They run the command on 3,000 random farms with and without priorities, and on 6,000 with done tips too. Every word of the text, the JSON and the follow-up list is compared with that of a slow, plain model.
- Tests check that every farmer's follow-up tips are gathered into one list, and the order of those that end on the same day.
- Tests check that a tip which was heard isn't repeated without cause.
- Tests check that planning ends, and takes no longer for a left-out tip whose window has no real end.
- Tests check that the plan is the best one, where the search doesn't meet its limit. The model looks for a better one in seasons of up to 14 tips and 12 weeks, and of up to 8 tips with very long windows. In a year of about 80 tips, the plan is only compared with one that's known to fit them all.
- The model checks the two promises at the search's limit, in random seasons of up to 14 tips, with the search cut to three drafts or fewer.

To check a change, run `stet prove --thorough` and then `stet test --thorough --scripts`. The tests of the whole command are in src/tests, by subject. The model is src/model.tests, and src/planner.tests compares the planner with it.
