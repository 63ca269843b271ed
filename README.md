# Crop Advice Calendar Writer

Writes each farmer's schedule string for the phone service, which plays one recording a week. It replaces the writer in legacy/call_schedule.py, where one crop's tip could overwrite another's, and still has that module's reader check every string.

It fits in as many tips as it can, lets tips that have the same recording share a call, and explains each tip that it leaves out. It only prints, and changes no file.

## Running it
Building needs Python 3.11 or later and a C compiler. Keep the folder main.foreign beside the program.

    stet release
    out/main example/tips.json example/farmers.json --today 2027-04-15

Amina is new, and grows two crops. Bola's planting date has been corrected after two calls.

```
amina: CS1;2027-04-19;MAIZE_PLANT,STEMS,ARMYWORM,NPK,WEED,GAPS,UREA
  2027-04-19  planned  MAIZE_PLANT  maize-plant
  2027-04-26  planned  STEMS        cassava-stems
  2027-05-03  planned  ARMYWORM     maize-armyworm
  2027-05-10  planned  NPK          maize-npk
  2027-05-17  planned  WEED         maize-weed, cassava-weed
  2027-05-24  planned  GAPS         cassava-gaps
  2027-05-31  planned  UREA         maize-urea
bola: CS1;2027-03-29;-,MAIZE_PLANT*,NPK*,WEED,-,UREA
  2027-04-05  made     MAIZE_PLANT
  2027-04-12  made     NPK          maize-npk
  2027-04-19  planned  WEED         maize-weed
  2027-05-03  planned  UREA         maize-urea
  Left out: maize-plant, useful 2027-03-25 to 2027-04-01.
    It's too late for every call in its window. The farmer did hear MAIZE_PLANT on 2027-04-05.
  Left out: maize-armyworm, useful 2027-04-11 to 2027-04-17.
    It's too late for every call in its window.
```

`--json` prints the same as a line of JSON for each farmer. Without `--today`, it's today in Nigeria. Use fresh strings from the phone service, since a past call that isn't marked as made is taken as missed.

**TIPS** gives each tip a `crop`, a `recording` (capital letters, digits and `_`), and a window from `from_day` through `to_day`, in days after planting. `after` lists any tips that it depends on, and it's kept behind the ones that they depend on too.

**FARMERS** gives each farmer their `plantings`, and either their current `schedule` or, if they're new, the date of their `first_call`. To correct a planting date, change it and run again.

**A schedule string** has the first call's date, and then a slot for each week: `-` for no call, or a recording, with `*` once the call has been made.

| Exit code | Meaning |
|-|-|
| 0 | Every farmer has a schedule, though tips may be left out. |
| 1 | Some farmers were refused, as for an unknown crop or a damaged string. Standard error says why, and the others are printed. |
| 2 | A file or an option is wrong, and nothing is printed. |
| 3 | The output couldn't be written. |
| 101 | The program or its Python crashed, so the output is incomplete. |
| 141 | Whatever was reading the output closed it, as `head` does. |

## What's proved
The proofs start from the tips, one farmer's entry and today's date, once the files have been read. They end at that farmer's report, before it's printed. What they say of a string is what the old reader reads in it. The claims are on `Farmer.advise` in src/farmers.stet, in the terms of src/rules.stet, which uses none of the planner's code.

For every farmer who gets a schedule:
- **The report shows the string's calls,** each once and in order, with its slot's date and recording, and rightly as made, missed or planned.
- **Windows.** A tip's call is inside its window, plays its recording and wasn't missed. Every call to come is for at least one tip.
- **Order.** A tip is in a later call than each scheduled one that it depends on, directly or through others. If one that it lists in `after` is left out, the farmer has already heard that recording, and its window has no later call that's still to come or that played it. A call that's shown for another tip counts as hearing it only if it came after the window.
- **Nothing goes missing.** Every tip for a planted crop is either in one call or listed once as omitted, with the right window. No other tip is shown. No two of the tips' crops differ only in case, spaces at the ends or how an accent is encoded.
- **No room is wasted.** A tip is left out only if no call could carry it as the schedule stands. Each week of its window is past without its recording having been heard, plays another recording, or still has to wait for a tip that it depends on.
- **The past stays.** The first call's date, the calls that were made, and the missed and empty slots before today are all unchanged, and no other call is marked as made. A new farmer's string starts on their `first_call`, and has no made or missed call.

A farmer is refused only for giving both or neither of `schedule` and `first_call`, a crop that has no tips, a window outside the years 0 to 9999, a call marked as made after today, or a string that the old reader refuses or misreads.

**Checked on every run:** the old reader reads each new string back as the schedule that was meant. It's proved that no schedule is reported without that. A few guards also stop the program on a bug of its own, such as tips that weren't sorted into their order.

**Only tested:**
- The Python, and that it accepts the strings that are written.
- Reading the files, refusing tips that depend on each other in a circle, finding today's date, printing and the exit codes.
- That the reasons are true. On 2,000 random farms, from the two files on, every word of the text and the JSON is compared with a model's.
- That a tip which was heard isn't repeated without cause.
- That the plan has the most tips in the fewest calls. A model looks for a better one in seasons of up to 14 tips and 12 weeks, and of up to 8 tips with very long windows. In a year of about 80 tips, the plan only has to match one that's known to fit them all. Where the search meets its limit, below, it only has to fit every tip in seasons that have room for them.

Where very many windows overlap, the search keeps only its 1,000 most promising drafts each week. The rules above still hold, but a better plan may exist. The report says so if it left a tip out, and `is_search_complete` is false in the JSON. Farmers with one to four crops of 15 tips each take 1 or 2 ms apiece. How many meet that limit depends on the tips: from none to nearly half, in generated sets.
