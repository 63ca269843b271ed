# Crop Advice Calendar Writer

Writes each farmer's schedule string for the phone service, which plays one recording a week. It replaces the writer in legacy/call_schedule.py, where one crop's tip could overwrite another's, and still has that module's reader check every string.

It fits in as many tips as it can, lets tips that have the same recording share a call, and explains each tip that it leaves out. It only prints, and changes no file.

## Running it
Building needs Python 3.11 or later and a C compiler. Keep the folder main.foreign beside the program.

    stet release
    out/main example/tips.json example/farmers.json --today 2027-04-15

Amina is new, and grows two crops. Bola's planting date has been corrected after two calls.

```
amina: CS1;2027-04-19;MAIZE_PLANT,STEMS,ARMYWORM,NPK,WEED,GAPS,UREA
  2027-04-19  planned  MAIZE_PLANT  maize-plant
  2027-04-26  planned  STEMS        cassava-stems
  2027-05-03  planned  ARMYWORM     maize-armyworm
  2027-05-10  planned  NPK          maize-npk
  2027-05-17  planned  WEED         maize-weed, cassava-weed
  2027-05-24  planned  GAPS         cassava-gaps
  2027-05-31  planned  UREA         maize-urea
bola: CS1;2027-03-29;-,MAIZE_PLANT*,NPK*,WEED,-,UREA
  2027-04-05  made     MAIZE_PLANT
  2027-04-12  made     NPK          maize-npk
  2027-04-19  planned  WEED         maize-weed
  2027-05-03  planned  UREA         maize-urea
  Left out: maize-plant, useful 2027-03-25 to 2027-04-01.
    It's too late for every call in its window. The farmer did hear MAIZE_PLANT on 2027-04-05.
  Left out: maize-armyworm, useful 2027-04-11 to 2027-04-17.
    It's too late for every call in its window.
```

`--json` prints the same as a line of JSON for each farmer. Without `--today`, it's today in Nigeria. Use fresh strings from the phone service, since a past call that isn't marked as made is taken as missed.

**TIPS** gives each tip a `crop`, a `recording` (capital letters, digits and `_`), and a window from `from_day` through `to_day`, in days after planting. `after` lists any tips that it depends on.

**FARMERS** gives each farmer their `plantings`, and either their current `schedule` or, if they're new, the date of their `first_call`. To correct a planting date, change it and run again.

**A schedule string** has the first call's date, and then a slot for each week: `-` for no call, or a recording, with `*` once the call has been made.

| Exit code | Meaning |
|-|-|
| 0 | Every farmer has a schedule, though tips may be left out. |
| 1 | Some farmers were refused, as for an unknown crop or a damaged string. Standard error says why, and the others are printed. |
| 2 | A file or an option is wrong, and nothing is printed. |
| 3 | The output couldn't be written. |

## What's proved
For every farmer who gets a schedule:
- A tip is never scheduled outside its window, and its week plays its own recording.
- A tip is scheduled in a later week than each one that it depends on. If that one is left out, the farmer has already heard its recording and its window has closed.
- Every tip for a planted crop is either scheduled or listed as omitted, and never both.
- A tip that depends on no other is left out only if every call to come in its window plays another recording.
- Calls already made keep their date and recording, as the old reader reads the two strings.

**Checked on every run:** the old reader reads each new string back as the schedule that was meant. It's proved that no schedule is reported without that.

**Only tested:** the Python, reading the files, printing, that the reasons are true, and that the plan has the most tips in the fewest calls. The last two are compared with a model on small seasons, where it can try every plan.

Where very many windows overlap, the search keeps only its 1,000 most promising drafts each week. The rules above still hold, but a better plan may exist. The report says so if it left a tip out, and `is_search_complete` is false in the JSON. Farmers with one to four crops of 15 tips each take about 2 ms apiece, and about one in a hundred meets that limit.
