#!/usr/bin/env python3
"""Runs the built program through a season for many farmers, and checks its strings in Python.

The schedules are written, ten weeks of calls are made, every planting date is corrected, and the
schedules are written again. Give a number of farmers as the argument to try another size.
"""

import json
import os
import random
import subprocess
import sys
import time
from datetime import date, timedelta
from pathlib import Path

sys.dont_write_bytecode = True
sys.path.insert(0, str(Path(__file__).resolve().parent.parent / "legacy"))
from call_schedule import Call, read_schedule, write_schedule

START = date(2027, 3, 1)
SEASON_DAYS = {"maize": 120, "cassava": 360, "cowpea": 80, "rice": 130, "yam": 270}
SHARED_RECORDINGS = ["WEED", "NPK", "SCOUT", "DRY"]
rng = random.Random(1)


def make_tips():
    tips = {}
    for crop, length in SEASON_DAYS.items():
        for n, opens in enumerate(sorted(rng.randrange(-21, length) for _ in range(15))):
            tips[f"{crop}-{n}"] = {
                "crop": crop,
                "recording": rng.choice(SHARED_RECORDINGS) if n % 3 == 0 else f"{crop.upper()}_{n}",
                "from_day": opens,
                "to_day": opens + rng.randrange(6, 35),
                "after": [f"{crop}-{rng.randrange(n)}"] if n > 0 and rng.random() < 0.4 else [],
            }
    return tips


def days_after(day, count):
    return day + timedelta(days=count)


def make_farmer():
    crops = rng.sample(list(SEASON_DAYS), rng.randrange(1, 5))
    return {
        "plantings": {crop: days_after(START, rng.randrange(21, 70)) for crop in crops},
        "first_call": days_after(START, rng.randrange(7)),
    }


def run(tips, farmers, today):
    Path("tips.json").write_text(json.dumps(tips))
    Path("farmers.json").write_text(json.dumps(farmers, default=str))
    command = [os.environ["PROGRAM"], "tips.json", "farmers.json", "--json", "--today", str(today)]
    began = time.monotonic()
    output = subprocess.run(command, check=True, stdout=subprocess.PIPE).stdout
    print(f"{len(farmers)} farmers, {len(tips)} tips: {time.monotonic() - began:.1f} s")
    reports = {report["farmer"]: report for report in map(json.loads, output.splitlines())}
    assert list(reports) == list(farmers)
    for name, farmer in farmers.items():
        check(tips, farmer["plantings"], reports[name], today)
    return reports


def chain_behind(tips, id):
    """Returns the tips that this one depends on, directly or through others."""
    return set(tips[id]["after"]).union(*(chain_behind(tips, earlier) for earlier in tips[id]["after"]))


def check(tips, plantings, report, today):
    schedule = read_schedule(report["schedule"])
    played = {days_after(schedule.first_call, 7 * week): call for week, call in enumerate(schedule.slots) if call}
    assert [call["date"] for call in report["calls"]] == [str(day) for day in played]
    scheduled = [(id, date.fromisoformat(call["date"])) for call in report["calls"] for id in call["tips"]]
    listed = [id for id, _ in scheduled] + [omitted["tip"] for omitted in report["omitted"]]
    assert sorted(listed) == sorted(id for id, tip in tips.items() if tip["crop"] in plantings)

    days = dict(scheduled)
    for id, day in scheduled:
        tip = tips[id]
        age = (day - plantings[tip["crop"]]).days
        assert tip["from_day"] <= age <= tip["to_day"]
        assert played[day].recording == tip["recording"] and (played[day].made or day >= today)
        assert all(days[earlier] < day for earlier in chain_behind(tips, id) if earlier in days)
        for earlier in tip["after"]:
            if earlier in days:
                assert days[earlier] < day
            else:
                needed = tips[earlier]
                opens, closes = (days_after(plantings[needed["crop"]], needed[end]) for end in ("from_day", "to_day"))
                heard = [when for when, call in played.items() if call == Call(needed["recording"], made=True)]
                later = [days_after(day, count) for count in range(0, (closes - day).days + 1, 7)]
                assert not any(when >= opens and (when >= today or when in heard) for when in later)
                assert any(when < day and (when > closes or when not in days.values()) for when in heard)


def make_calls(text, weeks):
    """Does the dialer's job for the first few weeks, and misses one call in ten."""
    head, _, slots = text.rpartition(";")
    slots = slots.split(",") if slots else []
    past = [slot + "*" if slot != "-" and rng.random() < 0.9 else slot for slot in slots[:weeks]]
    return f"{head};{','.join(past + slots[weeks:])}", f"{head};{','.join(past)}"


def test_season(farmer_count):
    tips = make_tips()
    farmers = {f"farmer-{n}": make_farmer() for n in range(farmer_count)}
    pasts = {}
    for name, report in run(tips, farmers, START).items():
        text, pasts[name] = make_calls(report["schedule"], 10)
        plantings = farmers[name]["plantings"]
        corrected = {crop: days_after(day, rng.randrange(-21, 22)) for crop, day in plantings.items()}
        farmers[name] = {"plantings": corrected, "schedule": text}

    for name, report in run(tips, farmers, days_after(START, 70)).items():
        assert f"{report['schedule']},".startswith(f"{pasts[name]},")
        assert report["schedule"].count("*") == pasts[name].count("*")


def test_against_the_old_writer():
    tips = {
        "maize": {"crop": "maize", "recording": "MAIZE", "from_day": 10, "to_day": 20, "after": []},
        "cassava": {"crop": "cassava", "recording": "CASSAVA", "from_day": 10, "to_day": 30, "after": []},
    }
    farmers = {
        "apart": {"plantings": {"maize": START, "cassava": days_after(START, 28)}, "first_call": START},
        "clash": {"plantings": {"maize": START, "cassava": START}, "first_call": START},
    }
    new = {name: report["schedule"] for name, report in run(tips, farmers, START).items()}
    old = {
        name: write_schedule(START, [(days_after(day, 10), crop.upper()) for crop, day in farmer["plantings"].items()])
        for name, farmer in farmers.items()
    }
    assert new["apart"] == old["apart"]
    assert old["clash"] == "CS1;2027-03-01;-,-,CASSAVA"
    assert new["clash"] == "CS1;2027-03-01;-,-,MAIZE,CASSAVA"


test_against_the_old_writer()
test_season(int(sys.argv[1]) if len(sys.argv) > 1 else 500)
