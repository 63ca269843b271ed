#!/usr/bin/env python3
"""Runs the built program through a season for many farmers, and checks its strings in Python.

The schedules are written, ten weeks of calls are made, every planting date is corrected, and the
schedules are written again. Then a crowded season is planned with priorities, and again with done tips.
Last, a season with room for every tip is planned at the search's limit.
Give a number of farmers as the argument to try another size.
"""

import json
import os
import random
import re
import subprocess
import sys
import time
from datetime import date, timedelta
from pathlib import Path

sys.dont_write_bytecode = True
sys.path.insert(0, str(Path(__file__).resolve().parent.parent / "legacy"))
from call_schedule import Call, read_schedule, write_schedule

START = date(2027, 3, 1)
SEASON_DAYS = {"maize": 120, "cassava": 360, "cowpea": 80, "rice": 130, "yam": 270}
SHARED_RECORDINGS = ["WEED", "NPK", "SCOUT", "DRY"]
PRIORITIES = ["low", "normal", "high"]
rng = random.Random(1)


def make_tips():
    tips = {}
    for crop, length in SEASON_DAYS.items():
        for n, opens in enumerate(sorted(rng.randrange(-21, length) for _ in range(15))):
            tips[f"{crop}-{n}"] = {
                "crop": crop,
                "recording": rng.choice(SHARED_RECORDINGS) if n % 3 == 0 else f"{crop.upper()}_{n}",
                "from_day": opens,
                "to_day": opens + rng.randrange(6, 35),
                "after": [f"{crop}-{rng.randrange(n)}"] if n > 0 and rng.random() < 0.4 else [],
            }
    return tips


def days_after(day, count):
    return day + timedelta(days=count)


def make_farmer():
    crops = rng.sample(list(SEASON_DAYS), rng.randrange(1, 5))
    return {
        "plantings": {crop: days_after(START, rng.randrange(21, 70)) for crop in crops},
        "first_call": days_after(START, rng.randrange(7)),
    }


def run_program(today, *options):
    command = [os.environ["PROGRAM"], "tips.json", "farmers.json", "--json", "--today", str(today), *options]
    output = subprocess.run(command, check=True, stdout=subprocess.PIPE).stdout
    return [json.loads(line) for line in output.splitlines()]


def run(tips, farmers, today):
    Path("tips.json").write_text(json.dumps(tips))
    Path("farmers.json").write_text(json.dumps(farmers, default=str))
    began = time.monotonic()
    reports = {report["farmer"]: report for report in run_program(today)}
    print(f"{len(farmers)} farmers, {len(tips)} tips: {time.monotonic() - began:.1f} s")
    assert list(reports) == list(farmers)
    for name, farmer in farmers.items():
        check(tips, farmer["plantings"], farmer.get("done", []), reports[name], today)
    return reports


def chain_behind(tips, id):
    """Returns the tips that this one depends on, directly or through others."""
    return set(tips[id]["after"]).union(*(chain_behind(tips, earlier) for earlier in tips[id]["after"]))


def can_never_be_played(id, tips, plantings, done, schedule, today):
    def is_due(tip, day):
        return tip["crop"] in plantings and tip["from_day"] <= (day - plantings[tip["crop"]]).days <= tip["to_day"]

    def is_lost(earlier):
        tip = tips[earlier]
        if tip["crop"] not in plantings:
            return True
        closes = days_after(plantings[tip["crop"]], tip["to_day"])
        rivals = [other for name, other in tips.items() if name != earlier and other["recording"] == tip["recording"]]
        days = [days_after(schedule.first_call, 7 * week) for week in range(80)]
        made = [day for day, call in zip(days, schedule.slots) if call == Call(tip["recording"], made=True)]
        was_heard = any(day > closes or not any(is_due(other, day) for other in rivals) for day in made)
        has_call = any(is_due(tip, day) and (day >= today or day in made) for day in days)
        return earlier not in done and not was_heard and (not has_call or any(map(is_lost, tip["after"])))

    return any(map(is_lost, tips[id]["after"]))


def check(tips, plantings, marked, report, today):
    schedule = read_schedule(report["schedule"])
    played = {days_after(schedule.first_call, 7 * week): call for week, call in enumerate(schedule.slots) if call}
    assert [call["date"] for call in report["calls"]] == [str(day) for day in played]
    scheduled = [(id, date.fromisoformat(call["date"])) for call in report["calls"] for id in call["tips"]]
    done = [id for id, tip in tips.items() if id in marked and tip["crop"] in plantings]
    assert report.get("done") == (done or None)
    assert all(call["tips"] for call in report["calls"] if call["status"] == "planned")
    assert not any(word in done for omitted in report["omitted"] for word in re.findall(r"[\w-]+", omitted["why"]))
    listed = [id for id, _ in scheduled] + done + [omitted["tip"] for omitted in report["omitted"]]
    assert sorted(listed) == sorted(id for id, tip in tips.items() if tip["crop"] in plantings)

    days = dict(scheduled)
    for id, day in scheduled:
        tip = tips[id]
        age = (day - plantings[tip["crop"]]).days
        assert tip["from_day"] <= age <= tip["to_day"]
        assert played[day].recording == tip["recording"] and (played[day].made or day >= today)
        assert all(days[earlier] < day for earlier in chain_behind(tips, id) if earlier in days)
        for earlier in tip["after"]:
            if earlier in days:
                assert days[earlier] < day
            elif earlier not in done:
                needed = tips[earlier]
                opens, closes = (days_after(plantings[needed["crop"]], needed[end]) for end in ("from_day", "to_day"))
                heard = [when for when, call in played.items() if call == Call(needed["recording"], made=True)]
                later = [days_after(day, count) for count in range(0, (closes - day).days + 1, 7)]
                if any(when >= opens and (when >= today or when in heard) for when in later):
                    assert can_never_be_played(earlier, tips, plantings, done, schedule, today)
                assert any(when < day and (when > closes or when not in days.values()) for when in heard)


def make_calls(text, weeks):
    """Does the dialer's job for the first few weeks, and misses one call in ten."""
    head, _, slots = text.rpartition(";")
    slots = slots.split(",") if slots else []
    past = [slot + "*" if slot != "-" and rng.random() < 0.9 else slot for slot in slots[:weeks]]
    return f"{head};{','.join(past + slots[weeks:])}", f"{head};{','.join(past)}"


def test_season(farmer_count):
    tips = make_tips()
    farmers = {f"farmer-{n}": make_farmer() for n in range(farmer_count)}
    pasts = {}
    for name, report in run(tips, farmers, START).items():
        text, pasts[name] = make_calls(report["schedule"], 10)
        plantings = farmers[name]["plantings"]
        corrected = {crop: days_after(day, rng.randrange(-21, 22)) for crop, day in plantings.items()}
        farmers[name] = {"plantings": corrected, "schedule": text}

    for name, report in run(tips, farmers, days_after(START, 70)).items():
        assert f"{report['schedule']},".startswith(f"{pasts[name]},")
        assert report["schedule"].count("*") == pasts[name].count("*")


def check_priorities(tips, farmer, report, today):
    """Checks that no tip of a farmer with no past calls is left out for less important advice."""
    rank = {id: PRIORITIES.index(farmer["priorities"].get(id, tip["priority"])) for id, tip in tips.items()}
    days = {id: date.fromisoformat(call["date"]) for call in report["calls"] for id in call["tips"]}
    schedule = read_schedule(report["schedule"])
    done = report.get("done", [])
    left_out = {omitted["tip"]: omitted for omitted in report["omitted"]}
    awaited = [id for id in left_out if not can_never_be_played(id, tips, farmer["plantings"], done, schedule, today)]
    for id, omitted in left_out.items():
        assert omitted.get("priority", "normal") == PRIORITIES[rank[id]]
        important = [other for other in days if rank[other] >= rank[id]]
        well_used = {days[used] for other in important for used in {other} | chain_behind(tips, other) if used in days}
        behind = chain_behind(tips, id)
        for week in range(70):
            day = days_after(schedule.first_call, 7 * week)
            is_in_order = (
                all(earlier in days or earlier in done for earlier in tips[id]["after"])
                and all(days[earlier] < day for earlier in behind if earlier in days)
                and all(left_out[earlier]["useful_to"] < str(day) for earlier in behind if earlier in awaited)
            )
            if day >= today and omitted["useful_from"] <= str(day) <= omitted["useful_to"] and is_in_order:
                assert day in well_used


def test_priorities(farmer_count, done_count):
    tips = make_tips()
    for tip in tips.values():
        tip["to_day"] += rng.randrange(30)
        tip["priority"] = rng.choice(PRIORITIES)
    farmers = {f"farmer-{n}": make_farmer() for n in range(farmer_count)}
    for farmer in farmers.values():
        farmer["schedule"] = f"CS1;{farmer.pop('first_call')};"
        farmer["priorities"] = {id: rng.choice(PRIORITIES) for id in rng.sample(list(tips), 10)}
        if done_count:
            farmer["done"] = rng.choices(list(tips), k=done_count)

    today = days_after(START, 35)
    reports = run(tips, farmers, today)
    assert sum(not report["is_search_complete"] for report in reports.values()) >= farmer_count // 10
    visits = []
    for name, report in reports.items():
        check_priorities(tips, farmers[name], report, today)
        for omitted in report["omitted"]:
            if omitted.get("priority") == "high" and omitted["useful_to"] >= str(today):
                visits.append({"farmer": name} | {key: omitted[key] for key in ("tip", "useful_from", "useful_to")})

    assert visits and run_program(today, "--follow-up") == sorted(visits, key=lambda visit: visit["useful_to"])


def test_room_for_all(farmer_count):
    """Advice that can wait all year costs no tip, where the example's would fit with a call each."""
    example = json.loads((Path(__file__).resolve().parent.parent / "example" / "tips.json").read_text())
    tips = {id: {"after": []} | tip for id, tip in example.items()}
    farmers = {
        f"farmer-{n}": {
            "plantings": {crop: days_after(START, rng.randrange(70)) for crop in ("maize", "cassava")},
            "first_call": START,
        }
        for n in range(farmer_count)
    }
    unshared = {id: tip | {"recording": f"R{n}"} for n, (id, tip) in enumerate(tips.items())}
    farmers = {name: farmers[name] for name, report in run(unshared, farmers, START).items() if not report["omitted"]}
    assert len(farmers) >= farmer_count // 4

    for n in range(14):
        for crop in ("maize", "cassava"):
            tips[f"{crop}-any-{n}"] = {"crop": crop, "recording": f"ANY{n}", "from_day": 0, "to_day": 365, "after": []}
    for report in run(tips, farmers, START).values():
        assert not report["is_search_complete"] and not report["omitted"]


def test_against_the_old_writer():
    tips = {
        "maize": {"crop": "maize", "recording": "MAIZE", "from_day": 10, "to_day": 20, "after": []},
        "cassava": {"crop": "cassava", "recording": "CASSAVA", "from_day": 10, "to_day": 30, "after": []},
    }
    farmers = {
        "apart": {"plantings": {"maize": START, "cassava": days_after(START, 28)}, "first_call": START},
        "clash": {"plantings": {"maize": START, "cassava": START}, "first_call": START},
    }
    new = {name: report["schedule"] for name, report in run(tips, farmers, START).items()}
    old = {
        name: write_schedule(START, [(days_after(day, 10), crop.upper()) for crop, day in farmer["plantings"].items()])
        for name, farmer in farmers.items()
    }
    assert new["apart"] == old["apart"]
    assert old["clash"] == "CS1;2027-03-01;-,-,CASSAVA"
    assert new["clash"] == "CS1;2027-03-01;-,-,MAIZE,CASSAVA"


test_against_the_old_writer()
farmer_count = int(sys.argv[1]) if len(sys.argv) > 1 else 500
test_season(farmer_count)
test_priorities(farmer_count, done_count=0)
test_priorities(farmer_count, done_count=10)
test_room_for_all(farmer_count // 5)
