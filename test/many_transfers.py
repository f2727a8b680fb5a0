#!/usr/bin/env python3
# Runs far more transfers and load changes than any real history has through $PROGRAM.
import datetime
import json
import os
import subprocess

TRANSFERS = 50_000
with open(os.path.join(os.path.dirname(__file__), "..", "examples", "rules.json")) as file:
    rules = json.load(file)
rules.update(clock_years=1000, free_transfers=TRANSFERS)


def day(number):
    return str(datetime.date(2000, 8, 1) + datetime.timedelta(days=number))


def term(number, load):
    dates = {"date": day(number), "ends": day(number + 100)}
    return {"type": "term", **dates, "school": f"School {number}", "load": load}


# Each day the athlete withdraws from one school, and rises to full time at the next. Every term
# begins before the previous one's end, so they all share a number.
events = [term(0, 12)]
for n in range(1, TRANSFERS + 1):
    change = {"type": "load_change", "date": day(n)}
    events.append({**change, "load": 0, "school": f"School {n - 1}"})
    events.append({"type": "transfer", "date": day(n), "to": f"School {n}"})
    events.append(term(n, 6))
    events.append({**change, "load": 12, "school": f"School {n}"})

for name, value in [("rules", rules), ("history", {"athlete": "Dana", "events": events[::-1]})]:
    with open(f"{name}.json", "w") as file:
        json.dump(value, file)

on = day(TRANSFERS - 3)
command = [os.environ["PROGRAM"], "rules.json", "history.json", "--on", on, "--json"]
certificate = json.loads(subprocess.check_output(command))
assert certificate["clock"]["started"] == day(0)
assert [checkpoint["outcome"] for checkpoint in certificate["checkpoints"]] == ["not_due"] * 3
assert [sport["may_compete"] for sport in certificate["sports"]] == ["all_week"] * 2
