#!/usr/bin/env python3
# Runs far more terms, grades and waivers than any real history has through $PROGRAM.
import datetime
import json
import os
import subprocess

TERMS = 50_000
with open(os.path.join(os.path.dirname(__file__), "..", "examples", "rules.json")) as file:
    rules = json.load(file)
rules.update(clock_years=1000, term_credits=6)
rules["checkpoints"] = [{"before_term": 3, "credits": 0, "gpa": 1.8}]
rules["sports"]["track"]["free_games"] = TERMS


def day(number):
    return str(datetime.date(2000, 8, 1) + datetime.timedelta(days=number))


# Each full-time term lasts a day and earns too little, and every second one is waived. A vacation
# term follows each, with a game in it.
events = []
for n in range(TERMS):
    first, second = day(2 * n), day(2 * n + 1)
    term = {"type": "term", "school": "State", "load": 12}
    events.append({**term, "date": first, "ends": first})
    events.append({**term, "date": second, "ends": second, "vacation": True})
    grade = {"earned": 3, "graded": 3, "points": 5.99, "term": first}
    events.append({"type": "credits", "date": second, **grade})
    events.append({"type": "game", "date": second, "sport": "track"})
    if n % 2 == 0:
        events.append({"type": "waiver", "date": first, "restores": {"term": first}})

for name, value in [("rules", rules), ("history", {"athlete": "Dana", "events": events[::-1]})]:
    with open(f"{name}.json", "w") as file:
        json.dump(value, file)

command = [os.environ["PROGRAM"], "rules.json", "history.json", "--on", day(2 * TERMS), "--json"]
certificate = json.loads(subprocess.check_output(command))
assert (certificate["credits"], certificate["gpa"]) == (3 * TERMS, 1.99)
assert certificate["idle_waivers"] == []
assert [violation["bars"] for violation in certificate["violations"]] == [
    [{"type": "short_term", "term": day(2 * n), "required": 6, "credits": 3}]
    for n in range(1, TERMS - 1, 2)
]
