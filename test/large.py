#!/usr/bin/env python3
# Runs a history that's far longer than any real one through the built program, $PROGRAM.
import datetime
import json
import os
import subprocess

GAMES = 200_000
rules = os.path.join(os.path.dirname(__file__), "..", "examples", "rules.json")
first_day = datetime.date(2000, 8, 1)

# The games cover twenty academic years, in no order.
days = [first_day + datetime.timedelta(days=n * 7919 % 7305) for n in range(GAMES)]
events = [{"type": "game", "date": str(day), "sport": "track"} for day in days]
events.append({"type": "credits", "date": str(first_day), "earned": 72})
for year in range(2000, 2021):
    dates = {"date": f"{year}-08-01", "ends": f"{year + 1}-07-31"}
    events.append({"type": "term", **dates, "school": "State", "load": 12})
with open("history.json", "w") as file:
    json.dump({"athlete": "Dana", "events": events}, file)

command = [os.environ["PROGRAM"], rules, "history.json", "--on", "2021-01-01"]
barred = sum(day >= datetime.date(2004, 8, 1) for day in days)

certificate = json.loads(subprocess.check_output(command + ["--json"]))
track = certificate["sports"][1]
assert (track["seasons_used"], track["seasons_left"]) == (20, 0), track
assert sum(season["games"] for season in track["seasons"]) == GAMES
assert len(certificate["violations"]) == barred

assert f"Games played while ineligible: {barred}\n" in subprocess.check_output(command, text=True)

# Asked about a day halfway through, the report splits the same games between its two sections.
later = sum(day > datetime.date(2010, 8, 1) for day in days)
report = subprocess.check_output(command[:-1] + ["2010-08-01"], text=True)
assert f"Games played while ineligible: {barred - later}\n" in report
assert f"Later games on record that fall on barred days: {later}\n" in report
assert report.count(" track\n") == barred

# With every other game an exhibition, those count toward no season. The first four years still use
# the seasons up, so the same games are reported.
for event in events[:GAMES:2]:
    event["exhibition"] = True
with open("history.json", "w") as file:
    json.dump({"athlete": "Dana", "events": events}, file)

certificate = json.loads(subprocess.check_output(command + ["--json"]))
track = certificate["sports"][1]
assert track["exhibitions"] == GAMES // 2, track
assert sum(season["games"] for season in track["seasons"]) == GAMES // 2
assert len(certificate["violations"]) == barred
