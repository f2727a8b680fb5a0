#!/bin/sh
# Adds the library to another project, and calls it as README.md does, and then with values that
# are built by hand. It runs in an empty folder.
set -eu

project=$(cd "$(dirname "$0")/.." && pwd)
office=$(mktemp -d)
trap 'rm -rf "$office"' EXIT
cd "$office"

stet new . tool empty
stet add "$project" records/seasons_left
cp "$project/examples/rules.json" "$project/examples/dana.json" src/

# The program is README.md's example, and a main that calls it.
sed -n '/^```stet$/,/^```$/p' "$project/README.md" | grep -v '^```' > src/main.stet
cat >> src/main.stet <<'STET'

const rules: [u8] = embed "rules.json"
const dana: [u8] = embed "dana.json"

fn main() {
  Console.print(sports_open_all_week(rules, dana, Date { year: 2026, month: 9, day: 28 }).join(" "))
}
STET

stet run src/main.stet > open
echo "football track" | diff - open

# The types that go in and come out can be named and built there too.
cat > src/main.stet <<'STET'
import time { Date }
import records/seasons_left {
  Earned, Game, Gpa, GpaOutcome, GradedCredits, History, LoadChange, LowGpa, Points, Rules,
  ShortTerm, Term, TopGpa, certify,
}

const rules_json: [u8] = embed "rules.json"

fn main() {
  date = Date { year: 2024, month: 8, day: 19 }
  (graded, points, gpa, top_gpa): (GradedCredits, Points, Gpa, TopGpa) = (3, 4.5, 1.5, 4.33)
  rules = Rules.read(rules_json)

  earned = Earned { date, earned: 3, graded, points, term: date }
  low = LowGpa { before_term: 3, required: 1.8, gpa }
  short = ShortTerm { term: date, required: 6, credits: earned.earned }
  Console.print("built: {low.gpa} {short.credits} {GpaOutcome.short.name}")

  scrimmage = Game { date: Date { year: 2025, month: 1, day: 18 }, sport: "track", exhibition: true }
  accepted = History { athlete: "Dana", events: [:game(scrimmage)] }
  track = certify(rules, accepted, scrimmage.date).sports[1]
  Console.print("certified: {track.exhibitions else 0} {track.seasons_left}")

  refused = History {
    athlete: "Dana",
    events: [
      :credits(Earned { date, earned: 12, graded: 12, points: 51.96 }),
      :term(Term { date, ends: date, school: "State", load: 15 }),
      :load_change(LoadChange { date, load: 0, school: "Tech" }),
    ],
  }

  _ = certify(Rules { ..rules, top_gpa }, refused, date) catch refusal {
    Console.print("refused: {refusal.problem.message}")
  }
}
STET

stet run src/main.stet > by_hand
diff - by_hand <<'OUT'
built: 1.50 3.00 short
certified: 1 4
refused: the load changes outside any term
OUT
