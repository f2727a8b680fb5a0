#!/bin/sh
# Adds the library to another project, and calls it as README.md does. It runs in an empty folder.
set -eu

project=$(cd "$(dirname "$0")/.." && pwd)
office=$(mktemp -d)
trap 'rm -rf "$office"' EXIT
cd "$office"

stet new . tool empty
stet add "$project" records/seasons_left
cp "$project/examples/rules.json" "$project/examples/dana.json" src/

# The program is README.md's example, and a main that calls it.
sed -n '/^```stet$/,/^```$/p' "$project/README.md" | grep -v '^```' > src/main.stet
cat >> src/main.stet <<'STET'

const rules: [u8] = embed "rules.json"
const dana: [u8] = embed "dana.json"

fn main() {
  Console.print(sports_open_all_week(rules, dana, Date { year: 2026, month: 9, day: 28 }).join(" "))
}
STET

stet run src/main.stet > open
echo "football track" | diff - open

# The types for grades and each term's credits are offered too.
cat > src/main.stet <<'STET'
import time { Date }
import records/seasons_left { Gpa, GpaOutcome, GradedCredits, Earned, LowGpa, Points, ShortTerm }

fn main() {
  date = Date { year: 2024, month: 8, day: 19 }
  (graded, points, gpa): (GradedCredits, Points, Gpa) = (3, 4.5, 1.5)
  earned = Earned { date, earned: 3, graded, points, term: date }
  low = LowGpa { before_term: 3, required: 1.8, gpa }
  short = ShortTerm { term: date, required: 6, credits: earned.earned }
  Console.print("{low.gpa} {short.credits} {GpaOutcome.short.name}")
}
STET

stet run src/main.stet > offered
echo "1.50 3.00 short" | diff - offered

# So are exhibitions.
cat > src/main.stet <<'STET'
import time { Date }
import records/seasons_left { Game, History, Rules, certify }

const rules: [u8] = embed "rules.json"

fn main() {
  date = Date { year: 2025, month: 1, day: 18 }
  scrimmage = Game { date, sport: "track", exhibition: true }
  history = History { athlete: "Dana", events: [:game(scrimmage)] }
  track = certify(Rules.read(rules), history, date).sports[1]
  Console.print("{track.exhibitions else 0} {track.seasons_left}")
}
STET

stet run src/main.stet > counted
echo "1 4" | diff - counted

# So are the top of the scale and a load change's school.
cat > src/main.stet <<'STET'
import time { Date }
import records/seasons_left { Earned, History, LoadChange, Rules, Term, TopGpa, certify }

const rules: [u8] = embed "rules.json"

fn main() {
  date = Date { year: 2024, month: 8, day: 19 }
  top_gpa: TopGpa = 4.33
  history = History {
    athlete: "Dana",
    events: [
      :credits(Earned { date, earned: 12, graded: 12, points: 51.96 }),
      :term(Term { date, ends: date, school: "State", load: 15 }),
      :load_change(LoadChange { date, load: 0, school: "Tech" }),
    ],
  }

  scaled = Rules { ..Rules.read(rules), top_gpa }
  _ = certify(scaled, history, date) catch refusal {
    Console.print(refusal.problem.message)
  }
}
STET

stet run src/main.stet > refused
echo "the load changes outside any term" | diff - refused
