#!/bin/sh
# Adds the library to another project, and calls it as README.md does. It runs in an empty folder.
set -eu

project=$(cd "$(dirname "$0")/.." && pwd)
office=$(mktemp -d)
trap 'rm -rf "$office"' EXIT
cd "$office"

stet new . tool empty
stet add "$project" records/seasons_left
cp "$project/examples/rules.json" "$project/examples/dana.json" src/

# The program is README.md's example, and a main that calls it.
sed -n '/^```stet$/,/^```$/p' "$project/README.md" | grep -v '^```' > src/main.stet
cat >> src/main.stet <<'STET'

const rules: [u8] = embed "rules.json"
const dana: [u8] = embed "dana.json"

fn main() {
  Console.print(sports_open_all_week(rules, dana, Date { year: 2026, month: 9, day: 28 }).join(" "))
}
STET

stet run src/main.stet > open
echo "football track" | diff - open
