import random
import ./random_cases { random_case }
import ./samples { day, load_change }

fn history_of(events: [Str]) -> History {
  History.read(`{"athlete": "Dana", "events": [` + events.join(",") + "]}")
}

test "a day's events have one order, however they're listed" {
  in_order = [
    `{"type": "game", "date": "2025-08-24", "sport": "track"}`,
    `{"type": "credits", "date": "2025-08-25", "earned": 3.5}`,
    `{"type": "transfer", "date": "2025-08-25", "to": "Tech"}`,
    `{"type": "term", "date": "2025-08-25", "ends": "2025-12-15", "school": "Tech", "load": 15}`,
    `{"type": "load_change", "date": "2025-08-25", "load": 12}`,
    `{"type": "waiver", "date": "2025-08-01", "restores": {"transfer": "2025-08-25"}}`,
    `{"type": "game", "date": "2025-08-25", "sport": "track"}`,
  ]
  expect history_of(in_order.reversed()).in_order() == history_of(in_order).events
}

test "a history reads back from its JSON as it was" (seed: u32) {
  var rng = random.new(seed)
  history = random_case(edit rng).history
  expect History.read(json.encode(history)) == history
}

test "a load change may give its school, but not a blank one" {
  change = `{"type": "load_change", "date": "2024-09-04", "load": 11.99`
  expect history_of([change + "}"]).events == [load_change("2024-09-04", 11.99)]
  expect history_of([change + `, "school": "State"}`]).events
    == [load_change("2024-09-04", 11.99, "State")]
  expect history_of([change + `, "school": " "}`]) fails json.Error { .. }
}

fn read_relief(restores: Str) -> Relief {
  history = history_of([`{"type": "waiver", "date": "2025-08-25", "restores": ` + restores + "}"])
  [:waiver(waiver)] = history.events else panic("there's one waiver")
  waiver.restores
}

test "a waiver names exactly one thing" {
  expect read_relief(`{"season": {"sport": "track", "year": 2024}}`)
    == :season(SeasonId { sport: "track", year: 2024 })
  expect read_relief(`{"clock_days": 365}`) == :clock_days(365)
  expect read_relief(`{"checkpoint": 3}`) == :checkpoint(3)
  expect read_relief(`{"gpa": 3}`) == :gpa(3)
  expect read_relief(`{"term": "2024-08-19"}`) == :term(day("2024-08-19"))
  expect read_relief(`{"transfer": "2025-06-01"}`) == :transfer(day("2025-06-01"))
  expect read_relief(
    each(`{}`, `{"clock_days": 0}`, `{"clock_days": 1, "checkpoint": 3}`)
  ) fails json.Error { .. }
}

test "an event that can't be read is refused, and not skipped" {
  event = each(
    `{"type": "match", "date": "2025-08-25", "sport": "track"}`,
    `{"type": "game", "date": "2025-02-29", "sport": "track"}`,
    `{"type": "game", "sport": "track"}`,
    `{"type": "credits", "date": "2025-08-25", "earned": -3}`,
    `{"type": "credits", "date": "2025-08-25", "earned": 23.999}`,
    `{"type": "credits", "date": "2025-08-25", "earned": 3, "points": 9}`,
    `{"type": "credits", "date": "2025-08-25", "earned": 3, "graded": 3}`,
    `{"type": "credits", "date": "2025-08-25", "earned": 3, "graded": 0, "points": 0}`,
    `{"type": "credits", "date": "2025-08-25", "earned": 3, "graded": 3, "points": -1}`,
    `{"type": "credits", "date": "2025-08-25", "earned": 3, "graded": 3, "points": 8.999}`,
    `{"type": "transfer", "date": "2025-08-25", "to": "Tech", "credit_lost": 6}`,
    `{"type": "transfer", "date": "2025-08-25", "to": " "}`,
  )
  expect history_of([event]) fails json.Error { .. }
}
