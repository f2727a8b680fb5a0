// These tests run the real main on a simulated machine.
import server/scenarios { CommandResult, run_command, start_command, write_file }
import ./samples { load_change, rules_json, term, transfer }

const dana_json: [u8] = embed "../examples/dana.json"
const dana_report: Str = embed "../examples/dana.txt"
const dana_certificate: Str = embed "../examples/dana-certificate.json"

fn with_tool(scene: fn()) {
  scenarios.run(main, autostart: false, () => {
    write_file("rules", rules_json)
    write_file("dana", dana_json)
    scene()
  })
}

fn refused(message: Str) -> CommandResult {
  CommandResult { exit_code: 1, stderr: "seasons-left: {message}\n" }
}

test "the certificate is printed for people" with scenarios {
  with_tool(() => {
    expect run_command("rules dana --on 2026-09-28") == CommandResult { stdout: dana_report }
  })
}

test "the certificate is printed as JSON" with scenarios {
  with_tool(() => {
    expect run_command("rules dana --on 2026-09-28 --json")
      == CommandResult { stdout: dana_certificate }
  })
}

test "input that's refused exits with 1, and prints no certificate" with scenarios {
  with_tool(() => {
    write_file("bad", rules_json.replace(`"clock_years": 5`, `"clock_years": 0`))
    expect run_command("bad dana --on 2026-09-28")
      == refused(`in the rules: "clock_years": must be at least 1`)
    write_file("bad", rules_json.replace(`"sports"`, `"top_gpa": 0, "sports"`))
    expect run_command("bad dana --on 2026-09-28")
      == refused(`in the rules: "top_gpa": must be more than 0`)
    write_file("bad", dana_json.replace(`"earned": 15`, `"earned": -15`))
    expect run_command("rules bad --on 2026-09-28")
      == refused(`in the history: "events[6].earned": must be at least 0`)
    write_file("bad", dana_json.replace(`"to": "Tech"`, `"to": "Poly"`))
    expect run_command("rules bad --on 2026-09-28")
      == refused("on 2025-08-25: the term is at another school, and no transfer to it is on record")
  })
}

test "a load change that can't be placed on a transfer's day exits with 1" with scenarios {
  (state_ends, tech_begins, message) = each(
    ("2024-12-13", "2024-09-03", "the load change could be about either school"),
    ("2024-09-02", "2024-09-09", "the load changes outside any term"),
  )
  events = [
    term("2024-08-19", state_ends),
    load_change("2024-09-03", 0),
    transfer("2024-09-03", "Tech"),
    term(tech_begins, "2024-12-13", "Tech", 15),
  ]
  with_tool(() => {
    write_file("moved", json.encode(History { athlete: "Dana", events }))
    expect run_command("rules moved --on 2024-10-07") == refused("on 2024-09-03: {message}")
  })
}

test "credits with no earlier term, or with half a grade, exit with 1" with scenarios {
  (members, message): (Str, Str) = each(
    (
      `"date": "2024-12-17", "term": "2024-08-20"`,
      "on 2024-12-17: the credits name no earlier term",
    ),
    (
      `"date": "2024-08-19", "term": "2024-08-19"`,
      "on 2024-08-19: the credits name no earlier term",
    ),
    (
      `"date": "2024-12-17", "points": 9`,
      `in the history: "events[1]": must give both graded and points, or neither`,
    ),
    (
      `"date": "2024-12-17", "graded": 0, "points": 0`,
      `in the history: "events[1].graded": must be more than 0`,
    ),
  )
  autumn = json.encode(term("2024-08-19", "2024-12-13", load: 15))
  credits = `{"type": "credits", "earned": 3, ` + members + "}"
  with_tool(() => {
    write_file("bad", `{"athlete": "Dana", "events": [` + "{autumn}, {credits}]}")
    expect run_command("rules bad --on 2025-02-03") == refused(message)
  })
}

test "an exhibition in an unknown sport, or one that's marked wrongly, exits with 1"
    with scenarios {
  unknown_sport = "on 2024-09-07: the game is in a sport that the rules don't list"
  (members, message): (Str, Str) = each(
    (`"type": "game", "sport": "polo"`, unknown_sport),
    (`"type": "game", "sport": "polo", "exhibition": true`, unknown_sport),
    (
      `"type": "game", "sport": "football", "exhibition": "yes"`,
      `in the history: "events[2].exhibition": must be true or false`,
    ),
    (
      `"type": "term", "ends": "2024-12-13", "school": "State", "load": 15, "exhibition": true`,
      `in the history: "events[2]": line 1: the name at column 332 isn't allowed here`,
    ),
  )
  autumn = json.encode(term("2024-08-19", "2024-12-13", load: 15))
  spring = json.encode(term("2025-01-13", "2025-05-09", load: 15))
  event = `{"date": "2024-09-07", ` + members + "}"
  with_tool(() => {
    write_file("bad", `{"athlete": "Dana", "events": [` + "{autumn}, {spring}, {event}]}")
    expect run_command("rules bad --on 2024-09-30") == refused(message)
  })
}

test "an impossible number, or a change at a school that was left, exits with 1" with scenarios {
  (members, message): (Str, Str) = each(
    (
      `"type": "credits", "earned": 12, "graded": 12, "points": 240`,
      "the grade points are above the top of the scale",
    ),
    (
      `"type": "term", "ends": "2042-12-13", "school": "Tech", "load": 15`,
      "the term lasts more than a year",
    ),
    (`"type": "load_change", "load": 0, "school": "State"`, "the load changes outside any term"),
  )
  moved = [term("2024-08-19", "2024-12-13"), transfer("2024-09-03", "Tech")]
    .map(event => json.encode(event))
    .join(", ")
  event = `{"date": "2024-09-04", ` + members + "}"
  with_tool(() => {
    write_file("bad", `{"athlete": "Dana", "events": [` + "{moved}, {event}]}")
    expect run_command("rules bad --on 2024-10-07") == refused("on 2024-09-04: {message}")
  })
}

test "a missing file or a wrong option exits with 2" with scenarios {
  with_tool(() => {
    expect run_command("rules x --on 2026-09-28")
      == CommandResult { exit_code: 2, stderr: "seasons-left: \"x\": no such file or folder\n" }
    expect run_command("rules dana").exit_code == 2
    expect run_command("rules dana --on 2026-02-30").exit_code == 2
  })
}

test "a reader that goes away ends the tool with 141" with scenarios {
  with_tool(() => {
    process = start_command("rules dana --on 2026-09-28")
    process.close_output()
    expect process.wait_for_exit(1m) == 141
  })
}

test "damaged input is certified or refused, and never panics" (
  damages_rules: Bool,
  position: u16,
  new_byte: u8?,
) with scenarios {
  var input = copy (if damages_rules { rules_json } else { dana_json })
  index = Int(position) % input.size
  if new_byte is some(byte) { input[index] = byte } else { input.truncate(index) }
  with_tool(() => {
    write_file(if damages_rules { "rules" } else { "dana" }, input)
    outcome = run_command("rules dana --on 2026-09-28")
    expect outcome.exit_code == if outcome.stdout.is_empty() { 1 } else { 0 }
  })
}
