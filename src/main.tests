// These tests run the real main on a simulated machine.
import server/scenarios { CommandResult, run_command, start_command, write_file }
import ./history { Event }
import ./samples { autumn, rules_json, spring, term, transfer }

const dana_json: [u8] = embed "../examples/dana.json"
const dana_report: Str = embed "../examples/dana.txt"
const dana_certificate: Str = embed "../examples/dana-certificate.json"

fn with_tool(scene: fn()) {
  scenarios.run(main, autostart: false, () => {
    write_file("rules", rules_json)
    write_file("dana", dana_json)
    scene()
  })
}

fn refused(message: Str) -> CommandResult {
  CommandResult { exit_code: 1, stderr: "seasons-left: {message}\n" }
}

test "the certificate is printed for people" with scenarios {
  with_tool(() => {
    expect run_command("rules dana --on 2026-09-28") == CommandResult { stdout: dana_report }
  })
}

test "the certificate is printed as JSON" with scenarios {
  with_tool(() => {
    expect run_command("rules dana --on 2026-09-28 --json")
      == CommandResult { stdout: dana_certificate }
  })
}

// Runs the command on the example rules, with one text in them replaced.
fn run_with_rules(from: Str, to: Str) -> CommandResult {
  write_file("edited", rules_json.replace(from, to))
  run_command("edited dana --on 2026-09-28")
}

// Runs the command on Dana's history, with one text in it replaced.
fn run_with_dana(from: Str, to: Str) -> CommandResult {
  write_file("edited", dana_json.replace(from, to))
  run_command("rules edited --on 2026-09-28")
}

// Runs the command on these events, and then one that's given as JSON.
fn run_with_event(on: Str, events: [Event], last: Str) -> CommandResult {
  listed = events.map(event => json.encode(event)).join(", ")
  write_file("history", `{"athlete": "Dana", "events": [` + "{listed}, {last}]}")
  run_command("rules history --on {on}")
}

test "rules that can't be read exit with 1, and print no certificate" with scenarios {
  with_tool(() => {
    expect run_with_rules(`"clock_years": 5`, `"clock_years": 0`)
      == refused(`in the rules: "clock_years": must be at least 1`)
    expect run_with_rules(`"sports"`, `"top_gpa": 0, "sports"`)
      == refused(`in the rules: "top_gpa": must be more than 0`)
  })
}

test "a mistake in the middle of a history exits with 1" with scenarios {
  with_tool(() => {
    expect run_with_dana(`"earned": 15`, `"earned": -15`)
      == refused(`in the history: "events[6].earned": must be at least 0`)
    expect run_with_dana(`"to": "Tech"`, `"to": "Poly"`)
      == refused("on 2025-08-25: the term is at another school, and no transfer to it is on record")
  })
}

test "an event that can't be read exits with 1, and the message says where it is" with scenarios {
  (in_autumn, all_year): (List<Event>, List<Event>) =
    ([autumn(load: 15)], [autumn(load: 15), spring(load: 15)])
  (on, events, last, message): (Str, List<Event>, Str, Str) = each(
    (
      "2025-02-03",
      in_autumn,
      `{"type": "credits", "date": "2024-12-17", "earned": 3, "points": 9}`,
      `"events[1]": must give both graded and points, or neither`,
    ),
    (
      "2025-02-03",
      in_autumn,
      `{"type": "credits", "date": "2024-12-17", "earned": 3, "graded": 0, "points": 0}`,
      `"events[1].graded": must be more than 0`,
    ),
    (
      "2024-09-30",
      all_year,
      `{"type": "game", "date": "2024-09-07", "sport": "football", "exhibition": "yes"}`,
      `"events[2].exhibition": must be true or false`,
    ),
    (
      "2024-09-30",
      all_year,
      `{"type": "term", "date": "2024-09-07", "ends": "2024-12-13", "school": "State", "load": 15, "exhibition": true}`,
      `"events[2]": line 1: the name at column 332 isn't allowed here`,
    ),
  )
  with_tool(() => {
    expect run_with_event(on, events, last) == refused("in the history: {message}")
  })
}

test "an event that makes no sense exits with 1, and the message has its day" with scenarios {
  (in_autumn, all_year): (List<Event>, List<Event>) =
    ([autumn(load: 15)], [autumn(load: 15), spring(load: 15)])
  moved: List<Event> = [autumn(), transfer("2024-09-03", "Tech")]
  term_over: List<Event> = [term("2024-08-19", "2024-09-02"), transfer("2024-09-03", "Tech")]
  (on, events, last, message): (Str, List<Event>, Str, Str) = each(
    (
      "2024-10-07",
      moved,
      `{"type": "term", "date": "2024-09-04", "ends": "2042-12-13", "school": "Tech", "load": 15}`,
      "2024-09-04: the term lasts more than a year",
    ),
    (
      "2024-10-07",
      moved + [term("2024-09-03", "2024-12-13", "Tech", 15)],
      `{"type": "load_change", "date": "2024-09-03", "load": 0}`,
      "2024-09-03: the load change could be about either school",
    ),
    (
      "2024-10-07",
      term_over + [term("2024-09-09", "2024-12-13", "Tech", 15)],
      `{"type": "load_change", "date": "2024-09-03", "load": 0}`,
      "2024-09-03: the load changes outside any term",
    ),
    (
      "2024-10-07",
      moved,
      `{"type": "load_change", "date": "2024-09-04", "load": 0, "school": "State"}`,
      "2024-09-04: the load changes outside any term",
    ),
    (
      "2025-02-03",
      in_autumn,
      `{"type": "credits", "date": "2024-12-17", "earned": 3, "term": "2024-08-20"}`,
      "2024-12-17: the credits name no earlier term",
    ),
    (
      "2025-02-03",
      in_autumn,
      `{"type": "credits", "date": "2024-08-19", "earned": 3, "term": "2024-08-19"}`,
      "2024-08-19: the credits name no earlier term",
    ),
    (
      "2024-10-07",
      moved,
      `{"type": "credits", "date": "2024-09-04", "earned": 12, "graded": 12, "points": 240}`,
      "2024-09-04: the grade points are above the top of the scale",
    ),
    (
      "2024-09-30",
      all_year,
      `{"type": "game", "date": "2024-09-07", "sport": "polo"}`,
      "2024-09-07: the game is in a sport that the rules don't list",
    ),
    (
      "2024-09-30",
      all_year,
      `{"type": "game", "date": "2024-09-07", "sport": "polo", "exhibition": true}`,
      "2024-09-07: the game is in a sport that the rules don't list",
    ),
  )
  with_tool(() => {
    expect run_with_event(on, events, last) == refused("on {message}")
  })
}

test "a missing file or a wrong option exits with 2" with scenarios {
  with_tool(() => {
    expect run_command("rules x --on 2026-09-28")
      == CommandResult { exit_code: 2, stderr: "seasons-left: \"x\": no such file or folder\n" }
    expect run_command("rules dana").exit_code == 2
    expect run_command("rules dana --on 2026-02-30").exit_code == 2
  })
}

test "a reader that goes away ends the tool with 141" with scenarios {
  with_tool(() => {
    process = start_command("rules dana --on 2026-09-28")
    process.close_output()
    expect process.wait_for_exit(1m) == 141
  })
}

test "damaged input is certified or refused, and never panics" (
  damages_rules: Bool,
  position: u16,
  new_byte: u8?,
) with scenarios {
  var input = copy (if damages_rules { rules_json } else { dana_json })
  index = Int(position) % input.size
  if new_byte is some(byte) { input[index] = byte } else { input.truncate(index) }
  with_tool(() => {
    write_file(if damages_rules { "rules" } else { "dana" }, input)
    outcome = run_command("rules dana --on 2026-09-28")
    expect outcome.exit_code == if outcome.stdout.is_empty() { 1 } else { 0 }
  })
}
