import ./samples { day, rules_json, sample_rules }

fn read_with(from: Str, to: Str) -> Rules { Rules.read(rules_json.replace(from, to)) }

test "an academic year begins on the association's day" {
  rules = sample_rules()
  expect rules.academic_year(day("2026-07-31")) == 2025
  expect rules.academic_year(day("2026-08-01")) == 2026
  expect rules.academic_year(day("2027-01-01")) == 2026
  expect rules.academic_year(day("0000-01-01")) == -1
  expect rules.academic_year(day("9999-12-31")) == 9999
}

test "a rule that's missing, misspelled or out of range is refused" {
  expect read_with(`"break_days": 45,`, "") fails json.Error { .. }
  expect read_with(`"break_days": 45`, `"break_days": 45, "brake_days": 1`) fails json.Error { .. }
  expect read_with(`"clock_years": 5`, `"clock_years": 0`) fails json.Error { .. }
  expect read_with(`"free_games": 4`, `"free_games": -1`) fails json.Error { .. }
  expect read_with(`"full_time_credits": 12`, `"full_time_credits": 0`) fails json.Error { .. }
  expect read_with(
    `"credits": 24`,
    `"credits": 24, "gpa": ` + each("-1", "1.799"),
  ) fails json.Error { .. }
  expect read_with(`"sports"`, `"term_credits": -6, "sports"`) fails json.Error { .. }
  expect read_with(
    `"sports"`,
    `"top_gpa": ` + each("0", "-4", "4.333") + `, "sports"`,
  ) fails json.Error { .. }
  expect read_with(`"sports"`, `"term_credit": 6, "sports"`) fails json.Error { .. }
  expect read_with(`"month": 8, "day": 1`, `"month": 2, "day": 29`) fails json.Error { .. }
}

test "the top of the scale is 4, unless the rules give it" {
  expect sample_rules().top_gpa == 4
  expect read_with(`"sports"`, `"top_gpa": 4.33, "sports"`).top_gpa == 4.33
}

test "a sport or a checkpoint can't be given twice" {
  expect read_with(`"track"`, `"football"`) fails json.Error { .. }
  expect read_with(`"before_term": 5`, `"before_term": 3`) fails json.Error { .. }
}
