import ./samples { day }

fn last_day(start: Str, years: Positive) -> Text {
  "{EligibilityClock.start(day(start), years).last_day}"
}

test "the clock's last day is the one before its anniversary" {
  expect last_day("2023-08-21", 5) == "2028-08-20"
  expect last_day("2023-01-01", 5) == "2027-12-31"
  expect last_day("2023-03-01", 5) == "2028-02-29"
  expect last_day("2024-02-29", 5) == "2029-02-28"
  expect last_day("2024-02-29", 4) == "2028-02-28"
}

test "a waiver moves the last day, and not the start" {
  var clock = EligibilityClock.start(day("2023-08-21"), 5)
  expect not clock.has_run_out(day("2028-08-20"))
  expect clock.has_run_out(day("2028-08-21"))
  clock.extend(11)
  expect clock == EligibilityClock { started: day("2023-08-21"), last_day: day("2028-08-31") }
}

test "a clock can't run past the calendar" {
  expect last_day("9995-01-01", 5) fails :past_calendar
  expect last_day("2023-08-21", Int.max_value()) fails :past_calendar
  var clock = EligibilityClock.start(day("2023-08-21"), 5)
  expect clock.extend(Int.max_value()) fails :past_calendar
}
