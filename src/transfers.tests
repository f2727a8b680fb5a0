import ./samples { day }

test "the wait covers the transfer's own day, and ends on time" {
  var transfers = Transfers.new()
  transfers.add(day("2025-06-01"), 0, 10)
  expect transfers.waits_on(day("2025-06-01")).size == 1
  expect transfers.waits_on(day("2025-06-10")).size == 1
  expect transfers.waits_on(day("2025-06-11")).is_empty()
}

test "only the first transfers are free, and a waiver frees no other" {
  var transfers = Transfers.new()
  for date in ["2025-06-01", "2025-07-01", "2025-08-01"] { transfers.add(day(date), 1, 365) }
  expect not transfers.waive(day("2025-06-01"), day("2025-09-01"))
  expect transfers.waive(day("2025-08-01"), day("2025-09-01"))
  expect not transfers.waive(day("2025-08-01"), day("2025-09-01"))
  expect transfers.waits_on(day("2025-09-01"))
    == [Wait { transfer: day("2025-07-01"), last_day: day("2026-06-30") }]
}

test "a wait of no days bars nobody" {
  var transfers = Transfers.new()
  transfers.add(day("2025-06-01"), 0, 0)
  expect transfers.waits.is_empty()
}

test "two transfers on a day, or a wait past the calendar, are refused" {
  var transfers = Transfers.new()
  transfers.add(day("2025-06-01"), 0, 10)
  expect transfers.add(day("2025-06-01"), 0, 10) fails :two_transfers
  expect transfers.add(day("9999-12-31"), 0, 2) fails :past_calendar
}
