import ./certificate { Certificate, certify }
import ./history { Event, History }
import ./problems { Refusal }
import ./samples { day, earn_in, sample_rules, term, transfer, vacation }

fn certificate_on(date: Str, events: [Event]) -> Certificate {
  certify(sample_rules(), History { athlete: "Dana", events }, day(date))
}

fn autumn(load: Credits = 12) -> Event { term("2024-08-19", "2024-12-13", load: load) }

test "credits may name any term that began before their day, even at a school that was left" {
  named = each(autumn(), autumn(load: 3), vacation("2024-08-19", "2024-12-13"))
  earned = earn_in("2024-08-19", each("2024-08-20", "2025-02-01"), 3)
  events = [named, transfer("2025-01-06", "Tech"), earned]
  expect certificate_on("2025-02-03", events).credits == 3
}

test "credits that name no earlier term are refused" {
  (named, date) =
    each(("2024-08-20", "2024-12-17"), ("2024-08-19", "2024-08-19"), ("2024-08-19", "2024-08-18"))
  expect certificate_on("2025-02-03", [autumn(), earn_in(named, date, 3)]) fails Refusal {
    date: day(date),
    problem: :no_earlier_term,
  }
}

test "a term's credits can be too many to count, though a transfer has lowered the total" {
  events = [
    autumn(),
    earn_in("2024-08-19", "2024-12-17", 92233720368547758.07),
    transfer("2025-01-06", "Tech", credits_lost: 1),
    earn_in("2024-08-19", "2025-01-07", 0.01),
  ]
  expect certificate_on("2025-02-03", events) fails Refusal { problem: :too_many_credits, .. }
}
