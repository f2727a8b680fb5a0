// A term that takes the place of one that a transfer cut short shares its number.
import ./certificate { Certificate, certify }
import ./history { Event, History }
import ./progress { TermStart }
import ./rules { Credits, Rules }
import ./samples { day, earn, sample_rules, term, transfer }
import ./term_credits { ShortTerm }

fn certificate_on(date: Str, events: [Event], term_credits: Credits? = none) -> Certificate {
  rules = Rules { ..sample_rules(), free_transfers: 1, term_credits }
  certify(rules, History { athlete: "Dana", events }, day(date))
}

// The athlete leaves State early in the autumn, and spends the rest of the year at Tech.
fn first_year(state_ends: Str = "2024-12-13") -> List<Event> {
  [
    term("2024-08-19", state_ends, "State", 15),
    transfer("2024-09-03", "Tech"),
    term("2024-09-09", "2024-12-13", "Tech", 15),
    earn("2024-12-13", 15),
    term("2025-01-13", "2025-05-09", "Tech", 15),
  ]
}

test "an autumn at two schools is one term, so spring is the second" {
  certificate = certificate_on("2025-02-03", first_year())
  expect certificate.checkpoints[0].outcome == :not_due
  expect certificate.sports.map(sport => sport.may_compete) == [:all_week, :all_week]
  expect certificate.clock?.started == day("2024-08-19")
}

test "the next autumn is the third" {
  events = first_year() + [term("2025-08-25", "2025-12-12", "Tech", 15)]
  certificate = certificate_on("2025-09-01", events)
  expect certificate.checkpoints[0].when_due == TermStart { date: day("2025-08-25"), credits: 15 }
  expect certificate.checkpoints[0].outcome == :short
  expect certificate.clock?.started == day("2024-08-19")
}

test "the new term has to begin before the old one's last day" {
  expect certificate_on("2025-02-03", first_year("2024-09-10")).checkpoints[0].outcome == :not_due
  checkpoint = certificate_on("2025-02-03", first_year("2024-09-09")).checkpoints[0]
  expect checkpoint.when_due?.date == day("2025-01-13")
  expect checkpoint.outcome == :short
}

test "both terms still owe their minimum" {
  (on, owing) = each(("2024-10-07", "2024-08-19"), ("2025-02-03", "2024-09-09"))
  expect certificate_on(on, first_year(), term_credits: 6).sports[0].week[0].bars
    == [:short_term(ShortTerm { term: day(owing), required: 6, credits: 0 })]
}
