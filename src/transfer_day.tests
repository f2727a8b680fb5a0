// Which school a load change is about, when it gives none and is on the day of a transfer.
import random
import time { Date }
import ./answers { certificate_on, full_time_days, is_cleared, refusal_on }
import ./certificate { Certificate, certify }
import ./history { Event, History, LoadChange }
import ./model { Case, pick, random_case }
import ./problems { Refusal }
import ./progress { TermStart }
import ./rules { Credits }
import ./samples { autumn, day, earn, game, load_change, one_free_transfer, term, transfer }
import ./standing { Violation }

// An athlete moves from State to Tech on September 3, and plays for Tech in October.
fn moving(
  state_ends: Str = "2024-12-13",
  state_load: Credits = 12,
  tech_begins: Str = "2024-09-09",
) -> List<Event> {
  [
    term("2024-08-19", state_ends, "State", state_load),
    transfer("2024-09-03", "Tech"),
    term(tech_begins, "2024-12-13", "Tech", 15),
    game("2024-10-05"),
  ]
}

fn change_to(load: Credits) -> Event { load_change("2024-09-03", load) }

fn Certificate.is_all_clear(self) -> Bool { is_cleared(self) and @violations.is_empty() }

fn not_full_time(date: Str) -> Violation {
  Violation { date: day(date), sport: "track", bars: [:not_full_time] }
}

test "a withdrawal from the old school changes nothing at the new one" {
  events = moving(state_ends: each("2024-12-13", "2024-09-03"))
  certificate = certificate_on("2024-10-07", events + [change_to(0)], one_free_transfer())
  expect certificate.is_all_clear()
  expect certificate.sports[1].seasons_left == 3
  expect certificate == certificate_on("2024-10-07", events, one_free_transfer())
}

test "a change that both schools' terms cover is refused, whatever their loads" {
  events = moving(each("2024-12-13", "2024-09-03"), each(12, 0), tech_begins: "2024-09-03")
  expect refusal_on("2024-10-07", events + [change_to(0)], one_free_transfer())
    == "2024-09-03: the load change could be about either school"
}

test "both schools' terms may cover the day if no load changes on it" {
  expect certificate_on("2024-10-07", moving(tech_begins: "2024-09-03"), one_free_transfer())
    .is_all_clear()
}

test "a rise to full time at the old school counts, and the transfer still ends that term" {
  events = moving(state_ends: "2024-09-09", state_load: 6)
    + [change_to(12), game("2024-09-03"), term("2025-01-13", "2025-05-09", "Tech")]
  certificate = certificate_on("2025-01-13", events, one_free_transfer())
  expect certificate.clock?.started == day("2024-09-03")
  expect certificate.clock?.last_day == day("2029-09-02")
  expect certificate.checkpoints[0].when_due?.date == day("2025-01-13")
  expect certificate.checkpoints[0].outcome == :short
  expect certificate.violations == [not_full_time("2024-09-03")]
}

test "a rise at the old school comes after the day's credits, and before the transfer loses any" {
  events = [
    term("2023-08-21", "2023-12-15"),
    term("2024-01-15", "2024-05-10"),
    autumn(load: 6),
    transfer("2024-09-03", "Tech", credits_lost: 6),
    change_to(12),
    earn("2024-09-03", 24),
  ]
  certificate = certificate_on("2024-10-07", events, one_free_transfer())
  expect certificate.checkpoints[0].when_due == TermStart { date: day("2024-09-03"), credits: 24 }
}

test "a change that only the new school's term covers is about that term" {
  events = moving(state_ends: "2024-09-02", tech_begins: "2024-09-03")
  certificate = certificate_on("2024-10-07", events + [change_to(9)], one_free_transfer())
  for sport in certificate.sports {
    expect sport.week.all(shown => shown.bars == [:not_full_time])
  }

  expect certificate.violations == [not_full_time("2024-10-05")]
}

test "a change that neither school's term covers is refused" {
  expect refusal_on(
    "2024-10-07",
    moving(state_ends: "2024-09-02") + [change_to(0)],
    one_free_transfer(),
  ) == "2024-09-03: the load changes outside any term"
}

test "a rise on the day before a transfer is the old school's" {
  events = moving(state_load: 6, tech_begins: "2024-09-03") + [load_change("2024-09-02", 12)]
  expect certificate_on("2024-10-07", events, one_free_transfer()).clock?.started
    == day("2024-09-02")
  expect certificate_on("2024-10-07", events, one_free_transfer()).is_all_clear()
}

test "a day's other mistakes are still named" {
  events = moving() + [change_to(0)]
  expect refusal_on("2024-10-07", events + [change_to(6)], one_free_transfer())
    == "2024-09-03: the load changes twice on one day"
  expect refusal_on(
    "2024-10-07",
    [change_to(0), transfer("2024-09-03", "Tech")],
    one_free_transfer(),
  ) == "2024-09-03: the transfer comes before any term"
}

test "a term that an earlier transfer ended covers nothing" {
  events = [
    autumn(),
    transfer("2024-08-26", "Poly"),
    transfer("2024-09-03", "State"),
    change_to(12),
  ]
  expect refusal_on("2024-10-07", events, one_free_transfer())
    == "2024-09-03: the load changes outside any term"
  returned = certificate_on(
    "2024-10-07",
    events + [term("2024-09-03", "2024-12-13", load: 6)],
    one_free_transfer(),
  )
  expect not returned.sports[1].week[0].bars.has(:not_full_time)
}

test "no load change in a term that's being left is taken for the new school's" (seed: u32) {
  var rng = random.new(seed)
  Case { rules, history, .. } = random_case(edit rng)
  var term_ends: Date? = none
  for event in history.in_order() {
    if event is :term(begun) { term_ends = begun.ends }
    :transfer(moved) = event else continue
    date = moved.date
    if not (term_ends.take() is some(last_day) and date <= last_day) { continue }

    others = history.events.filter(other => other is not :load_change(_) or other.date() != date)
    change = LoadChange { date, load: Credits.units(pick(edit rng, [0, 1199, 1200, 1500])) }
    unchanged = History { ..history, events: others }
    changed = History { ..history, events: others + [:load_change(change)] }
    if others.any(other => other is :term(_) and other.date() == date) {
      expect certify(rules, changed, date) fails Refusal { .. }
    } else {
      for later in others.filter(other => other is :term(_) and other.date() > date) + [event] {
        expect full_time_days(certify(rules, changed, later.date()))
          == full_time_days(certify(rules, unchanged, later.date()))
      }
    }
  }
}
