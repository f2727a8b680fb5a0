// Which school a load change is about, around a transfer. The tests go by the change's day.
import random
import time { Date }
import ./answers { certificate_on, full_time_days, is_cleared, refusal_on }
import ./certificate { Certificate, certify }
import ./history { Event, History, LoadChange, Term }
import ./problems { Refusal }
import ./progress { TermStart }
import ./random_cases { Case, pick, random_case }
import ./rules { Credits }
import ./samples { autumn, day, earn, game, load_change, one_free_transfer, term, transfer }
import ./standing { Violation }

// An athlete moves from State to Tech on September 3, and plays for Tech in October.
fn moving(
  state_ends: Str = "2024-12-13",
  state_load: Credits = 12,
  tech_begins: Str = "2024-09-09",
) -> List<Event> {
  [
    term("2024-08-19", state_ends, "State", state_load),
    transfer("2024-09-03", "Tech"),
    term(tech_begins, "2024-12-13", "Tech", 15),
    game("2024-10-05"),
  ]
}

fn change_to(load: Credits) -> Event { load_change("2024-09-03", load) }

// The athlete begins at Tech on the day that they leave State, and plays in October.
fn moved_in_september() -> List<Event> {
  [
    term("2024-08-19", "2024-12-13", "State", 15),
    transfer("2024-09-03", "Tech"),
    term("2024-09-03", "2024-12-13", "Tech", 15),
    game("2024-10-05", "football"),
  ]
}

// The athlete plays part time for State, and begins at Tech the next day.
fn moved_in_october() -> List<Event> {
  [
    term("2024-08-19", "2024-12-13", "State", 6),
    game("2024-10-14", "football"),
    transfer("2024-10-15", "Tech"),
    term("2024-10-15", "2024-12-13", "Tech", 15),
  ]
}

fn Certificate.is_all_clear(self) -> Bool { is_cleared(self) and @violations.is_empty() }

fn Certificate.is_part_time_all_week(self) -> Bool {
  @sports.all(sport => sport.week.all(shown => shown.bars == [:not_full_time]))
}

fn played_part_time(date: Str, sport: Str = "track") -> Violation {
  Violation { date: day(date), sport, bars: [:not_full_time] }
}

// Before the transfer's day.

test "a rise on the day before a transfer is the old school's" {
  events = moving(state_load: 6, tech_begins: "2024-09-03") + [load_change("2024-09-02", 12)]
  certificate = certificate_on("2024-10-07", events, one_free_transfer())
  expect certificate.clock?.started == day("2024-09-02")
  expect certificate.is_all_clear()
}

// On the transfer's day, when only one school's term covers it, or neither does.

test "a withdrawal from the old school changes nothing at the new one" {
  events = moving(state_ends: each("2024-12-13", "2024-09-03"))
  certificate = certificate_on("2024-10-07", events + [change_to(0)], one_free_transfer())
  expect certificate.is_all_clear()
  expect certificate.sports[1].seasons_left == 3
  expect certificate == certificate_on("2024-10-07", events, one_free_transfer())
}

test "a rise to full time at the old school counts, and the transfer still ends that term" {
  events = moving(state_ends: "2024-09-09", state_load: 6)
    + [change_to(12), game("2024-09-03"), term("2025-01-13", "2025-05-09", "Tech")]
  certificate = certificate_on("2025-01-13", events, one_free_transfer())
  expect certificate.clock?.started == day("2024-09-03")
  expect certificate.clock?.last_day == day("2029-09-02")
  expect certificate.checkpoints[0].when_due?.date == day("2025-01-13")
  expect certificate.checkpoints[0].outcome == :short
  expect certificate.violations == [played_part_time("2024-09-03")]
}

test "a rise at the old school comes after the day's credits, and before the transfer loses any" {
  events = [
    term("2023-08-21", "2023-12-15"),
    term("2024-01-15", "2024-05-10"),
    autumn(load: 6),
    transfer("2024-09-03", "Tech", credits_lost: 6),
    change_to(12),
    earn("2024-09-03", 24),
  ]
  certificate = certificate_on("2024-10-07", events, one_free_transfer())
  expect certificate.checkpoints[0].when_due == TermStart { date: day("2024-09-03"), credits: 24 }
}

test "a change that only the new school's term covers is about that term" {
  events = moving(state_ends: "2024-09-02", tech_begins: "2024-09-03")
  certificate = certificate_on("2024-10-07", events + [change_to(9)], one_free_transfer())
  expect certificate.is_part_time_all_week()
  expect certificate.violations == [played_part_time("2024-10-05")]
}

test "a change that neither school's term covers is refused" {
  events = moving(state_ends: "2024-09-02") + [change_to(0)]
  expect refusal_on("2024-10-07", events, one_free_transfer())
    == "2024-09-03: the load changes outside any term"
}

test "a day's other mistakes are still named" {
  events = moving() + [change_to(0)]
  expect refusal_on("2024-10-07", events + [change_to(6)], one_free_transfer())
    == "2024-09-03: the load changes twice on one day"
  too_early = [change_to(0), transfer("2024-09-03", "Tech")]
  expect refusal_on("2024-10-07", too_early, one_free_transfer())
    == "2024-09-03: the transfer comes before any term"
}

test "a term that an earlier transfer ended covers nothing" {
  events: List<Event> = [
    autumn(),
    transfer("2024-08-26", "Poly"),
    transfer("2024-09-03", "State"),
    change_to(12),
  ]
  expect refusal_on("2024-10-07", events, one_free_transfer())
    == "2024-09-03: the load changes outside any term"
  with_term = events + [term("2024-09-03", "2024-12-13", load: 6)]
  returned = certificate_on("2024-10-07", with_term, one_free_transfer())
  expect not returned.sports[1].week[0].bars.has(:not_full_time)
}

// On the transfer's day, when both schools' terms cover it.

test "both schools' terms may cover the day if no load changes on it" {
  expect certificate_on("2024-10-07", moving(tech_begins: "2024-09-03"), one_free_transfer())
    .is_all_clear()
}

test "a change that both schools' terms cover is refused, whatever their loads" {
  events = moving(each("2024-12-13", "2024-09-03"), each(12, 0), tech_begins: "2024-09-03")
  expect refusal_on("2024-10-07", events + [change_to(0)], one_free_transfer())
    == "2024-09-03: the load change could be about either school"
}

test "a withdrawal from the old school on the transfer's day changes nothing at the new one" {
  events = moved_in_september() + [load_change("2024-09-03", 0, "State")]
  certificate = certificate_on("2024-10-07", events, one_free_transfer())
  expect certificate.is_all_clear()
}

test "a rise at the old school keeps its own day, so the game before it stays reported" {
  events = moved_in_october() + [load_change("2024-10-15", 12, "State")]
  certificate = certificate_on("2024-10-21", events, one_free_transfer())
  expect certificate.clock?.started == day("2024-10-15")
  expect is_cleared(certificate)
  expect certificate.violations == [played_part_time("2024-10-14", "football")]
}

test "each school's term may change on the transfer's day, however they're listed" (seed: u32) {
  var rng = random.new(seed)
  var events = moved_in_october()
    + [load_change("2024-10-15", 12, "State"), load_change("2024-10-15", 9, "Tech")]
  rng.shuffle(edit events)
  certificate = certificate_on("2024-10-21", events, one_free_transfer())
  expect certificate.is_part_time_all_week()
  expect certificate.clock?.started == day("2024-10-15")
}

test "no other change is accepted on a day that both terms cover" {
  (schools, message): (List<Str?>, Str) = each(
    ([none], "the load change could be about either school"),
    (["State", none], "the load change could be about either school"),
    (["Tech", none], "the load change could be about either school"),
    (["State", "Poly"], "the load changes outside any term"),
    (["Tech", "Poly"], "the load changes outside any term"),
    (["State", "State"], "the load changes twice on one day"),
    (["Tech", "State", "Tech"], "the load changes twice on one day"),
  )
  changes = schools.map(school => load_change("2024-10-15", 12, school))
  events = moved_in_october() + each(changes, changes.reversed())
  expect refusal_on("2024-10-07", events, one_free_transfer()) == "2024-10-15: {message}"
}

// After the transfer's day.

test "a withdrawal from the old school that's dated after the transfer is refused" {
  events = moved_in_september() + [load_change("2024-09-04", 0, "State")]
  expect refusal_on("2024-10-07", events, one_free_transfer())
    == "2024-09-04: the load changes outside any term"
}

test "a later withdrawal that gives the new school, or none, is the new school's" {
  withdrawal = load_change("2024-09-04", 0, each(some("Tech"), none))
  certificate =
    certificate_on("2024-10-07", moved_in_september() + [withdrawal], one_free_transfer())
  expect certificate.is_part_time_all_week()
  expect certificate.violations == [played_part_time("2024-10-05", "football")]
}

test "a change is refused if its school has no term that covers its day" {
  (date, school) = each(
    ("2024-09-02", "Tech"),
    ("2024-12-13", "State"),
    ("2024-12-14", "Tech"),
    ("2024-10-01", "Poly"),
    ("2024-10-01", "tech"),
  )
  events = moved_in_september() + [load_change(date, 12, school)]
  expect refusal_on("2024-10-07", events, one_free_transfer())
    == "{date}: the load changes outside any term"
}

test "a term that a transfer ended covers no later day, even if the athlete comes back" {
  events = moved_in_september() + [transfer("2024-10-07", "State")]
  changed = events + [load_change("2024-10-08", 12, "State")]
  expect refusal_on("2024-10-07", changed, one_free_transfer())
    == "2024-10-08: the load changes outside any term"
}

// On every transfer's day of a random history.

test "no load change in a term that's being left is taken for the new school's" (seed: u32) {
  var rng = random.new(seed)
  Case { rules, history, .. } = random_case(edit rng)
  var term_ends: Date? = none
  for event in history.in_order() {
    if event is :term(begun) { term_ends = begun.ends }
    :transfer(moved) = event else continue
    date = moved.date
    if not (term_ends.take() is some(last_day) and date <= last_day) { continue }

    others = history.events.filter(other => other is not :load_change(_) or other.date() != date)
    change = LoadChange { date, load: Credits.units(pick(edit rng, [0, 1199, 1200, 1500])) }
    unchanged = History { ..history, events: others }
    changed = History { ..history, events: others + [:load_change(change)] }
    if others.any(other => other is :term(_) and other.date() == date) {
      expect certify(rules, changed, date) fails Refusal { .. }
    } else {
      for later in others.filter(other => other is :term(_) and other.date() > date) + [event] {
        expect full_time_days(certify(rules, changed, later.date()))
          == full_time_days(certify(rules, unchanged, later.date()))
      }
    }
  }
}

test "a change at a school that's being left can have its true day, and hides no game" (seed: u32) {
  var rng = random.new(seed), current: Term? = none
  Case { rules, history, .. } = random_case(edit rng)
  for event in history.in_order() {
    if event is :term(begun) { current = begun }
    :transfer(moved) = event else continue
    left = current.take() else continue
    if moved.date > left.ends { continue }

    unchanged = history.events.filter(other => {
      not (other is :load_change(entered)
        and entered.date == moved.date
        and entered.school != moved.to)
    })

    load = Credits.units(pick(edit rng, [0, 1199, 1200]))
    changed = unchanged + [load_change("{moved.date}", load, left.school)]
    before = certify(rules, History { ..history, events: unchanged }, moved.date)
    after = certify(rules, History { ..history, events: changed }, moved.date)
    expect after.violations.filter(violation => violation.date < moved.date)
      == before.violations.filter(violation => violation.date < moved.date)
    expect full_time_days(after) == full_time_days(before)
  }
}
