// A load change that gives its school is about that school's term.
import random
import ./answers { certificate_on, full_time_days, is_cleared, refusal_on }
import ./certificate { Certificate, certify }
import ./history { Event, History, Term }
import ./model { Case, pick, random_case }
import ./rules { Credits }
import ./samples { day, game, load_change, one_free_transfer, term, transfer }
import ./standing { Violation }

fn Certificate.is_part_time_all_week(self) -> Bool {
  @sports.all(sport => sport.week.all(shown => shown.bars == [:not_full_time]))
}

fn played_part_time(date: Str) -> Violation {
  Violation { date: day(date), sport: "football", bars: [:not_full_time] }
}

// The athlete begins at Tech on the day that they leave State, and plays in October.
fn moved_in_september() -> List<Event> {
  [
    term("2024-08-19", "2024-12-13", "State", 15),
    transfer("2024-09-03", "Tech"),
    term("2024-09-03", "2024-12-13", "Tech", 15),
    game("2024-10-05", "football"),
  ]
}

test "a withdrawal from the old school that's dated after the transfer is refused" {
  expect refusal_on(
    "2024-10-07",
    moved_in_september() + [load_change("2024-09-04", 0, "State")],
    one_free_transfer(),
  ) == "2024-09-04: the load changes outside any term"
}

test "one that gives the new school, or none, is the new school's" {
  withdrawal = load_change("2024-09-04", 0, each(some("Tech"), none))
  certificate =
    certificate_on("2024-10-07", moved_in_september() + [withdrawal], one_free_transfer())
  expect certificate.is_part_time_all_week()
  expect certificate.violations == [played_part_time("2024-10-05")]
}

test "a change is refused if its school has no term that covers its day" {
  (date, school) = each(
    ("2024-09-02", "Tech"),
    ("2024-12-13", "State"),
    ("2024-12-14", "Tech"),
    ("2024-10-01", "Poly"),
    ("2024-10-01", "tech"),
  )
  expect refusal_on(
    "2024-10-07",
    moved_in_september() + [load_change(date, 12, school)],
    one_free_transfer(),
  ) == "{date}: the load changes outside any term"
}

test "a term that a transfer ended covers no later day, even if the athlete comes back" {
  events = moved_in_september() + [transfer("2024-10-07", "State")]
  expect refusal_on(
    "2024-10-07",
    events + [load_change("2024-10-08", 12, "State")],
    one_free_transfer(),
  ) == "2024-10-08: the load changes outside any term"
}

// The athlete plays part time for State, and begins at Tech the next day.
fn moved_in_october() -> List<Event> {
  [
    term("2024-08-19", "2024-12-13", "State", 6),
    game("2024-10-14", "football"),
    transfer("2024-10-15", "Tech"),
    term("2024-10-15", "2024-12-13", "Tech", 15),
  ]
}

test "a rise at the old school keeps its own day, so the game before it stays reported" {
  certificate = certificate_on(
    "2024-10-21",
    moved_in_october() + [load_change("2024-10-15", 12, "State")],
    one_free_transfer(),
  )
  expect certificate.clock?.started == day("2024-10-15")
  expect is_cleared(certificate)
  expect certificate.violations == [played_part_time("2024-10-14")]
}

test "a withdrawal from the old school on the transfer's day changes nothing at the new one" {
  certificate = certificate_on(
    "2024-10-07",
    moved_in_september() + [load_change("2024-09-03", 0, "State")],
    one_free_transfer(),
  )
  expect is_cleared(certificate)
  expect certificate.violations == []
}

test "each school's term may change on the transfer's day, however they're listed" (seed: u32) {
  var rng = random.new(seed)
  var events = moved_in_october()
    + [load_change("2024-10-15", 12, "State"), load_change("2024-10-15", 9, "Tech")]
  rng.shuffle(edit events)
  certificate = certificate_on("2024-10-21", events, one_free_transfer())
  expect certificate.is_part_time_all_week()
  expect certificate.clock?.started == day("2024-10-15")
}

test "no other change is accepted on a day that both terms cover" {
  (schools, message): (List<Str?>, Str) = each(
    ([none], "the load change could be about either school"),
    (["State", none], "the load change could be about either school"),
    (["Tech", none], "the load change could be about either school"),
    (["State", "Poly"], "the load changes outside any term"),
    (["Tech", "Poly"], "the load changes outside any term"),
    (["State", "State"], "the load changes twice on one day"),
    (["Tech", "State", "Tech"], "the load changes twice on one day"),
  )
  changes = schools.map(school => load_change("2024-10-15", 12, school))
  expect refusal_on(
    "2024-10-07",
    moved_in_october() + each(changes, changes.reversed()),
    one_free_transfer(),
  ) == "2024-10-15: {message}"
}

test "a change at a school that's being left can have its true day, and hides no game" (seed: u32) {
  var rng = random.new(seed), current: Term? = none
  Case { rules, history, .. } = random_case(edit rng)
  for event in history.in_order() {
    if event is :term(begun) { current = begun }
    :transfer(moved) = event else continue
    left = current.take() else continue
    if moved.date > left.ends { continue }

    unchanged = history.events.filter(other => {
      not (other is :load_change(entered)
        and entered.date == moved.date
        and entered.school != moved.to)
    })

    load = Credits.units(pick(edit rng, [0, 1199, 1200]))
    changed = unchanged + [load_change("{moved.date}", load, left.school)]
    before = certify(rules, History { ..history, events: unchanged }, moved.date)
    after = certify(rules, History { ..history, events: changed }, moved.date)
    expect after.violations.filter(violation => violation.date < moved.date)
      == before.violations.filter(violation => violation.date < moved.date)
    expect full_time_days(after) == full_time_days(before)
  }
}
