// Why two histories that differ only in their vacations have one clock, and the same full-time
// days.
part of lemmas

pub proof fn why_vacations_change_nothing(
  rules: Rules,
  history: History,
  altered: History,
  on: Date,
) {
  require is_permutation(study_of(history.events), study_of(altered.events))
  claim if certify(rules, history, on) returns before
      and certify(rules, altered, on) returns after {
    before.clock == after.clock
      and every at, report in before.sports { has_same_full_time_days(report, after.sports[at]) }
  }

  if certify(rules, history, on) returns before
      and certify(rules, altered, on) returns after
      and history.in_order() returns record
      and altered.in_order() returns other {
    same_study_until(rules, history.events, record, altered.events, other, on)
    same_clock(before.clock, after.clock, rules, as_of(record, on), as_of(other, on))
    prove every at, report in before.sports {
      has_same_full_time_days(report, after.sports[at])
    } by {
      same_days_of_sport(
        report,
        after.sports[at],
        rules,
        history.events,
        record,
        altered.events,
        other,
        on,
      )
    }
  }
}

// `regular` is in order, and has just the events of `study` up to the day, with any credits and
// games.
spec fn is_study_until(regular: [Event], study: [Event], day: Date) -> Bool {
  is_in_order(regular)
    and has_no_clash(regular)
    and has_own_load(regular)
    and is_permutation(regular.filter(event => is_about_study(event)), as_of(study, day))
}

proof fn study_until(rules: Rules, events: [Event], record: [Event], day: Date) {
  require is_record_of(record, events, rules)
  claim is_study_until(without_vacations(as_of(record, day)), study_of(events), day)

  past = as_of(record, day)
  regular = past.filter(event => not is_in_vacation(events, event))
  as_of_is_start(record, day)
  start_without_vacations(rules, events, record, past.size)
  nothing_clashes(rules, events, record)
  regular_is_in_step(rules, record, past.size)
  prove is_in_order(past), has_no_clash(past)
  prove is_in_order(regular), has_no_clash(regular)
}

// Both are in order, and they differ at most in their credits and games.
spec fn is_same_study(a: [Event], b: [Event]) -> Bool {
  is_in_order(a)
    and has_no_clash(a)
    and has_own_load(a)
    and is_in_order(b)
    and has_no_clash(b)
    and has_own_load(b)
    and is_permutation(
      a.filter(event => is_about_study(event)),
      b.filter(event => is_about_study(event)),
    )
}

proof fn same_study_until(
  rules: Rules,
  events: [Event],
  record: [Event],
  other_events: [Event],
  other: [Event],
  day: Date,
) {
  require is_record_of(record, events, rules), is_record_of(other, other_events, rules)
  require is_permutation(study_of(events), study_of(other_events))
  claim is_same_study(without_vacations(as_of(record, day)), without_vacations(as_of(other, day)))

  study_until(rules, events, record, day)
  study_until(rules, other_events, other, day)
}

proof fn same_events(a: [Event], b: [Event]) {
  require is_same_study(a, b)
  claim every event in a {
    if is_about_study(event) { b.has(event) }
  }

  claim every event in b {
    if is_about_study(event) { a.has(event) }
  }
}

// The latest move and the latest load each come after all the others.
proof fn latest_is_last(record: [Event]) {
  require is_in_order(record), has_no_clash(record)
  claim if latest_move(record) is some(latest) {
    record.has(latest) and latest is :term(_) | :transfer(_)
  }

  claim if latest_load(record) is some(latest) {
    record.has(latest) and latest is :term(_) | :load_change(_)
  }

  claim every event in record {
    if event is :term(_) | :transfer(_) {
      latest_move(record) is some(latest) and (event == latest or comes_before(event, latest))
    }
  }

  claim every event in record {
    if event is :term(_) | :load_change(_) {
      latest_load(record) is some(latest) and (event == latest or comes_before(event, latest))
    }
  }
}

spec fn comes_before(early: Event, late: Event) -> Bool {
  may_follow(early, late) and not clashes(early, late)
}

proof fn same_enrollment(rules: Rules, record: [Event], other: [Event], day: Date) {
  require is_same_study(without_vacations(record), without_vacations(other))
  claim is_enrolled(rules, record, day) == is_enrolled(rules, other, day)

  (a, b) = (without_vacations(record), without_vacations(other))
  same_events(a, b)
  latest_is_last(a)
  latest_is_last(b)
  prove if latest_move(a) is some(:term(_)) or latest_move(b) is some(:term(_)) {
    latest_move(a) == latest_move(b)
  }

  if latest_move(a) is some(:term(term)) { same_load(a, b, term) }
}

// Both schools' loads may change on one day, but only one of those changes can be the term's.
proof fn same_load(a: [Event], b: [Event], term: Term) {
  require is_same_study(a, b), latest_move(a) == :term(term), latest_move(b) == :term(term)
  claim latest_load(a) == latest_load(b)

  same_events(a, b)
  latest_is_last(a)
  latest_is_last(b)
  if latest_load(a) is some(one) and latest_load(b) is some(other) and one != other {
    prove comes_before(one, other), comes_before(other, one)
    prove comes_before(:term(term), one) or one == :term(term)
    prove comes_before(:term(term), other) or other == :term(term)
    prove if one is :load_change(change) { not is_elsewhere(change, term) }
    prove if other is :load_change(change) { not is_elsewhere(change, term) }
  }
}

spec fn days_granted_since(record: [Event], day: Date) -> Int {
  record.sum(event => if event.date() >= day { days_granted(event) } else { 0 })
}

proof fn same_last_day(a: Date, b: Date, started: Date, years: Int) {
  require days_past_anniversary(a, started, years) == days_past_anniversary(b, started, years)
  claim a == b

  prove time.days_between(a, b) == 0
}

// A day's waivers come after its terms and load changes, so their order doesn't matter to the
// clock.
proof fn clock_goes_by_dates(clock: EligibilityClock?, rules: Rules, record: [Event]) {
  spec regular = without_vacations(record)

  require is_the_clock(clock, rules, record), is_in_order(without_vacations(record))

  claim starts_with_study(clock, rules, regular)
  claim if clock is some(running) {
    days_past_anniversary(running.last_day, running.started, rules.clock_years)
      == days_granted_since(regular.filter(event => is_about_study(event)), running.started) - 1
  }

  if regular.find_where(event => makes_full_time(rules, event)) is some(first) {
    started = regular[first].date()
    prove every at in 0..first {
      regular[at].date() < started or days_granted(regular[at]) == 0
    }

    prove every at in first..regular.size { regular[at].date() >= started }
    prove days_granted_since(regular[..first], started) == 0
    prove days_granted_since(regular[first..], started)
      == regular[first..].sum(event => days_granted(event))
    prove regular == regular[..first] + regular[first..]
    prove days_granted_since(regular, started) == days_granted_since(regular[first..], started)
    prove days_granted_since(regular.filter(event => is_about_study(event)), started)
      == days_granted_since(regular, started)
  }
}

proof fn same_clock(
  clock: EligibilityClock?,
  other_clock: EligibilityClock?,
  rules: Rules,
  record: [Event],
  other: [Event],
) {
  require is_same_study(without_vacations(record), without_vacations(other))
  require is_the_clock(clock, rules, record), is_the_clock(other_clock, rules, other)
  claim clock == other_clock

  same_events(without_vacations(record), without_vacations(other))
  clock_goes_by_dates(clock, rules, record)
  clock_goes_by_dates(other_clock, rules, other)
  prove clock?.started == other_clock?.started
  if clock is some(one) and other_clock is some(another) {
    same_last_day(one.last_day, another.last_day, one.started, rules.clock_years)
  }
}

proof fn same_days_of_sport(
  report: SportReport,
  other_report: SportReport,
  rules: Rules,
  events: [Event],
  record: [Event],
  other_events: [Event],
  other: [Event],
  on: Date,
) {
  require is_record_of(record, events, rules), is_record_of(other, other_events, rules)
  require is_permutation(study_of(events), study_of(other_events))
  require has_the_week(report, rules, record, on), has_the_week(other_report, rules, other, on)
  claim has_same_full_time_days(report, other_report)

  prove every at, day in report.week {
    day.bars.has(:not_full_time) == other_report.week[at].bars.has(:not_full_time)
  } by {
    prove are_the_bars(day.bars, rules, as_of(record, day.date), report.sport, day.date)
    prove are_the_bars(
      other_report.week[at].bars,
      rules,
      as_of(other, day.date),
      other_report.sport,
      day.date,
    )
    same_study_until(rules, events, record, other_events, other, day.date)
    same_enrollment(rules, as_of(record, day.date), as_of(other, day.date), day.date)
  }
}
