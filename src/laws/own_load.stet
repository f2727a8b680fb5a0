// Why a load change at the old school can't reach a term at the new one.
part of laws

proof fn own_load_of_sport(
  report: SportReport,
  rules: Rules,
  events: [Event],
  record: [Event],
  term: Term,
  on: Date,
) {
  require is_permutation(record, events), events.has(:term(term)), not term.vacation
  require is_in_order(record), places_load_changes(record, events), makes_sense(rules, record)
  require has_the_week(report, rules, record, on)
  claim goes_by_own_load(report, rules, events, term)

  prove every day in report.week {
    if covers(events, term, day.date) and has_no_change_of_its_own(events, term, day.date) {
      day.bars.has(:not_full_time) == (term.load < rules.full_time_credits)
    }
  } by {
    prove are_the_bars(day.bars, rules, as_of(record, day.date), report.sport, day.date)
    own_load_on(rules, events, record, term, day.date)
  }
}

proof fn own_load_on(rules: Rules, events: [Event], record: [Event], term: Term, day: Date) {
  require is_permutation(record, events), events.has(:term(term)), not term.vacation
  require is_in_order(record), places_load_changes(record, events), makes_sense(rules, record)
  require covers(events, term, day), has_no_change_of_its_own(events, term, day)
  claim is_enrolled(rules, as_of(record, day), day) == (term.load >= rules.full_time_credits)

  if record.find(:term(term)) is some(at) {
    end = as_of(record, day).size
    as_of_is_start(record, day)
    prove every later in at + 1..end { term.date <= record[later].date() <= day }
    prove every later in at + 1..end { record[later] is not :load_change(_) } by {
      if record[later] is :load_change(change) {
        // It would have been refused if it gave another school.
        stays_latest(rules, record, term, at, later)
        prove is_accepted(rules, record[..later], record[later])
        prove change.school is none

        // It shares a day with a transfer, so that's the term's first day, which both terms cover.
        prove change.date == term.date
        is_refused_as_either(rules, events, record, later, change)
      }
    }

    term_stands(rules, record, term, at, at, end)
  }
}

proof fn changed_load_of_sport(
  report: SportReport,
  rules: Rules,
  events: [Event],
  record: [Event],
  term: Term,
  change: LoadChange,
  on: Date,
) {
  require is_record_of(record, events, rules), has_the_week(report, rules, record, on)
  require events.has(:term(term)), events.has(:load_change(change))
  require not term.vacation, term.date <= change.date, not is_elsewhere(change, term)
  claim goes_by_change(report, rules, events, term, change)

  prove every day in report.week {
    if covers(events, term, day.date) and is_latest_change(events, term, change, day.date) {
      day.bars.has(:not_full_time) == (change.load < rules.full_time_credits)
    }
  } by {
    prove are_the_bars(day.bars, rules, as_of(record, day.date), report.sport, day.date)
    changed_load_on(rules, events, record, term, change, day.date)
  }
}

proof fn changed_load_on(
  rules: Rules,
  events: [Event],
  record: [Event],
  term: Term,
  change: LoadChange,
  day: Date,
) {
  require is_record_of(record, events, rules)
  require events.has(:term(term)), events.has(:load_change(change))
  require not term.vacation, term.date <= change.date, not is_elsewhere(change, term)
  require covers(events, term, day), is_latest_change(events, term, change, day)
  claim is_enrolled(rules, as_of(record, day), day) == (change.load >= rules.full_time_credits)

  if record.find(:term(term)) is some(begun) and record.find(:load_change(change)) is some(at) {
    end = as_of(record, day).size
    as_of_is_start(record, day)
    if begun > at {
      term_comes_first(rules, events, record, at, begun, change, term)
    }

    prove every later in begun + 1..end { term.date <= record[later].date() <= day }
    prove every later in begun + 1..end { record[later] is not :transfer(_) } by {
      prove events.has(record[later]), may_follow(record[begun], record[later])
    }

    prove every later in at + 1..end { record[later] is not :load_change(_) } by {
      prove events.has(record[later]), may_follow(record[at], record[later])
      stays_latest(rules, record, term, begun, later)
      prove is_accepted(rules, record[..later], record[later])
      no_clash_at(rules, events, record, at, later)
    }

    term_stands(rules, record, term, begun, at, end)
  }
}

// A change with no school that isn't placed before its transfer is accepted only if the old term
// was over.
proof fn is_refused_as_either(
  rules: Rules,
  events: [Event],
  record: [Event],
  at: Int,
  change: LoadChange,
) {
  require is_permutation(record, events), 0 <= at < record.size, record[at] == :load_change(change)
  require is_in_order(record), places_load_changes(record, events), makes_sense(rules, record)
  require change.school is none, not is_old_school_day(events, change.date)
  claim not leaves_midterm(events, change.date)

  day = change.date
  prove is_accepted(rules, record[..at], record[at])
  prove every begun, event in record {
    if event is :term(term) { not is_left_on(events, term, day) }
  } by {
    if event is :term(term) and is_left_on(events, term, day) {
      prove has_transfer_on(record, day)
      leaving_is_kept(rules, record, term, day, begun, at)
    }
  }
}

// The term is the latest until the transfer that ends it, whose day is kept from then on.
proof fn leaving_is_kept(rules: Rules, record: [Event], term: Term, day: Date, at: Int, end: Int) {
  require 0 <= at < end <= record.size, record[at] == :term(term), record[end - 1].date() <= day
  require is_in_order(record), makes_sense(rules, record), is_left_on(record, term, day)
  claim if has_transfer_on(record[..end], day) {
    day_left_midterm(record[..end]) == day
  } else {
    latest_move(record[..end]) == record[at]
  }

  (past, event) = (record[..end - 1], record[end - 1])
  prove is_accepted(rules, past, event)
  if end > at + 1 {
    prove may_follow(record[at], event), may_follow(record[end - 2], event)
    leaving_is_kept(rules, record, term, day, at, end - 1)
  }
}

// No other term can begin within this one, so only a transfer or a load change alters it. Its load
// was last set at `set`.
proof fn term_stands(rules: Rules, record: [Event], term: Term, at: Int, set: Int, end: Int) {
  require 0 <= at <= set < end <= record.size, record[at] == :term(term), makes_sense(rules, record)
  require record[set] is :term(_) | :load_change(_), not term.vacation
  require every later in at + 1..end {
    record[later].date() <= term.ends and record[later] is not :transfer(_)
  }

  require every later in set + 1..end { record[later] is not :load_change(_) }

  spec regular = without_vacations(record[..end])
  claim latest_move(regular) == record[at], latest_load(regular) == record[set]

  (past, event) = (record[..end - 1], record[end - 1])
  prove record[..end] == past + [event], is_accepted(rules, past, event)
  stays_latest(rules, record, term, at, end)
  regular_is_in_step(rules, record, end)
  if end > at + 1 { stays_latest(rules, record, term, at, end - 1) }
  if end > set + 1 { term_stands(rules, record, term, at, set, end - 1) }
}

// If the latest load change came during the latest term, it doesn't give another school.
spec fn has_own_load(record: [Event]) -> Bool {
  opaque
  if latest_move(record) is some(:term(term))
      and latest_load(record) is some(:load_change(change)) {
    not is_elsewhere(change, term)
  }
}

// Leaving out the vacations gives no term another school's load change.
proof fn regular_is_in_step(rules: Rules, record: [Event], end: Int) {
  require 0 <= end <= record.size, makes_sense(rules, record)

  spec regular = without_vacations(record[..end])
  claim has_own_load(regular)
  claim if latest_move(record[..end]) is some(:term(term)) and not term.vacation {
    latest_move(regular) == :term(term)
  }

  if end > 0 { regular_is_in_step(rules, record, end - 1) }
}
