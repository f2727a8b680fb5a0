// Why a load change at the old school can't reach a term at the new one.
part of lemmas

pub proof fn why_load_stays_at_its_school(rules: Rules, history: History, term: Term, on: Date) {
  require history.events.has(:term(term)), not term.vacation
  claim if certify(rules, history, on) returns issued {
    every report in issued.sports { goes_by_own_load(report, rules, history.events, term) }
  }

  if certify(rules, history, on) returns issued and history.in_order() returns ordered {
    prove every report in issued.sports {
      goes_by_own_load(report, rules, history.events, term)
    } by {
      own_load_of_sport(report, rules, history.events, ordered, term, on)
    }
  }
}

pub proof fn why_changed_load_stays_at_its_school(
  rules: Rules,
  history: History,
  term: Term,
  change: LoadChange,
  on: Date,
) {
  require history.events.has(:term(term)), history.events.has(:load_change(change))
  require not term.vacation, term.date <= change.date, not is_elsewhere(change, term)
  claim if certify(rules, history, on) returns issued {
    every report in issued.sports { goes_by_change(report, rules, history.events, term, change) }
  }

  if certify(rules, history, on) returns issued and history.in_order() returns ordered {
    prove every report in issued.sports {
      goes_by_change(report, rules, history.events, term, change)
    } by {
      changed_load_of_sport(report, rules, history.events, ordered, term, change, on)
    }
  }
}

proof fn own_load_of_sport(
  report: SportReport,
  rules: Rules,
  events: [Event],
  record: [Event],
  term: Term,
  on: Date,
) {
  require is_record_of(record, events, rules), events.has(:term(term)), not term.vacation
  require has_the_week(report, rules, record, on)
  claim goes_by_own_load(report, rules, events, term)

  prove every day in report.week {
    if runs_to_end_of(events, term, day.date) and has_no_change_of_its_own(events, term, day.date) {
      day.bars.has(:not_full_time) == (term.load < rules.full_time_credits)
    }
  } by {
    prove are_the_bars(day.bars, rules, as_of(record, day.date), report.sport, day.date)
    own_load_on(rules, events, record, term, day.date)
  }
}

proof fn own_load_on(rules: Rules, events: [Event], record: [Event], term: Term, day: Date) {
  require is_record_of(record, events, rules), events.has(:term(term)), not term.vacation
  require runs_to_end_of(events, term, day), has_no_change_of_its_own(events, term, day)
  claim is_enrolled(rules, as_of(record, day), day) == (term.load >= rules.full_time_credits)

  if record.find(:term(term)) is some(at) {
    end = as_of(record, day).size
    as_of_is_start(record, day)
    prove every later in at + 1..end { term.date <= record[later].date() <= day }
    prove every later in at + 1..end { record[later] is not :load_change(_) } by {
      if record[later] is :load_change(change) {
        // It would have been refused if it gave another school.
        stays_latest(rules, record, term, at, later)
        prove is_accepted(rules, record[..later], record[later])
        prove change.school is none

        // It shares a day with a transfer, so that's the term's first day, which both terms cover.
        prove change.date == term.date
        is_refused_as_either(rules, events, record, later, change)
      }
    }

    term_stands(rules, record, term, at, at, end)
  }
}

proof fn changed_load_of_sport(
  report: SportReport,
  rules: Rules,
  events: [Event],
  record: [Event],
  term: Term,
  change: LoadChange,
  on: Date,
) {
  require is_record_of(record, events, rules), has_the_week(report, rules, record, on)
  require events.has(:term(term)), events.has(:load_change(change))
  require not term.vacation, term.date <= change.date, not is_elsewhere(change, term)
  claim goes_by_change(report, rules, events, term, change)

  prove every day in report.week {
    if runs_to_end_of(events, term, day.date) and is_latest_change(events, term, change, day.date) {
      day.bars.has(:not_full_time) == (change.load < rules.full_time_credits)
    }
  } by {
    prove are_the_bars(day.bars, rules, as_of(record, day.date), report.sport, day.date)
    changed_load_on(rules, events, record, term, change, day.date)
  }
}

proof fn changed_load_on(
  rules: Rules,
  events: [Event],
  record: [Event],
  term: Term,
  change: LoadChange,
  day: Date,
) {
  require is_record_of(record, events, rules)
  require events.has(:term(term)), events.has(:load_change(change))
  require not term.vacation, term.date <= change.date, not is_elsewhere(change, term)
  require runs_to_end_of(events, term, day), is_latest_change(events, term, change, day)
  claim is_enrolled(rules, as_of(record, day), day) == (change.load >= rules.full_time_credits)

  if record.find(:term(term)) is some(begun) and record.find(:load_change(change)) is some(at) {
    end = as_of(record, day).size
    as_of_is_start(record, day)
    if begun > at {
      term_comes_first(rules, events, record, at, begun, change, term)
    }

    prove every later in begun + 1..end { term.date <= record[later].date() <= day }
    prove every later in begun + 1..end { record[later] is not :transfer(_) } by {
      prove events.has(record[later]), may_follow(record[begun], record[later])
    }

    prove every later in at + 1..end { record[later] is not :load_change(_) } by {
      prove events.has(record[later]), may_follow(record[at], record[later])
      stays_latest(rules, record, term, begun, later)
      prove is_accepted(rules, record[..later], record[later])
      no_clash_at(rules, events, record, at, later)
    }

    term_stands(rules, record, term, begun, at, end)
  }
}

// No other term can begin within this one, so only a transfer or a load change alters it. Its load
// was last set at `set`.
proof fn term_stands(rules: Rules, record: [Event], term: Term, at: Int, set: Int, end: Int) {
  require 0 <= at <= set < end <= record.size, record[at] == :term(term), makes_sense(rules, record)
  require record[set] is :term(_) | :load_change(_), not term.vacation
  require every later in at + 1..end {
    record[later].date() <= term.ends and record[later] is not :transfer(_)
  }

  require every later in set + 1..end { record[later] is not :load_change(_) }

  spec regular = without_vacations(record[..end])
  claim latest_move(regular) == record[at], latest_load(regular) == record[set]

  (past, event) = (record[..end - 1], record[end - 1])
  prove record[..end] == past + [event], is_accepted(rules, past, event)
  stays_latest(rules, record, term, at, end)
  regular_is_in_step(rules, record, end)
  if end > at + 1 { stays_latest(rules, record, term, at, end - 1) }
  if end > set + 1 { term_stands(rules, record, term, at, set, end - 1) }
}
