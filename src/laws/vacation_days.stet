// Why the dates alone say which load changes are in a vacation term.
part of lemmas

// A load change is about any term that fits its day and school, or else it would have been refused.
proof fn change_is_in(
  rules: Rules,
  events: [Event],
  record: [Event],
  at: Int,
  change: LoadChange,
  term: Term,
) {
  require is_record_of(record, events, rules),
    0 <= at < record.size,
    record[at] == :load_change(change)
  require events.has(:term(term)), is_in_term(events, change, term)
  claim latest_move(record[..at]) == :term(term)

  if record.find(:term(term)) is some(begun) {
    if begun > at {
      term_comes_first(rules, events, record, at, begun, change, term)
    }

    prove every later in begun + 1..at { record[later] is not :transfer(_) } by {
      if record[later] is :transfer(transfer) {
        prove events.has(record[later]),
          may_follow(record[begun], record[later]),
          may_follow(record[later], record[at])
        prove not changes_old_term(events, change), is_left_on(events, term, change.date)
        if change.school is none { is_refused_as_either(rules, events, record, at, change) }
      }
    }

    stays_latest(rules, record, term, begun, at)
  }
}

proof fn change_is_reached(
  rules: Rules,
  events: [Event],
  record: [Event],
  at: Int,
  change: LoadChange,
) {
  require is_record_of(record, events, rules),
    0 <= at < record.size,
    record[at] == :load_change(change)
  claim latest_move(record[..at]) is some(:term(term))
    and events.has(:term(term))
    and is_in_term(events, change, term)

  prove is_accepted(rules, record[..at], record[at])

  begun = record[..at].find_last_where(event => event is :term(_) | :transfer(_)) else at
  prove begun < at, latest_move(record[..at]) == record[begun], events.has(record[begun])
  prove every other, event in record {
    if event is :transfer(transfer) { not (record[begun].date() < transfer.date < change.date) }
  } by {
    if begun < other < at { prove record[..at][other] is not :transfer(_) }
  }
}

proof fn vacation_goes_by_date(rules: Rules, events: [Event], record: [Event], at: Int) {
  require is_record_of(record, events, rules), 0 <= at < record.size
  claim is_vacation(record[..at], record[at]) == is_in_vacation(events, record[at])

  if record[at] is :load_change(change) {
    change_is_reached(rules, events, record, at, change)
    prove every event in events {
      if event is :term(term) and is_in_term(events, change, term) {
        latest_move(record[..at]) == event
      }
    } by {
      if event is :term(term) and is_in_term(events, change, term) {
        change_is_in(rules, events, record, at, change, term)
      }
    }
  }
}

proof fn start_without_vacations(rules: Rules, events: [Event], record: [Event], end: Int) {
  require is_record_of(record, events, rules), 0 <= end <= record.size
  claim without_vacations(record[..end])
    == record[..end].filter(event => not is_in_vacation(events, event))

  if end > 0 {
    start_without_vacations(rules, events, record, end - 1)
    vacation_goes_by_date(rules, events, record, end - 1)
  }
}
