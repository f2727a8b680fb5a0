// Why the dates alone say which load changes are in a vacation term.
part of laws

// Whether two events would both set the load on one day, other than a term and then its change.
spec fn clashes(early: Event, late: Event) -> Bool {
  early.date() == late.date()
    and ((early is :term(_) and late is :term(_))
      or (early is :load_change(_) and late is :term(_) | :load_change(_)))
}

spec fn has_no_clash(record: [Event]) -> Bool {
  every late in 0..record.size {
    every early in 0..late { not clashes(record[early], record[late]) }
  }
}

// The record is the history's events in their order, and it makes sense.
spec fn is_record_of(record: [Event], events: [Event], rules: Rules) -> Bool {
  is_permutation(record, events)
    and is_in_order(record)
    and places_load_changes(record, events)
    and makes_sense(rules, record)
}

// Until the term's last day, only a transfer can put another in its place.
proof fn stays_latest(rules: Rules, record: [Event], term: Term, at: Int, end: Int) {
  require 0 <= at < end <= record.size, record[at] == :term(term), makes_sense(rules, record)
  require every later in at + 1..end {
    record[later].date() <= term.ends and record[later] is not :transfer(_)
  }

  claim latest_move(record[..end]) == record[at]

  if end > at + 1 { stays_latest(rules, record, term, at, end - 1) }
}

proof fn term_comes_first(rules: Rules, events: [Event], record: [Event], early: Int, late: Int) {
  require is_record_of(record, events, rules), 0 <= early < late < record.size
  require record[early] is :load_change(_), record[late] is :term(_)
  claim record[early].date() != record[late].date()
}

proof fn no_clash_at(rules: Rules, events: [Event], record: [Event], early: Int, late: Int) {
  require is_record_of(record, events, rules), 0 <= early < late < record.size
  claim not clashes(record[early], record[late])

  if clashes(record[early], record[late]) {
    prove is_accepted(rules, record[..late], record[late])
    if record[early] is :term(term) {
      // A second term on the day would overlap the first.
      stays_latest(rules, record, term, early, late)
    } else if record[late] is :term(_) {
      // A term comes before its day's load change.
      term_comes_first(rules, events, record, early, late)
    } else {
      // A second load change on the day is refused.
      prove record[..late][early] is :load_change(_)
    }
  }
}

proof fn nothing_clashes(rules: Rules, events: [Event], record: [Event]) {
  require is_record_of(record, events, rules)
  claim has_no_clash(record)

  prove every late in 0..record.size {
    every early in 0..late { not clashes(record[early], record[late]) }
  } by {
    no_clash_at(rules, events, record, early, late)
  }
}

// A load change is about any term that reaches its day, or else it would have been refused.
proof fn change_is_in(
  rules: Rules,
  events: [Event],
  record: [Event],
  at: Int,
  change: LoadChange,
  term: Term,
) {
  require is_record_of(record, events, rules),
    0 <= at < record.size,
    record[at] == :load_change(change)
  require events.has(:term(term)), reaches(events, term, change.date)
  claim latest_move(record[..at]) == :term(term)

  if record.find(:term(term)) is some(begun) {
    if begun > at { term_comes_first(rules, events, record, at, begun) }
    prove every later in begun + 1..at { record[later] is not :transfer(_) } by {
      if record[later] is :transfer(transfer) {
        prove events.has(record[later]),
          may_follow(record[begun], record[later]),
          may_follow(record[later], record[at])
        is_refused_as_either(rules, events, record, at, change)
      }
    }

    stays_latest(rules, record, term, begun, at)
  }
}

proof fn change_is_reached(
  rules: Rules,
  events: [Event],
  record: [Event],
  at: Int,
  change: LoadChange,
) {
  require is_record_of(record, events, rules),
    0 <= at < record.size,
    record[at] == :load_change(change)
  claim latest_move(record[..at]) is some(:term(term))
    and events.has(:term(term))
    and reaches(events, term, change.date)

  prove is_accepted(rules, record[..at], record[at])

  begun = record[..at].find_last_where(event => event is :term(_) | :transfer(_)) else at
  prove begun < at, latest_move(record[..at]) == record[begun], events.has(record[begun])
  prove every other, event in record {
    if event is :transfer(transfer) { not (record[begun].date() < transfer.date < change.date) }
  } by {
    if begun < other < at { prove record[..at][other] is not :transfer(_) }
  }
}

proof fn vacation_goes_by_date(rules: Rules, events: [Event], record: [Event], at: Int) {
  require is_record_of(record, events, rules), 0 <= at < record.size
  claim is_vacation(record[..at], record[at]) == is_in_vacation(events, record[at])

  if record[at] is :load_change(change) {
    change_is_reached(rules, events, record, at, change)
    prove every event in events {
      if event is :term(term) and reaches(events, term, change.date) {
        latest_move(record[..at]) == event
      }
    } by {
      if event is :term(term) and reaches(events, term, change.date) {
        change_is_in(rules, events, record, at, change, term)
      }
    }
  }
}

proof fn start_without_vacations(rules: Rules, events: [Event], record: [Event], end: Int) {
  require is_record_of(record, events, rules), 0 <= end <= record.size
  claim without_vacations(record[..end])
    == record[..end].filter(event => not is_in_vacation(events, event))

  if end > 0 {
    start_without_vacations(rules, events, record, end - 1)
    vacation_goes_by_date(rules, events, record, end - 1)
  }
}
