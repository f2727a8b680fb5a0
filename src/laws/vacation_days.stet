// Why the dates alone say which load changes are in a vacation term.
part of laws

// Whether two events would both set one school's load on one day, other than a term and then its
// change.
spec fn clashes(early: Event, late: Event) -> Bool {
  early.date() == late.date() and match (early, late) {
    (:term(_), :term(_)) => true
    (:load_change(change), :term(term)) => not is_elsewhere(change, term)
    (:load_change(first), :load_change(second)) =>
      first.school is none or second.school is none or first.school == second.school
    else => false
  }
}

spec fn has_no_clash(record: [Event]) -> Bool {
  every late in 0..record.size {
    every early in 0..late { not clashes(record[early], record[late]) }
  }
}

// The record is the history's events in their order, and it makes sense.
spec fn is_record_of(record: [Event], events: [Event], rules: Rules) -> Bool {
  is_permutation(record, events)
    and is_in_order(record)
    and places_load_changes(record, events)
    and makes_sense(rules, record)
}

// Until the term's last day, only a transfer can put another in its place.
proof fn stays_latest(rules: Rules, record: [Event], term: Term, at: Int, end: Int) {
  require 0 <= at < end <= record.size, record[at] == :term(term), makes_sense(rules, record)
  require every later in at + 1..end {
    record[later].date() <= term.ends and record[later] is not :transfer(_)
  }

  claim latest_move(record[..end]) == record[at]

  if end > at + 1 { stays_latest(rules, record, term, at, end - 1) }
}

// A day has one transfer at most, so the athlete can't leave a school and come back within it.
proof fn stays_away(rules: Rules, record: [Event], school: Text, day: Date, start: Int, end: Int) {
  require 0 <= start <= end <= record.size, makes_sense(rules, record)
  require school_of(record[..start]) == school
  require every at in start..end { record[at].date() == day }
  claim school_of(record[..end]) is some(current)
    and (current != school) == any at in start..end { record[at] is :transfer(_) }

  if end > start { stays_away(rules, record, school, day, start, end - 1) }
}

// A term comes before its own load change.
proof fn term_comes_first(
  rules: Rules,
  events: [Event],
  record: [Event],
  early: Int,
  late: Int,
  change: LoadChange,
  term: Term,
) {
  require is_record_of(record, events, rules), 0 <= early < late < record.size
  require record[early] == :load_change(change), record[late] == :term(term)
  claim change.date <= term.date
  claim if change.date == term.date {
    is_elsewhere(change, term) and leaves_midterm(events, change.date)
  }

  if change.date == term.date {
    prove is_about_old_school(events, change), events.has(record[late])
    prove is_accepted(rules, record[..early], record[early])
    prove is_accepted(rules, record[..late], record[late])
    if change.school is some(school) {
      prove leaves_midterm(events, change.date), has_transfer_on(record, change.date)
      prove any at in early..late { record[at] is :transfer(_) }
      stays_away(rules, record, school, change.date, early, late)
    }
  }
}

proof fn no_clash_at(rules: Rules, events: [Event], record: [Event], early: Int, late: Int) {
  require is_record_of(record, events, rules), 0 <= early < late < record.size
  claim not clashes(record[early], record[late])

  if clashes(record[early], record[late]) {
    match (record[early], record[late]) {
      // A second term on the day would overlap the first.
      (:term(term), _) => stays_latest(rules, record, term, early, late)
      (:load_change(change), :term(term)) =>
        term_comes_first(rules, events, record, early, late, change, term)
      (:load_change(first), :load_change(second)) =>
        schools_differ(rules, events, record, early, late, first, second)
      else => {}
    }
  }
}

// A second load change on a day is refused, unless a term has begun since the first.
proof fn schools_differ(
  rules: Rules,
  events: [Event],
  record: [Event],
  early: Int,
  late: Int,
  first: LoadChange,
  second: LoadChange,
) {
  require is_record_of(record, events, rules), 0 <= early < late < record.size
  require record[early] == :load_change(first), record[late] == :load_change(second)
  require first.date == second.date
  claim first.school is not none and second.school is not none and first.school != second.school

  past = record[..late]
  prove is_accepted(rules, past, record[late]), past[early] is :load_change(_)
  set = past.find_last_where(event => event is :term(_) | :load_change(_)) else late
  prove early <= set < late, latest_load(past) == record[set], record[set].date() == first.date
  prove record[set] is :term(_), latest_move(past) == record[set]
  if record[set] is :term(term) {
    term_comes_first(rules, events, record, early, set, first, term)
    if second.school is none { is_refused_as_either(rules, events, record, late, second) }
  }
}

proof fn nothing_clashes(rules: Rules, events: [Event], record: [Event]) {
  require is_record_of(record, events, rules)
  claim has_no_clash(record)

  prove every late in 0..record.size {
    every early in 0..late { not clashes(record[early], record[late]) }
  } by {
    no_clash_at(rules, events, record, early, late)
  }
}

// A load change is about any term that fits its day and school, or else it would have been refused.
proof fn change_is_in(
  rules: Rules,
  events: [Event],
  record: [Event],
  at: Int,
  change: LoadChange,
  term: Term,
) {
  require is_record_of(record, events, rules),
    0 <= at < record.size,
    record[at] == :load_change(change)
  require events.has(:term(term)), is_in_term(events, change, term)
  claim latest_move(record[..at]) == :term(term)

  if record.find(:term(term)) is some(begun) {
    if begun > at {
      term_comes_first(rules, events, record, at, begun, change, term)
    }

    prove every later in begun + 1..at { record[later] is not :transfer(_) } by {
      if record[later] is :transfer(transfer) {
        prove events.has(record[later]),
          may_follow(record[begun], record[later]),
          may_follow(record[later], record[at])
        prove not is_about_old_school(events, change), is_left_on(events, term, change.date)
        if change.school is none { is_refused_as_either(rules, events, record, at, change) }
      }
    }

    stays_latest(rules, record, term, begun, at)
  }
}

proof fn change_is_reached(
  rules: Rules,
  events: [Event],
  record: [Event],
  at: Int,
  change: LoadChange,
) {
  require is_record_of(record, events, rules),
    0 <= at < record.size,
    record[at] == :load_change(change)
  claim latest_move(record[..at]) is some(:term(term))
    and events.has(:term(term))
    and is_in_term(events, change, term)

  prove is_accepted(rules, record[..at], record[at])

  begun = record[..at].find_last_where(event => event is :term(_) | :transfer(_)) else at
  prove begun < at, latest_move(record[..at]) == record[begun], events.has(record[begun])
  prove every other, event in record {
    if event is :transfer(transfer) { not (record[begun].date() < transfer.date < change.date) }
  } by {
    if begun < other < at { prove record[..at][other] is not :transfer(_) }
  }
}

proof fn vacation_goes_by_date(rules: Rules, events: [Event], record: [Event], at: Int) {
  require is_record_of(record, events, rules), 0 <= at < record.size
  claim is_vacation(record[..at], record[at]) == is_in_vacation(events, record[at])

  if record[at] is :load_change(change) {
    change_is_reached(rules, events, record, at, change)
    prove every event in events {
      if event is :term(term) and is_in_term(events, change, term) {
        latest_move(record[..at]) == event
      }
    } by {
      if event is :term(term) and is_in_term(events, change, term) {
        change_is_in(rules, events, record, at, change, term)
      }
    }
  }
}

proof fn start_without_vacations(rules: Rules, events: [Event], record: [Event], end: Int) {
  require is_record_of(record, events, rules), 0 <= end <= record.size
  claim without_vacations(record[..end])
    == record[..end].filter(event => not is_in_vacation(events, event))

  if end > 0 {
    start_without_vacations(rules, events, record, end - 1)
    vacation_goes_by_date(rules, events, record, end - 1)
  }
}
