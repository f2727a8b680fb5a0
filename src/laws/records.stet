// What holds of any record that makes sense. The proofs of several laws share these.
part of lemmas

// The record is the history's events in their order, and it makes sense.
spec fn is_record_of(record: [Event], events: [Event], rules: Rules) -> Bool {
  is_permutation(record, events)
    and is_in_order(record)
    and places_load_changes(record, events)
    and makes_sense(rules, record)
}

// Until the term's last day, only a transfer can put another in its place.
proof fn stays_latest(rules: Rules, record: [Event], term: Term, at: Int, end: Int) {
  require 0 <= at < end <= record.size, record[at] == :term(term), makes_sense(rules, record)
  require every later in at + 1..end {
    record[later].date() <= term.ends and record[later] is not :transfer(_)
  }

  claim latest_move(record[..end]) == record[at]

  if end > at + 1 { stays_latest(rules, record, term, at, end - 1) }
}

// A day has one transfer at most, so the athlete can't leave a school and come back within it.
proof fn stays_away(rules: Rules, record: [Event], school: Text, day: Date, start: Int, end: Int) {
  require 0 <= start <= end <= record.size, makes_sense(rules, record)
  require school_of(record[..start]) == school
  require every at in start..end { record[at].date() == day }
  claim school_of(record[..end]) is some(current)
    and (current != school) == any at in start..end { record[at] is :transfer(_) }

  if end > start { stays_away(rules, record, school, day, start, end - 1) }
}

// The term is the latest until the transfer that ends it, whose day is kept from then on.
proof fn leaving_is_kept(rules: Rules, record: [Event], term: Term, day: Date, at: Int, end: Int) {
  require 0 <= at < end <= record.size, record[at] == :term(term), record[end - 1].date() <= day
  require is_in_order(record), makes_sense(rules, record), is_left_on(record, term, day)
  claim if has_transfer_on(record[..end], day) {
    day_left_midterm(record[..end]) == day
  } else {
    latest_move(record[..end]) == record[at]
  }

  (past, event) = (record[..end - 1], record[end - 1])
  prove is_accepted(rules, past, event)
  if end > at + 1 {
    prove may_follow(record[at], event), may_follow(record[end - 2], event)
    leaving_is_kept(rules, record, term, day, at, end - 1)
  }
}

// A change with no school that isn't placed before its transfer is accepted only if the old term
// was over.
proof fn is_refused_as_either(
  rules: Rules,
  events: [Event],
  record: [Event],
  at: Int,
  change: LoadChange,
) {
  require is_record_of(record, events, rules)
  require 0 <= at < record.size, record[at] == :load_change(change)
  require change.school is none, not only_old_term_covers(events, change.date)
  claim not transfer_ends_any_term(events, change.date)

  day = change.date
  prove is_accepted(rules, record[..at], record[at])
  prove every begun, event in record {
    if event is :term(term) { not is_left_on(events, term, day) }
  } by {
    if event is :term(term) and is_left_on(events, term, day) {
      prove has_transfer_on(record, day)
      leaving_is_kept(rules, record, term, day, begun, at)
    }
  }
}

// A term comes before its own load change.
proof fn term_comes_first(
  rules: Rules,
  events: [Event],
  record: [Event],
  early: Int,
  late: Int,
  change: LoadChange,
  term: Term,
) {
  require is_record_of(record, events, rules), 0 <= early < late < record.size
  require record[early] == :load_change(change), record[late] == :term(term)
  claim change.date <= term.date
  claim if change.date == term.date {
    is_elsewhere(change, term) and transfer_ends_any_term(events, change.date)
  }

  if change.date == term.date {
    prove changes_old_term(events, change), events.has(record[late])
    prove is_accepted(rules, record[..early], record[early])
    prove is_accepted(rules, record[..late], record[late])
    if change.school is some(school) {
      prove transfer_ends_any_term(events, change.date), has_transfer_on(record, change.date)
      prove any at in early..late { record[at] is :transfer(_) }
      stays_away(rules, record, school, change.date, early, late)
    }
  }
}

// Whether two events would both set one school's load on one day, other than a term and then its
// change.
spec fn clashes(early: Event, late: Event) -> Bool {
  early.date() == late.date() and match (early, late) {
    (:term(_), :term(_)) => true
    (:load_change(change), :term(term)) => not is_elsewhere(change, term)
    (:load_change(first), :load_change(second)) =>
      first.school is none or second.school is none or first.school == second.school
    else => false
  }
}

spec fn has_no_clash(record: [Event]) -> Bool {
  every late in 0..record.size {
    every early in 0..late { not clashes(record[early], record[late]) }
  }
}

proof fn nothing_clashes(rules: Rules, events: [Event], record: [Event]) {
  require is_record_of(record, events, rules)
  claim has_no_clash(record)

  prove every late in 0..record.size {
    every early in 0..late { not clashes(record[early], record[late]) }
  } by {
    no_clash_at(rules, events, record, early, late)
  }
}

proof fn no_clash_at(rules: Rules, events: [Event], record: [Event], early: Int, late: Int) {
  require is_record_of(record, events, rules), 0 <= early < late < record.size
  claim not clashes(record[early], record[late])

  if clashes(record[early], record[late]) {
    match (record[early], record[late]) {
      // A second term on the day would overlap the first.
      (:term(term), _) => stays_latest(rules, record, term, early, late)
      (:load_change(change), :term(term)) =>
        term_comes_first(rules, events, record, early, late, change, term)
      (:load_change(first), :load_change(second)) =>
        schools_differ(rules, events, record, early, late, first, second)
      else => {}
    }
  }
}

// A second load change on a day is refused, unless a term has begun since the first.
proof fn schools_differ(
  rules: Rules,
  events: [Event],
  record: [Event],
  early: Int,
  late: Int,
  first: LoadChange,
  second: LoadChange,
) {
  require is_record_of(record, events, rules), 0 <= early < late < record.size
  require record[early] == :load_change(first), record[late] == :load_change(second)
  require first.date == second.date
  claim first.school is not none and second.school is not none and first.school != second.school

  past = record[..late]
  prove is_accepted(rules, past, record[late]), past[early] is :load_change(_)
  set = past.find_last_where(event => event is :term(_) | :load_change(_)) else late
  prove early <= set < late, latest_load(past) == record[set], record[set].date() == first.date
  prove record[set] is :term(_), latest_move(past) == record[set]
  if record[set] is :term(term) {
    term_comes_first(rules, events, record, early, set, first, term)
    if second.school is none { is_refused_as_either(rules, events, record, late, second) }
  }
}

// If the latest load change came during the latest term, it doesn't give another school.
spec fn has_own_load(record: [Event]) -> Bool {
  opaque
  if latest_move(record) is some(:term(term))
      and latest_load(record) is some(:load_change(change)) {
    not is_elsewhere(change, term)
  }
}

// Leaving out the vacations gives no term another school's load change.
proof fn regular_is_in_step(rules: Rules, record: [Event], end: Int) {
  require 0 <= end <= record.size, makes_sense(rules, record)

  spec regular = without_vacations(record[..end])
  claim has_own_load(regular)
  claim if latest_move(record[..end]) is some(:term(term)) and not term.vacation {
    latest_move(regular) == :term(term)
  }

  if end > 0 { regular_is_in_step(rules, record, end - 1) }
}
