// Why a day with no bars has the average and the previous term's credits that are due.
part of lemmas

pub proof fn why_cleared_has_the_average(
  rules: Rules,
  history: History,
  on: Date,
  report: SportReport,
) {
  claim if certify(rules, history, on) returns issued
      and issued.sports.has(report)
      and is_cleared_on(report, on) {
    every at, checkpoint in rules.checkpoints {
      if checkpoint.gpa is some(required) and issued.checkpoints[at].when_due is not none {
        has_average(history.events, required, on)
          or is_granted_by(history.events, :gpa(checkpoint.before_term), on)
      }
    }
  }

  if certify(rules, history, on) returns issued
      and issued.sports.has(report)
      and is_cleared_on(report, on)
      and history.in_order() returns record {
    nothing_bars(report, rules, record, on)
    prove are_the_checkpoints(issued.checkpoints, rules, as_of(record, on))
    prove every at, checkpoint in rules.checkpoints {
      if checkpoint.gpa is some(required) and issued.checkpoints[at].when_due is not none {
        has_average(history.events, required, on)
          or is_granted_by(history.events, :gpa(checkpoint.before_term), on)
      }
    } by {
      if checkpoint.gpa is some(required) and issued.checkpoints[at].when_due is not none {
        average_holds(rules, history.events, record, checkpoint, required, report.sport, on)
      }
    }
  }
}

pub proof fn why_cleared_has_the_term_credits(
  rules: Rules,
  history: History,
  earlier: Term,
  later: Term,
  on: Date,
  report: SportReport,
) {
  require are_latest_two(rules, history.events, earlier, later, on)
  claim if certify(rules, history, on) returns issued
      and issued.sports.has(report)
      and is_cleared_on(report, on)
      and rules.term_credits is some(required) {
    earned_by(history.events, earlier.date, on) >= required.units
      or is_granted_by(history.events, :term(earlier.date), on)
  }

  if certify(rules, history, on) returns issued
      and issued.sports.has(report)
      and is_cleared_on(report, on)
      and rules.term_credits is some(required)
      and history.in_order() returns record {
    nothing_bars(report, rules, record, on)
    previous_is_earlier(rules, history.events, record, earlier, later, on)
    minimum_holds(rules, history.events, record, earlier.date, required, report.sport, on)
  }
}

proof fn nothing_bars(report: SportReport, rules: Rules, record: [Event], on: Date) {
  require has_the_week(report, rules, record, on), is_cleared_on(report, on)
  claim every bar: Bar { not is_bar(bar, rules, as_of(record, on), report.sport, on) }
}

proof fn average_holds(
  rules: Rules,
  events: [Event],
  record: [Event],
  checkpoint: Checkpoint,
  required: Gpa,
  sport: Str,
  on: Date,
) {
  require is_permutation(record, events),
    rules.checkpoints.has(checkpoint),
    checkpoint.gpa == required
  require when_due(rules, as_of(record, on), checkpoint) is not none
  require every bar: Bar { not is_bar(bar, rules, as_of(record, on), sport, on) }
  claim has_average(events, required, on) or is_granted_by(events, :gpa(checkpoint.before_term), on)

  past = as_of(record, on)
  sums_by_date(events, record, on)
  if gpa_units(past) < required.units {
    low = LowGpa { before_term: checkpoint.before_term, required, gpa: Gpa.units(gpa_units(past)) }
    prove not is_bar(:low_gpa(low), rules, past, sport, on)
    prove is_waived(past, :gpa(checkpoint.before_term))
  }
}

proof fn sums_by_date(events: [Event], record: [Event], day: Date) {
  require is_permutation(record, events)
  claim graded_units(as_of(record, day)) == graded_by(events, day)
  claim point_units(as_of(record, day)) == points_by(events, day)
  claim every term: Date {
    term_units(as_of(record, day), term) == earned_by(events, term, day)
  }
}

// After a full-time term begins, no load change or vacation term counts as another.
proof fn counted_once(rules: Rules, record: [Event], term: Term, at: Int, end: Int) {
  require 0 <= at < end <= record.size, record[at] == :term(term), begins_full_time(rules, term)
  require every later in at + 1..end {
    if record[later] is :term(other) { other.vacation }
  }

  claim counted_terms(rules, record[..end]) == counted_terms(rules, record[..at]) + [term.date]
  claim has_been_full_time(rules, without_vacations(record[..end]))

  if end > at + 1 { counted_once(rules, record, term, at, end - 1) }
}

proof fn previous_is_earlier(
  rules: Rules,
  events: [Event],
  record: [Event],
  earlier: Term,
  later: Term,
  on: Date,
) {
  require is_record_of(record, events, rules), are_latest_two(rules, events, earlier, later, on)
  claim previous_term(rules, as_of(record, on)) == earlier.date

  prove record.has(:term(earlier)), record.has(:term(later))

  if record.find(:term(earlier)) is some(first) and record.find(:term(later)) is some(second) {
    end = as_of(record, on).size
    as_of_is_start(record, on)
    prove as_of(record, on).has(:term(later))
    prove first < second < end
    prove every at in first + 1..end {
      if at != second and record[at] is :term(other) { other.vacation }
    } by {
      prove events.has(record[at]), earlier.date <= record[at].date() <= on
      no_clash_at(rules, events, record, first, at)
      if at != second {
        no_clash_at(rules, events, record, min(at, second), max(at, second))
      }
    }

    counted_once(rules, record, earlier, first, second)
    counted_once(rules, record, later, second, end)
  }
}

proof fn minimum_holds(
  rules: Rules,
  events: [Event],
  record: [Event],
  term: Date,
  required: Credits,
  sport: Str,
  on: Date,
) {
  require is_permutation(record, events), rules.term_credits == required
  require previous_term(rules, as_of(record, on)) == term
  require every bar: Bar { not is_bar(bar, rules, as_of(record, on), sport, on) }
  claim earned_by(events, term, on) >= required.units or is_granted_by(events, :term(term), on)

  past = as_of(record, on)
  if term_units(past, term) < required.units {
    short = ShortTerm { term, required, credits: Credits.units(term_units(past, term)) }
    prove not is_bar(:short_term(short), rules, past, sport, on)
    prove is_waived(past, :term(term))
  }
}
