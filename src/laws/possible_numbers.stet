// Why a history that's accepted can't give a certificate an impossible number.
part of lemmas

pub proof fn why_averages_are_on_the_scale(rules: Rules, history: History, on: Date) {
  claim if certify(rules, history, on) returns issued {
    (issued.gpa else 0) <= rules.top_gpa
      and (every violation in issued.violations { are_on_the_scale(violation.bars, rules) })
      and every report in issued.sports {
        every day in report.week { are_on_the_scale(day.bars, rules) }
      }
  }

  if certify(rules, history, on) returns issued and history.in_order() returns record {
    average_on_scale(rules, record, on)
    violations_on_scale(issued.violations, rules, record)
    prove every report in issued.sports {
      every day in report.week { are_on_the_scale(day.bars, rules) }
    } by {
      week_on_scale(report, rules, record, on)
    }
  }
}

pub proof fn why_enrollment_needs_a_recent_term(rules: Rules, history: History, on: Date) {
  claim if certify(rules, history, on) returns issued {
    every report in issued.sports { rests_on_recent_terms(report, rules, history.events) }
  }

  if certify(rules, history, on) returns issued and history.in_order() returns record {
    prove every report in issued.sports {
      rests_on_recent_terms(report, rules, history.events)
    } by {
      recent_terms_of_sport(report, rules, history.events, record, on)
    }
  }
}

proof fn points_on_scale(rules: Rules, record: [Event], end: Int) {
  require makes_sense(rules, record), 0 <= end <= record.size
  claim 100 * point_units(record[..end]) <= rules.top_gpa.units * graded_units(record[..end])

  if end > 0 { points_on_scale(rules, record, end - 1) }
}

proof fn average_on_scale(rules: Rules, record: [Event], day: Date) {
  require is_in_order(record), makes_sense(rules, record)
  claim gpa_units(as_of(record, day)) <= rules.top_gpa.units

  as_of_is_start(record, day)
  points_on_scale(rules, record, as_of(record, day).size)
}

proof fn bars_on_scale(bars: [Bar], rules: Rules, record: [Event], sport: Str, day: Date) {
  require is_in_order(record), makes_sense(rules, record)
  require are_the_bars(bars, rules, as_of(record, day), sport, day)
  claim are_on_the_scale(bars, rules)

  average_on_scale(rules, record, day)
}

proof fn violations_on_scale(violations: [Violation], rules: Rules, record: [Event]) {
  require is_in_order(record), makes_sense(rules, record)
  require are_the_violations(violations, rules, record)
  claim every violation in violations { are_on_the_scale(violation.bars, rules) } by {
    bars_on_scale(violation.bars, rules, record, violation.sport, violation.date)
  }
}

proof fn week_on_scale(report: SportReport, rules: Rules, record: [Event], on: Date) {
  require is_in_order(record), makes_sense(rules, record), has_the_week(report, rules, record, on)
  claim every day in report.week { are_on_the_scale(day.bars, rules) } by {
    bars_on_scale(day.bars, rules, record, report.sport, day.date)
  }
}

proof fn term_fits_a_year(rules: Rules, record: [Event], term: Term) {
  require makes_sense(rules, record), record.has(:term(term))
  claim time.days_between(term.date, term.ends) <= 365
}

proof fn recent_term_on(rules: Rules, events: [Event], record: [Event], day: Date) {
  require is_permutation(record, events), makes_sense(rules, record)
  claim if is_enrolled(rules, as_of(record, day), day) { has_recent_term(rules, events, day) }

  regular = without_vacations(as_of(record, day))
  regular_is_on_record(as_of(record, day))
  if latest_move(regular) is some(:term(term)) { term_fits_a_year(rules, record, term) }
}

proof fn recent_terms_of_sport(
  report: SportReport,
  rules: Rules,
  events: [Event],
  record: [Event],
  on: Date,
) {
  require is_permutation(record, events), makes_sense(rules, record)
  require has_the_week(report, rules, record, on)
  claim rests_on_recent_terms(report, rules, events)

  prove every day in report.week {
    day.bars.has(:not_full_time) or has_recent_term(rules, events, day.date)
  } by {
    recent_term_on(rules, events, record, day.date)
  }
}
