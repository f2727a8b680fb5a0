// Why the games that are reported are those on the days that the week shows as barred.
part of lemmas

pub proof fn why_reports_match_week(rules: Rules, history: History, on: Date) {
  claim if certify(rules, history, on) returns issued {
    every report in issued.sports {
      has_matching_reports(report, issued.violations, history.events)
    }
  }

  if certify(rules, history, on) returns issued and history.in_order() returns ordered {
    prove every report in issued.sports {
      has_matching_reports(report, issued.violations, history.events)
    } by {
      matching_reports(report, issued.violations, rules, history.events, ordered, on)
    }
  }
}

proof fn matching_reports(
  report: SportReport,
  violations: [Violation],
  rules: Rules,
  events: [Event],
  ordered: [Event],
  on: Date,
) {
  require is_permutation(ordered, events)
  require are_the_violations(violations, rules, ordered), has_the_week(report, rules, ordered, on)
  claim has_matching_reports(report, violations, events)

  prove every day in report.week {
    game = Game { date: day.date, sport: report.sport }
    is_reported(violations, game) == (has_played(ordered, game) and not day.bars.is_empty())
  } by {
    reported_if_barred(violations, day.bars, rules, ordered, Game {
      date: day.date,
      sport: report.sport,
    })
  }
}
