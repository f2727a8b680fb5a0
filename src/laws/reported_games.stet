// Why the games that are reported are those on the days that the week shows as barred.
part of laws

proof fn matching_reports(
  report: SportReport,
  violations: [Violation],
  rules: Rules,
  events: [Event],
  ordered: [Event],
  on: Date,
) {
  require is_permutation(ordered, events)
  require are_the_violations(violations, rules, ordered), has_the_week(report, rules, ordered, on)
  claim has_matching_reports(report, violations, events)

  prove every day in report.week {
    game = Game { date: day.date, sport: report.sport }
    is_reported(violations, game) == (has_played(ordered, game) and not day.bars.is_empty())
  } by {
    reported_if_barred(violations, day.bars, rules, ordered, Game {
      date: day.date,
      sport: report.sport,
    })
  }
}
