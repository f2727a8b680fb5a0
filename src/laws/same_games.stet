// Why two histories that differ only in their exhibitions have the same seasons and forecasts.
part of lemmas

pub proof fn why_exhibitions_cost_nothing(
  rules: Rules,
  history: History,
  altered: History,
  on: Date,
) {
  require is_permutation(without_exhibitions(history.events), without_exhibitions(altered.events))
  claim if certify(rules, history, on) returns before
      and certify(rules, altered, on) returns after {
    every at, report in before.sports {
      has_same_seasons(report, after.sports[at]) and has_same_forecasts(report, after.sports[at])
    }
  }

  if certify(rules, history, on) returns before
      and certify(rules, altered, on) returns after
      and history.in_order() returns record
      and altered.in_order() returns other {
    prove before.sports.size == after.sports.size
    prove is_same_play(record, other)
    prove every at, report in before.sports {
      has_same_seasons(report, after.sports[at]) and has_same_forecasts(report, after.sports[at])
    } by {
      prove after.sports.map(sport => sport.sport)[at] == report.sport
      same_seasons(report, after.sports[at], rules, as_of(record, on), as_of(other, on))
      same_forecasts(report, after.sports[at], rules, record, other, on)
    }
  }
}

spec fn is_same_play(record: [Event], other: [Event]) -> Bool {
  is_permutation(without_exhibitions(record), without_exhibitions(other))
}

proof fn same_year(rules: Rules, record: [Event], other: [Event], sport: Str, year: Int) {
  require is_same_play(record, other)
  claim game_count(rules, record, sport, year) == game_count(rules, other, sport, year)
  claim is_spent(rules, record, sport, year) == is_spent(rules, other, sport, year)

  (a, b) = (without_exhibitions(record), without_exhibitions(other))
  prove game_count(rules, record, sport, year) == game_count(rules, a, sport, year)
  prove game_count(rules, other, sport, year) == game_count(rules, b, sport, year)
  prove is_spent(rules, record, sport, year) == is_spent(rules, a, sport, year)
  prove is_spent(rules, other, sport, year) == is_spent(rules, b, sport, year)
}

proof fn same_total(rules: Rules, record: [Event], other: [Event], sport: Str) {
  require is_same_play(record, other)
  claim seasons_spent(rules, record, sport) == seasons_spent(rules, other, sport)

  prove every year in range_list(-1, 10_000) {
    is_spent(rules, record, sport, year) == is_spent(rules, other, sport, year)
  } by {
    same_year(rules, record, other, sport, year)
  }
}

proof fn same_seasons(
  report: SportReport,
  other_report: SportReport,
  rules: Rules,
  record: [Event],
  other: [Event],
) {
  require is_same_play(record, other), report.sport == other_report.sport
  require has_the_seasons(report, rules, record), has_the_seasons(other_report, rules, other)
  claim has_same_seasons(report, other_report)

  same_total(rules, record, other, report.sport)
  prove every season in report.seasons { other_report.seasons.has(season) } by {
    same_year(rules, record, other, report.sport, season.year)
  }

  prove every season in other_report.seasons { report.seasons.has(season) } by {
    same_year(rules, record, other, report.sport, season.year)
  }
}

proof fn same_forecast(
  spends: Bool,
  other_spends: Bool,
  rules: Rules,
  record: [Event],
  other: [Event],
  sport: Text,
  day: Date,
) {
  require is_same_play(record, other), is_the_forecast(spends, rules, record, sport, day)
  require is_the_forecast(other_spends, rules, other, sport, day)
  claim spends == other_spends

  game = Event.game(Game { date: day, sport })
  same_total(rules, as_of(record, day), as_of(other, day), sport)
  same_total(rules, as_of(record, day) + [game], as_of(other, day) + [game], sport)
  same_year(rules, record, other, sport, rules.academic_year(day))
}

proof fn same_forecasts(
  report: SportReport,
  other_report: SportReport,
  rules: Rules,
  record: [Event],
  other: [Event],
  on: Date,
) {
  require is_same_play(record, other), report.sport == other_report.sport
  require has_the_week(report, rules, record, on), has_the_week(other_report, rules, other, on)
  claim has_same_forecasts(report, other_report)

  prove every at, day in report.week {
    day.next_game_spends_season == other_report.week[at].next_game_spends_season
  } by {
    same_forecast(
      day.next_game_spends_season,
      other_report.week[at].next_game_spends_season,
      rules,
      record,
      other,
      report.sport,
      day.date,
    )
  }
}
