// Promises to the athlete, proved by comparing real certificates and their parts. These use none of
// the rulebook's words, so they hold even if it has a mistake. None of this is built.
import time { Date }
import ./agreement { reported_if_barred }
import ./certificate { SportReport, certify, has_the_seasons, has_the_week }
import ./history { Event, Game, History }
import ./rulebook { are_the_violations, as_of, is_spent, seasons_spent }
import ./rules { Rules }
import ./standing { Violation, is_reported }

// Nobody is reported for a game on a day that the week clears, or let off for one that it bars.
pub proof fn reports_match_week(rules: Rules, history: History, on: Date) {
  claim if certify(rules, history, on) returns issued {
    every report in issued.sports {
      has_matching_reports(report, issued.violations, history.events)
    }
  }

  if certify(rules, history, on) returns issued and history.in_order() returns ordered {
    prove every report in issued.sports {
      has_matching_reports(report, issued.violations, history.events)
    } by {
      matching_reports(report, issued.violations, rules, history.events, ordered, on)
    }
  }
}

spec fn has_matching_reports(
  report: SportReport,
  violations: [Violation],
  events: [Event],
) -> Bool {
  opaque
  every day in report.week {
    game = Game { date: day.date, sport: report.sport }
    is_reported(violations, game) == (events.has(:game(game)) and not day.bars.is_empty())
  }
}

// The athlete is `told` a forecast for a day, and then plays that game, which may be listed
// anywhere. Their certificate for that day has one more season used if they were told so, and
// otherwise none.
pub proof fn forecast_comes_true(
  rules: Rules,
  history: History,
  played: History,
  game: Game,
  on: Date,
) {
  require is_permutation(played.events, history.events + [:game(game)])
  claim if certify(rules, history, on) returns told
      and certify(rules, history, game.date) returns before
      and certify(rules, played, game.date) returns after {
    every at, report in told.sports { came_true(report, before.sports[at], after.sports[at], game) }
  }

  if certify(rules, history, on) returns told
      and certify(rules, history, game.date) returns before
      and certify(rules, played, game.date) returns after
      and history.in_order() returns earlier
      and played.in_order() returns later {
    prove before.sports.size == told.sports.size, after.sports.size == told.sports.size
    prove every at, report in told.sports {
      came_true(report, before.sports[at], after.sports[at], game)
    } by {
      prove told.sports.map(sport => sport.sport)[at] == report.sport
      prove before.sports.map(sport => sport.sport)[at] == report.sport,
        after.sports.map(sport => sport.sport)[at] == report.sport
      forecast_of_sport(
        report,
        before.sports[at],
        after.sports[at],
        rules,
        earlier,
        later,
        game,
        on,
      )
    }
  }
}

spec fn came_true(told: SportReport, before: SportReport, after: SportReport, game: Game) -> Bool {
  opaque
  every day in told.week {
    if told.sport == game.sport and day.date == game.date {
      after.seasons_used == before.seasons_used + Int(day.next_game_spends_season)
    }
  }
}

// The athlete is `told` that a game won't spend a season, and plays it. Once every game on record
// has been played too, they've used no more seasons than if they had stayed out.
pub proof fn free_game_costs_nothing(
  rules: Rules,
  history: History,
  played: History,
  game: Game,
  on: Date,
  until: Date,
) {
  require is_permutation(played.events, history.events + [:game(game)])
  require game.date <= until, has_no_game_after(history.events, game.sport, until)
  claim if certify(rules, history, on) returns told
      and certify(rules, history, until) returns before
      and certify(rules, played, until) returns after {
    every at, report in told.sports { cost_nothing(report, before.sports[at], after.sports[at], game) }
  }
}

spec fn has_no_game_after(events: [Event], sport: Str, day: Date) -> Bool {
  every event in events {
    if event is :game(game) and game.sport == sport { game.date <= day }
  }
}

spec fn cost_nothing(told: SportReport, before: SportReport, after: SportReport, game: Game) -> Bool {
  opaque
  every day in told.week {
    if told.sport == game.sport and day.date == game.date and not day.next_game_spends_season {
      after.seasons_used == before.seasons_used
    }
  }
}

// The rest are steps toward those three.

proof fn matching_reports(
  report: SportReport,
  violations: [Violation],
  rules: Rules,
  events: [Event],
  ordered: [Event],
  on: Date,
) {
  require is_permutation(ordered, events)
  require are_the_violations(violations, rules, ordered), has_the_week(report, rules, ordered, on)
  claim has_matching_reports(report, violations, events)

  prove every day in report.week {
    game = Game { date: day.date, sport: report.sport }
    is_reported(violations, game) == (ordered.has(:game(game)) and not day.bars.is_empty())
  } by {
    reported_if_barred(violations, day.bars, rules, ordered, Game {
      date: day.date,
      sport: report.sport,
    })
  }
}

proof fn forecast_of_sport(
  told: SportReport,
  before: SportReport,
  after: SportReport,
  rules: Rules,
  earlier: [Event],
  later: [Event],
  game: Game,
  on: Date,
) {
  require is_permutation(later, earlier + [:game(game)])
  require before.sport == told.sport, after.sport == told.sport
  require has_the_week(told, rules, earlier, on)
  require has_the_seasons(before, rules, as_of(earlier, game.date))
  require has_the_seasons(after, rules, as_of(later, game.date))
  claim came_true(told, before, after, game)

  one_more_game(rules, earlier, later, game)
}

proof fn one_more_game(rules: Rules, earlier: [Event], later: [Event], game: Game) {
  require is_permutation(later, earlier + [:game(game)])

  spec (expected, actual) = (as_of(earlier, game.date) + [:game(game)], as_of(later, game.date))
  claim seasons_spent(rules, actual, game.sport) == seasons_spent(rules, expected, game.sport)

  order_is_ignored(rules, actual, expected, game.sport)
}

proof fn order_is_ignored(rules: Rules, a: [Event], b: [Event], sport: Str) {
  require is_permutation(a, b)
  claim seasons_spent(rules, a, sport) == seasons_spent(rules, b, sport)

  prove every year in range_list(-1, 10_000) {
    is_spent(rules, a, sport, year) == is_spent(rules, b, sport, year)
  }
}
