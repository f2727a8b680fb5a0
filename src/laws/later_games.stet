// What one more game does to a record that may have later ones.
part of lemmas

pub proof fn why_free_game_costs_nothing(
  rules: Rules,
  history: History,
  played: History,
  game: Game,
  on: Date,
  until: Date,
) {
  require is_permutation(played.events, history.events + [:game(game)]), not game.exhibition
  require game.date <= until, has_no_game_after(history.events, game.sport, until)
  claim if certify(rules, history, on) returns told
      and certify(rules, history, until) returns before
      and certify(rules, played, until) returns after {
    every at, report in told.sports {
      cost_nothing(report, before.sports[at], after.sports[at], game)
    }
  }

  if certify(rules, history, on) returns told
      and certify(rules, history, until) returns before
      and certify(rules, played, until) returns after
      and history.in_order() returns earlier
      and played.in_order() returns later {
    prove before.sports.size == told.sports.size, after.sports.size == told.sports.size
    prove every at, report in told.sports {
      cost_nothing(report, before.sports[at], after.sports[at], game)
    } by {
      prove before.sports.map(sport => sport.sport)[at] == report.sport,
        after.sports.map(sport => sport.sport)[at] == report.sport
      free_game_of_sport(
        report,
        before.sports[at],
        after.sports[at],
        rules,
        earlier,
        later,
        game,
        on,
        until,
      )
    }
  }
}

pub proof fn why_costly_game_spends_season(
  rules: Rules,
  history: History,
  played: History,
  game: Game,
  on: Date,
  last: Date,
) {
  require is_permutation(played.events, history.events + [:game(game)]), not game.exhibition
  require is_last_game_day(rules, played.events, game, last)
  claim if certify(rules, history, on) returns told
      and certify(rules, history, game.date) returns before
      and certify(rules, played, game.date) returns after
      and certify(rules, history, last) returns last_before
      and certify(rules, played, last) returns last_after {
    every at, report in told.sports {
      if warns_of(report, game) {
        has_one_more(before.sports[at], after.sports[at])
          or has_one_more(last_before.sports[at], last_after.sports[at])
      }
    }
  }

  if certify(rules, history, on) returns told
      and certify(rules, history, game.date) returns before
      and certify(rules, played, game.date) returns after
      and certify(rules, history, last) returns last_before
      and certify(rules, played, last) returns last_after
      and history.in_order() returns earlier
      and played.in_order() returns later {
    prove before.sports.size == told.sports.size, after.sports.size == told.sports.size
    prove last_before.sports.size == told.sports.size, last_after.sports.size == told.sports.size
    prove is_last_game_day(rules, later, game, last)
    prove every at, report in told.sports {
      if warns_of(report, game) {
        has_one_more(before.sports[at], after.sports[at])
          or has_one_more(last_before.sports[at], last_after.sports[at])
      }
    } by {
      prove told.sports.map(sport => sport.sport)[at] == game.sport
      prove before.sports.map(sport => sport.sport)[at] == game.sport,
        after.sports.map(sport => sport.sport)[at] == game.sport
      prove last_before.sports.map(sport => sport.sport)[at] == game.sport,
        last_after.sports.map(sport => sport.sport)[at] == game.sport
      warning_holds(report, rules, earlier, later, game, on, last)
      added_by(before.sports[at], after.sports[at], rules, earlier, later, game, game.date)
      added_by(last_before.sports[at], last_after.sports[at], rules, earlier, later, game, last)
    }
  }
}

pub proof fn why_forecast_comes_true(
  rules: Rules,
  history: History,
  played: History,
  game: Game,
  on: Date,
) {
  require is_permutation(played.events, history.events + [:game(game)]), not game.exhibition
  claim if certify(rules, history, on) returns told
      and certify(rules, history, game.date) returns before
      and certify(rules, played, game.date) returns after {
    every at, report in told.sports {
      came_true(report, before.sports[at], after.sports[at], game, history.events)
    }
  }

  if certify(rules, history, on) returns told
      and certify(rules, history, game.date) returns before
      and certify(rules, played, game.date) returns after
      and history.in_order() returns earlier
      and played.in_order() returns later {
    prove before.sports.size == told.sports.size, after.sports.size == told.sports.size
    prove every at, report in told.sports {
      came_true(report, before.sports[at], after.sports[at], game, history.events)
    } by {
      prove before.sports.map(sport => sport.sport)[at] == report.sport,
        after.sports.map(sport => sport.sport)[at] == report.sport
      forecast_of_sport(
        report,
        before.sports[at],
        after.sports[at],
        rules,
        history.events,
        earlier,
        later,
        game,
        on,
      )
    }
  }
}

proof fn forecast_of_sport(
  told: SportReport,
  before: SportReport,
  after: SportReport,
  rules: Rules,
  events: [Event],
  earlier: [Event],
  later: [Event],
  game: Game,
  on: Date,
) {
  require is_permutation(earlier, events), is_permutation(later, earlier + [:game(game)])
  require before.sport == told.sport, after.sport == told.sport, not game.exhibition
  require has_the_week(told, rules, earlier, on)
  require has_the_seasons(before, rules, as_of(earlier, game.date))
  require has_the_seasons(after, rules, as_of(later, game.date))
  claim came_true(told, before, after, game, events)

  one_more_game(rules, earlier, later, game, game.date)
  if has_no_game_after(events, game.sport, game.date) {
    all_games_count(rules, earlier, game, game.date)
    last_free_game(rules, as_of(earlier, game.date), game, game.date)
  }
}

proof fn free_game_of_sport(
  told: SportReport,
  before: SportReport,
  after: SportReport,
  rules: Rules,
  earlier: [Event],
  later: [Event],
  game: Game,
  on: Date,
  until: Date,
) {
  require is_permutation(later, earlier + [:game(game)]), not game.exhibition
  require game.date <= until, has_no_game_after(earlier, game.sport, until)
  require before.sport == told.sport, after.sport == told.sport
  require has_the_week(told, rules, earlier, on)
  require has_the_seasons(before, rules, as_of(earlier, until))
  require has_the_seasons(after, rules, as_of(later, until))
  claim cost_nothing(told, before, after, game)

  one_more_game(rules, earlier, later, game, until)
  stays_free(rules, earlier, game, until)
}

proof fn added_by(
  before: SportReport,
  after: SportReport,
  rules: Rules,
  earlier: [Event],
  later: [Event],
  game: Game,
  until: Date,
) {
  require is_permutation(later, earlier + [:game(game)]), game.date <= until, not game.exhibition
  require before.sport == game.sport, after.sport == game.sport
  require has_the_seasons(before, rules, as_of(earlier, until))
  require has_the_seasons(after, rules, as_of(later, until))
  claim has_one_more(before, after)
    == (seasons_added(rules, as_of(earlier, until), game.sport, game.date) == 1)

  one_more_game(rules, earlier, later, game, until)
}

proof fn one_more_game(rules: Rules, earlier: [Event], later: [Event], game: Game, until: Date) {
  require is_permutation(later, earlier + [:game(game)]), game.date <= until, not game.exhibition

  spec (without, actual) = (as_of(earlier, until), as_of(later, until))
  claim seasons_spent(rules, actual, game.sport)
    == seasons_spent(rules, without, game.sport)
      + seasons_added(rules, without, game.sport, game.date)

  order_is_ignored(rules, actual, without + [:game(game)], game.sport)
}

proof fn order_is_ignored(rules: Rules, a: [Event], b: [Event], sport: Str) {
  require is_permutation(a, b)
  claim seasons_spent(rules, a, sport) == seasons_spent(rules, b, sport)

  prove every year in range_list(-1, 10_000) {
    is_spent(rules, a, sport, year) == is_spent(rules, b, sport, year)
  }
}

proof fn all_games_count(rules: Rules, record: [Event], game: Game, until: Date) {
  require has_no_game_after(record, game.sport, until)

  spec year = rules.academic_year(game.date)
  claim game_count(rules, as_of(record, until), game.sport, year)
    == game_count(rules, record, game.sport, year)
}

// A game can only change whether its own year is spent, whatever its place in the record.
proof fn only_its_year(rules: Rules, record: [Event], game: Game) {
  require not game.exhibition

  spec (longer, sport, year) = (record + [:game(game)], game.sport, rules.academic_year(game.date))
  claim seasons_added(rules, record, sport, game.date)
    == Int(is_spent(rules, longer, sport, year)) - Int(is_spent(rules, record, sport, year))

  years = range_list(-1, 10_000)

  count_differs_at(
    years,
    year + 1,
    other => is_spent(rules, longer, sport, other),
    other => is_spent(rules, record, sport, other),
  )
}

// A game that's one too many has spent the season by the end of any day with a game of that year.
proof fn last_free_game(rules: Rules, record: [Event], game: Game, last: Date) {
  require every event in record { event.date() <= last }, not game.exhibition
  require (record + [:game(game)]).has(:game(Game { date: last, sport: game.sport }))
  require rules.academic_year(last) == rules.academic_year(game.date)
  claim if game_count(rules, record, game.sport, rules.academic_year(game.date))
      == free_games_of(rules, game.sport) {
    seasons_added(rules, record, game.sport, game.date) == 1
  }

  only_its_year(rules, record, game)
}

proof fn warning_holds(
  told: SportReport,
  rules: Rules,
  earlier: [Event],
  later: [Event],
  game: Game,
  on: Date,
  last: Date,
) {
  require is_permutation(later, earlier + [:game(game)]), is_last_game_day(rules, later, game, last)
  require has_the_week(told, rules, earlier, on), warns_of(told, game), not game.exhibition
  claim game.date <= last
  claim seasons_added(rules, as_of(earlier, game.date), game.sport, game.date) == 1
    or seasons_added(rules, as_of(earlier, last), game.sport, game.date) == 1

  (sport, year, then) = (game.sport, rules.academic_year(game.date), as_of(earlier, last))
  prove is_the_forecast(true, rules, earlier, sport, game.date)
  prove later.has(:game(game))
  prove every event in earlier {
    if is_game_of(rules, event, sport, year) { event.date() <= last }
  }

  prove game_count(rules, then, sport, year) == game_count(rules, earlier, sport, year)
  prove (then + [:game(game)]).has(:game(Game { date: last, sport }))
  last_free_game(rules, then, game, last)
}

proof fn stays_free(rules: Rules, record: [Event], game: Game, until: Date) {
  require game.date <= until, has_no_game_after(record, game.sport, until), not game.exhibition
  claim if is_the_forecast(false, rules, record, game.sport, game.date) {
    seasons_added(rules, as_of(record, until), game.sport, game.date) == 0
  }

  all_games_count(rules, record, game, until)
  only_its_year(rules, as_of(record, until), game)
  only_its_year(rules, as_of(record, game.date), game)
  spent_at_once(rules, record, game, until)
}

// If a game spends a season that was given back, it does so on its own day.
proof fn spent_at_once(rules: Rules, record: [Event], game: Game, until: Date) {
  require game.date <= until, has_no_game_after(record, game.sport, until), not game.exhibition

  spec (sport, year) = (game.sport, rules.academic_year(game.date))
  spec (then, now) = (as_of(record, until), as_of(record, game.date))
  spec spends_again = not is_brief(rules, then, sport, year)
    and not is_spent(rules, then, sport, year)
    and is_spent(rules, then + [:game(game)], sport, year)
  claim if spends_again {
    not is_spent(rules, now, sport, year) and is_spent(rules, now + [:game(game)], sport, year)
  }

  if spends_again {
    prove every event in then {
      if is_waiver_of(event, sport, year) { event.date() <= game.date }
    }

    prove every event in record {
      if is_game_of(rules, event, sport, year) { event.date() <= game.date }
    }

    prove game_count(rules, now, sport, year) == game_count(rules, record, sport, year)
    all_games_count(rules, record, game, until)
    prove every event in now { then.has(event) }
    prove every event in then {
      if is_waiver_of(event, sport, year) { now.has(event) }
    }
  }
}
