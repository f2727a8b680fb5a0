// The replay judges a game by the events before it, and the rulebook by all those up to the end of
// its day. These lemmas show that both report the same games.
part of agreement

proof fn game_keeps_clock(clock: EligibilityClock, rules: Rules, record: [Event], game: Game) {
  claim is_the_clock(clock, rules, record + [:game(game)]) == is_the_clock(clock, rules, record)

  regular = without_vacations(record)
  longer = regular + [:game(game)]
  prove without_vacations(record + [:game(game)]) == longer
  if regular.find_where(event => makes_full_time(rules, event)) is some(first) {
    prove longer[first..] == regular[first..] + [:game(game)]
  }
}

// A game changes nobody's bars on its own day, so the order of a day's games doesn't matter.
proof fn game_keeps_bars(rules: Rules, record: [Event], game: Game, sport: Str) {
  require every earlier in record { may_follow(earlier, :game(game)) }

  spec event = Event.game(game)
  spec longer = record + [event]
  claim every bar: Bar {
    is_bar(bar, rules, longer, sport, game.date) == is_bar(bar, rules, record, sport, game.date)
  }

  regular_after(record, event)
  term_after(rules, without_vacations(record), event)
  term_waivers_after(rules, record, event)
  waits_after(rules, record, event)
  total_after(rules, record, event, sport, rules.academic_year(game.date))
  prove every clock: EligibilityClock {
    is_the_clock(clock, rules, longer) == is_the_clock(clock, rules, record)
  } by {
    game_keeps_clock(clock, rules, record, game)
  }

  prove gpa_units(longer) == gpa_units(record),
    counted_terms(rules, longer) == counted_terms(rules, record)
  prove every term: Date { term_units(longer, term) == term_units(record, term) }
  prove every checkpoint in rules.checkpoints {
    gpa_outcome_of(rules, longer, checkpoint) == gpa_outcome_of(rules, record, checkpoint)
  }

  prove every checkpoint in rules.checkpoints {
    outcome_of(rules, longer, checkpoint) == outcome_of(rules, record, checkpoint)
  }
}

// No event changes the bars of a game that came before it, and nor does the game itself.
proof fn past_bars_stay(rules: Rules, record: [Event], event: Event, game: Game) {
  require every earlier in record { may_follow(earlier, event) }
  require any played in record + [event] { is_game_on(played, game.sport, game.date) }

  spec (before, after) = (as_of(record, game.date), as_of(record + [event], game.date))
  claim every bar: Bar {
    is_bar(bar, rules, after, game.sport, game.date)
      == is_bar(bar, rules, before, game.sport, game.date)
  }

  if event is :game(later) and later.date == game.date {
    game_keeps_bars(rules, before, later, game.sport)
  } else {
    prove after == before
  }
}

pub proof fn violations_after(
  before: [Violation],
  after: [Violation],
  rules: Rules,
  record: [Event],
  event: Event,
) {
  require every earlier in record { may_follow(earlier, event) }
  require are_the_violations(before, rules, record),
    is_violation_step(before, after, rules, record, event)

  spec longer = record + [event]
  claim are_the_violations(after, rules, longer)

  prove as_of(record, event.date()) == record by {
    filter_all(record, earlier => earlier.date() <= event.date())
  }

  prove every game: Game {
    after.count(violation => is_report_of(violation, game))
      == if is_cleared(rules, as_of(longer, game.date), game.sport, game.date) {
        0
      } else {
        longer.count(played => is_game_on(played, game.sport, game.date))
      }
  } by {
    if any played in longer { is_game_on(played, game.sport, game.date) } {
      past_bars_stay(rules, record, event, game)
      prove is_cleared(rules, as_of(longer, game.date), game.sport, game.date)
        == is_cleared(rules, as_of(record, game.date), game.sport, game.date)
    } else {
      prove record.count(played => is_game_on(played, game.sport, game.date)) == 0
    }
  }

  prove every violation in after {
    Violation { date, sport, bars } = violation
    (any played in longer { is_game_on(played, sport, date) })
      and are_the_bars(bars, rules, as_of(longer, date), sport, date)
  } by {
    prove are_the_bars(
      violation.bars,
      rules,
      as_of(record, violation.date),
      violation.sport,
      violation.date,
    )
    past_bars_stay(rules, record, event, Game { date: violation.date, sport: violation.sport })
  }
}

pub proof fn reported_if_barred(
  violations: [Violation],
  bars: [Bar],
  rules: Rules,
  record: [Event],
  game: Game,
) {
  require are_the_violations(violations, rules, record)
  require are_the_bars(bars, rules, as_of(record, game.date), game.sport, game.date)
  claim is_reported(violations, game)
    == ((any event in record { is_game_on(event, game.sport, game.date) }) and not bars.is_empty())

  prove if bars.first() is some(bar) {
    is_bar(bar, rules, as_of(record, game.date), game.sport, game.date)
  }

  prove is_cleared(rules, as_of(record, game.date), game.sport, game.date) == bars.is_empty()
}
