// A standing that agrees with its record gives the rulebook's answers.
part of agreement

pub proof fn bars_agree(standing: Standing, bars: [Bar], rules: Rules, sport: Str, day: Date) {
  require agrees(standing, rules)
  require every bar: Bar { bars.has(bar) == shows_bar(standing, bar, rules, sport, day) }
  claim are_the_bars(bars, rules, standing.record, sport, day)

  record = standing.record
  prove every checkpoint in rules.checkpoints {
    standing.progress.outcome(checkpoint) == outcome_of(rules, record, checkpoint)
  }

  prove standing.grades.counted_average().units == gpa_units(record)
  prove every checkpoint in rules.checkpoints {
    standing.gpa_outcome(checkpoint) == gpa_outcome_of(rules, record, checkpoint)
  }

  prove every short: ShortTerm {
    (standing.term_credits.shortfall(rules.term_credits) == short)
      == is_bar(:short_term(short), rules, record, sport, day)
  }

  prove season_agrees(standing.seasons, season_of(rules, sport, day), rules, record)
  prove every bar: Bar {
    shows_bar(standing, bar, rules, sport, day) == is_bar(bar, rules, record, sport, day)
  } by {
    cases bar
  }
}

pub proof fn forecast_agrees(
  standing: Standing,
  rules: Rules,
  name: Text,
  sport: Sport,
  day: Date,
) {
  require agrees(standing, rules), rules.sports.get(name) == sport
  require every event in standing.record { event.date() <= day }

  spec id = season_of(rules, name, day)
  claim seasons_added(rules, standing.record, name, day)
    == Int(standing.seasons.next_game_spends(id, sport.free_games))

  game = Event.game(Game { date: day, sport: name })
  prove season_agrees(standing.seasons, id, rules, standing.record)
  spent_after(rules, standing.record, game, name, id.year)
  total_after(rules, standing.record, game, name, id.year)
}

pub proof fn relief_agrees(standing: Standing, rules: Rules, waiver: Waiver) {
  require agrees(standing, rules)
  claim applies(waiver, rules, standing) == finds_relief(rules, standing.record, waiver) by {
    cases waiver.restores
  }

  // These steps keep the search short.
  if waiver.restores is :season(id) {
    prove season_agrees(standing.seasons, id, rules, standing.record)
    prove standing.seasons.is_used(id) == is_spent(rules, standing.record, id.sport, id.year)
  }

  // There's a clock once there has been full-time study.
  prove (standing.clock is not none)
    == any event in without_vacations(standing.record) { makes_full_time(rules, event) }
}

pub proof fn acceptance_agrees(standing: Standing, rules: Rules, event: Event) {
  require agrees(standing, rules)
  require every earlier in standing.record { may_follow(earlier, event) }
  claim accepts(standing, rules, event) == is_accepted(rules, standing.record, event)
}

// The record up to a day is the start of the whole, so it makes sense if the whole does.
pub proof fn start_makes_sense(rules: Rules, record: [Event], day: Date) {
  require is_in_order(record)
  claim if makes_sense(rules, record) { makes_sense(rules, as_of(record, day)) }

  as_of_is_start(record, day)
}

pub proof fn as_of_is_start(record: [Event], day: Date) {
  require is_in_order(record)
  claim as_of(record, day) == record[..as_of(record, day).size]

  if record.last() is some(last) {
    if last.date() <= day {
      filter_all(record, event => event.date() <= day)
    } else {
      as_of_is_start(record[..record.size - 1], day)
    }
  }
}
