// What the claims in standing.stet say of the clock, of games and of waivers. Each guards its rule
// directly, by comparing standings, and doesn't rest on their agreeing with the rulebook.
part of standing

// The clock.

// The clock started on the first day of full-time study at any school, if there has been one.
pub spec fn starts_with_study(clock: EligibilityClock?, rules: Rules, events: [Event]) -> Bool {
  match clock {
    none => every event in events { not makes_full_time(rules, event) }
    some(running) => (any event in events {
      makes_full_time(rules, event) and event.date() == running.started
    })
      and every event in events {
        if makes_full_time(rules, event) { running.started <= event.date() }
      }
  }
}

// The clock runs once there has been a full-time term.
spec fn Standing.is_consistent(self) -> Bool {
  (@clock is none) == @term_credits.full_time.is_empty()
    and if @enrollment.full_time_ends is not none or @enrollment.term?.was_ever_full_time == true {
      @clock is not none
    }
}

// A clock that wasn't running starts on the day of full-time study, and on no other.
spec fn starts_clock_on_time(
  before: Standing,
  after: Standing,
  rules: Rules,
  event: Event,
) -> Bool {
  if before.clock is none {
    if makes_full_time(rules, event) and not is_vacation(before.record, event) {
      after.clock is some(clock) and clock.started == event.date()
    } else {
      after.clock is none
    }
  }
}

// Nothing restarts a clock, and only a waiver that names it moves its end.
spec fn keeps_clock_running(before: Standing, after: Standing, event: Event) -> Bool {
  if before.clock is some(was) {
    after.clock is some(now)
      and now.started == was.started
      and now.last_day >= was.last_day
      and (now == was or (event is :waiver(waiver) and waiver.restores is :clock_days(_)))
  }
}

spec fn keeps_clock_and_full_time(before: Standing, after: Standing) -> Bool {
  after.clock == before.clock
    and after.enrollment.full_time_ends == before.enrollment.full_time_ends
}

// All that goes with the athlete to a new school.
spec fn carries_over(before: Standing, after: Standing) -> Bool {
  after.clock == before.clock
    and identical(after.seasons, before.seasons)
    and identical(after.grades, before.grades)
    and identical(after.term_credits, before.term_credits)
}

// Games.

// The seven conditions for competing.
pub spec fn is_eligible(standing: Standing, rules: Rules, sport: Str, day: Date) -> Bool {
  (progress, season) = (standing.progress, season_of(rules, sport, day))
  is_enrolled = standing.enrollment.full_time_ends is some(ends)
    and day.day_number() <= ends.day_number() + rules.break_days
  is_in_time = if standing.clock is some(clock) { day <= clock.last_day } else { true }
  has_season =
    standing.seasons.used(sport) - Int(standing.seasons.is_used(season)) < rules.seasons_per_sport
  has_credits = every checkpoint in rules.checkpoints {
    progress.numbered_terms.size < checkpoint.before_term
      or progress.credits >= checkpoint.credits
      or progress.waived_checkpoints.has(checkpoint.before_term)
  }

  has_grades = every checkpoint in rules.checkpoints {
    progress.numbered_terms.size < checkpoint.before_term
      or (standing.grades.average else 0) >= (checkpoint.gpa else 0)
      or standing.grades.waived_checkpoints.has(checkpoint.before_term)
  }

  terms = standing.term_credits
  previous = terms.full_time.get(terms.full_time.size - 2)
  has_term_credits = if previous is some(term) and rules.term_credits is some(minimum) {
    terms.credits(term) >= minimum or terms.waived.has(term)
  }

  has_waited = every wait in standing.transfers.waits { day > wait.last_day }

  is_enrolled
    and is_in_time
    and has_season
    and has_credits
    and has_grades
    and has_term_credits
    and has_waited
}

// An ordinary game adds one to its own season's games, and nothing else changes any season's.
spec fn counts_game_once(before: Standing, after: Standing, rules: Rules, event: Event) -> Bool {
  every id: SeasonId {
    after.seasons.games(id)
      == before.seasons.games(id) + Int(is_game_of(rules, event, id.sport, id.year))
  }
}

// No ordinary game is lost, counted twice or charged to another season.
spec fn counts_every_game(seasons: Seasons, rules: Rules, events: [Event]) -> Bool {
  every id: SeasonId {
    seasons.games(id) == events.count(event => is_game_of(rules, event, id.sport, id.year))
  }
}

// A game is reported exactly when the athlete wasn't eligible, and no report is ever withdrawn.
spec fn reports_if_barred(before: Standing, after: Standing, rules: Rules, game: Game) -> Bool {
  if is_eligible(before, rules, game.sport, game.date) {
    after.violations == before.violations
  } else {
    bars = before.bars(rules, game.sport, game.date)
    after.violations == before.violations + [Violation { date: game.date, sport: game.sport, bars }]
  }
}

// However the clock was extended, no game after its end goes unreported.
spec fn reports_games_off_clock(standing: Standing, events: [Event]) -> Bool {
  every event in events {
    if event is :game(game) and not is_on_clock(standing.clock, game.date) {
      is_reported(standing.violations, game)
    }
  }
}

pub spec fn is_on_clock(clock: EligibilityClock?, day: Date) -> Bool {
  clock is some(running) and day <= running.last_day
}

pub spec fn is_reported(violations: [Violation], game: Game) -> Bool {
  any violation in violations {
    violation.date == game.date and violation.sport == game.sport
  }
}

// Waivers.

// All that the relief doesn't name is as it was.
spec fn changes_only(relief: Relief, before: Standing, after: Standing) -> Bool {
  keeps_seasons = every id: SeasonId {
    after.seasons.games(id) == before.seasons.games(id)
      and (relief == :season(id) or after.seasons.played.get(id) == before.seasons.played.get(id))
  }

  keeps_clock = relief is :clock_days(_) or after.clock == before.clock
  keeps_checkpoints = every term: Int {
    (relief is :checkpoint(named) and named == term)
      or after.progress.waived_checkpoints.has(term) == before.progress.waived_checkpoints.has(term)
  }

  keeps_averages = every term: Int {
    (relief is :gpa(named) and named == term)
      or after.grades.waived_checkpoints.has(term) == before.grades.waived_checkpoints.has(term)
  }

  keeps_minimums = every term: Date {
    (relief is :term(named) and named == term)
      or after.term_credits.waived.has(term) == before.term_credits.waived.has(term)
  }

  keeps_waits = after.transfers.waits == before.transfers.waits
    or (relief is :transfer(date)
      and after.transfers.waits == before.transfers.waits.filter(wait => wait.transfer != date))

  keeps_record = after.enrollment == before.enrollment
    and after.progress.credits == before.progress.credits
    and after.progress.numbered_terms == before.progress.numbered_terms
    and after.grades.graded == before.grades.graded
    and after.grades.points == before.grades.points
    and after.grades.average == before.grades.average
    and identical(after.term_credits.earned, before.term_credits.earned)
    and after.term_credits.begun == before.term_credits.begun
    and after.term_credits.full_time == before.term_credits.full_time
    and identical(after.transfers.dates, before.transfers.dates)
    and identical(after.exhibitions, before.exhibitions)

  keeps_seasons
    and keeps_clock
    and keeps_checkpoints
    and keeps_averages
    and keeps_minimums
    and keeps_waits
    and keeps_record
}

// A waiver either restores what it names, or else changes nothing and is listed.
spec fn is_granted_or_listed(
  waiver: Waiver,
  rules: Rules,
  before: Standing,
  after: Standing,
) -> Bool {
  if applies(waiver, rules, before) {
    is_granted(waiver, before, after) and after.idle_waivers == before.idle_waivers
  } else {
    after == Standing { ..before, idle_waivers: after.idle_waivers, record: after.record }
      and after.idle_waivers == before.idle_waivers + [waiver]
  }
}

// Whether there's anything for the waiver to restore.
pub spec fn applies(waiver: Waiver, rules: Rules, standing: Standing) -> Bool {
  match waiver.restores {
    :season(id) => standing.seasons.is_used(id)
    :clock_days(_) => standing.clock is not none
    :checkpoint(term) => not standing.progress.waived_checkpoints.has(term)
      and any checkpoint in rules.checkpoints { checkpoint.before_term == term }
    :gpa(term) => not standing.grades.waived_checkpoints.has(term)
      and any checkpoint in rules.checkpoints {
        checkpoint.before_term == term and checkpoint.gpa is not none
      }
    :term(term) => rules.term_credits is not none
      and standing.term_credits.full_time.has(term)
      and not standing.term_credits.waived.has(term)
    :transfer(date) => any wait in standing.transfers.waits {
      wait.transfer == date and waiver.date <= wait.last_day
    }
  }
}

// What the waiver names has been restored, in full and no further.
spec fn is_granted(waiver: Waiver, before: Standing, after: Standing) -> Bool {
  match waiver.restores {
    :season(id) => after.seasons.played.get(id)?.status == :restored
      and after.seasons.used(id.sport) == before.seasons.used(id.sport) - 1
    :clock_days(days) => before.clock is some(was)
      and after.clock is some(now)
      and now.started == was.started
      and time.days_between(was.last_day, now.last_day) == days
    :checkpoint(term) => after.progress.waived_checkpoints.has(term)
    :gpa(term) => after.grades.waived_checkpoints.has(term)
    :term(term) => after.term_credits.waived.has(term)
    :transfer(date) => (any wait in before.transfers.waits {
      wait.transfer == date and waiver.date <= wait.last_day
    }) and every wait in after.transfers.waits { wait.transfer != date }
  }
}
