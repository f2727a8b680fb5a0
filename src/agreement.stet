// Says when each part of a standing is what the rulebook makes of a record. The replay keeps all of
// these true, which is how the rulebook reaches the certificate. None of this is built.
import time { Date }
import ./clock { EligibilityClock }
import ./enrollment { Enrollment }
import ./history { Event, Game, Relief, Waiver, is_in_order, may_follow }
import ./progress { Progress, TermStart }
import ./rulebook {
  are_the_bars, are_the_violations, as_of, as_start, brings_wait, credit_units, finds_relief,
  follows_on, full_time_terms, game_count, has_been_full_time, has_full_load, has_transfer_on,
  is_accepted, is_bar, is_brief, is_cleared, is_game_of, is_report_of, is_spent, is_the_clock,
  is_the_forecast, is_wait, is_waived, is_waiver_of, latest_load, latest_move, makes_full_time,
  makes_sense, opens_full_time_term, outcome_of, school_of, seasons_spent, status_of,
  stays_in_range, transfer_count, when_due,
}
import ./rules { AcademicYear, Checkpoint, Rules, Sport }
import ./seasons { Season, SeasonId, Seasons, Status }
import ./standing { Bar, Standing, Violation, applies, is_reported, season_of }
import ./transfers { Transfers, Wait }

pub spec fn agrees(standing: Standing, rules: Rules) -> Bool {
  record = standing.record
  is_the_clock(standing.clock, rules, record)
    and standing.progress.credits.units == credit_units(record)
    and term_agrees(standing.enrollment, rules, record)
    and starts_agree(standing.progress, rules, record)
    and excuses_agree(standing.progress, rules, record)
    and waits_agree(standing.transfers, rules, record)
    and seasons_agree(standing.seasons, rules, record)
}

pub spec fn term_agrees(enrollment: Enrollment, rules: Rules, record: [Event]) -> Bool {
  enrollment.school == school_of(record)
    and if latest_move(record) is some(:term(latest)) {
      enrollment.term is some(term)
        and term.ends == latest.ends
        and term.is_full_time == has_full_load(rules, record)
        and term.was_ever_full_time == has_been_full_time(rules, record)
        and term.load_changed
          == if latest_load(record) is some(:load_change(change)) {
            some(change.date)
          } else {
            none
          }
    } else {
      enrollment.term is none
    }
}

pub spec fn starts_agree(progress: Progress, rules: Rules, record: [Event]) -> Bool {
  opaque
  progress.term_starts.map(start => as_start(start)) == full_time_terms(rules, record)
}

pub spec fn excuses_agree(progress: Progress, rules: Rules, record: [Event]) -> Bool {
  opaque
  every checkpoint in rules.checkpoints {
    progress.waived_terms.has(checkpoint.before_term)
      == is_waived(record, :checkpoint(checkpoint.before_term))
  }
}

pub spec fn waits_agree(transfers: Transfers, rules: Rules, record: [Event]) -> Bool {
  opaque
  transfers.dates.size == transfer_count(record)
    and (every date: Date { transfers.dates.has(date) == has_transfer_on(record, date) })
    and (every wait: Wait { transfers.waits.has(wait) == is_wait(wait, rules, record) })
    and every date: Date {
      if brings_wait(rules, record, date) {
        any wait in transfers.waits { wait.transfer == date }
      }
    }
}

pub spec fn seasons_agree(seasons: Seasons, rules: Rules, record: [Event]) -> Bool {
  opaque
  (every id: SeasonId { season_agrees(seasons, id, rules, record) })
    and every sport: Text { seasons.used(sport) == seasons_spent(rules, record, sport) }
}

pub spec fn season_agrees(seasons: Seasons, id: SeasonId, rules: Rules, record: [Event]) -> Bool {
  games = game_count(rules, record, id.sport, id.year)
  season = seasons.played.get(id) else return games == 0
  games > 0
    and season.games == games
    and season.status == status_of(rules, record, id.sport, id.year)
}

// The rulebook's `is_bar`, asked of a standing in place of a record.
pub spec fn shows_bar(standing: Standing, bar: Bar, rules: Rules, sport: Str, day: Date) -> Bool {
  match bar {
    :not_full_time => not standing.enrollment.is_full_time(day, rules.break_days)
    :clock_ran_out(clock) => standing.clock == clock and day > clock.last_day
    :no_seasons_left =>
      standing.seasons.is_exhausted(season_of(rules, sport, day), rules.seasons_per_sport)
    :short_of_credits(short) => short.credits == standing.progress.credits
      and any checkpoint in rules.checkpoints {
        checkpoint.before_term == short.before_term
          and checkpoint.credits == short.required
          and standing.progress.outcome(checkpoint) == :short
      }
    :transfer_wait(wait) => standing.transfers.waits.has(wait) and day <= wait.last_day
  }
}

pub proof fn bars_agree(standing: Standing, bars: [Bar], rules: Rules, sport: Str, day: Date) {
  require agrees(standing, rules)
  require every bar: Bar { bars.has(bar) == shows_bar(standing, bar, rules, sport, day) }
  claim are_the_bars(bars, rules, standing.record, sport, day)

  record = standing.record
  prove every checkpoint in rules.checkpoints {
    standing.progress.outcome(checkpoint) == outcome_of(rules, record, checkpoint)
  }

  prove season_agrees(standing.seasons, season_of(rules, sport, day), rules, record)
  prove every bar: Bar {
    shows_bar(standing, bar, rules, sport, day) == is_bar(bar, rules, record, sport, day)
  } by {
    cases bar
  }
}

// The lemmas below say how one more event changes the rulebook's answers.

pub proof fn term_after(rules: Rules, record: [Event], event: Event) {
  spec longer = record + [event]
  claim latest_move(longer)
    == if event is :term(_) | :transfer(_) { some(event) } else { latest_move(record) }
  claim latest_load(longer)
    == if event is :term(_) | :load_change(_) { some(event) } else { latest_load(record) }
  claim has_been_full_time(rules, longer)
    == (makes_full_time(rules, event)
      or (event is not :term(_) and has_been_full_time(rules, record)))
}

pub proof fn starts_after(
  before: Progress,
  after: Progress,
  rules: Rules,
  record: [Event],
  event: Event,
) {
  require starts_agree(before, rules, record), before.credits.units == credit_units(record)
  require after.term_starts
    == if opens_full_time_term(rules, record, event) {
      before.term_starts + [TermStart { date: event.date(), credits: before.credits }]
    } else {
      before.term_starts
    }

  claim starts_agree(after, rules, record + [event])
}

pub proof fn waits_after(rules: Rules, record: [Event], event: Event) {
  require every earlier in record { may_follow(earlier, event) }
  claim every date: Date {
    brings_wait(rules, record + [event], date) == match event {
      :transfer(transfer) if transfer.date == date => brings_wait(rules, record, date)
        or (rules.transfer_wait_days > 0 and transfer_count(record) >= rules.free_transfers)
      :waiver(waiver) if waiver.restores == :transfer(date) => false
      else => brings_wait(rules, record, date)
    }
  }
}

pub proof fn spent_after(rules: Rules, record: [Event], event: Event, sport: Str, year: Int) {
  require every earlier in record { may_follow(earlier, event) }
  claim is_spent(rules, record + [event], sport, year)
    == if is_game_of(rules, event, sport, year) {
      not is_brief(rules, record + [event], sport, year)
    } else {
      is_spent(rules, record, sport, year) and not is_waiver_of(event, sport, year)
    }
}

// An event changes a sport's total by one year at most.
pub proof fn total_after(
  rules: Rules,
  record: [Event],
  event: Event,
  sport: Str,
  year: AcademicYear,
) {
  require every earlier in record { may_follow(earlier, event) }
  require every other: AcademicYear {
    other == year
      or not (is_game_of(rules, event, sport, other) or is_waiver_of(event, sport, other))
  }

  spec longer = record + [event]
  claim seasons_spent(rules, longer, sport) - Int(is_spent(rules, longer, sport, year))
    == seasons_spent(rules, record, sport) - Int(is_spent(rules, record, sport, year))

  years = range_list(-1, 10_000)
  prove every at, other in years {
    at == year + 1 or is_spent(rules, longer, sport, other) == is_spent(rules, record, sport, other)
  } by {
    spent_after(rules, record, event, sport, other)
  }

  count_differs_at(
    years,
    year + 1,
    other => is_spent(rules, longer, sport, other),
    other => is_spent(rules, record, sport, other),
  )
}

// The season that an event is about, if any.
pub spec fn season_named(rules: Rules, event: Event) -> SeasonId? {
  match event {
    :game(game) => SeasonId { sport: game.sport, year: rules.academic_year(game.date) }
    :waiver(Waiver { restores: :season(id), .. }) => id
    else => none
  }
}

// What an event does to the seasons.
pub spec fn is_season_step(before: Seasons, after: Seasons, rules: Rules, event: Event) -> Bool {
  id = season_named(rules, event) else return identical(after, before)
  is_right = if event is :game(_) {
    rules.sports.get(id.sport) is some(sport)
      and after.played.get(id) is some(season)
      and season.games == before.games(id) + 1
      and season.status
        == if season.games > sport.free_games {
          Status.used
        } else {
          before.played.get(id)?.status else :brief
        }
  } else if before.is_used(id) {
    after.played.get(id) == Season { games: before.games(id), status: :restored }
  } else {
    after.played.get(id) == before.played.get(id)
  }

  is_right
    and (every other: SeasonId {
      other == id or after.played.get(other) == before.played.get(other)
    })
    and every sport: Text {
      after.used(sport) - before.used(sport)
        == if sport == id.sport { Int(after.is_used(id)) - Int(before.is_used(id)) } else { 0 }
    }
}

pub proof fn seasons_after(
  before: Seasons,
  after: Seasons,
  rules: Rules,
  record: [Event],
  event: Event,
) {
  require every earlier in record { may_follow(earlier, event) }
  require seasons_agree(before, rules, record), is_season_step(before, after, rules, event)
  claim seasons_agree(after, rules, record + [event])

  prove every id: SeasonId { season_agrees(after, id, rules, record + [event]) } by {
    prove season_agrees(before, id, rules, record)
    spent_after(rules, record, event, id.sport, id.year)
  }

  prove every sport: Text {
    after.used(sport) == seasons_spent(rules, record + [event], sport)
  } by {
    id = SeasonId { sport, year: season_named(rules, event)?.year else 0 }
    prove season_agrees(before, id, rules, record),
      season_agrees(after, id, rules, record + [event])
    prove before.is_used(id) == is_spent(rules, record, sport, id.year)
    prove after.is_used(id) == is_spent(rules, record + [event], sport, id.year)
    total_after(rules, record, event, sport, id.year)
  }
}

// A game changes nobody's bars on its own day, so the order of a day's games doesn't matter.
proof fn game_keeps_bars(rules: Rules, record: [Event], game: Game, sport: Str) {
  require every earlier in record { may_follow(earlier, :game(game)) }

  spec event = Event.game(game)
  spec longer = record + [event]
  claim every bar: Bar {
    is_bar(bar, rules, longer, sport, game.date) == is_bar(bar, rules, record, sport, game.date)
  }

  term_after(rules, record, event)
  waits_after(rules, record, event)
  total_after(rules, record, event, sport, rules.academic_year(game.date))
  prove every clock: EligibilityClock {
    is_the_clock(clock, rules, longer) == is_the_clock(clock, rules, record)
  }

  prove every checkpoint in rules.checkpoints {
    outcome_of(rules, longer, checkpoint) == outcome_of(rules, record, checkpoint)
  }
}

// No event changes the bars of a game that came before it, and nor does the game itself.
proof fn past_bars_stay(rules: Rules, record: [Event], event: Event, game: Game) {
  require every earlier in record { may_follow(earlier, event) }
  require record.has(:game(game)) or event == :game(game)

  spec (before, after) = (as_of(record, game.date), as_of(record + [event], game.date))
  claim every bar: Bar {
    is_bar(bar, rules, after, game.sport, game.date)
      == is_bar(bar, rules, before, game.sport, game.date)
  }

  if event is :game(later) and later.date == game.date {
    game_keeps_bars(rules, before, later, game.sport)
  } else {
    prove after == before
  }
}

// What an event does to the list of violations.
pub spec fn is_violation_step(
  before: [Violation],
  after: [Violation],
  rules: Rules,
  record: [Event],
  event: Event,
) -> Bool {
  if event is :game(game) and not is_cleared(rules, record, game.sport, game.date) {
    after.last() is some(violation)
      and after == before + [violation]
      and is_report_of(violation, game)
      and are_the_bars(violation.bars, rules, record, game.sport, game.date)
  } else {
    after == before
  }
}

pub proof fn violations_after(
  before: [Violation],
  after: [Violation],
  rules: Rules,
  record: [Event],
  event: Event,
) {
  require every earlier in record { may_follow(earlier, event) }
  require are_the_violations(before, rules, record),
    is_violation_step(before, after, rules, record, event)

  spec longer = record + [event]
  claim are_the_violations(after, rules, longer)

  prove as_of(record, event.date()) == record by {
    filter_all(record, earlier => earlier.date() <= event.date())
  }

  prove every game: Game {
    after.count(violation => is_report_of(violation, game))
      == if is_cleared(rules, as_of(longer, game.date), game.sport, game.date) {
        0
      } else {
        longer.count(each_event => each_event == :game(game))
      }
  } by {
    if longer.has(:game(game)) {
      past_bars_stay(rules, record, event, game)
      prove is_cleared(rules, as_of(longer, game.date), game.sport, game.date)
        == is_cleared(rules, as_of(record, game.date), game.sport, game.date)
    } else {
      prove record.count(each_event => each_event == :game(game)) == 0
    }
  }

  prove every violation in after {
    Violation { date, sport, bars } = violation
    longer.has(:game(Game { date, sport }))
      and are_the_bars(bars, rules, as_of(longer, date), sport, date)
  } by {
    prove are_the_bars(
      violation.bars,
      rules,
      as_of(record, violation.date),
      violation.sport,
      violation.date,
    )
    past_bars_stay(rules, record, event, Game { date: violation.date, sport: violation.sport })
  }
}

pub proof fn reported_if_barred(
  violations: [Violation],
  bars: [Bar],
  rules: Rules,
  record: [Event],
  game: Game,
) {
  require are_the_violations(violations, rules, record)
  require are_the_bars(bars, rules, as_of(record, game.date), game.sport, game.date)
  claim is_reported(violations, game) == (record.has(:game(game)) and not bars.is_empty())

  prove if bars.first() is some(bar) {
    is_bar(bar, rules, as_of(record, game.date), game.sport, game.date)
  }

  prove is_cleared(rules, as_of(record, game.date), game.sport, game.date) == bars.is_empty()
}

pub proof fn forecast_agrees(
  standing: Standing,
  rules: Rules,
  name: Text,
  sport: Sport,
  day: Date,
) {
  require agrees(standing, rules), rules.sports.get(name) == sport
  require every event in standing.record { event.date() <= day }

  spec id = season_of(rules, name, day)
  claim is_the_forecast(
    standing.seasons.next_game_spends(id, sport.free_games),
    rules,
    standing.record,
    name,
    day,
  )

  game = Event.game(Game { date: day, sport: name })
  prove season_agrees(standing.seasons, id, rules, standing.record)
  spent_after(rules, standing.record, game, name, id.year)
  total_after(rules, standing.record, game, name, id.year)
}

pub proof fn relief_agrees(standing: Standing, rules: Rules, relief: Relief) {
  require agrees(standing, rules)
  claim applies(relief, rules, standing) == finds_relief(rules, standing.record, relief)
}

// The rulebook's `is_accepted`, asked of a standing in place of a record.
pub spec fn accepts(standing: Standing, rules: Rules, event: Event) -> Bool {
  (enrollment, transfers, credits) =
    (standing.enrollment, standing.transfers, standing.progress.credits)
  has_clock_room = not makes_full_time(rules, event)
    or standing.clock is not none
    or event.date().year + rules.clock_years <= 9999
  match event {
    :credits(earned) => credits.units + earned.earned.units <= Int.max_value()
    :transfer(transfer) => enrollment.school is some(school)
      and school != transfer.to
      and not transfers.dates.has(transfer.date)
      and transfer.credits_lost <= credits
      and (transfers.dates.size < rules.free_transfers
        or rules.transfer_wait_days == 0
        or transfer.date.plus_days(rules.transfer_wait_days - 1) is not none)
    :term(term) => has_clock_room
      and term.date <= term.ends
      and (if enrollment.school is some(school) { school == term.school })
      and if enrollment.term is some(previous) { previous.ends < term.date }
    :load_change(change) => has_clock_room
      and enrollment.term is some(term)
      and change.date <= term.ends
      and term.load_changed != change.date
    :waiver(waiver) => if waiver.restores is :clock_days(days) and standing.clock is some(clock) {
      clock.last_day.plus_days(days) is not none
    }
    :game(game) => rules.sports.has(game.sport)
  }
}

pub proof fn acceptance_agrees(standing: Standing, rules: Rules, event: Event) {
  require agrees(standing, rules)
  claim accepts(standing, rules, event) == is_accepted(rules, standing.record, event)
}

// The record up to a day is the start of the whole, so it makes sense if the whole does.
pub proof fn start_makes_sense(rules: Rules, record: [Event], day: Date) {
  require is_in_order(record)
  claim if makes_sense(rules, record) { makes_sense(rules, as_of(record, day)) }

  as_of_is_start(record, day)
}

proof fn as_of_is_start(record: [Event], day: Date) {
  require is_in_order(record)
  claim as_of(record, day) == record[..as_of(record, day).size]

  if record.last() is some(last) {
    if last.date() <= day {
      filter_all(record, event => event.date() <= day)
    } else {
      as_of_is_start(record[..record.size - 1], day)
    }
  }
}
