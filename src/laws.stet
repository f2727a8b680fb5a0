// Promises to the athlete, proved by comparing real certificates and their parts. These use none of
// the rulebook's words, so they hold even if it has a mistake. None of this is built.
part laws/in_good_standing, laws/later_games, laws/own_load, laws/possible_numbers, laws/records
part laws/reported_games, laws/same_games, laws/same_study, laws/vacation_days

import time { Date }
import ./agreement {
  as_of_is_start, regular_after, regular_is_on_record, reported_if_barred, term_after,
}
import ./certificate { SportReport, are_the_checkpoints, certify, has_the_seasons, has_the_week }
import ./clock { EligibilityClock }
import ./history {
  Event, Game, History, LoadChange, Relief, Term, has_transfer_on, is_in_order, is_left_on,
  is_about_old_school, is_old_school_day, leaves_midterm, leaves_school, may_follow,
  places_load_changes,
}
import ./rulebook {
  are_the_bars, are_the_violations, as_of, counted_terms, gpa_units, graded_units,
  has_been_full_time, is_bar, is_term_waived, is_waived, point_units, previous_term, term_units,
  when_due, day_left_midterm, days_granted, days_past_anniversary, is_the_clock, is_vacation,
  makes_full_time, free_games_of, game_count, is_accepted, is_brief, is_enrolled, is_game_of,
  is_spent, is_the_forecast, is_waiver_of, latest_load, latest_move, makes_sense, school_of,
  seasons_added, seasons_spent, without_vacations,
}
import ./rules { Checkpoint, Credits, Gpa, Rules }
import ./standing { Bar, LowGpa, Violation, is_reported, starts_with_study }
import ./term_credits { ShortTerm }

// Nobody is reported for a game on a day that the week clears, or let off for one that it bars.
pub proof fn reports_match_week(rules: Rules, history: History, on: Date) {
  claim if certify(rules, history, on) returns issued {
    every report in issued.sports {
      has_matching_reports(report, issued.violations, history.events)
    }
  }

  if certify(rules, history, on) returns issued and history.in_order() returns ordered {
    prove every report in issued.sports {
      has_matching_reports(report, issued.violations, history.events)
    } by {
      matching_reports(report, issued.violations, rules, history.events, ordered, on)
    }
  }
}

spec fn has_matching_reports(
  report: SportReport,
  violations: [Violation],
  events: [Event],
) -> Bool {
  opaque
  every day in report.week {
    game = Game { date: day.date, sport: report.sport }
    is_reported(violations, game) == (has_played(events, game) and not day.bars.is_empty())
  }
}

// There's a game in this one's sport on its day, whether an exhibition or not.
spec fn has_played(events: [Event], game: Game) -> Bool {
  any event in events {
    event is :game(other) and other.sport == game.sport and other.date == game.date
  }
}

// The athlete is `told` a forecast for a day, and then plays an ordinary game, which may be listed
// anywhere. Their certificate for that day has no more seasons used, unless they were told so. If
// they were, and no later ordinary game in the sport is on record, it has one more.
pub proof fn forecast_comes_true(
  rules: Rules,
  history: History,
  played: History,
  game: Game,
  on: Date,
) {
  require is_permutation(played.events, history.events + [:game(game)]), not game.exhibition
  claim if certify(rules, history, on) returns told
      and certify(rules, history, game.date) returns before
      and certify(rules, played, game.date) returns after {
    every at, report in told.sports {
      came_true(report, before.sports[at], after.sports[at], game, history.events)
    }
  }

  if certify(rules, history, on) returns told
      and certify(rules, history, game.date) returns before
      and certify(rules, played, game.date) returns after
      and history.in_order() returns earlier
      and played.in_order() returns later {
    prove before.sports.size == told.sports.size, after.sports.size == told.sports.size
    prove every at, report in told.sports {
      came_true(report, before.sports[at], after.sports[at], game, history.events)
    } by {
      prove before.sports.map(sport => sport.sport)[at] == report.sport,
        after.sports.map(sport => sport.sport)[at] == report.sport
      forecast_of_sport(
        report,
        before.sports[at],
        after.sports[at],
        rules,
        history.events,
        earlier,
        later,
        game,
        on,
      )
    }
  }
}

spec fn came_true(
  told: SportReport,
  before: SportReport,
  after: SportReport,
  game: Game,
  events: [Event],
) -> Bool {
  opaque
  added = after.seasons_used - before.seasons_used
  every day in told.week {
    if told.sport == game.sport and day.date == game.date {
      added == Int(day.next_game_spends_season)
        or (added == 0 and not has_no_game_after(events, game.sport, game.date))
    }
  }
}

// The athlete is `told` that a game will spend a season, and plays it. Whatever is on record for
// later, they've used one more than if they had stayed out, either on the game's own day or on
// `last`, the day of its year's last ordinary game in the sport.
pub proof fn costly_game_spends_season(
  rules: Rules,
  history: History,
  played: History,
  game: Game,
  on: Date,
  last: Date,
) {
  require is_permutation(played.events, history.events + [:game(game)]), not game.exhibition
  require is_last_game_day(rules, played.events, game, last)
  claim if certify(rules, history, on) returns told
      and certify(rules, history, game.date) returns before
      and certify(rules, played, game.date) returns after
      and certify(rules, history, last) returns last_before
      and certify(rules, played, last) returns last_after {
    every at, report in told.sports {
      if warns_of(report, game) {
        has_one_more(before.sports[at], after.sports[at])
          or has_one_more(last_before.sports[at], last_after.sports[at])
      }
    }
  }

  if certify(rules, history, on) returns told
      and certify(rules, history, game.date) returns before
      and certify(rules, played, game.date) returns after
      and certify(rules, history, last) returns last_before
      and certify(rules, played, last) returns last_after
      and history.in_order() returns earlier
      and played.in_order() returns later {
    prove before.sports.size == told.sports.size, after.sports.size == told.sports.size
    prove last_before.sports.size == told.sports.size, last_after.sports.size == told.sports.size
    prove is_last_game_day(rules, later, game, last)
    prove every at, report in told.sports {
      if warns_of(report, game) {
        has_one_more(before.sports[at], after.sports[at])
          or has_one_more(last_before.sports[at], last_after.sports[at])
      }
    } by {
      prove told.sports.map(sport => sport.sport)[at] == game.sport
      prove before.sports.map(sport => sport.sport)[at] == game.sport,
        after.sports.map(sport => sport.sport)[at] == game.sport
      prove last_before.sports.map(sport => sport.sport)[at] == game.sport,
        last_after.sports.map(sport => sport.sport)[at] == game.sport
      warning_holds(report, rules, earlier, later, game, on, last)
      added_by(before.sports[at], after.sports[at], rules, earlier, later, game, game.date)
      added_by(last_before.sports[at], last_after.sports[at], rules, earlier, later, game, last)
    }
  }
}

// Of the ordinary games in this one's sport and academic year, the latest is on `last`.
spec fn is_last_game_day(rules: Rules, events: [Event], game: Game, last: Date) -> Bool {
  opaque
  year = rules.academic_year(game.date)
  rules.academic_year(last) == year
    and events.has(:game(Game { date: last, sport: game.sport }))
    and every event in events {
      if event is :game(other)
          and not other.exhibition
          and other.sport == game.sport
          and rules.academic_year(other.date) == year {
        other.date <= last
      }
    }
}

spec fn warns_of(told: SportReport, game: Game) -> Bool {
  told.sport == game.sport
    and any day in told.week { day.date == game.date and day.next_game_spends_season }
}

spec fn has_one_more(before: SportReport, after: SportReport) -> Bool {
  after.seasons_used == before.seasons_used + 1
}

// The athlete is `told` that a game won't spend a season, and plays it. Once every ordinary game on
// record has been played too, they've used no more seasons than if they had stayed out.
pub proof fn free_game_costs_nothing(
  rules: Rules,
  history: History,
  played: History,
  game: Game,
  on: Date,
  until: Date,
) {
  require is_permutation(played.events, history.events + [:game(game)]), not game.exhibition
  require game.date <= until, has_no_game_after(history.events, game.sport, until)
  claim if certify(rules, history, on) returns told
      and certify(rules, history, until) returns before
      and certify(rules, played, until) returns after {
    every at, report in told.sports {
      cost_nothing(report, before.sports[at], after.sports[at], game)
    }
  }

  if certify(rules, history, on) returns told
      and certify(rules, history, until) returns before
      and certify(rules, played, until) returns after
      and history.in_order() returns earlier
      and played.in_order() returns later {
    prove before.sports.size == told.sports.size, after.sports.size == told.sports.size
    prove every at, report in told.sports {
      cost_nothing(report, before.sports[at], after.sports[at], game)
    } by {
      prove before.sports.map(sport => sport.sport)[at] == report.sport,
        after.sports.map(sport => sport.sport)[at] == report.sport
      free_game_of_sport(
        report,
        before.sports[at],
        after.sports[at],
        rules,
        earlier,
        later,
        game,
        on,
        until,
      )
    }
  }
}

// Exhibitions aside.
spec fn has_no_game_after(events: [Event], sport: Str, day: Date) -> Bool {
  every event in events {
    if event is :game(game) and not game.exhibition and game.sport == sport { game.date <= day }
  }
}

spec fn cost_nothing(
  told: SportReport,
  before: SportReport,
  after: SportReport,
  game: Game,
) -> Bool {
  opaque
  every day in told.week {
    if told.sport == game.sport and day.date == game.date and not day.next_game_spends_season {
      after.seasons_used == before.seasons_used
    }
  }
}

// Add, drop or alter any exhibitions, on any days. Each sport keeps its years with their games, its
// seasons used and left, and its forecasts.
pub proof fn exhibitions_cost_nothing(rules: Rules, history: History, altered: History, on: Date) {
  require is_permutation(without_exhibitions(history.events), without_exhibitions(altered.events))
  claim if certify(rules, history, on) returns before
      and certify(rules, altered, on) returns after {
    every at, report in before.sports {
      has_same_seasons(report, after.sports[at]) and has_same_forecasts(report, after.sports[at])
    }
  }

  if certify(rules, history, on) returns before
      and certify(rules, altered, on) returns after
      and history.in_order() returns record
      and altered.in_order() returns other {
    prove before.sports.size == after.sports.size
    prove is_same_play(record, other)
    prove every at, report in before.sports {
      has_same_seasons(report, after.sports[at]) and has_same_forecasts(report, after.sports[at])
    } by {
      prove after.sports.map(sport => sport.sport)[at] == report.sport
      same_seasons(report, after.sports[at], rules, as_of(record, on), as_of(other, on))
      same_forecasts(report, after.sports[at], rules, record, other, on)
    }
  }
}

spec fn without_exhibitions(events: [Event]) -> [Event] {
  events.filter(event => not (event is :game(game) and game.exhibition))
}

spec fn has_same_seasons(report: SportReport, other: SportReport) -> Bool {
  opaque
  report.seasons_used == other.seasons_used
    and report.seasons_left == other.seasons_left
    and (every season in report.seasons { other.seasons.has(season) })
    and every season in other.seasons { report.seasons.has(season) }
}

spec fn has_same_forecasts(report: SportReport, other: SportReport) -> Bool {
  opaque
  report.week.size == other.week.size and every at, day in report.week {
    day.next_game_spends_season == other.week[at].next_game_spends_season
  }
}

// A term's own load decides whether the athlete is enrolled full time in it, whatever has changed
// at the school that they left. A vacation term's load decides nothing.
pub proof fn load_stays_at_its_school(rules: Rules, history: History, term: Term, on: Date) {
  require history.events.has(:term(term)), not term.vacation
  claim if certify(rules, history, on) returns issued {
    every report in issued.sports { goes_by_own_load(report, rules, history.events, term) }
  }

  if certify(rules, history, on) returns issued and history.in_order() returns ordered {
    prove every report in issued.sports {
      goes_by_own_load(report, rules, history.events, term)
    } by {
      own_load_of_sport(report, rules, history.events, ordered, term, on)
    }
  }
}

spec fn goes_by_own_load(report: SportReport, rules: Rules, events: [Event], term: Term) -> Bool {
  opaque
  every day in report.week {
    if runs_to_end_of(events, term, day.date) and has_no_change_of_its_own(events, term, day.date) {
      day.bars.has(:not_full_time) == (term.load < rules.full_time_credits)
    }
  }
}

// The day is in the term, and no transfer has ended the term by then, even on that day.
spec fn runs_to_end_of(events: [Event], term: Term, day: Date) -> Bool {
  term.date <= day <= term.ends and every event in events {
    if event is :transfer(transfer) { not (term.date < transfer.date <= day) }
  }
}

// Any load change in the term up to that day gives another school, or else gives none and could be
// about a school that the athlete was leaving.
spec fn has_no_change_of_its_own(events: [Event], term: Term, day: Date) -> Bool {
  every event in events {
    if event is :load_change(change) and term.date <= change.date <= day {
      if change.school is none {
        leaves_midterm(events, change.date)
      } else {
        change.school != term.school
      }
    }
  }
}

// Once a term has had load changes, the latest decides. None that gives another school does, even
// if it's on the same day or later.
pub proof fn changed_load_stays_at_its_school(
  rules: Rules,
  history: History,
  term: Term,
  change: LoadChange,
  on: Date,
) {
  require history.events.has(:term(term)), history.events.has(:load_change(change))
  require not term.vacation, term.date <= change.date, not is_elsewhere(change, term)
  claim if certify(rules, history, on) returns issued {
    every report in issued.sports { goes_by_change(report, rules, history.events, term, change) }
  }

  if certify(rules, history, on) returns issued and history.in_order() returns ordered {
    prove every report in issued.sports {
      goes_by_change(report, rules, history.events, term, change)
    } by {
      changed_load_of_sport(report, rules, history.events, ordered, term, change, on)
    }
  }
}

spec fn is_elsewhere(change: LoadChange, term: Term) -> Bool {
  change.school is some(school) and school != term.school
}

spec fn goes_by_change(
  report: SportReport,
  rules: Rules,
  events: [Event],
  term: Term,
  change: LoadChange,
) -> Bool {
  opaque
  every day in report.week {
    if runs_to_end_of(events, term, day.date) and is_latest_change(events, term, change, day.date) {
      day.bars.has(:not_full_time) == (change.load < rules.full_time_credits)
    }
  }
}

spec fn is_latest_change(events: [Event], term: Term, change: LoadChange, day: Date) -> Bool {
  change.date <= day and every event in events {
    if event is :load_change(later) and change.date < later.date <= day {
      is_elsewhere(later, term)
    }
  }
}

// Add, drop or alter any vacation terms and their load changes, along with any credits and games.
// The clock stays the same, and so do the days on which the athlete is enrolled full time.
pub proof fn vacations_change_nothing(rules: Rules, history: History, altered: History, on: Date) {
  require is_permutation(study_of(history.events), study_of(altered.events))
  claim if certify(rules, history, on) returns before
      and certify(rules, altered, on) returns after {
    before.clock == after.clock
      and every at, report in before.sports { has_same_full_time_days(report, after.sports[at]) }
  }

  if certify(rules, history, on) returns before
      and certify(rules, altered, on) returns after
      and history.in_order() returns record
      and altered.in_order() returns other {
    same_study_until(rules, history.events, record, altered.events, other, on)
    same_clock(before.clock, after.clock, rules, as_of(record, on), as_of(other, on))
    prove every at, report in before.sports {
      has_same_full_time_days(report, after.sports[at])
    } by {
      same_days_of_sport(
        report,
        after.sports[at],
        rules,
        history.events,
        record,
        altered.events,
        other,
        on,
      )
    }
  }
}

// The transfers and waivers, and the terms and load changes outside vacations.
spec fn study_of(events: [Event]) -> [Event] {
  events.filter(event => is_about_study(event) and not is_in_vacation(events, event))
}

spec fn is_about_study(event: Event) -> Bool { event is not :credits(_) | :game(_) }

spec fn is_in_vacation(events: [Event], event: Event) -> Bool {
  opaque
  match event {
    :term(term) => term.vacation
    :load_change(change) => any other in events {
      other is :term(term) and term.vacation and is_in_term(events, change, term)
    }
    else => false
  }
}

spec fn is_in_term(events: [Event], change: LoadChange, term: Term) -> Bool {
  runs_for_part_of(events, term, change.date) and not is_elsewhere(change, term)
}

// The day is in the term, and no transfer has ended the term before that day. One may end it on
// that day.
spec fn runs_for_part_of(events: [Event], term: Term, day: Date) -> Bool {
  term.date <= day <= term.ends and every event in events {
    if event is :transfer(transfer) { not (term.date < transfer.date < day) }
  }
}

spec fn has_same_full_time_days(report: SportReport, other: SportReport) -> Bool {
  opaque
  report.week.size == other.week.size and every at, day in report.week {
    day.bars.has(:not_full_time) == other.week[at].bars.has(:not_full_time)
  }
}

// An athlete who's cleared has the points for each average that's due, or a waiver that names it.
pub proof fn cleared_has_the_average(
  rules: Rules,
  history: History,
  on: Date,
  report: SportReport,
) {
  claim if certify(rules, history, on) returns issued
      and issued.sports.has(report)
      and is_cleared_on(report, on) {
    every at, checkpoint in rules.checkpoints {
      if checkpoint.gpa is some(required) and issued.checkpoints[at].when_due is not none {
        has_average(history.events, required, on)
          or is_granted_by(history.events, :gpa(checkpoint.before_term), on)
      }
    }
  }

  if certify(rules, history, on) returns issued
      and issued.sports.has(report)
      and is_cleared_on(report, on)
      and history.in_order() returns record {
    nothing_bars(report, rules, record, on)
    prove are_the_checkpoints(issued.checkpoints, rules, as_of(record, on))
    prove every at, checkpoint in rules.checkpoints {
      if checkpoint.gpa is some(required) and issued.checkpoints[at].when_due is not none {
        has_average(history.events, required, on)
          or is_granted_by(history.events, :gpa(checkpoint.before_term), on)
      }
    } by {
      if checkpoint.gpa is some(required) and issued.checkpoints[at].when_due is not none {
        average_holds(rules, history.events, record, checkpoint, required, report.sport, on)
      }
    }
  }
}

// An athlete who's cleared after `later` has begun earned the minimum in the term before it, or
// has a waiver that names that term, whatever vacation terms and transfers came between.
pub proof fn cleared_has_the_term_credits(
  rules: Rules,
  history: History,
  earlier: Term,
  later: Term,
  on: Date,
  report: SportReport,
) {
  require are_latest_two(rules, history.events, earlier, later, on)
  claim if certify(rules, history, on) returns issued
      and issued.sports.has(report)
      and is_cleared_on(report, on)
      and rules.term_credits is some(required) {
    earned_by(history.events, earlier.date, on) >= required.units
      or is_granted_by(history.events, :term(earlier.date), on)
  }

  if certify(rules, history, on) returns issued
      and issued.sports.has(report)
      and is_cleared_on(report, on)
      and rules.term_credits is some(required)
      and history.in_order() returns record {
    nothing_bars(report, rules, record, on)
    previous_is_earlier(rules, history.events, record, earlier, later, on)
    minimum_holds(rules, history.events, record, earlier.date, required, report.sport, on)
  }
}

spec fn is_cleared_on(report: SportReport, on: Date) -> Bool {
  any day in report.week { day.date == on and day.bars.is_empty() }
}

spec fn is_granted_by(events: [Event], relief: Relief, day: Date) -> Bool {
  any event in events {
    event is :waiver(waiver) and waiver.restores == relief and waiver.date <= day
  }
}

// This multiplies and doesn't divide, so no rounding can help the athlete.
spec fn has_average(events: [Event], required: Gpa, day: Date) -> Bool {
  graded = graded_by(events, day)
  required == 0 or (graded > 0 and 100 * points_by(events, day) >= required.units * graded)
}

// These three are in hundredths, and no transfer comes into them.
spec fn graded_by(events: [Event], day: Date) -> Int {
  events.sum(event => if event is :credits(credits) and credits.date <= day {
    credits.graded?.units else 0
  } else {
    0
  })
}

spec fn points_by(events: [Event], day: Date) -> Int {
  events.sum(event => if event is :credits(credits) and credits.date <= day {
    credits.points?.units else 0
  } else {
    0
  })
}

spec fn earned_by(events: [Event], term: Date, day: Date) -> Int {
  events.sum(
    event => if event is :credits(credits) and credits.date <= day and credits.term == term {
      credits.earned.units
    } else {
      0
    }
  )
}

spec fn begins_full_time(rules: Rules, term: Term) -> Bool {
  not term.vacation and term.load >= rules.full_time_credits
}

// Vacation terms aside, these are the latest two to have begun by the day, and both began full
// time.
spec fn are_latest_two(
  rules: Rules,
  events: [Event],
  earlier: Term,
  later: Term,
  day: Date,
) -> Bool {
  events.has(:term(earlier))
    and events.has(:term(later))
    and begins_full_time(rules, earlier)
    and begins_full_time(rules, later)
    and earlier.date < later.date <= day
    and every event in events {
      if event is :term(other) and earlier.date < other.date <= day {
        other.vacation or other == later
      }
    }
}

// No average is above the top of the scale, whether it's the athlete's own or is quoted in a bar.
pub proof fn averages_are_on_the_scale(rules: Rules, history: History, on: Date) {
  claim if certify(rules, history, on) returns issued {
    (issued.gpa else 0) <= rules.top_gpa
      and (every violation in issued.violations { are_on_the_scale(violation.bars, rules) })
      and every report in issued.sports {
        every day in report.week { are_on_the_scale(day.bars, rules) }
      }
  }

  if certify(rules, history, on) returns issued and history.in_order() returns record {
    average_on_scale(rules, record, on)
    violations_on_scale(issued.violations, rules, record)
    prove every report in issued.sports {
      every day in report.week { are_on_the_scale(day.bars, rules) }
    } by {
      week_on_scale(report, rules, record, on)
    }
  }
}

spec fn are_on_the_scale(bars: [Bar], rules: Rules) -> Bool {
  opaque
  every bar in bars {
    if bar is :low_gpa(low) { low.gpa <= rules.top_gpa }
  }
}

// Whatever its `ends`, no term keeps the athlete enrolled for longer than a year and its break.
pub proof fn enrollment_needs_a_recent_term(rules: Rules, history: History, on: Date) {
  claim if certify(rules, history, on) returns issued {
    every report in issued.sports { rests_on_recent_terms(report, rules, history.events) }
  }

  if certify(rules, history, on) returns issued and history.in_order() returns record {
    prove every report in issued.sports {
      rests_on_recent_terms(report, rules, history.events)
    } by {
      recent_terms_of_sport(report, rules, history.events, record, on)
    }
  }
}

spec fn rests_on_recent_terms(report: SportReport, rules: Rules, events: [Event]) -> Bool {
  opaque
  every day in report.week {
    day.bars.has(:not_full_time) or has_recent_term(rules, events, day.date)
  }
}

spec fn has_recent_term(rules: Rules, events: [Event], day: Date) -> Bool {
  any event in events {
    event is :term(term) and 0 <= time.days_between(term.date, day) <= 365 + rules.break_days
  }
}
