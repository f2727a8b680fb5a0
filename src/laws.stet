// Promises to the athlete, proved by comparing real certificates and their parts. None of this is
// built. The laws come first, and then the words that they use.
//
// This file doesn't import the rulebook, so each law means what it says even if the rulebook has a
// mistake. Their proofs do go through it, and are in laws/.
import time { Date }
import ./certificate { SportReport, certify }
import ./history { Event, Game, History, LoadChange, Relief, Term, transfer_ends_any_term }
import ./laws/lemmas
import ./rules { Gpa, Rules }
import ./standing { Bar, Violation, is_reported }

// Laws on reported games.

// Nobody is reported for a game on a day that the week clears, or let off for one that it bars.
pub proof fn reports_match_week(rules: Rules, history: History, on: Date) {
  claim if certify(rules, history, on) returns issued {
    every report in issued.sports {
      has_matching_reports(report, issued.violations, history.events)
    }
  }

  lemmas.why_reports_match_week(rules, history, on)
}

// Laws on the forecast.

// The athlete is `told` that a game won't spend a season, and plays it. Once every ordinary game on
// record has been played too, they've used no more seasons than if they had stayed out.
pub proof fn free_game_costs_nothing(
  rules: Rules,
  history: History,
  played: History,
  game: Game,
  on: Date,
  until: Date,
) {
  require is_permutation(played.events, history.events + [:game(game)]), not game.exhibition
  require game.date <= until, has_no_game_after(history.events, game.sport, until)
  claim if certify(rules, history, on) returns told
      and certify(rules, history, until) returns before
      and certify(rules, played, until) returns after {
    every at, report in told.sports {
      cost_nothing(report, before.sports[at], after.sports[at], game)
    }
  }

  lemmas.why_free_game_costs_nothing(rules, history, played, game, on, until)
}

// The athlete is `told` that a game will spend a season, and plays it. Whatever is on record for
// later, they've used one more than if they had stayed out, either on the game's own day or on
// `last`, the day of its year's last ordinary game in the sport.
pub proof fn costly_game_spends_season(
  rules: Rules,
  history: History,
  played: History,
  game: Game,
  on: Date,
  last: Date,
) {
  require is_permutation(played.events, history.events + [:game(game)]), not game.exhibition
  require is_last_game_day(rules, played.events, game, last)
  claim if certify(rules, history, on) returns told
      and certify(rules, history, game.date) returns before
      and certify(rules, played, game.date) returns after
      and certify(rules, history, last) returns last_before
      and certify(rules, played, last) returns last_after {
    every at, report in told.sports {
      if warns_of(report, game) {
        has_one_more(before.sports[at], after.sports[at])
          or has_one_more(last_before.sports[at], last_after.sports[at])
      }
    }
  }

  lemmas.why_costly_game_spends_season(rules, history, played, game, on, last)
}

// The athlete is `told` a forecast for a day, and then plays an ordinary game, which may be listed
// anywhere. Their certificate for that day has no more seasons used, unless they were told so. If
// they were, and no later ordinary game in the sport is on record, it has one more.
pub proof fn forecast_comes_true(
  rules: Rules,
  history: History,
  played: History,
  game: Game,
  on: Date,
) {
  require is_permutation(played.events, history.events + [:game(game)]), not game.exhibition
  claim if certify(rules, history, on) returns told
      and certify(rules, history, game.date) returns before
      and certify(rules, played, game.date) returns after {
    every at, report in told.sports {
      came_true(report, before.sports[at], after.sports[at], game, history.events)
    }
  }

  lemmas.why_forecast_comes_true(rules, history, played, game, on)
}

// Laws on exhibitions.

// Add, drop or alter any exhibitions, on any days. Each sport keeps its years with their games, its
// seasons used and left, and its forecasts.
pub proof fn exhibitions_cost_nothing(rules: Rules, history: History, altered: History, on: Date) {
  require is_permutation(without_exhibitions(history.events), without_exhibitions(altered.events))
  claim if certify(rules, history, on) returns before
      and certify(rules, altered, on) returns after {
    every at, report in before.sports {
      has_same_seasons(report, after.sports[at]) and has_same_forecasts(report, after.sports[at])
    }
  }

  lemmas.why_exhibitions_cost_nothing(rules, history, altered, on)
}

// Laws on enrollment.

// A term's own load decides whether the athlete is enrolled full time in it, whatever has changed
// at the school that they left. A vacation term's load decides nothing.
pub proof fn load_stays_at_its_school(rules: Rules, history: History, term: Term, on: Date) {
  require history.events.has(:term(term)), not term.vacation
  claim if certify(rules, history, on) returns issued {
    every report in issued.sports { goes_by_own_load(report, rules, history.events, term) }
  }

  lemmas.why_load_stays_at_its_school(rules, history, term, on)
}

// Once a term has had load changes, the latest decides. None that gives another school does, even
// if it's on the same day or later.
pub proof fn changed_load_stays_at_its_school(
  rules: Rules,
  history: History,
  term: Term,
  change: LoadChange,
  on: Date,
) {
  require history.events.has(:term(term)), history.events.has(:load_change(change))
  require not term.vacation, term.date <= change.date, not is_elsewhere(change, term)
  claim if certify(rules, history, on) returns issued {
    every report in issued.sports { goes_by_change(report, rules, history.events, term, change) }
  }

  lemmas.why_changed_load_stays_at_its_school(rules, history, term, change, on)
}

// Add, drop or alter any vacation terms and their load changes, along with any credits and games.
// The clock stays the same, and so do the days on which the athlete is enrolled full time.
pub proof fn vacations_change_nothing(rules: Rules, history: History, altered: History, on: Date) {
  require is_permutation(study_of(history.events), study_of(altered.events))
  claim if certify(rules, history, on) returns before
      and certify(rules, altered, on) returns after {
    before.clock == after.clock
      and every at, report in before.sports { has_same_full_time_days(report, after.sports[at]) }
  }

  lemmas.why_vacations_change_nothing(rules, history, altered, on)
}

// Whatever its `ends`, no term keeps the athlete enrolled for longer than a year and its break.
pub proof fn enrollment_needs_a_recent_term(rules: Rules, history: History, on: Date) {
  claim if certify(rules, history, on) returns issued {
    every report in issued.sports { rests_on_recent_terms(report, rules, history.events) }
  }

  lemmas.why_enrollment_needs_a_recent_term(rules, history, on)
}

// Laws on grades and credits.

// An athlete who's cleared has the points for each average that's due, or a waiver that names it.
pub proof fn cleared_has_the_average(
  rules: Rules,
  history: History,
  on: Date,
  report: SportReport,
) {
  claim if certify(rules, history, on) returns issued
      and issued.sports.has(report)
      and is_cleared_on(report, on) {
    every at, checkpoint in rules.checkpoints {
      if checkpoint.gpa is some(required) and issued.checkpoints[at].when_due is not none {
        has_average(history.events, required, on)
          or is_granted_by(history.events, :gpa(checkpoint.before_term), on)
      }
    }
  }

  lemmas.why_cleared_has_the_average(rules, history, on, report)
}

// An athlete who's cleared after `later` has begun earned the minimum in the term before it, or
// has a waiver that names that term, whatever vacation terms and transfers came between.
pub proof fn cleared_has_the_term_credits(
  rules: Rules,
  history: History,
  earlier: Term,
  later: Term,
  on: Date,
  report: SportReport,
) {
  require are_latest_two(rules, history.events, earlier, later, on)
  claim if certify(rules, history, on) returns issued
      and issued.sports.has(report)
      and is_cleared_on(report, on)
      and rules.term_credits is some(required) {
    earned_by(history.events, earlier.date, on) >= required.units
      or is_granted_by(history.events, :term(earlier.date), on)
  }

  lemmas.why_cleared_has_the_term_credits(rules, history, earlier, later, on, report)
}

// No average is above the top of the scale, whether it's the athlete's own or is quoted in a bar.
pub proof fn averages_are_on_the_scale(rules: Rules, history: History, on: Date) {
  claim if certify(rules, history, on) returns issued {
    (issued.gpa else 0) <= rules.top_gpa
      and (every violation in issued.violations { are_on_the_scale(violation.bars, rules) })
      and every report in issued.sports {
        every day in report.week { are_on_the_scale(day.bars, rules) }
      }
  }

  lemmas.why_averages_are_on_the_scale(rules, history, on)
}

// Words for the laws on reported games.

pub spec fn has_matching_reports(
  report: SportReport,
  violations: [Violation],
  events: [Event],
) -> Bool {
  opaque
  every day in report.week {
    game = Game { date: day.date, sport: report.sport }
    is_reported(violations, game) == (has_played(events, game) and not day.bars.is_empty())
  }
}

// There's a game in this one's sport on its day, whether an exhibition or not.
pub spec fn has_played(events: [Event], game: Game) -> Bool {
  any event in events {
    event is :game(other) and other.sport == game.sport and other.date == game.date
  }
}

// Words for the laws on the forecast.

pub spec fn cost_nothing(
  told: SportReport,
  before: SportReport,
  after: SportReport,
  game: Game,
) -> Bool {
  opaque
  every day in told.week {
    if told.sport == game.sport and day.date == game.date and not day.next_game_spends_season {
      after.seasons_used == before.seasons_used
    }
  }
}

// Exhibitions aside.
pub spec fn has_no_game_after(events: [Event], sport: Str, day: Date) -> Bool {
  every event in events {
    if event is :game(game) and not game.exhibition and game.sport == sport { game.date <= day }
  }
}

// Of the ordinary games in this one's sport and academic year, the latest is on `last`.
pub spec fn is_last_game_day(rules: Rules, events: [Event], game: Game, last: Date) -> Bool {
  opaque
  year = rules.academic_year(game.date)
  rules.academic_year(last) == year
    and events.has(:game(Game { date: last, sport: game.sport }))
    and every event in events {
      if event is :game(other)
          and not other.exhibition
          and other.sport == game.sport
          and rules.academic_year(other.date) == year {
        other.date <= last
      }
    }
}

pub spec fn warns_of(told: SportReport, game: Game) -> Bool {
  told.sport == game.sport
    and any day in told.week { day.date == game.date and day.next_game_spends_season }
}

pub spec fn has_one_more(before: SportReport, after: SportReport) -> Bool {
  after.seasons_used == before.seasons_used + 1
}

pub spec fn came_true(
  told: SportReport,
  before: SportReport,
  after: SportReport,
  game: Game,
  events: [Event],
) -> Bool {
  opaque
  added = after.seasons_used - before.seasons_used
  every day in told.week {
    if told.sport == game.sport and day.date == game.date {
      added == Int(day.next_game_spends_season)
        or (added == 0 and not has_no_game_after(events, game.sport, game.date))
    }
  }
}

// Words for the laws on exhibitions.

pub spec fn without_exhibitions(events: [Event]) -> [Event] {
  events.filter(event => not (event is :game(game) and game.exhibition))
}

pub spec fn has_same_seasons(report: SportReport, other: SportReport) -> Bool {
  opaque
  report.seasons_used == other.seasons_used
    and report.seasons_left == other.seasons_left
    and (every season in report.seasons { other.seasons.has(season) })
    and every season in other.seasons { report.seasons.has(season) }
}

pub spec fn has_same_forecasts(report: SportReport, other: SportReport) -> Bool {
  opaque
  report.week.size == other.week.size and every at, day in report.week {
    day.next_game_spends_season == other.week[at].next_game_spends_season
  }
}

// Words for the laws on enrollment.

// The day is in the term, and no transfer has ended the term by then, even on that day.
pub spec fn runs_to_end_of(events: [Event], term: Term, day: Date) -> Bool {
  term.date <= day <= term.ends and every event in events {
    if event is :transfer(transfer) { not (term.date < transfer.date <= day) }
  }
}

// The day is in the term, and no transfer has ended the term before that day. One may end it on
// that day.
spec fn runs_for_part_of(events: [Event], term: Term, day: Date) -> Bool {
  term.date <= day <= term.ends and every event in events {
    if event is :transfer(transfer) { not (term.date < transfer.date < day) }
  }
}

pub spec fn is_elsewhere(change: LoadChange, term: Term) -> Bool {
  change.school is some(school) and school != term.school
}

pub spec fn goes_by_own_load(
  report: SportReport,
  rules: Rules,
  events: [Event],
  term: Term,
) -> Bool {
  opaque
  every day in report.week {
    if runs_to_end_of(events, term, day.date) and has_no_change_of_its_own(events, term, day.date) {
      day.bars.has(:not_full_time) == (term.load < rules.full_time_credits)
    }
  }
}

// Any load change in the term up to that day gives another school, or else gives none and could be
// about a school that the athlete was leaving.
pub spec fn has_no_change_of_its_own(events: [Event], term: Term, day: Date) -> Bool {
  every event in events {
    if event is :load_change(change) and term.date <= change.date <= day {
      if change.school is none {
        transfer_ends_any_term(events, change.date)
      } else {
        change.school != term.school
      }
    }
  }
}

pub spec fn goes_by_change(
  report: SportReport,
  rules: Rules,
  events: [Event],
  term: Term,
  change: LoadChange,
) -> Bool {
  opaque
  every day in report.week {
    if runs_to_end_of(events, term, day.date) and is_latest_change(events, term, change, day.date) {
      day.bars.has(:not_full_time) == (change.load < rules.full_time_credits)
    }
  }
}

pub spec fn is_latest_change(events: [Event], term: Term, change: LoadChange, day: Date) -> Bool {
  change.date <= day and every event in events {
    if event is :load_change(later) and change.date < later.date <= day {
      is_elsewhere(later, term)
    }
  }
}

// The transfers and waivers, and the terms and load changes outside vacations.
pub spec fn study_of(events: [Event]) -> [Event] {
  events.filter(event => is_about_study(event) and not is_in_vacation(events, event))
}

pub spec fn is_about_study(event: Event) -> Bool { event is not :credits(_) | :game(_) }

pub spec fn is_in_vacation(events: [Event], event: Event) -> Bool {
  opaque
  match event {
    :term(term) => term.vacation
    :load_change(change) => any other in events {
      other is :term(term) and term.vacation and is_in_term(events, change, term)
    }
    else => false
  }
}

pub spec fn is_in_term(events: [Event], change: LoadChange, term: Term) -> Bool {
  runs_for_part_of(events, term, change.date) and not is_elsewhere(change, term)
}

pub spec fn has_same_full_time_days(report: SportReport, other: SportReport) -> Bool {
  opaque
  report.week.size == other.week.size and every at, day in report.week {
    day.bars.has(:not_full_time) == other.week[at].bars.has(:not_full_time)
  }
}

pub spec fn rests_on_recent_terms(report: SportReport, rules: Rules, events: [Event]) -> Bool {
  opaque
  every day in report.week {
    day.bars.has(:not_full_time) or has_recent_term(rules, events, day.date)
  }
}

pub spec fn has_recent_term(rules: Rules, events: [Event], day: Date) -> Bool {
  any event in events {
    event is :term(term) and 0 <= time.days_between(term.date, day) <= 365 + rules.break_days
  }
}

// Words for the laws on grades and credits.

pub spec fn is_cleared_on(report: SportReport, on: Date) -> Bool {
  any day in report.week { day.date == on and day.bars.is_empty() }
}

pub spec fn is_granted_by(events: [Event], relief: Relief, day: Date) -> Bool {
  any event in events {
    event is :waiver(waiver) and waiver.restores == relief and waiver.date <= day
  }
}

// This multiplies and doesn't divide, so no rounding can help the athlete.
pub spec fn has_average(events: [Event], required: Gpa, day: Date) -> Bool {
  graded = graded_by(events, day)
  required == 0 or (graded > 0 and 100 * points_by(events, day) >= required.units * graded)
}

// These three are in hundredths, and no transfer comes into them.
pub spec fn graded_by(events: [Event], day: Date) -> Int {
  events.sum(event => if event is :credits(credits) and credits.date <= day {
    credits.graded?.units else 0
  } else {
    0
  })
}

pub spec fn points_by(events: [Event], day: Date) -> Int {
  events.sum(event => if event is :credits(credits) and credits.date <= day {
    credits.points?.units else 0
  } else {
    0
  })
}

pub spec fn earned_by(events: [Event], term: Date, day: Date) -> Int {
  events.sum(
    event => if event is :credits(credits) and credits.date <= day and credits.term == term {
      credits.earned.units
    } else {
      0
    }
  )
}

pub spec fn begins_full_time(rules: Rules, term: Term) -> Bool {
  not term.vacation and term.load >= rules.full_time_credits
}

// Vacation terms aside, these are the latest two to have begun by the day, and both began full
// time.
pub spec fn are_latest_two(
  rules: Rules,
  events: [Event],
  earlier: Term,
  later: Term,
  day: Date,
) -> Bool {
  events.has(:term(earlier))
    and events.has(:term(later))
    and begins_full_time(rules, earlier)
    and begins_full_time(rules, later)
    and earlier.date < later.date <= day
    and every event in events {
      if event is :term(other) and earlier.date < other.date <= day {
        other.vacation or other == later
      }
    }
}

pub spec fn are_on_the_scale(bars: [Bar], rules: Rules) -> Bool {
  opaque
  every bar in bars {
    if bar is :low_gpa(low) { low.gpa <= rules.top_gpa }
  }
}
