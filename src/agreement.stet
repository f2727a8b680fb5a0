// Says when each part of a standing is what the rulebook makes of a record. The replay keeps all of
// these true, which is how the rulebook reaches the certificate. None of this is built.
part agreement/academic_steps
part agreement/answers
part agreement/season_steps
part agreement/steps
part agreement/violations

import time { Date }
import ./clock { EligibilityClock }
import ./enrollment { Enrollment, LatestTerm }
import ./grades { Grades }
import ./history { Earned, Event, Game, Transfer, Waiver, has_transfer_on, is_in_order, may_follow }
import ./progress { Progress, TermStart }
import ./rulebook {
  are_the_bars, are_the_violations, as_of, as_start, brings_wait, counted_terms, is_term_waived,
  previous_term, credit_units, day_left_midterm, days_granted, days_past_anniversary,
  exhibition_count, finds_relief, numbered_terms, game_count, has_been_full_time, has_full_load,
  has_possible_points, has_term_on, term_units, is_accepted, is_bar, is_brief, is_cleared,
  is_game_of, is_game_on, is_report_of, is_spent, graded_units, gpa_outcome_of, gpa_units,
  point_units, is_the_gpa, is_the_clock, is_vacation, is_wait, is_waived, is_waiver_of, latest_load,
  latest_move, lifts_wait, makes_full_time, makes_sense, opens_full_time_term, outcome_of,
  school_of, seasons_added, seasons_spent, latest_counted, shares_number, takes_new_number,
  status_of, transfer_count, without_vacations,
}
import ./rules { AcademicYear, Rules, Sport }
import ./seasons { Season, SeasonId, Seasons, Status }
import ./standing {
  Bar, LowGpa, Standing, Violation, applies, is_reported, season_of, starts_with_study,
}
import ./term_credits { ShortTerm, TermCredits }
import ./transfers { Transfers, Wait }

pub spec fn agrees(standing: Standing, rules: Rules) -> Bool {
  record = standing.record
  is_the_clock(standing.clock, rules, record)
    and standing.progress.credits.units == credit_units(record)
    and grades_agree(standing.grades, rules, record)
    and earnings_agree(standing.term_credits, record)
    and minimums_agree(standing.term_credits, rules, record)
    and term_agrees(standing.enrollment, rules, record)
    and numbering_agrees(standing.enrollment, rules, record)
    and starts_agree(standing.progress, rules, record)
    and excuses_agree(standing.progress, rules, record)
    and waits_agree(standing.transfers, rules, record)
    and seasons_agree(standing.seasons, rules, record)
    and exhibitions_agree(standing.exhibitions, record)
}

pub spec fn grades_agree(grades: Grades, rules: Rules, record: [Event]) -> Bool {
  opaque
  grades.graded.units == graded_units(record)
    and grades.points.units == point_units(record)
    and is_the_gpa(grades.average, record)
    and every checkpoint in rules.checkpoints {
      if checkpoint.gpa is not none {
        grades.waived_checkpoints.has(checkpoint.before_term)
          == is_waived(record, :gpa(checkpoint.before_term))
      }
    }
}

pub spec fn earnings_agree(terms: TermCredits, record: [Event]) -> Bool {
  opaque
  (if latest_move(record) is some(:term(latest)) { terms.begun.last() == latest.date })
    and (every term: Date { terms.begun.has(term) == has_term_on(record, term) })
    and every term: Date { terms.credits(term).units == term_units(record, term) }
}

pub spec fn minimums_agree(terms: TermCredits, rules: Rules, record: [Event]) -> Bool {
  opaque
  terms.full_time == counted_terms(rules, record) and every term: Date {
    terms.waived.has(term)
      == (rules.term_credits is not none and is_term_waived(rules, record, term))
  }
}

pub spec fn term_agrees(enrollment: Enrollment, rules: Rules, record: [Event]) -> Bool {
  regular = without_vacations(record)
  full_time_ends = if latest_move(regular) is some(:term(term)) and has_full_load(rules, regular) {
    some(term.ends)
  } else {
    none
  }

  enrollment.school == school_of(record)
    and enrollment.full_time_ends == full_time_ends
    and enrollment.left_midterm == day_left_midterm(record)
    and if latest_move(record) is some(:term(latest)) {
      enrollment.term is some(term)
        and term.ends == latest.ends
        and term.is_vacation == latest.vacation
        and (latest.vacation or latest_move(regular) == latest_move(record))
        and term.was_ever_full_time == (not latest.vacation and has_been_full_time(rules, regular))
        and term.load_changed
          == if latest_load(record) is some(:load_change(change)) {
            some(change.date)
          } else {
            none
          }
    } else {
      enrollment.term is none
    }
}

pub spec fn numbering_agrees(enrollment: Enrollment, rules: Rules, record: [Event]) -> Bool {
  enrollment.counted_ends == latest_counted(rules, record)?.ends
    and if latest_move(record) is some(:term(latest)) and enrollment.term is some(term) {
      term.was_ever_full_time
        or (term.numbering == :shared_number) == shares_number(rules, record, latest)
    }
}

pub spec fn starts_agree(progress: Progress, rules: Rules, record: [Event]) -> Bool {
  opaque
  progress.numbered_terms.map(start => as_start(start)) == numbered_terms(rules, record)
}

pub spec fn excuses_agree(progress: Progress, rules: Rules, record: [Event]) -> Bool {
  opaque
  every checkpoint in rules.checkpoints {
    progress.waived_checkpoints.has(checkpoint.before_term)
      == is_waived(record, :checkpoint(checkpoint.before_term))
  }
}

pub spec fn waits_agree(transfers: Transfers, rules: Rules, record: [Event]) -> Bool {
  opaque
  transfers.dates.size == transfer_count(record)
    and (every date: Date { transfers.dates.has(date) == has_transfer_on(record, date) })
    and (every wait: Wait { transfers.waits.has(wait) == is_wait(wait, rules, record) })
    and every date: Date {
      if brings_wait(rules, record, date) {
        any wait in transfers.waits { wait.transfer == date }
      }
    }
}

pub spec fn seasons_agree(seasons: Seasons, rules: Rules, record: [Event]) -> Bool {
  opaque
  (every id: SeasonId { season_agrees(seasons, id, rules, record) })
    and every sport: Text { seasons.used(sport) == seasons_spent(rules, record, sport) }
}

pub spec fn season_agrees(seasons: Seasons, id: SeasonId, rules: Rules, record: [Event]) -> Bool {
  games = game_count(rules, record, id.sport, id.year)
  season = seasons.played.get(id) else return games == 0
  games > 0
    and season.games == games
    and season.status == status_of(rules, record, id.sport, id.year)
}

pub spec fn exhibitions_agree(exhibitions: Map<Text, Size>, record: [Event]) -> Bool {
  opaque
  every sport: Text {
    (exhibitions.get(sport) else 0) == exhibition_count(record, sport)
  }
}

// The rulebook's `is_bar`, asked of a standing in place of a record.
pub spec fn shows_bar(standing: Standing, bar: Bar, rules: Rules, sport: Str, day: Date) -> Bool {
  match bar {
    :not_full_time => not standing.enrollment.is_full_time(day, rules.break_days)
    :clock_ran_out(clock) => standing.clock == clock and day > clock.last_day
    :no_seasons_left =>
      standing.seasons.is_exhausted(season_of(rules, sport, day), rules.seasons_per_sport)
    :short_of_credits(short) => short.credits == standing.progress.credits
      and any checkpoint in rules.checkpoints {
        checkpoint.before_term == short.before_term
          and checkpoint.credits == short.required
          and standing.progress.outcome(checkpoint) == :short
      }
    :low_gpa(low) => shows_low_gpa(standing, low, rules)
    :short_term(short) => standing.term_credits.shortfall(rules.term_credits) == short
    :transfer_wait(wait) => standing.transfers.waits.has(wait) and day <= wait.last_day
  }
}

pub spec fn shows_low_gpa(standing: Standing, low: LowGpa, rules: Rules) -> Bool {
  low.gpa == standing.grades.counted_average() and any checkpoint in rules.checkpoints {
    checkpoint.before_term == low.before_term
      and checkpoint.gpa == low.required
      and standing.gpa_outcome(checkpoint) == :short
  }
}

// The rulebook's `is_accepted`, asked of a standing in place of a record.
pub spec fn accepts(standing: Standing, rules: Rules, event: Event) -> Bool {
  (enrollment, transfers, credits) =
    (standing.enrollment, standing.transfers, standing.progress.credits)
  has_clock_room = not makes_full_time(rules, event)
    or is_vacation(standing.record, event)
    or standing.clock is not none
    or event.date().year + rules.clock_years <= 9999
  match event {
    :credits(earned) => credits.units + earned.earned.units <= Int.max_value()
      and has_possible_points(rules, earned)
      and has_room_for(standing.grades, earned)
      and if earned.term is some(term) {
        standing.term_credits.begun.has(term)
          and standing.term_credits.credits(term).units + earned.earned.units <= Int.max_value()
      }
    :transfer(transfer) => enrollment.school is some(school)
      and school != transfer.to
      and not transfers.dates.has(transfer.date)
      and transfer.credits_lost <= credits
      and (transfers.dates.size < rules.free_transfers
        or rules.transfer_wait_days == 0
        or transfer.date.plus_days(rules.transfer_wait_days - 1) is not none)
    :term(term) => has_clock_room
      and term.date <= term.ends
      and time.days_between(term.date, term.ends) <= 365
      and (if enrollment.school is some(school) { school == term.school })
      and if enrollment.term is some(previous) { previous.ends < term.date }
    :load_change(change) => has_clock_room
      and enrollment.term is some(term)
      and (change.school is none or change.school == enrollment.school)
      and change.date <= term.ends
      and (change.school is not none or enrollment.left_midterm != change.date)
      and term.load_changed != change.date
    :waiver(waiver) => if waiver.restores is :clock_days(days) and standing.clock is some(clock) {
      clock.last_day.plus_days(days) is not none
    }
    :game(game) => rules.sports.has(game.sport)
  }
}

pub spec fn has_room_for(grades: Grades, earned: Earned) -> Bool {
  if earned.graded is some(more_graded) and earned.points is some(more_points) {
    graded = grades.graded.units + more_graded.units
    points = grades.points.units + more_points.units
    graded <= Int.max_value()
      and points <= Int.max_value()
      and 100 * points / graded <= Int.max_value()
  }
}

// What an event does to the list of violations.
pub spec fn is_violation_step(
  before: [Violation],
  after: [Violation],
  rules: Rules,
  record: [Event],
  event: Event,
) -> Bool {
  if event is :game(game) and not is_cleared(rules, record, game.sport, game.date) {
    after.last() is some(violation)
      and after == before + [violation]
      and is_report_of(violation, game)
      and are_the_bars(violation.bars, rules, record, game.sport, game.date)
  } else {
    after == before
  }
}
