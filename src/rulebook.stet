// What the rules say about a history, as questions about its events. The claims on `certify` are
// written in these words. None of this is built, and none of it calls the replay that it checks.
//
// A `record` is a list of events in the order of `History.in_order`.
import time { Date }
import ./clock { EligibilityClock }
import ./grades { GpaOutcome }
import ./history { Earned, Event, Game, Relief, Term, Waiver, has_transfer_on }
import ./progress { Outcome, TermStart }
import ./rules { Checkpoint, Gpa, Rules }
import ./seasons { Status }
import ./standing { Bar, Violation }
import ./transfers { Wait }

// What's on record by the end of a day.
pub spec fn as_of(record: [Event], day: Date) -> [Event] {
  record.filter(event => event.date() <= day)
}

// Whether the event is a vacation term, or changes the load of one.
pub spec fn is_vacation(past: [Event], event: Event) -> Bool {
  match event {
    :term(term) => term.vacation
    :load_change(_) => latest_move(past) is some(:term(term)) and term.vacation
    else => false
  }
}

// The clock, full-time enrollment and the count of terms go by this, and not by the whole record.
pub spec fn without_vacations(record: [Event]) -> [Event] {
  event = record.last() else return []
  past = record[..record.size - 1]
  without_vacations(past) + if is_vacation(past, event) { [] } else { [event] }
}

// This is for an event that isn't part of a vacation.
pub spec fn makes_full_time(rules: Rules, event: Event) -> Bool {
  match event {
    :term(term) => term.load >= rules.full_time_credits
    :load_change(change) => change.load >= rules.full_time_credits
    else => false
  }
}

pub spec fn days_granted(event: Event) -> Int {
  if event is :waiver(waiver) and waiver.restores is :clock_days(days) { days } else { 0 }
}

// The clock starts on the first day of full-time study. Its last day is the one before the
// anniversary, plus the days that waivers have granted since it started. No transfer comes into it.
pub spec fn is_the_clock(clock: EligibilityClock?, rules: Rules, record: [Event]) -> Bool {
  opaque
  regular = without_vacations(record)
  first = regular.find_where(event => makes_full_time(rules, event)) else return clock is none
  clock is some(running)
    and running.started == regular[first].date()
    and days_past_anniversary(running.last_day, running.started, rules.clock_years)
      == regular[first..].sum(event => days_granted(event)) - 1
}

// In a year with no February 29, `day_number` takes that date for March 1.
pub spec fn days_past_anniversary(day: Date, start: Date, years: Int) -> Int {
  time.day_number(day.year, day.month, day.day)
    - time.day_number(start.year + years, start.month, start.day)
}

pub spec fn is_waived(record: [Event], relief: Relief) -> Bool {
  any event in record { event is :waiver(waiver) and waiver.restores == relief }
}

// The credits that were earned, less those lost in transfers, in hundredths.
pub spec fn credit_units(record: [Event]) -> Int {
  record.sum(event => match event {
    :credits(credits) => credits.earned.units
    :transfer(transfer) => -transfer.credits_lost.units
    else => 0
  })
}

pub spec fn has_term_on(record: [Event], first_day: Date) -> Bool {
  any event in record { event is :term(term) and term.date == first_day }
}

// The credits that name the term, in hundredths. No transfer comes into it.
pub spec fn term_units(record: [Event], term: Date) -> Int {
  record.sum(event => if event is :credits(credits) and credits.term == term {
    credits.earned.units
  } else {
    0
  })
}

pub spec fn graded_units(record: [Event]) -> Int {
  record.sum(event => if event is :credits(credits) { credits.graded?.units else 0 } else { 0 })
}

pub spec fn point_units(record: [Event]) -> Int {
  record.sum(event => if event is :credits(credits) { credits.points?.units else 0 } else { 0 })
}

// The grade average in hundredths, rounded down. With nothing graded, it counts as 0.
pub spec fn gpa_units(record: [Event]) -> Int {
  opaque
  if graded_units(record) > 0 { 100 * point_units(record) / graded_units(record) } else { 0 }
}

pub spec fn is_the_gpa(gpa: Gpa?, record: [Event]) -> Bool {
  (gpa is none) == (graded_units(record) == 0) and (gpa?.units else 0) == gpa_units(record)
}

// Whether the latest term has been full time at any point.
pub spec fn has_been_full_time(rules: Rules, record: [Event]) -> Bool {
  opaque
  record.find_last_where(event => event is :term(_) or makes_full_time(rules, event)) is some(at)
    and makes_full_time(rules, record[at])
}

pub spec fn opens_full_time_term(rules: Rules, past: [Event], event: Event) -> Bool {
  makes_full_time(rules, event)
    and not is_vacation(past, event)
    and (event is :term(_) or not has_been_full_time(rules, without_vacations(past)))
}

pub spec data Start { date: Date, credit_units: Int }

// The latest term to have counted as full time, at any school.
pub spec fn latest_counted(rules: Rules, record: [Event]) -> Term? {
  event = try record.last()
  past = record[..record.size - 1]
  if opens_full_time_term(rules, past, event) and latest_move(record) is some(:term(term)) {
    term
  } else {
    latest_counted(rules, past)
  }
}

// Whether a term that's about to count as full time shares the previous one's number. Terms can't
// overlap otherwise, so this only happens if a transfer has cut that one short.
pub spec fn shares_number(rules: Rules, past: [Event], term: Term) -> Bool {
  latest_counted(rules, past) is some(previous) and term.date < previous.ends
}

pub spec fn takes_new_number(rules: Rules, past: [Event], event: Event) -> Bool {
  opens_full_time_term(rules, past, event)
    and not (latest_move(past + [event]) is some(:term(term)) and shares_number(rules, past, term))
}

// For each term number, the day that it was reached and the credits on that day.
pub spec fn numbered_terms(rules: Rules, record: [Event]) -> [Start] {
  event = record.last() else return []
  past = record[..record.size - 1]
  start = Start { date: event.date(), credit_units: credit_units(past) }
  numbered_terms(rules, past) + if takes_new_number(rules, past, event) { [start] } else { [] }
}

// The first day of each term that has counted as full time, at any school.
pub spec fn counted_terms(rules: Rules, record: [Event]) -> [Date] {
  event = record.last() else return []
  past = record[..record.size - 1]
  counted_terms(rules, past)
    + if opens_full_time_term(rules, past, event) and latest_move(record) is some(:term(term)) {
      [term.date]
    } else {
      []
    }
}

// The full-time term before the latest one.
pub spec fn previous_term(rules: Rules, record: [Event]) -> Date? {
  terms = counted_terms(rules, record)
  terms.get(terms.size - 2)
}

// Whether a waiver has named the term since it counted as full time.
pub spec fn is_term_waived(rules: Rules, record: [Event], term: Date) -> Bool {
  opaque
  any at, event in record {
    event is :waiver(waiver)
      and waiver.restores == :term(term)
      and counted_terms(rules, record[..at]).has(term)
  }
}

pub spec fn when_due(rules: Rules, record: [Event], checkpoint: Checkpoint) -> Start? {
  numbered_terms(rules, record).get(checkpoint.before_term - 1)
}

pub spec fn as_start(shown: TermStart) -> Start {
  Start { date: shown.date, credit_units: shown.credits.units }
}

pub spec fn outcome_of(rules: Rules, record: [Event], checkpoint: Checkpoint) -> Outcome {
  due = when_due(rules, record, checkpoint) else return :not_due
  required = checkpoint.credits.units
  match (credit_units(record) >= required, due.credit_units >= required) {
    (true, true) => :met
    (true, false) => :made_up
    (false, _) => if is_waived(record, :checkpoint(checkpoint.before_term)) {
      :waived
    } else {
      :short
    }
  }
}

pub spec fn gpa_outcome_of(rules: Rules, record: [Event], checkpoint: Checkpoint) -> GpaOutcome? {
  required = try checkpoint.gpa
  if when_due(rules, record, checkpoint) is none { return :not_due }
  if gpa_units(record) >= required.units { return :met }
  if is_waived(record, :gpa(checkpoint.before_term)) { :waived } else { :short }
}

// The latest term or transfer, which says where the athlete is.
pub spec fn latest_move(record: [Event]) -> Event? {
  opaque
  record[try record.find_last_where(event => event is :term(_) | :transfer(_))]
}

pub spec fn school_of(record: [Event]) -> Text? {
  match latest_move(record) {
    some(:term(term)) => term.school
    some(:transfer(transfer)) => transfer.to
    else => none
  }
}

// The event that set the load last.
pub spec fn latest_load(record: [Event]) -> Event? {
  opaque
  record[try record.find_last_where(event => event is :term(_) | :load_change(_))]
}

pub spec fn has_full_load(rules: Rules, record: [Event]) -> Bool {
  latest_load(record) is some(event) and makes_full_time(rules, event)
}

pub spec fn is_enrolled(rules: Rules, record: [Event], day: Date) -> Bool {
  regular = without_vacations(record)
  latest_move(regular) is some(:term(term))
    and time.days_between(term.ends, day) <= rules.break_days
    and has_full_load(rules, regular)
}

pub spec fn transfer_count(record: [Event]) -> Int { record.count(event => event is :transfer(_)) }

// Whether the waiver names the transfer on this date, and was granted before its wait would be
// over.
pub spec fn lifts_wait(rules: Rules, waiver: Waiver, date: Date) -> Bool {
  waiver.restores == :transfer(date)
    and time.days_between(date, waiver.date) < rules.transfer_wait_days
}

// Whether there was a transfer on this date that wasn't free, and whose wait hasn't been waived.
pub spec fn brings_wait(rules: Rules, record: [Event], date: Date) -> Bool {
  opaque
  rules.transfer_wait_days > 0
    and not (any event in record { event is :waiver(waiver) and lifts_wait(rules, waiver, date) })
    and any at, event in record {
      event is :transfer(transfer)
        and transfer.date == date
        and transfer_count(record[..at]) >= rules.free_transfers
    }
}

// The transfer's own day is the first of its wait.
pub spec fn is_wait(wait: Wait, rules: Rules, record: [Event]) -> Bool {
  brings_wait(rules, record, wait.transfer)
    and time.days_between(wait.transfer, wait.last_day) == rules.transfer_wait_days - 1
}

// Whether the event is a game that counts toward this season. No exhibition does.
pub spec fn is_game_of(rules: Rules, event: Event, sport: Str, year: Int) -> Bool {
  event is :game(game)
    and not game.exhibition
    and game.sport == sport
    and rules.academic_year(game.date) == year
}

pub spec fn exhibition_count(record: [Event], sport: Str) -> Int {
  record.count(event => event is :game(game) and game.exhibition and game.sport == sport)
}

pub spec fn is_waiver_of(event: Event, sport: Str, year: Int) -> Bool {
  event is :waiver(waiver)
    and waiver.restores is :season(id)
    and id.sport == sport
    and id.year == year
}

pub spec fn game_count(rules: Rules, record: [Event], sport: Str, year: Int) -> Int {
  record.count(event => is_game_of(rules, event, sport, year))
}

pub spec fn free_games_of(rules: Rules, sport: Str) -> Int {
  rules.sports.get(sport)?.free_games else 0
}

pub spec fn is_brief(rules: Rules, record: [Event], sport: Str, year: Int) -> Bool {
  game_count(rules, record, sport, year) <= free_games_of(rules, sport)
}

// A season is spent by more than its free games, unless a waiver that names it came after them all.
pub spec fn is_spent(rules: Rules, record: [Event], sport: Str, year: Int) -> Bool {
  opaque
  not is_brief(rules, record, sport, year) and any game in record {
    is_game_of(rules, game, sport, year) and every waiver in record {
      if is_waiver_of(waiver, sport, year) { waiver.date() <= game.date() }
    }
  }
}

pub spec fn status_of(rules: Rules, record: [Event], sport: Str, year: Int) -> Status {
  if is_brief(rules, record, sport, year) {
    :brief
  } else if is_spent(rules, record, sport, year) {
    :used
  } else {
    :restored
  }
}

// Each academic year that the calendar has counts once at most.
pub spec fn seasons_spent(rules: Rules, record: [Event], sport: Str) -> Int {
  opaque
  range_list(-1, 10_000).count(year => is_spent(rules, record, sport, year))
}

// What one more ordinary game on the day would add to the sport's total.
pub spec fn seasons_added(rules: Rules, record: [Event], sport: Text, day: Date) -> Int {
  opaque
  seasons_spent(rules, record + [:game(Game { date: day, sport })], sport)
    - seasons_spent(rules, record, sport)
}

// One more game spends a season if it does so on its own day, or if the games on record for its
// year, even later ones, are exactly the free games.
pub spec fn is_the_forecast(
  spends: Bool,
  rules: Rules,
  record: [Event],
  sport: Text,
  day: Date,
) -> Bool {
  opaque
  added = seasons_added(rules, as_of(record, day), sport, day)
  games = game_count(rules, record, sport, rules.academic_year(day))
  0 <= added <= 1 and spends == (added == 1 or games == free_games_of(rules, sport))
}

// Whether this is a reason that the athlete may not compete on the day, with the right details.
pub spec fn is_bar(bar: Bar, rules: Rules, record: [Event], sport: Str, day: Date) -> Bool {
  match bar {
    :not_full_time => not is_enrolled(rules, record, day)
    :clock_ran_out(clock) => is_the_clock(clock, rules, record) and day > clock.last_day
    :no_seasons_left => {
      this_year = Int(is_spent(rules, record, sport, rules.academic_year(day)))
      seasons_spent(rules, record, sport) - this_year >= rules.seasons_per_sport
    }
    :short_of_credits(short) => short.credits.units == credit_units(record)
      and any checkpoint in rules.checkpoints {
        checkpoint.before_term == short.before_term
          and checkpoint.credits == short.required
          and outcome_of(rules, record, checkpoint) == :short
      }
    :low_gpa(low) => low.gpa.units == gpa_units(record) and any checkpoint in rules.checkpoints {
      checkpoint.before_term == low.before_term
        and checkpoint.gpa == low.required
        and gpa_outcome_of(rules, record, checkpoint) == :short
    }
    :short_term(short) => previous_term(rules, record) == short.term
      and rules.term_credits == short.required
      and short.credits.units == term_units(record, short.term)
      and short.credits < short.required
      and not is_term_waived(rules, record, short.term)
    :transfer_wait(wait) => is_wait(wait, rules, record) and day <= wait.last_day
  }
}

// The list has every bar that applies, and no other.
pub spec fn are_the_bars(
  bars: [Bar],
  rules: Rules,
  record: [Event],
  sport: Str,
  day: Date,
) -> Bool {
  opaque
  every bar: Bar { bars.has(bar) == is_bar(bar, rules, record, sport, day) }
}

pub spec fn is_cleared(rules: Rules, record: [Event], sport: Str, day: Date) -> Bool {
  are_the_bars([], rules, record, sport, day)
}

pub spec fn is_report_of(violation: Violation, game: Game) -> Bool {
  violation.date == game.date and violation.sport == game.sport
}

// Whether the event is a game in the sport on the day, whether an exhibition or not.
pub spec fn is_game_on(event: Event, sport: Str, day: Date) -> Bool {
  event is :game(game) and game.sport == sport and game.date == day
}

// Each game, even an exhibition, is reported once if the record up to its day bars it, and
// otherwise not at all.
pub spec fn are_the_violations(violations: [Violation], rules: Rules, record: [Event]) -> Bool {
  opaque
  (every game: Game {
    violations.count(violation => is_report_of(violation, game))
      == if is_cleared(rules, as_of(record, game.date), game.sport, game.date) {
        0
      } else {
        record.count(event => is_game_on(event, game.sport, game.date))
      }
  })
    and every violation in violations {
      Violation { date, sport, bars } = violation
      (any event in record { is_game_on(event, sport, date) })
        and are_the_bars(bars, rules, as_of(record, date), sport, date)
    }
}

// Whether a waiver that comes after `past` finds anything to restore.
pub spec fn finds_relief(rules: Rules, past: [Event], waiver: Waiver) -> Bool {
  match waiver.restores {
    :season(id) => is_spent(rules, past, id.sport, id.year)
    :clock_days(_) => any event in without_vacations(past) { makes_full_time(rules, event) }
    :checkpoint(term) => not is_waived(past, waiver.restores)
      and any checkpoint in rules.checkpoints { checkpoint.before_term == term }
    :gpa(term) => not is_waived(past, waiver.restores) and any checkpoint in rules.checkpoints {
      checkpoint.before_term == term and checkpoint.gpa is not none
    }
    :term(term) => rules.term_credits is not none
      and counted_terms(rules, past).has(term)
      and not is_term_waived(rules, past, term)
    :transfer(date) => brings_wait(rules, past, date) and lifts_wait(rules, waiver, date)
  }
}

pub spec fn idle_waivers_of(rules: Rules, record: [Event]) -> [Waiver] {
  event = record.last() else return []
  past = record[..record.size - 1]
  idle_waivers_of(rules, past)
    + if event is :waiver(waiver) and not finds_relief(rules, past, waiver) { [waiver] } else { [] }
}

// The day of the latest transfer, if the old school's term covered that day.
pub spec fn day_left_midterm(record: [Event]) -> Date? {
  opaque
  at = try record.find_last_where(event => event is :transfer(_))
  day = record[at].date()
  if latest_move(record[..at]) is some(:term(term)) and day <= term.ends { day } else { none }
}

// Both sides are in ten-thousandths of a point.
pub spec fn has_possible_points(rules: Rules, credits: Earned) -> Bool {
  100 * (credits.points?.units else 0) <= rules.top_gpa.units * (credits.graded?.units else 0)
}

// Whether an event makes sense after `past`.
pub spec fn follows_on(rules: Rules, past: [Event], event: Event) -> Bool {
  match event {
    :transfer(transfer) => school_of(past) is some(school)
      and school != transfer.to
      and not has_transfer_on(past, transfer.date)
      and transfer.credits_lost.units <= credit_units(past)
    :term(term) => term.date <= term.ends
      and time.days_between(term.date, term.ends) <= 365
      and (if school_of(past) is some(school) { school == term.school })
      and if latest_move(past) is some(:term(previous)) { previous.ends < term.date }
    :load_change(change) => latest_move(past) is some(:term(term))
      and change.date <= term.ends
      and (match change.school {
        some(school) => school == term.school
        none => day_left_midterm(past) != change.date
      })
      and if latest_load(past) is some(:load_change(previous)) { previous.date != change.date }
    :game(game) => rules.sports.has(game.sport)
    :credits(credits) => has_possible_points(rules, credits)
      and if credits.term is some(term) { has_term_on(past, term) and term < credits.date }
    :waiver(_) => true
  }
}

// Whether the credits and grades can still be counted after an event, and the clock and any wait
// end by 9999.
pub spec fn stays_in_range(rules: Rules, past: [Event], event: Event) -> Bool {
  match event {
    :credits(credits) => credit_units(past) + credits.earned.units <= Int.max_value()
      and (if credits.term is some(term) { term_units(past + [event], term) <= Int.max_value() })
      and graded_units(past + [event]) <= Int.max_value()
      and point_units(past + [event]) <= Int.max_value()
      and gpa_units(past + [event]) <= Int.max_value()
    :transfer(transfer) => transfer_count(past) < rules.free_transfers
      or rules.transfer_wait_days == 0
      or transfer.date.plus_days(rules.transfer_wait_days - 1) is not none
    :term(_) | :load_change(_) => not makes_full_time(rules, event)
      or is_vacation(past, event)
      or (any earlier in without_vacations(past) { makes_full_time(rules, earlier) })
      or event.date().year + rules.clock_years <= 9999
    :waiver(Waiver { restores: :clock_days(days), .. }) => every clock: EligibilityClock {
      if is_the_clock(clock, rules, past) { clock.last_day.plus_days(days) is not none }
    }
    :waiver(_) | :game(_) => true
  }
}

pub spec fn is_accepted(rules: Rules, past: [Event], event: Event) -> Bool {
  opaque
  follows_on(rules, past, event) and stays_in_range(rules, past, event)
}

pub spec fn makes_sense(rules: Rules, record: [Event]) -> Bool {
  opaque
  every at, event in record { is_accepted(rules, record[..at], event) }
}
