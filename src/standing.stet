// Replays events into an athlete's standing, and judges each game by the standing on its day.
//
// The claims here are of two kinds. Steps toward the rulebook keep the standing in agreement with
// it, as agreement.stet defines, and the claims on `certify` rest on those. Safeguards each guard
// one rule directly, and standing/safeguards.stet spells them out.
part standing/safeguards

import json { Json }
import time { Date }
import ./agreement {
  acceptance_agrees, accepts, agreement_after, agrees, bars_agree, is_violation_step, regular_after,
  relief_agrees, shows_bar, shows_low_gpa, study_after, term_after, terms_are_earlier,
  violations_after,
}
import ./clock { EligibilityClock }
import ./enrollment { Enrollment, Numbering }
import ./grades { GpaOutcome, Grades }
import ./history {
  Earned, Event, Game, LoadChange, Relief, Term, Transfer, Waiver, is_in_order, may_follow,
}
import ./problems { Problem, Refusal }
import ./progress { Progress }
import ./rulebook {
  are_the_violations, idle_waivers_of, is_accepted, is_game_of, is_vacation, makes_full_time,
  makes_sense, without_vacations,
}
import ./rules { Checkpoint, Credits, Gpa, Positive, Rules }
import ./seasons { SeasonId, Seasons }
import ./term_credits { ShortTerm, TermCredits }
import ./transfers { Transfers, Wait }

pub type Standing {
  pub readonly enrollment: Enrollment,
  pub readonly clock: EligibilityClock? = none,  // until the first day of full-time study
  pub readonly progress: Progress,
  pub readonly grades: Grades,
  pub readonly term_credits: TermCredits,
  pub readonly transfers: Transfers,
  pub readonly seasons: Seasons,
  pub readonly exhibitions: Map<Text, Size> = Map(),  // how many were played in each sport
  pub readonly violations: List<Violation> = [],
  pub readonly idle_waivers: List<Waiver> = [],  // those that found nothing to restore
  pub readonly record: ProofOnly<List<Event>> = proof_only([]),  // the events so far
}

// A reason that the athlete may not compete.
pub type Bar =
  | not_full_time
  | clock_ran_out(EligibilityClock)
  | no_seasons_left
  | short_of_credits(Shortfall)
  | low_gpa(LowGpa)
  | short_term(ShortTerm)
  | transfer_wait(Wait)

pub Bar is Json { tag = :member("type") }

pub data Shortfall { before_term: Positive, required: Credits, credits: Credits }
pub data LowGpa { before_term: Positive, required: Gpa, gpa: Gpa }

// A game on a barred day, which may still be to come.
pub data Violation is Json { date: Date, sport: Text, bars: List<Bar> }

pub fn Standing.new() -> Standing {
  Standing {
    enrollment: Enrollment.new(),
    progress: Progress.new(),
    grades: Grades.new(),
    term_credits: TermCredits.new(),
    transfers: Transfers.new(),
    seasons: Seasons.new(),
  }
}

// The events have to be in the order of `History.in_order`.
pub fn replay(rules: Rules, events: [Event]) -> Standing {
  proved require is_in_order(events)

  // Steps toward the rulebook.
  claim succeeds == makes_sense(rules, events)
  claim if succeeds { result.record == events and agrees(result, rules) }
  claim if succeeds { are_the_violations(result.violations, rules, events) }
  claim if succeeds { result.idle_waivers == idle_waivers_of(rules, events) }

  // Safeguards.
  claim if succeeds {
    starts_with_study(result.clock, rules, without_vacations(events))
  }

  claim if succeeds { counts_every_game(result.seasons, rules, events) }
  claim if succeeds { reports_games_off_clock(result, events) }

  var standing = Standing.new()
  for at, event in events {
    invariant standing.record == events[..at] and agrees(standing, rules)
    invariant are_the_violations(standing.violations, rules, events[..at])
    invariant standing.idle_waivers == idle_waivers_of(rules, events[..at])
    invariant every done in 0..at { is_accepted(rules, events[..done], events[done]) }
    invariant starts_with_study(standing.clock, rules, without_vacations(events[..at]))
    invariant counts_every_game(standing.seasons, rules, events[..at])
    invariant reports_games_off_clock(standing, events[..at])

    proof if event is :waiver(waiver) { relief_agrees(standing, rules, waiver) }
    proof acceptance_agrees(standing, rules, event)
    spec (reported, clock) = (standing.violations, standing.clock)

    standing.apply(rules, event) catch problem { fail Refusal { date: event.date(), problem } }

    proof regular_after(events[..at], event)
    proof study_after(clock, standing.clock, rules, events[..at], event)
    proof violations_after(reported, standing.violations, rules, events[..at], event)
  }

  standing
}

fn Standing.apply(edit self, rules: Rules, event: Event) {
  proved require @is_consistent() and agrees(self, rules)
  proved require every earlier in @record { may_follow(earlier, event) }

  // Steps toward the rulebook.
  claim succeeds == accepts(old self, rules, event)
  claim if succeeds { @record == old @record + [event] and agrees(self, rules) }
  claim if succeeds {
    is_violation_step(old @violations, @violations, rules, old @record, event)
  }

  // Safeguards for the clock.
  claim if succeeds {
    @is_consistent() and starts_clock_on_time(old self, self, rules, event)
  }

  claim keeps_clock_running(old self, self, event)
  claim if is_vacation(old @record, event) { keeps_clock_and_full_time(old self, self) }
  claim if event is :transfer(_) { carries_over(old self, self) }

  // Safeguards for games.
  claim if succeeds { counts_game_once(old self, self, rules, event) }
  claim if event is :game(game) and game.exhibition { identical(@seasons, old @seasons) }
  claim if succeeds and event is :game(game) { reports_if_barred(old self, self, rules, game) }
  claim if event is not :game(_) { @violations == old @violations }

  // Safeguards for waivers.
  claim if event is :waiver(waiver) { changes_only(waiver.restores, old self, self) }
  claim if succeeds and event is :waiver(waiver) {
    is_granted_or_listed(waiver, rules, old self, self)
  }

  claim if event is not :waiver(_) { @idle_waivers == old @idle_waivers }

  proof terms_are_earlier(@term_credits, @record, event)
  match event {
    :credits(credits) => @earn(rules, credits)
    :transfer(transfer) => @transfer(rules, transfer)
    :term(term) => @begin_term(rules, term)
    :load_change(change) => @change_load(rules, change)
    :waiver(waiver) => if not @restore(rules, waiver) { @idle_waivers.push(waiver) }
    :game(game) => @play(rules, game)
  }

  @record = proof_only(@record + [event])
  proof term_after(rules, old @record, event)
  proof agreement_after(old self, self, rules, event)
}

fn Standing.earn(edit self, rules: Rules, credits: Earned) {
  if credits.term is some(term) { @term_credits.earn(term, credits.earned) }
  @progress.earn(credits.earned)
  if credits.graded is some(graded) and credits.points is some(points) {
    if not rules.is_on_scale(graded, points) { fail Problem.points_above_top }
    @grades.add(graded, points)
  }
}

fn Standing.transfer(edit self, rules: Rules, transfer: Transfer) {
  @enrollment.transfer(transfer.date, transfer.to)
  @transfers.add(transfer.date, rules.free_transfers, rules.transfer_wait_days)
  @progress.lose(transfer.credits_lost)
}

fn Standing.begin_term(edit self, rules: Rules, term: Term) {
  proved require every earlier in @term_credits.begun { earlier <= term.date }

  is_full_load = rules.is_full_time(term.load)
  counted = @enrollment.begin_term(term.school, term.date, term.ends, is_full_load, term.vacation)
  @term_credits.begin_term(term.date)
  if counted is some(numbering) { @count_full_time_term(rules, term.date, numbering) }
}

fn Standing.change_load(edit self, rules: Rules, change: LoadChange) {
  counted = @enrollment.change_load(change.date, rules.is_full_time(change.load), change.school)
  if counted is some(numbering) { @count_full_time_term(rules, change.date, numbering) }
}

// The latest term has just become a full-time one, so the previous one's minimum falls due. So does
// its own checkpoint, unless the two share a number. The first starts the clock.
fn Standing.count_full_time_term(edit self, rules: Rules, day: Date, numbering: Numbering) {
  @term_credits.count_latest_as_full_time()
  if numbering == :next_number { @progress.begin_numbered_term(day) }
  if @clock is none { @clock = EligibilityClock.start(day, rules.clock_years) }
}

// Returns false if there's nothing to restore.
fn Standing.restore(edit self, rules: Rules, waiver: Waiver) -> Bool {
  claim if succeeds { result == applies(waiver, rules, old self) }

  match waiver.restores {
    :season(id) => @seasons.restore(id)
    :clock_days(days) => {
      edit clock = @clock else return false
      clock.extend(days)
      true
    }
    :checkpoint(before_term) => @progress.waive(before_term, rules.checkpoints)
    :gpa(before_term) => @grades.waive(before_term, rules.checkpoints)
    :term(first_day) => @term_credits.waive(first_day, rules.term_credits)
    :transfer(date) => @transfers.waive(date, waiver.date)
  }
}

// A game that's played while barred counts toward its season like any other. An exhibition counts
// toward none, but is still reported if it's played while barred.
fn Standing.play(edit self, rules: Rules, game: Game) {
  proved require agrees(self, rules)
  claim if succeeds {
    is_violation_step(old @violations, @violations, rules, @record, :game(game))
  }

  sport = rules.sports.get(game.sport) else fail Problem.unknown_sport
  bars = @bars(rules, game.sport, game.date)
  proof bars_agree(self, bars, rules, game.sport, game.date)
  if not bars.is_empty() {
    @violations.push(Violation { date: game.date, sport: game.sport, bars })
  }

  if game.exhibition {
    @exhibitions.get_or_insert(game.sport, 0) += 1
  } else {
    @seasons.add_game(season_of(rules, game.sport, game.date), sport.free_games)
  }
}

// Every reason that the athlete may not compete on a day, which can't be before the latest event.
pub fn Standing.bars(self, rules: Rules, sport: Str, day: Date) -> List<Bar> {
  // The first is a step toward the rulebook, and the second a safeguard.
  claim every bar: Bar { result.has(bar) == shows_bar(self, bar, rules, sport, day) }
  claim result.is_empty() == is_eligible(self, rules, sport, day)

  var bars = List<Bar>()
  if not @enrollment.is_full_time(day, rules.break_days) { bars.push(:not_full_time) }
  if @clock is some(clock) and clock.has_run_out(day) { bars.push(:clock_ran_out(clock)) }
  if @seasons.is_exhausted(season_of(rules, sport, day), rules.seasons_per_sport) {
    bars.push(:no_seasons_left)
  }

  bars.append(@credit_bars(rules) + @gpa_bars(rules))
  if @term_credits.shortfall(rules.term_credits) is some(short) { bars.push(:short_term(short)) }
  bars + @transfers.waits_on(day).map(wait => Bar.transfer_wait(wait))
}

fn Standing.credit_bars(self, rules: Rules) -> List<Bar> {
  rules.checkpoints
    .filter(checkpoint => @progress.outcome(checkpoint) == :short)
    .map(checkpoint => Bar.short_of_credits(Shortfall {
      before_term: checkpoint.before_term,
      required: checkpoint.credits,
      credits: @progress.credits,
    }))
}

pub fn Standing.gpa_outcome(self, checkpoint: Checkpoint) -> GpaOutcome? {
  @grades.outcome(checkpoint, @progress.term_number())
}

fn Standing.gpa_bars(self, rules: Rules) -> List<Bar> {
  claim every bar: Bar {
    result.has(bar) == (bar is :low_gpa(low) and shows_low_gpa(self, low, rules))
  }

  rules.checkpoints.filter_map(checkpoint => {
    if checkpoint.gpa is some(required) and @gpa_outcome(checkpoint) == :short {
      gpa = @grades.counted_average()
      Bar.low_gpa(LowGpa { before_term: checkpoint.before_term, required, gpa })
    } else {
      none
    }
  })
}

pub fn season_of(rules: Rules, sport: Str, day: Date) -> SeasonId {
  SeasonId { sport, year: rules.academic_year(day) }
}
