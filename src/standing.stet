// Replays events into an athlete's standing, and judges each game by the standing on its day.
import json { Json }
import time { Date }
import ./agreement {
  earnings_after, grades_after, minimums_after, terms_are_earlier, study_after, regular_after,
  acceptance_agrees, accepts, agrees, bars_agree, clock_after, excuses_agree, exhibitions_agree,
  is_violation_step, relief_agrees, seasons_after, shows_bar, shows_low_gpa, starts_after,
  numbering_agrees, term_after, term_agrees, transfers_after, violations_after,
}
import ./clock { EligibilityClock }
import ./enrollment { Enrollment, Numbering }
import ./grades { GpaOutcome, Grades }
import ./history { Earned, Event, Game, Relief, Waiver, is_in_order, may_follow }
import ./problems { Problem, Refusal }
import ./progress { Progress }
import ./rulebook {
  are_the_violations, idle_waivers_of, is_accepted, is_game_of, is_vacation, makes_full_time,
  makes_sense, without_vacations,
}
import ./rules { Checkpoint, Credits, Gpa, Positive, Rules }
import ./seasons { SeasonId, Seasons }
import ./term_credits { ShortTerm, TermCredits }
import ./transfers { Transfers, Wait }

pub type Standing {
  pub readonly enrollment: Enrollment,
  pub readonly clock: EligibilityClock? = none,  // until the first day of full-time study
  pub readonly progress: Progress,
  pub readonly grades: Grades,
  pub readonly term_credits: TermCredits,
  pub readonly transfers: Transfers,
  pub readonly seasons: Seasons,
  pub readonly exhibitions: Map<Text, Size> = Map(),  // how many were played in each sport
  pub readonly violations: List<Violation> = [],
  pub readonly idle_waivers: List<Waiver> = [],  // those that found nothing to restore
  pub readonly record: ProofOnly<List<Event>> = proof_only([]),  // the events so far
}

// A reason that the athlete may not compete.
pub type Bar =
  | not_full_time
  | clock_ran_out(EligibilityClock)
  | no_seasons_left
  | short_of_credits(Shortfall)
  | low_gpa(LowGpa)
  | short_term(ShortTerm)
  | transfer_wait(Wait)

pub Bar is Json { tag = :member("type") }

pub data Shortfall { before_term: Positive, required: Credits, credits: Credits }
pub data LowGpa { before_term: Positive, required: Gpa, gpa: Gpa }

// A game on a barred day, which may still be to come.
pub data Violation is Json { date: Date, sport: Text, bars: List<Bar> }

pub fn Standing.new() -> Standing {
  Standing {
    enrollment: Enrollment.new(),
    progress: Progress.new(),
    grades: Grades.new(),
    term_credits: TermCredits.new(),
    transfers: Transfers.new(),
    seasons: Seasons.new(),
  }
}

pub fn season_of(rules: Rules, sport: Str, day: Date) -> SeasonId {
  SeasonId { sport, year: rules.academic_year(day) }
}

// The seven conditions for competing.
pub spec fn is_eligible(standing: Standing, rules: Rules, sport: Str, day: Date) -> Bool {
  (progress, season) = (standing.progress, season_of(rules, sport, day))
  is_enrolled = standing.enrollment.full_time_ends is some(ends)
    and day.day_number() <= ends.day_number() + rules.break_days
  is_in_time = if standing.clock is some(clock) { day <= clock.last_day } else { true }
  has_season =
    standing.seasons.used(sport) - Int(standing.seasons.is_used(season)) < rules.seasons_per_sport
  has_credits = every checkpoint in rules.checkpoints {
    progress.numbered_terms.size < checkpoint.before_term
      or progress.credits >= checkpoint.credits
      or progress.waived_checkpoints.has(checkpoint.before_term)
  }

  has_grades = every checkpoint in rules.checkpoints {
    progress.numbered_terms.size < checkpoint.before_term
      or (standing.grades.average else 0) >= (checkpoint.gpa else 0)
      or standing.grades.waived_checkpoints.has(checkpoint.before_term)
  }

  terms = standing.term_credits
  previous = terms.full_time.get(terms.full_time.size - 2)
  has_term_credits = if previous is some(term) and rules.term_credits is some(minimum) {
    terms.credits(term) >= minimum or terms.waived.has(term)
  }

  has_waited = every wait in standing.transfers.waits { day > wait.last_day }

  is_enrolled
    and is_in_time
    and has_season
    and has_credits
    and has_grades
    and has_term_credits
    and has_waited
}

// Every reason that the athlete may not compete on a day, which can't be before the latest event.
pub fn Standing.bars(self, rules: Rules, sport: Str, day: Date) -> List<Bar> {
  claim result.is_empty() == is_eligible(self, rules, sport, day)
  claim every bar: Bar { result.has(bar) == shows_bar(self, bar, rules, sport, day) }

  var bars = List<Bar>()
  if not @enrollment.is_full_time(day, rules.break_days) { bars.push(:not_full_time) }
  if @clock is some(clock) and clock.has_run_out(day) { bars.push(:clock_ran_out(clock)) }
  if @seasons.is_exhausted(season_of(rules, sport, day), rules.seasons_per_sport) {
    bars.push(:no_seasons_left)
  }

  bars.append(@credit_bars(rules) + @gpa_bars(rules))
  if @term_credits.shortfall(rules.term_credits) is some(short) { bars.push(:short_term(short)) }
  bars + @transfers.waits_on(day).map(wait => Bar.transfer_wait(wait))
}

fn Standing.credit_bars(self, rules: Rules) -> List<Bar> {
  rules.checkpoints
    .filter(checkpoint => @progress.outcome(checkpoint) == :short)
    .map(checkpoint => Bar.short_of_credits(Shortfall {
      before_term: checkpoint.before_term,
      required: checkpoint.credits,
      credits: @progress.credits,
    }))
}

pub fn Standing.gpa_outcome(self, checkpoint: Checkpoint) -> GpaOutcome? {
  @grades.outcome(checkpoint, @progress.term_number())
}

fn Standing.gpa_bars(self, rules: Rules) -> List<Bar> {
  claim every bar: Bar {
    result.has(bar) == (bar is :low_gpa(low) and shows_low_gpa(self, low, rules))
  }

  rules.checkpoints.filter_map(checkpoint => {
    if checkpoint.gpa is some(required) and @gpa_outcome(checkpoint) == :short {
      gpa = @grades.counted_average()
      Bar.low_gpa(LowGpa { before_term: checkpoint.before_term, required, gpa })
    } else {
      none
    }
  })
}

// The clock started on the first day of full-time study at any school, if there has been one.
pub spec fn starts_with_study(clock: EligibilityClock?, rules: Rules, events: [Event]) -> Bool {
  match clock {
    none => every event in events { not makes_full_time(rules, event) }
    some(running) => (any event in events {
      makes_full_time(rules, event) and event.date() == running.started
    })
      and every event in events {
        if makes_full_time(rules, event) { running.started <= event.date() }
      }
  }
}

pub spec fn is_on_clock(clock: EligibilityClock?, day: Date) -> Bool {
  clock is some(running) and day <= running.last_day
}

pub spec fn is_reported(violations: [Violation], game: Game) -> Bool {
  any violation in violations {
    violation.date == game.date and violation.sport == game.sport
  }
}

// The events have to be in the order of `History.in_order`.
pub fn replay(rules: Rules, events: [Event]) -> Standing {
  proved require is_in_order(events)
  claim succeeds == makes_sense(rules, events)
  claim if succeeds { result.record == events and agrees(result, rules) }
  claim if succeeds { are_the_violations(result.violations, rules, events) }
  claim if succeeds { result.idle_waivers == idle_waivers_of(rules, events) }
  claim if succeeds {
    starts_with_study(result.clock, rules, without_vacations(events))
  }

  // No ordinary game is lost, counted twice or charged to another season.
  claim if succeeds {
    every id: SeasonId {
      result.seasons.games(id) == events.count(event => is_game_of(rules, event, id.sport, id.year))
    }
  }

  // However the clock was extended, no game after its end goes unreported.
  claim if succeeds {
    every event in events {
      if event is :game(game) and not is_on_clock(result.clock, game.date) {
        is_reported(result.violations, game)
      }
    }
  }

  var standing = Standing.new()
  for at, event in events {
    invariant standing.record == events[..at] and agrees(standing, rules)
    invariant are_the_violations(standing.violations, rules, events[..at])
    invariant standing.idle_waivers == idle_waivers_of(rules, events[..at])
    invariant every done in 0..at { is_accepted(rules, events[..done], events[done]) }
    invariant starts_with_study(standing.clock, rules, without_vacations(events[..at]))

    invariant every done in events[..at] {
      if done is :game(game) and not is_on_clock(standing.clock, game.date) {
        is_reported(standing.violations, game)
      }
    }

    proof if event is :waiver(waiver) { relief_agrees(standing, rules, waiver) }
    proof acceptance_agrees(standing, rules, event)
    spec (reported, clock) = (standing.violations, standing.clock)
    standing.apply(rules, event) catch problem { fail Refusal { date: event.date(), problem } }
    prove without_vacations(events[..at + 1])
      == without_vacations(events[..at])
        + if is_vacation(events[..at], event) { [] } else { [event] }
    proof study_after(clock, standing.clock, rules, events[..at], event)
    proof violations_after(reported, standing.violations, rules, events[..at], event)
  }

  standing
}

// All that the relief doesn't name is as it was.
spec fn changes_only(relief: Relief, before: Standing, after: Standing) -> Bool {
  keeps_seasons = every id: SeasonId {
    after.seasons.games(id) == before.seasons.games(id)
      and (relief == :season(id) or after.seasons.played.get(id) == before.seasons.played.get(id))
  }

  keeps_clock = relief is :clock_days(_) or after.clock == before.clock
  keeps_checkpoints = every term: Int {
    (relief is :checkpoint(named) and named == term)
      or after.progress.waived_checkpoints.has(term) == before.progress.waived_checkpoints.has(term)
  }

  keeps_averages = every term: Int {
    (relief is :gpa(named) and named == term)
      or after.grades.waived_checkpoints.has(term) == before.grades.waived_checkpoints.has(term)
  }

  keeps_minimums = every term: Date {
    (relief is :term(named) and named == term)
      or after.term_credits.waived.has(term) == before.term_credits.waived.has(term)
  }

  keeps_waits = after.transfers.waits == before.transfers.waits
    or (relief is :transfer(date)
      and after.transfers.waits == before.transfers.waits.filter(wait => wait.transfer != date))

  keeps_record = after.enrollment == before.enrollment
    and after.progress.credits == before.progress.credits
    and after.progress.numbered_terms == before.progress.numbered_terms
    and after.grades.graded == before.grades.graded
    and after.grades.points == before.grades.points
    and after.grades.average == before.grades.average
    and identical(after.term_credits.earned, before.term_credits.earned)
    and after.term_credits.begun == before.term_credits.begun
    and after.term_credits.full_time == before.term_credits.full_time
    and identical(after.transfers.dates, before.transfers.dates)
    and identical(after.exhibitions, before.exhibitions)

  keeps_seasons
    and keeps_clock
    and keeps_checkpoints
    and keeps_averages
    and keeps_minimums
    and keeps_waits
    and keeps_record
}

// Whether there's anything for the waiver to restore.
pub spec fn applies(waiver: Waiver, rules: Rules, standing: Standing) -> Bool {
  match waiver.restores {
    :season(id) => standing.seasons.is_used(id)
    :clock_days(_) => standing.clock is not none
    :checkpoint(term) => not standing.progress.waived_checkpoints.has(term)
      and any checkpoint in rules.checkpoints { checkpoint.before_term == term }
    :gpa(term) => not standing.grades.waived_checkpoints.has(term)
      and any checkpoint in rules.checkpoints {
        checkpoint.before_term == term and checkpoint.gpa is not none
      }
    :term(term) => rules.term_credits is not none
      and standing.term_credits.full_time.has(term)
      and not standing.term_credits.waived.has(term)
    :transfer(date) => any wait in standing.transfers.waits {
      wait.transfer == date and waiver.date <= wait.last_day
    }
  }
}

// What the waiver names has been restored, in full and no further.
spec fn is_granted(waiver: Waiver, before: Standing, after: Standing) -> Bool {
  match waiver.restores {
    :season(id) => after.seasons.played.get(id)?.status == :restored
      and after.seasons.used(id.sport) == before.seasons.used(id.sport) - 1
    :clock_days(days) => before.clock is some(was)
      and after.clock is some(now)
      and now.started == was.started
      and time.days_between(was.last_day, now.last_day) == days
    :checkpoint(term) => after.progress.waived_checkpoints.has(term)
    :gpa(term) => after.grades.waived_checkpoints.has(term)
    :term(term) => after.term_credits.waived.has(term)
    :transfer(date) => (any wait in before.transfers.waits {
      wait.transfer == date and waiver.date <= wait.last_day
    }) and every wait in after.transfers.waits { wait.transfer != date }
  }
}

// The clock runs once there has been a full-time term.
spec fn Standing.is_consistent(self) -> Bool {
  (@clock is none) == @term_credits.full_time.is_empty()
    and if @enrollment.full_time_ends is not none or @enrollment.term?.was_ever_full_time == true {
      @clock is not none
    }
}

fn Standing.apply(edit self, rules: Rules, event: Event) {
  proved require @is_consistent() and agrees(self, rules)
  proved require every earlier in @record { may_follow(earlier, event) }
  claim succeeds == accepts(old self, rules, event)
  claim if succeeds { @is_consistent() }
  claim if succeeds { @record == old @record + [event] and agrees(self, rules) }

  claim if succeeds and old @clock is none {
    if makes_full_time(rules, event) and not is_vacation(old @record, event) {
      @clock is some(clock) and clock.started == event.date()
    } else {
      @clock is none
    }
  }

  claim if succeeds {
    every id: SeasonId {
      @seasons.games(id)
        == (old @seasons).games(id) + Int(is_game_of(rules, event, id.sport, id.year))
    }
  }

  // Nothing restarts a clock, and only a waiver that names it moves its end.
  claim if old @clock is some(before) {
    @clock is some(after) and after.started == before.started and after.last_day >= before.last_day
  }

  claim if old @clock is not none
      and not (event is :waiver(waiver) and waiver.restores is :clock_days(_)) {
    @clock == old @clock
  }

  claim if event is :transfer(_) { @clock == old @clock and identical(@seasons, old @seasons) }
  claim if event is :transfer(_) {
    identical(@grades, old @grades) and identical(@term_credits, old @term_credits)
  }

  claim if event is :game(game) and game.exhibition { identical(@seasons, old @seasons) }

  claim if is_vacation(old @record, event) {
    @clock == old @clock and @enrollment.full_time_ends == old @enrollment.full_time_ends
  }

  // A game is reported exactly when the athlete wasn't eligible, and no report is ever withdrawn.
  claim if succeeds {
    is_violation_step(old @violations, @violations, rules, old @record, event)
  }

  claim if event is not :game(_) { @violations == old @violations }
  claim if succeeds and event is :game(game) {
    if is_eligible(old self, rules, game.sport, game.date) {
      @violations == old @violations
    } else {
      @violations
        == old @violations + [
          Violation {
            date: game.date,
            sport: game.sport,
            bars: (old self).bars(rules, game.sport, game.date),
          },
        ]
    }
  }

  claim if event is :waiver(waiver) { changes_only(waiver.restores, old self, self) }

  // A waiver either restores what it names, or else changes nothing and is listed.
  claim if event is not :waiver(_) { @idle_waivers == old @idle_waivers }
  claim if succeeds and event is :waiver(waiver) {
    if applies(waiver, rules, old self) {
      is_granted(waiver, old self, self) and @idle_waivers == old @idle_waivers
    } else {
      self == Standing { ..old self, idle_waivers: @idle_waivers, record: @record }
        and @idle_waivers == old @idle_waivers + [waiver]
    }
  }

  match event {
    :credits(credits) => @earn(rules, credits)
    :transfer(transfer) => {
      @enrollment.transfer(transfer.date, transfer.to)
      @transfers.add(transfer.date, rules.free_transfers, rules.transfer_wait_days)
      @progress.lose(transfer.credits_lost)
    }
    :term(term) => {
      is_full_load = rules.is_full_time(term.load)
      counted =
        @enrollment.begin_term(term.school, term.date, term.ends, is_full_load, term.vacation)
      proof terms_are_earlier(@term_credits, @record, event)
      @term_credits.begin_term(term.date)
      if counted is some(numbering) { @count_full_time_term(rules, term.date, numbering) }
    }
    :load_change(change) => {
      counted = @enrollment.change_load(change.date, rules.is_full_time(change.load), change.school)
      if counted is some(numbering) { @count_full_time_term(rules, change.date, numbering) }
    }
    :waiver(waiver) => if not @restore(rules, waiver) { @idle_waivers.push(waiver) }
    :game(game) => @play(rules, game)
  }

  // The rest is proof, that each part of the standing still agrees with the rulebook.
  spec past = @record
  @record = proof_only(@record + [event])
  proof clock_after(old @clock, @clock, rules, past, event)
  prove term_agrees(@enrollment, rules, @record) by {
    regular_after(past, event)
    term_after(rules, without_vacations(past), event)
    term_after(rules, past, event)
    cases event
  }

  prove numbering_agrees(@enrollment, rules, @record) by {
    regular_after(past, event)
    term_after(rules, without_vacations(past), event)
    term_after(rules, past, event)
    cases event
  }

  proof starts_after(old @progress, @progress, rules, past, event)
  proof grades_after(old @grades, @grades, rules, past, event)
  proof earnings_after(old @term_credits, @term_credits, past, event)
  proof term_after(rules, past, event)
  proof minimums_after(old @term_credits, @term_credits, rules, past, event)
  proof seasons_after(old @seasons, @seasons, rules, past, event)
  prove excuses_agree(@progress, rules, @record)
  prove exhibitions_agree(@exhibitions, @record)
  proof transfers_after(old @transfers, @transfers, rules, past, event)
}

fn Standing.earn(edit self, rules: Rules, credits: Earned) {
  if credits.term is some(term) { @term_credits.earn(term, credits.earned) }
  @progress.earn(credits.earned)
  if credits.graded is some(graded) and credits.points is some(points) {
    if not rules.is_on_scale(graded, points) { fail Problem.points_above_top }
    @grades.add(graded, points)
  }
}

// The latest term has just become a full-time one, so the previous one's minimum falls due. So does
// its own checkpoint, unless the two share a number. The first starts the clock.
fn Standing.count_full_time_term(edit self, rules: Rules, day: Date, numbering: Numbering) {
  @term_credits.count_latest_as_full_time()
  if numbering == :next_number { @progress.begin_numbered_term(day) }
  if @clock is none { @clock = EligibilityClock.start(day, rules.clock_years) }
}

// Returns false if there's nothing to restore.
fn Standing.restore(edit self, rules: Rules, waiver: Waiver) -> Bool {
  claim if succeeds { result == applies(waiver, rules, old self) }

  match waiver.restores {
    :season(id) => @seasons.restore(id)
    :clock_days(days) => {
      edit clock = @clock else return false
      clock.extend(days)
      true
    }
    :checkpoint(before_term) => @progress.waive(before_term, rules.checkpoints)
    :gpa(before_term) => @grades.waive(before_term, rules.checkpoints)
    :term(first_day) => @term_credits.waive(first_day, rules.term_credits)
    :transfer(date) => @transfers.waive(date, waiver.date)
  }
}

// A game that's played while barred counts toward its season like any other. An exhibition counts
// toward none, but is still reported if it's played while barred.
fn Standing.play(edit self, rules: Rules, game: Game) {
  proved require agrees(self, rules)
  claim if succeeds {
    is_violation_step(old @violations, @violations, rules, @record, :game(game))
  }

  sport = rules.sports.get(game.sport) else fail Problem.unknown_sport
  bars = @bars(rules, game.sport, game.date)
  proof bars_agree(self, bars, rules, game.sport, game.date)
  if not bars.is_empty() {
    @violations.push(Violation { date: game.date, sport: game.sport, bars })
  }

  if game.exhibition {
    @exhibitions.get_or_insert(game.sport, 0) += 1
  } else {
    @seasons.add_game(season_of(rules, game.sport, game.date), sport.free_games)
  }
}
