// A slow model of `certify`, for tests to compare it with. The model replays nothing: it answers
// each question by searching the whole history. It shares types with the library, but no functions.
import time { Date }
import ./certificate { Certificate, CheckpointReport, DayReport, SeasonReport, SportReport }
import ./clock { EligibilityClock }
import ./grades { GpaOutcome }
import ./history { Earned, Event, Game, History, LoadChange, Relief, Term, Transfer, Waiver }
import ./progress { TermStart }
import ./rules { Checkpoint, Credits, Gpa, Rules }
import ./samples { plus }
import ./seasons { SeasonId }
import ./standing { Bar, LowGpa, Shortfall, Violation }
import ./term_credits { ShortTerm }
import ./transfers { Wait }

// What's on record by the end of `today`.
type Model {
  rules: Rules,
  today: Date,
  earned: List<Earned> = [],
  transfers: List<Transfer> = [],
  terms: List<Term> = [],
  loads: List<LoadChange> = [],
  waivers: List<Waiver> = [],
  games: List<Game> = [],  // the ordinary ones
  exhibitions: List<Game> = [],
}

fn Model.new(rules: Rules, events: [Event], today: Date) -> Model {
  var model = Model { rules, today }
  for event in events {
    match event {
      :credits(earned) => if earned.date <= today { model.earned.push(earned) }
      :transfer(transfer) => if transfer.date <= today { model.transfers.push(transfer) }
      :term(term) => if term.date <= today { model.terms.push(term) }
      :load_change(load) => if load.date <= today { model.loads.push(load) }
      :waiver(waiver) => if waiver.date <= today { model.waivers.push(waiver) }
      :game(game) if game.exhibition => if game.date <= today { model.exhibitions.push(game) }
      :game(game) => if game.date <= today { model.games.push(game) }
    }
  }

  model
}

fn Model.year_of(self, date: Date) -> Int {
  start = Date { year: date.year, month: @rules.year_starts.month, day: @rules.year_starts.day }
  if date >= start { date.year } else { date.year - 1 }
}

fn Model.is_waived(self, relief: Relief) -> Bool {
  @waivers.any(waiver => waiver.restores == relief)
}

fn Model.regular_terms(self) -> List<Term> { @terms.filter(term => not term.vacation) }

// A load change is about the latest term to have begun by its day, at the school that it gives.
pub fn term_of(change: LoadChange, terms: [Term]) -> Term? {
  terms
    .filter(term => term.date <= change.date and term.school == (change.school else term.school))
    .max_by(term => term.date)
}

fn Model.changes_of(self, term: Term) -> List<LoadChange> {
  @loads.filter(change => change.date >= term.date and term_of(change, @terms) == term)
}

// The day that the term with this first day came to count as full time, if it has.
fn Model.counted_on(self, first_day: Date) -> Date? {
  term = try @terms.first_where(term => term.date == first_day and not term.vacation)
  if term.load >= @rules.full_time_credits { return term.date }
  rises = @changes_of(term).filter(change => change.load >= @rules.full_time_credits)
  rises.map(change => change.date).min()
}

// The terms that have been full time on any day, in order.
fn Model.full_time_terms(self) -> List<Term> {
  @terms.filter(term => @counted_on(term.date) is not none).sorted_by(term => term.date)
}

// Those that don't share the previous one's number.
fn Model.numbered_terms(self) -> List<Term> {
  terms = @full_time_terms()
  terms.filter(term => {
    previous = terms.last_where(other => other.date < term.date) else return true
    was_cut_short = @transfers.any(moved => previous.date < moved.date < previous.ends)
    not (was_cut_short and term.date < previous.ends)
  })
}

fn Model.school(self) -> Text? {
  if @transfers.max_by(transfer => transfer.date) is some(transfer) { return transfer.to }
  @terms.first()?.school
}

fn Model.is_full_time(self) -> Bool {
  term = @regular_terms().max_by(term => term.date) else return false
  load = @changes_of(term).max_by(change => change.date)?.load else term.load
  load >= @rules.full_time_credits
    and @today <= plus(term.ends, @rules.break_days)
    and not @transfers.any(transfer => transfer.date > term.date)
}

fn Model.clock(self) -> EligibilityClock? {
  started = try @terms.filter_map(term => @counted_on(term.date)).min()
  years_on = started.plus_months(12 * @rules.clock_years) else panic("it's near 2020")
  extra_days = @waivers.sum(waiver => {
    if waiver.date >= started and waiver.restores is :clock_days(days) { days } else { 0 }
  })

  EligibilityClock {
    started,
    last_day: plus(years_on, extra_days - Int(years_on.day == started.day)),
  }
}

fn Model.credits(self) -> Credits {
  @earned.sum(earned => earned.earned) - @transfers.sum(transfer => transfer.credits_lost)
}

// The most hundredths that the points are enough for.
fn Model.gpa(self) -> Gpa? {
  graded = @earned.sum(earned => earned.graded?.units else 0)
  points = @earned.sum(earned => earned.points?.units else 0)
  if graded == 0 { return none }

  var hundredths = 0
  while (hundredths + 1) * graded <= 100 * points { hundredths += 1 }
  Gpa.units(hundredths)
}

fn Model.gpa_outcome(self, checkpoint: Checkpoint) -> GpaOutcome? {
  is_due = @numbered_terms().size >= checkpoint.before_term
  is_met = (@gpa() else 0) >= try checkpoint.gpa
  match (is_due, is_met, @is_waived(:gpa(checkpoint.before_term))) {
    (false, _, _) => :not_due
    (true, true, _) => :met
    (true, false, true) => :waived
    (true, false, false) => :short
  }
}

fn Model.is_term_waived(self, first_day: Date) -> Bool {
  @counted_on(first_day) is some(counted)
    and @waivers.any(waiver => waiver.restores == :term(first_day) and waiver.date >= counted)
}

fn Model.short_term(self) -> ShortTerm? {
  required = try @rules.term_credits
  term = try @full_time_terms().reversed().get(1)?.date
  credits = @earned.filter(earned => earned.term == term).sum(earned => earned.earned)
  if credits >= required or @is_term_waived(term) {
    none
  } else {
    ShortTerm { term, required, credits }
  }
}

fn Model.used_years(self, sport: Str) -> List<Int> {
  games = @games.filter(game => game.sport == sport)
  Set.of(games.map(game => @year_of(game.date))).keys().filter(year => {
    played = games.filter(game => @year_of(game.date) == year)
    played.size > @rules.sports[sport].free_games and not @waivers.any(waiver => {
      waiver.restores == :season(SeasonId { sport, year })
        and played.all(game => game.date < waiver.date)
    })
  })
}

fn Model.bars(self, sport: Str) -> List<Bar> {
  var bars = List<Bar>()
  if not @is_full_time() { bars.push(:not_full_time) }
  if @clock() is some(clock) and @today > clock.last_day { bars.push(:clock_ran_out(clock)) }
  if @used_years(sport).count(year => year < @year_of(@today)) >= @rules.seasons_per_sport {
    bars.push(:no_seasons_left)
  }

  for checkpoint in @rules.checkpoints {
    (before_term, required, credits) = (checkpoint.before_term, checkpoint.credits, @credits())
    if @numbered_terms().size >= before_term
        and credits < required
        and not @is_waived(:checkpoint(before_term)) {
      bars.push(:short_of_credits(Shortfall { before_term, required, credits }))
    }
  }

  for checkpoint in @rules.checkpoints {
    if checkpoint.gpa is some(required) and @gpa_outcome(checkpoint) == :short {
      bars.push(:low_gpa(LowGpa {
        before_term: checkpoint.before_term,
        required,
        gpa: @gpa() else 0,
      }))
    }
  }

  if @short_term() is some(short) { bars.push(:short_term(short)) }
  for earlier, date in @transfers.map(transfer => transfer.date).sorted() {
    last_day = plus(date, @rules.transfer_wait_days - 1)
    if earlier >= @rules.free_transfers and @today <= last_day and not @is_waived(:transfer(date)) {
      bars.push(:transfer_wait(Wait { transfer: date, last_day }))
    }
  }

  bars
}

fn Model.seasons(self, sport: Str) -> List<SeasonReport> {
  years = @games.filter(game => game.sport == sport).map(game => @year_of(game.date))
  Set.of(years).keys().sorted().map(year => {
    games = years.count(played => played == year)
    SeasonReport {
      year,
      games,
      status: if @used_years(sport).has(year) {
        :used
      } else if games > @rules.sports[sport].free_games {
        :restored
      } else {
        :brief
      },
    }
  })
}

fn model_checkpoint(model: Model, events: [Event], checkpoint: Checkpoint) -> CheckpointReport {
  (before_term, required) = (checkpoint.before_term, checkpoint.credits)
  report = CheckpointReport {
    before_term,
    required,
    outcome: :not_due,
    when_due: none,
    required_gpa: checkpoint.gpa,
    gpa_outcome: model.gpa_outcome(checkpoint),
  }

  term = model.numbered_terms().get(before_term - 1) else return report
  date = model.counted_on(term.date) else panic("a numbered term has counted")

  // If the term began before that day, its load rose just before any transfer, which had yet to
  // lose credits.
  var credits = Model.new(model.rules, events, date).credits()
  if term.date < date {
    credits += model.transfers.filter(moved => moved.date == date).sum(moved => moved.credits_lost)
  }

  CheckpointReport {
    ..report,
    outcome: match (model.credits() >= required, credits >= required) {
      (true, true) => :met
      (true, false) => :made_up
      (false, _) => if model.is_waived(:checkpoint(before_term)) { :waived } else { :short }
    },
    when_due: TermStart { date, credits },
  }
}

// Whether one more game on the model's day would leave more seasons used on the day `then`.
fn spends_by(model: Model, events: [Event], sport: Str, then: Date) -> Bool {
  played = events + [:game(Game { date: model.today, sport })]
  Model.new(model.rules, played, then).used_years(sport).size
    > Model.new(model.rules, events, then).used_years(sport).size
}

// The day of the sport's last ordinary game in the year of `today`, or `today` if that's later.
pub fn last_game_day(rules: Rules, events: [Event], sport: Str, today: Date) -> Date {
  model = Model { rules, today }
  var last = today
  for event in events {
    if event is :game(game)
        and not game.exhibition
        and game.sport == sport
        and model.year_of(game.date) == model.year_of(today) {
      last = max(last, game.date)
    }
  }

  last
}

// A game spends a season if it has by the end of its own day, or by its year's last game.
fn model_forecast(model: Model, events: [Event], sport: Str) -> Bool {
  spends_by(model, events, sport, model.today)
    or spends_by(model, events, sport, last_game_day(model.rules, events, sport, model.today))
}

fn model_sport(model: Model, events: [Event], sport: Str) -> SportReport {
  week = List.filled_by(7, offset => {
    then = Model.new(model.rules, events, plus(model.today, offset))
    DayReport {
      date: then.today,
      bars: then.bars(sport),
      next_game_spends_season: model_forecast(then, events, sport),
    }
  })

  seasons_used = model.used_years(sport).size
  exhibitions = model.exhibitions.count(game => game.sport == sport)
  SportReport {
    sport,
    seasons_used,
    seasons_left: max(model.rules.seasons_per_sport - seasons_used, 0),
    seasons: model.seasons(sport),
    exhibitions: if exhibitions == 0 { none } else { exhibitions },
    may_compete: match week.count(day => day.bars.is_empty()) {
      7 => :all_week
      0 => :not_this_week
      else => :some_days
    },
    week,
  }
}

fn model_violations(rules: Rules, events: [Event]) -> List<Violation> {
  var violations = List<Violation>()
  for event in events {
    :game(game) = event else continue
    bars = Model.new(rules, events, game.date).bars(game.sport)
    if not bars.is_empty() {
      violations.push(Violation { date: game.date, sport: game.sport, bars })
    }
  }

  violations.sorted_by(violation => violation.date)
}

fn takes_effect(waiver: Waiver) -> Date {
  if waiver.restores is :transfer(date) { max(date, waiver.date) } else { waiver.date }
}

// Whether the relief would find anything to restore today, before today's games.
fn Model.can_restore(self, relief: Relief) -> Bool {
  match relief {
    :season(id) => Model { ..self, games: @games.filter(game => game.date < @today) }.used_years(
      id.sport
    ).has(id.year)
    :clock_days(_) => @clock() is not none
    :checkpoint(before_term) => not @is_waived(relief)
      and @rules.checkpoints.any(checkpoint => checkpoint.before_term == before_term)
    :gpa(before_term) => not @is_waived(relief)
      and @rules.checkpoints.first_where(checkpoint => checkpoint.before_term == before_term)?.gpa
        is not none
    :term(first_day) => @rules.term_credits is not none
      and @counted_on(first_day) is not none
      and not @is_term_waived(first_day)
    :transfer(date) => not @is_waived(relief)
      and @today < plus(date, @rules.transfer_wait_days)
      and @transfers.any(transfer => transfer.date == date)
      and @transfers.count(transfer => transfer.date < date) >= @rules.free_transfers
  }
}

fn model_idle_waivers(rules: Rules, events: [Event]) -> List<Waiver> {
  var granted = List<Waiver>(), idle = List<Waiver>()
  waivers = events.filter_map(event => if event is :waiver(waiver) { waiver } else { none })
  for waiver in waivers.sorted_by(waiver => (takes_effect(waiver), waiver.date)) {
    then = Model { ..Model.new(rules, events, takes_effect(waiver)), waivers: granted }
    if not then.can_restore(waiver.restores) { idle.push(waiver) }
    granted.push(waiver)
  }

  idle
}

pub fn model_certificate(rules: Rules, history: History, on: Date) -> Certificate {
  events = history.events
  model = Model.new(rules, events, on)
  in_effect = model.earned.size
    + model.transfers.size
    + model.terms.size
    + model.loads.size
    + model.waivers.count(waiver => takes_effect(waiver) <= on)
    + model.games.size
    + model.exhibitions.size
  Certificate {
    athlete: history.athlete,
    on,
    academic_year: model.year_of(on),
    school: model.school(),
    clock: model.clock(),
    credits: model.credits(),
    gpa: model.gpa(),
    checkpoints: rules.checkpoints.map(checkpoint => model_checkpoint(model, events, checkpoint)),
    sports: rules.sports.keys().map(sport => model_sport(model, events, sport)),
    violations: model_violations(rules, events),
    idle_waivers: model_idle_waivers(rules, events),
    later_events: events.size - in_effect,
  }
}
