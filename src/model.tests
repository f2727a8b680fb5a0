// Compares `certify` with a slow model. The model keeps no state and sorts nothing: it answers each
// question by searching the whole history. It shares types with the library, but no functions.
import random
import time { Date }
import ./certificate { DayReport, certify }
import ./clock { EligibilityClock }
import ./history { Earned, Event, Game, History, LoadChange, Relief, Term, Transfer, Waiver }
import ./rules { Checkpoint, Credits, Rules, Sport, YearStart }
import ./seasons { SeasonId }
import ./standing { Bar, Shortfall, Violation }
import ./transfers { Wait }

// What's on record by the end of `today`.
type Model {
  rules: Rules,
  today: Date,
  earned: List<Earned> = [],
  transfers: List<Transfer> = [],
  terms: List<Term> = [],
  loads: List<LoadChange> = [],
  waivers: List<Waiver> = [],
  games: List<Game> = [],
}

fn Model.new(rules: Rules, events: [Event], today: Date) -> Model {
  var model = Model { rules, today }
  for event in events {
    match event {
      :credits(earned) => if earned.date <= today { model.earned.push(earned) }
      :transfer(transfer) => if transfer.date <= today { model.transfers.push(transfer) }
      :term(term) => if term.date <= today { model.terms.push(term) }
      :load_change(load) => if load.date <= today { model.loads.push(load) }
      :waiver(waiver) => if waiver.date <= today { model.waivers.push(waiver) }
      :game(game) => if game.date <= today { model.games.push(game) }
    }
  }

  model
}

fn plus(date: Date, days: Int) -> Date { date.plus_days(days) else panic("it's near 2020") }

fn Model.year_of(self, date: Date) -> Int {
  start = Date { year: date.year, month: @rules.year_starts.month, day: @rules.year_starts.day }
  if date >= start { date.year } else { date.year - 1 }
}

fn Model.is_waived(self, relief: Relief) -> Bool {
  @waivers.any(waiver => waiver.restores == relief)
}

fn Model.full_time_days(self) -> List<Date> {
  @terms.filter(term => term.load >= @rules.full_time_credits).map(term => term.date)
    + @loads.filter(load => load.load >= @rules.full_time_credits).map(load => load.date)
}

fn Model.full_time_terms(self) -> Int {
  @terms.count(term => @full_time_days().any(day => {
    day >= term.date and not @terms.any(later => term.date < later.date <= day)
  }))
}

fn Model.is_full_time(self) -> Bool {
  term = @terms.max_by(term => term.date) else return false
  changes = @loads.filter(change => change.date >= term.date)
  load = changes.max_by(change => change.date)?.load else term.load
  load >= @rules.full_time_credits
    and @today <= plus(term.ends, @rules.break_days)
    and not @transfers.any(transfer => transfer.date > term.date)
}

fn Model.clock(self) -> EligibilityClock? {
  started = try @full_time_days().min_by(day => day)
  years_on = started.plus_months(12 * @rules.clock_years) else panic("it's near 2020")
  extra_days = @waivers.sum(waiver => {
    if waiver.date >= started and waiver.restores is :clock_days(days) { days } else { 0 }
  })

  EligibilityClock {
    started,
    last_day: plus(years_on, extra_days - Int(years_on.day == started.day)),
  }
}

fn Model.credits(self) -> Credits {
  @earned.sum(earned => earned.earned) - @transfers.sum(transfer => transfer.credits_lost)
}

fn Model.used_years(self, sport: Str) -> List<Int> {
  games = @games.filter(game => game.sport == sport)
  Set.of(games.map(game => @year_of(game.date))).keys().filter(year => {
    played = games.filter(game => @year_of(game.date) == year)
    played.size > @rules.sports[sport].free_games and not @waivers.any(waiver => {
      waiver.restores == :season(SeasonId { sport, year })
        and played.all(game => game.date < waiver.date)
    })
  })
}

fn Model.next_game_spends(self, sport: Str) -> Bool {
  played_on = Model { ..self, games: @games + [Game { date: @today, sport }] }
  played_on.used_years(sport).size > @used_years(sport).size
}

fn Model.bars(self, sport: Str) -> List<Bar> {
  var bars = List<Bar>()
  if not @is_full_time() { bars.push(:not_full_time) }
  if @clock() is some(clock) and @today > clock.last_day { bars.push(:clock_ran_out(clock)) }
  if @used_years(sport).count(year => year < @year_of(@today)) >= @rules.seasons_per_sport {
    bars.push(:no_seasons_left)
  }

  for checkpoint in @rules.checkpoints {
    (before_term, required, credits) = (checkpoint.before_term, checkpoint.credits, @credits())
    if @full_time_terms() >= before_term
        and credits < required
        and not @is_waived(:checkpoint(before_term)) {
      bars.push(:short_of_credits(Shortfall { before_term, required, credits }))
    }
  }

  for earlier, date in @transfers.map(transfer => transfer.date).sorted() {
    last_day = plus(date, @rules.transfer_wait_days - 1)
    if earlier >= @rules.free_transfers and @today <= last_day and not @is_waived(:transfer(date)) {
      bars.push(:transfer_wait(Wait { transfer: date, last_day }))
    }
  }

  bars
}

fn pick(edit rng: random.Rng, choices: [Int]) -> Int { choices[rng.below(choices.size)] }

// The limits are small, so that a short history runs into all of them.
fn random_rules(edit rng: random.Rng) -> Rules {
  Rules {
    year_starts: YearStart { month: pick(edit rng, [1, 3, 8]), day: pick(edit rng, [1, 15]) },
    clock_years: pick(edit rng, [1, 2, 4]),
    seasons_per_sport: pick(edit rng, [1, 2]),
    full_time_credits: 12,
    break_days: pick(edit rng, [0, 1, 60]),
    free_transfers: pick(edit rng, [0, 1]),
    transfer_wait_days: pick(edit rng, [0, 1, 2, 90]),
    checkpoints: [
      Checkpoint { before_term: 2, credits: 12 },
      Checkpoint { before_term: 4, credits: 36 },
    ],
    sports: Map.of_pairs([
      ("football", Sport { free_games: 2 }),
      ("track", Sport { free_games: 0 }),
    ]),
  }
}

// Makes a history that makes sense, in no order, with many events that share a day.
fn random_events(edit rng: random.Rng, days: [Date]) -> List<Event> {
  var events = List<Event>(), school = 0, term_ends: Date? = none, has_enrolled = false
  var credits: Credits = 0, transfer_day = days[0]
  for date in days {
    if rng.below(4) == 0 {
      earned = Credits.units(pick(edit rng, [1, 1199, 1200]))
      credits += earned
      events.push(:credits(Earned { date, earned }))
    }

    if has_enrolled and rng.below(10) == 0 {
      credits_lost = min(credits, Credits.units(pick(edit rng, [0, 1, 1200])))
      credits -= credits_lost
      school += 1
      term_ends = none
      transfer_day = date
      events.push(:transfer(Transfer { date, to: "{school % 2}", credits_lost }))
    }

    is_in_term = term_ends is some(last_day) and date <= last_day
    load = Credits.units(pick(edit rng, [0, 1199, 1200, 1200, 1200, 1500]))
    if not is_in_term and rng.below(3) > 0 {
      ends = plus(date, pick(edit rng, [0, 1, 120, 300]))
      term_ends = ends
      has_enrolled = true
      events.push(:term(Term { date, ends, school: "{school % 2}", load }))
    } else if is_in_term and rng.below(4) == 0 {
      events.push(:load_change(LoadChange { date, load }))
    }

    sport = if rng.below(2) == 0 { "football" } else { "track" }
    reliefs: List<Relief> = [
      :season(SeasonId { sport, year: date.year - rng.below(3) }),
      :season(SeasonId { sport, year: date.year - rng.below(2) }),
      :clock_days(pick(edit rng, [1, 200])),
      :checkpoint(1 + rng.below(4)),
      :transfer(transfer_day),
      :transfer(plus(date, 1)),
    ]
    if rng.below(3) == 0 {
      events.push(:waiver(Waiver { date, restores: reliefs[rng.below(6)] }))
    }

    for _ in 0..rng.below(3) { events.push(:game(Game { date, sport })) }
  }

  rng.shuffle(edit events)
  events
}

test "certificates agree with the model" (seed: u32) {
  var rng = random.new(seed)
  rules = random_rules(edit rng)
  var days: List<Date> = [Date { year: 2020, month: 2, day: 27 + rng.below(3) }]
  for at in 0..30 {
    days.push(plus(days[at], pick(edit rng, [1, 1, 1, 2, 5, 30, 90, 180, 365])))
  }

  events = random_events(edit rng, days)
  on = plus(days[rng.below(days.size)], -rng.below(4))

  certificate = certify(rules, History { athlete: "Dana", events }, on)
  model = Model.new(rules, events, on)
  expect certificate.clock == model.clock()
  expect certificate.credits == model.credits()
  expect certificate.sports.map(report => report.sport) == ["football", "track"]
  for report in certificate.sports {
    used = model.used_years(report.sport)
    expect report.seasons.filter(season => season.status == :used).map(season => Int(season.year))
      == used.sorted()
    expect report.seasons_used == used.size
    expect report.seasons_left == max(rules.seasons_per_sport - used.size, 0)
    expect report.week == List.filled_by(7, offset => {
      then = Model.new(rules, events, plus(on, offset))
      DayReport {
        date: then.today,
        bars: then.bars(report.sport),
        next_game_spends_season: then.next_game_spends(report.sport),
      }
    })
  }

  var violations = List<Violation>()
  for event in events {
    :game(game) = event else continue
    bars = Model.new(rules, events, game.date).bars(game.sport)
    if not bars.is_empty() {
      violations.push(Violation { date: game.date, sport: game.sport, bars })
    }
  }

  expect certificate.violations == violations.sorted_by(violation => violation.date)
}
