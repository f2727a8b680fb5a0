// Random rules and histories that make sense, for the tests that take a seed. The tests here check
// only that they reach every kind of answer.
import random
import time { Date }
import ./certificate { Verdict, certify }
import ./grades { GpaOutcome }
import ./history { Earned, Event, Game, History, LoadChange, Relief, Term, Transfer, Waiver }
import ./progress { Outcome }
import ./rules { Checkpoint, Credits, Gpa, Name, Points, Rules, Sport, YearStart }
import ./samples { plus }
import ./seasons { SeasonId, Status }

pub fn pick(edit rng: random.Rng, choices: [Int]) -> Int { choices[rng.below(choices.size)] }

fn random_gpa(edit rng: random.Rng) -> Gpa? {
  if rng.below(3) == 0 { none } else { Gpa.units(pick(edit rng, [0, 199, 200, 200])) }
}

// The limits are small, so that a short history runs into all of them.
fn random_rules(edit rng: random.Rng) -> Rules {
  Rules {
    year_starts: YearStart { month: pick(edit rng, [1, 3, 8]), day: pick(edit rng, [1, 15]) },
    clock_years: pick(edit rng, [1, 2, 4]),
    seasons_per_sport: pick(edit rng, [1, 2]),
    full_time_credits: 12,
    break_days: pick(edit rng, [0, 1, 60]),
    free_transfers: pick(edit rng, [0, 1]),
    transfer_wait_days: pick(edit rng, [0, 1, 2, 90]),
    checkpoints: [
      Checkpoint { before_term: 2, credits: 12, gpa: random_gpa(edit rng) },
      Checkpoint { before_term: 4, credits: 36, gpa: random_gpa(edit rng) },
    ],
    term_credits: if rng.below(3) == 0 { none } else { Credits.units(pick(edit rng, [1, 1200])) },
    top_gpa: Gpa.units(pick(edit rng, [400, 400, 433])),
    sports: Map.of_pairs([
      ("football", Sport { free_games: 2 }),
      ("track", Sport { free_games: 0 }),
    ]),
  }
}

// Most name one of the latest terms. Many averages are 2, or within a hundredth of it.
fn random_credits(edit rng: random.Rng, date: Date, first_days: [Date]) -> Earned {
  term = first_days.get(first_days.size - rng.below(4))
  earned = Credits.units(pick(edit rng, [1, 1199, 1200]))
  if rng.below(3) == 0 { return Earned { date, earned, term } }

  graded = pick(edit rng, [1, 300, 1200])
  points = pick(edit rng, [0, 2 * graded - 1, 2 * graded, 2 * graded, 4 * graded])
  Earned { date, earned, graded: Credits.units(graded), points: Points.units(points), term }
}

fn random_load(edit rng: random.Rng) -> Credits {
  Credits.units(pick(edit rng, [0, 1199, 1200, 1200, 1200, 1500]))
}

fn school_name(transfers: Int) -> Name { "{transfers % 2}" }

// Makes a history that makes sense, in no order, with many events that share a day.
fn random_events(edit rng: random.Rng, days: [Date]) -> List<Event> {
  var events = List<Event>(), school = 0, term_ends: Date? = none, has_enrolled = false
  var credits: Credits = 0, transfer_day = days[0], first_days = List<Date>()
  for date in days {
    if rng.below(4) == 0 {
      earned = random_credits(edit rng, date, first_days)
      credits += earned.earned
      events.push(:credits(earned))
    }

    var leaves_midterm = false, has_old_change = false
    if has_enrolled and rng.below(10) == 0 {
      leaves_midterm = term_ends is some(last_day) and date <= last_day
      has_old_change = leaves_midterm and rng.below(2) == 0
      if has_old_change {
        load = random_load(edit rng)
        events.push(:load_change(LoadChange { date, load, school: school_name(school) }))
      }

      credits_lost = min(credits, Credits.units(pick(edit rng, [0, 1, 1200])))
      credits -= credits_lost
      school += 1
      term_ends = none
      transfer_day = date
      events.push(:transfer(Transfer { date, to: school_name(school), credits_lost }))
    }

    is_in_term = term_ends is some(last_day) and date <= last_day
    load = random_load(edit rng)
    named: Name? = if rng.below(2) == 0 { school_name(school) } else { none }
    if not is_in_term and rng.below(3) > 0 {
      ends = plus(date, pick(edit rng, [0, 1, 120, 300]))
      term_ends = ends
      has_enrolled = true
      first_days.push(date)
      vacation = rng.below(4) == 0
      events.push(:term(Term { date, ends, school: school_name(school), load, vacation }))
      if (leaves_midterm and named is not none) or (not leaves_midterm and rng.below(6) == 0) {
        changed: Credits = if load >= 12 { 0 } else { 12 }
        events.push(:load_change(LoadChange { date, load: changed, school: named }))
      }
    } else if is_in_term and rng.below(4) == 0 {
      events.push(:load_change(LoadChange { date, load, school: named }))
    } else if leaves_midterm and not has_old_change and rng.below(4) > 0 {
      events.push(:load_change(LoadChange { date, load }))
    }

    sport = if rng.below(2) == 0 { "football" } else { "track" }
    reliefs: List<Relief> = [
      :season(SeasonId { sport, year: date.year - rng.below(3) }),
      :season(SeasonId { sport, year: date.year - rng.below(2) }),
      :clock_days(pick(edit rng, [1, 200])),
      :checkpoint(1 + rng.below(4)),
      :gpa(1 + rng.below(4)),
      :term(first_days.get(first_days.size - 1 - rng.below(3)) else date),
      :term(plus(date, 1)),
      :transfer(transfer_day),
      :transfer(plus(date, 1)),
    ]
    for _ in 0..pick(edit rng, [0, 0, 0, 1, 1, 2, 3]) {
      events.push(:waiver(Waiver { date, restores: reliefs[rng.below(reliefs.size)] }))
    }

    for _ in 0..rng.below(3) { events.push(:game(Game { date, sport })) }
    if rng.below(8) == 0 { events.push(:game(Game { date, sport: "track" })) }
    if rng.below(4) == 0 { events.push(:game(Game { date, sport, exhibition: true })) }
  }

  rng.shuffle(edit events)
  events
}

pub data Case { rules: Rules, history: History, on: Date }

pub fn random_case(edit rng: random.Rng) -> Case {
  rules = random_rules(edit rng)
  var days: List<Date> = [Date { year: 2020, month: 2, day: 27 + rng.below(3) }]
  for at in 0..30 {
    days.push(plus(days[at], pick(edit rng, [1, 1, 1, 2, 5, 30, 90, 180, 365])))
  }

  history = History { athlete: "Dana", events: random_events(edit rng, days) }
  Case { rules, history, on: plus(days[rng.below(days.size)], -rng.below(4)) }
}

test "the random histories reach every outcome, status and kind of idle waiver" {
  var rng = random.new(1), reached = Set<Text>()
  for _ in 0..100 {
    Case { rules, history, on } = random_case(edit rng)
    certificate = certify(rules, history, on)
    for checkpoint in certificate.checkpoints {
      reached.add(checkpoint.outcome.name)
      if checkpoint.gpa_outcome is some(outcome) { reached.add("gpa {outcome.name}") }
    }

    for sport in certificate.sports {
      reached.add(sport.may_compete.name)
      for season in sport.seasons { reached.add(season.status.name) }
    }

    for waiver in certificate.idle_waivers {
      reached.add(match waiver.restores {
        :season(_) => "season"
        :clock_days(_) => "clock"
        :checkpoint(_) => "checkpoint"
        :gpa(_) => "gpa"
        :term(_) => "term"
        :transfer(_) => "transfer"
      })
    }
  }

  expect reached.size
    == Outcome.all.size + GpaOutcome.all.size + Verdict.all.size + Status.all.size + 6
}

test "the random histories reach cleared days, and days that only an average or a term bars" {
  var rng = random.new(1), cleared = 0, low_gpa = 0, short_term = 0
  for _ in 0..1000 {
    Case { rules, history, on } = random_case(edit rng)
    match certify(rules, history, on).sports[0].week[0].bars {
      [] => cleared += 1
      [:low_gpa(_)] => low_gpa += 1
      [:short_term(_)] => short_term += 1
      else => {}
    }
  }

  expect cleared > 0 and low_gpa > 0 and short_term > 0
}
