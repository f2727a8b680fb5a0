// The library's entry point: `certify` turns rules and a history into an athlete's certificate.
import json { Json }
import time { Date }
import ./agreement {
  agrees, bars_agree, exhibitions_agree, forecast_agrees, season_agrees, start_makes_sense,
}
import ./clock { EligibilityClock }
import ./grades { GpaOutcome }
import ./history { Event, History, Waiver, is_in_order }
import ./problems { Refusal }
import ./progress { Outcome, TermStart }
import ./rulebook {
  are_the_bars, are_the_violations, as_of, as_start, credit_units, exhibition_count, game_count,
  gpa_outcome_of, idle_waivers_of, is_the_clock, is_the_forecast, is_the_gpa, makes_full_time,
  makes_sense, outcome_of, school_of, seasons_spent, status_of, when_due, without_vacations,
}
import ./rules { AcademicYear, Count, Credits, Gpa, Positive, Rules, Sport }
import ./seasons { Season, SeasonId, Seasons, Status }
import ./standing { Bar, Standing, Violation, is_eligible, replay, season_of }

pub data Certificate is Json {
  athlete: Text,
  on: Date,
  academic_year: AcademicYear,
  school: Text?,
  clock: EligibilityClock?,
  credits: Credits,
  gpa: Gpa? = none,  // once anything is graded
  checkpoints: List<CheckpointReport>,
  sports: List<SportReport>,

  // These two cover the whole history, so asking about an earlier day hides nothing.
  violations: List<Violation>,
  idle_waivers: List<Waiver>,
  later_events: Count,  // how many take effect after `on`
}

pub data CheckpointReport {
  before_term: Positive,
  required: Credits,
  outcome: Outcome,
  when_due: TermStart?,

  // These two are there if the checkpoint asks for an average. `outcome` is about credits alone.
  required_gpa: Gpa? = none,
  gpa_outcome: GpaOutcome? = none,
}

pub data SportReport {
  sport: Text,
  seasons_used: Count,  // over the limit if the athlete played on with none left
  seasons_left: Count,
  seasons: List<SeasonReport>,
  exhibitions: Positive? = none,  // how many were played up to `on`, if any
  may_compete: Verdict,
  week: List<DayReport>,  // seven days, of which the first is `on`
}

pub data SeasonReport { year: AcademicYear, games: Count, status: Status }

pub type Verdict = all_week | some_days | not_this_week

// The forecast is for each day, since a new academic year may begin within the week.
pub data DayReport { date: Date, bars: List<Bar>, next_game_spends_season: Bool }

// The athlete's standing at the end of a day.
type Snapshot { date: Date, standing: Standing }
  claim every event in @standing.record { event.date() <= @date }

// Seven days in a row, each with the standing that the events give it.
type Week { days: List<Snapshot>, events: ProofOnly<List<Event>> }
  claim @days.size == 7
  claim every at, day in @days {
    time.days_between(@days[0].date, day.date) == at
      and day.standing.record == as_of(@events, day.date)
  }

// The clock started no later than any day of full-time study so far.
spec fn has_started(clock: EligibilityClock?, rules: Rules, events: [Event], today: Date) -> Bool {
  every event in without_vacations(as_of(events, today)) {
    if makes_full_time(rules, event) { clock is some(running) and running.started <= event.date() }
  }
}

// Each checkpoint is listed, with its outcome and when it fell due.
pub spec fn are_the_checkpoints(
  reports: [CheckpointReport],
  rules: Rules,
  record: [Event],
) -> Bool {
  opaque
  reports.size == rules.checkpoints.size and every at, checkpoint in rules.checkpoints {
    reports[at].before_term == checkpoint.before_term
      and reports[at].required == checkpoint.credits
      and reports[at].outcome == outcome_of(rules, record, checkpoint)
      and reports[at].when_due.map(due => as_start(due)) == when_due(rules, record, checkpoint)
      and reports[at].required_gpa == checkpoint.gpa
      and reports[at].gpa_outcome == gpa_outcome_of(rules, record, checkpoint)
  }
}

// Each year with an ordinary game is listed once, and the totals are those of the history.
pub spec fn has_the_seasons(report: SportReport, rules: Rules, record: [Event]) -> Bool {
  opaque
  (sport, seasons) = (report.sport, report.seasons)
  report.seasons_used == seasons_spent(rules, record, sport)
    and report.seasons_used == seasons.count(season => season.status == :used)
    and report.seasons_left == max(rules.seasons_per_sport - report.seasons_used, 0)
    and (every late in 0..seasons.size {
      every early in 0..late { seasons[early].year != seasons[late].year }
    })
    and (every year: AcademicYear {
      seasons.any(season => season.year == year) == (game_count(rules, record, sport, year) > 0)
    })
    and every season in seasons {
      season.games == game_count(rules, record, sport, season.year)
        and season.status == status_of(rules, record, sport, season.year)
    }
}

spec fn is_the_day(day: DayReport, rules: Rules, events: [Event], sport: Str) -> Bool {
  are_the_bars(day.bars, rules, as_of(events, day.date), sport, day.date)
    and is_the_forecast(day.next_game_spends_season, rules, events, sport, day.date)
}

// Each of the seven days has the bars that the record gives it by its end, and its forecast.
pub spec fn has_the_week(report: SportReport, rules: Rules, events: [Event], on: Date) -> Bool {
  opaque
  report.week.size == 7 and every at, day in report.week {
    time.days_between(on, day.date) == at and is_the_day(day, rules, events, report.sport)
  }
}

spec fn has_the_verdict(report: SportReport) -> Bool {
  opaque
  (report.may_compete == :all_week) == (every day in report.week { day.bars.is_empty() })
    and (report.may_compete == :not_this_week)
      == every day in report.week { not day.bars.is_empty() }
}

// Fails with a Refusal if any part of the history makes no sense, even a part after `on`.
pub fn certify(rules: Rules, history: History, on: Date) -> Certificate {
  spec ordered = history.in_order()
  spec record = as_of(ordered, on)

  claim succeeds == (makes_sense(rules, ordered) and on.plus_days(6) is not none)

  // Every part of the certificate is what src/rulebook.stet makes of the history.
  claim if succeeds { result.athlete == history.athlete and result.on == on }
  claim if succeeds { result.academic_year == rules.academic_year(on) }
  claim if succeeds { result.school == school_of(record) }
  claim if succeeds { is_the_clock(result.clock, rules, record) }
  claim if succeeds { result.credits.units == credit_units(record) }
  claim if succeeds { is_the_gpa(result.gpa, record) }
  claim if succeeds { are_the_checkpoints(result.checkpoints, rules, record) }
  claim if succeeds {
    result.sports.map(report => report.sport) == rules.sports.keys()
  }

  claim if succeeds {
    every report in result.sports { has_the_seasons(report, rules, record) }
  }

  claim if succeeds {
    every report in result.sports {
      (report.exhibitions else 0) == exhibition_count(record, report.sport)
    }
  }

  claim if succeeds {
    every report in result.sports {
      has_the_week(report, rules, ordered, on) and has_the_verdict(report)
    }
  }

  claim if succeeds { are_the_violations(result.violations, rules, ordered) }
  claim if succeeds { result.idle_waivers == idle_waivers_of(rules, ordered) }
  claim if succeeds {
    result.later_events == history.events.count(event => event.date() > on)
  }

  // No transfer or waiver can make the clock start after any day of full-time study.
  claim if succeeds { has_started(result.clock, rules, ordered, on) }

  events = history.in_order()
  whole = replay(rules, events)
  week = week_from(rules, events, on)
  today = week.days[0].standing

  Certificate {
    athlete: history.athlete,
    on,
    academic_year: rules.academic_year(on),
    school: today.enrollment.school,
    clock: today.clock,
    credits: today.progress.credits,
    gpa: today.grades.average,
    checkpoints: report_checkpoints(rules, today),
    sports: rules.sports.map((name, sport) => report_sport(rules, name, sport, week, whole)),
    violations: whole.violations,
    idle_waivers: whole.idle_waivers,
    later_events: events.count(event => event.date() > on),
  }
}

fn week_from(rules: Rules, events: [Event], on: Date) -> Week {
  proved require is_in_order(events)
  proved require makes_sense(rules, events)
  claim succeeds == (on.plus_days(6) is not none)
  claim if succeeds { result.events == events and result.days[0].date == on }
  claim if succeeds {
    every day in result.days { agrees(day.standing, rules) }
  }

  claim if succeeds {
    has_started(result.days[0].standing.clock, rules, events, on)
  }

  last_day = on.plus_days(6) else fail Refusal { date: on, problem: :past_calendar }
  Week {
    days: on.through(last_day).map(date => snapshot(rules, events, date)),
    events: proof_only(events),
  }
}

fn snapshot(rules: Rules, events: [Event], date: Date) -> Snapshot {
  proved require is_in_order(events)
  claim if makes_sense(rules, events) { succeeds }
  claim if succeeds { result.date == date }
  claim if succeeds {
    result.standing.record == as_of(events, date) and agrees(result.standing, rules)
  }

  claim if succeeds { has_started(result.standing.clock, rules, events, date) }

  proof start_makes_sense(rules, events, date)
  Snapshot { date, standing: replay(rules, events.filter(event => event.date() <= date)) }
}

fn report_checkpoints(rules: Rules, today: Standing) -> List<CheckpointReport> {
  proved require agrees(today, rules)
  claim are_the_checkpoints(result, rules, today.record)

  rules.checkpoints.map(checkpoint => CheckpointReport {
    before_term: checkpoint.before_term,
    required: checkpoint.credits,
    outcome: today.progress.outcome(checkpoint),
    when_due: today.progress.when_due(checkpoint),
    required_gpa: checkpoint.gpa,
    gpa_outcome: today.gpa_outcome(checkpoint),
  })
}

fn report_sport(rules: Rules, name: Str, sport: Sport, week: Week, whole: Standing) -> SportReport {
  proved require agrees(whole, rules) and whole.record == week.events
  proved require every day in week.days { agrees(day.standing, rules) }
  proved require rules.sports.get(name) == sport
  claim result.sport == name
  claim has_the_seasons(result, rules, week.days[0].standing.record)
  claim (result.exhibitions else 0) == exhibition_count(week.days[0].standing.record, name)
  claim has_the_week(result, rules, week.events, week.days[0].date)
  claim has_the_verdict(result)

  // Apart from the rulebook, a day is cleared exactly when the seven conditions hold.
  claim every at, day in week.days {
    result.week[at].bars.is_empty() == is_eligible(day.standing, rules, name, day.date)
  }

  seasons = week.days[0].standing.seasons
  prove every year: AcademicYear {
    season_agrees(seasons, SeasonId { sport: name, year }, rules, week.days[0].standing.record)
  }

  seasons_used = seasons.used(name)
  days = week.days.map(day => report_day(rules, name, sport, day, whole))
  SportReport {
    sport: name,
    seasons_used,
    seasons_left: max(rules.seasons_per_sport - seasons_used, 0),
    seasons: report_seasons(seasons, name),
    exhibitions: report_exhibitions(week.days[0].standing, name),
    may_compete: verdict(days),
    week: days,
  }
}

fn report_seasons(seasons: Seasons, name: Str) -> List<SeasonReport> {
  claim every late in 0..result.size {
    every early in 0..late { result[early].year != result[late].year }
  }

  claim result.count(season => season.status == :used) == seasons.used(name)
  claim every season in result {
    seasons.played.get(SeasonId { sport: name, year: season.year })
      == Season { games: season.games, status: season.status }
  }

  claim every year: AcademicYear {
    if seasons.played.has(SeasonId { sport: name, year }) {
      any season in result { season.year == year }
    }
  }

  seasons.played.filter_map((id, season) => if id.sport == name {
    SeasonReport { year: id.year, games: season.games, status: season.status }
  } else {
    none
  })
}

fn report_exhibitions(today: Standing, name: Str) -> Positive? {
  proved require exhibitions_agree(today.exhibitions, today.record)
  claim (result else 0) == exhibition_count(today.record, name)

  Positive.of(today.exhibitions.get(name) else 0)
}

fn report_day(rules: Rules, name: Str, sport: Sport, day: Snapshot, whole: Standing) -> DayReport {
  proved require agrees(day.standing, rules) and agrees(whole, rules)
  proved require day.standing.record == as_of(whole.record, day.date)
  proved require rules.sports.get(name) == sport
  claim is_the_day(result, rules, whole.record, name) by {
    bars_agree(day.standing, result.bars, rules, name, day.date)
    forecast_agrees(day.standing, rules, name, sport, day.date)
  }

  season = season_of(rules, name, day.date)
  spends_at_once = day.standing.seasons.next_game_spends(season, sport.free_games)

  // If later games on record take the rest of the free ones, one more is one too many.
  spends_later = whole.seasons.games(season) == sport.free_games
  DayReport {
    date: day.date,
    bars: day.standing.bars(rules, name, day.date),
    next_game_spends_season: spends_at_once or spends_later,
  }
}

fn verdict(days: [DayReport]) -> Verdict {
  if days.all(day => day.bars.is_empty()) {
    :all_week
  } else if days.any(day => day.bars.is_empty()) {
    :some_days
  } else {
    :not_this_week
  }
}
