// Puts clerical mistakes into random histories, and compares `certify`'s refusals with a slow model
// that searches the history for each kind of problem.
import random
import time { Date }
import ./answers { refusal_on }
import ./certificate { certify }
import ./history { Earned, Event, Game, LoadChange, Term, Transfer }
import ./model { model_certificate, term_of }
import ./random_cases { Case, pick, random_case }
import ./rules { Credits, Name, Points, Rules }
import ./samples { earn, enrolled_from, plus, term, transfer, waiver }

// When an event happens: its day, its kind's turn in the day, and its place in the listing.
type Turn = (Date, Int, Int)

// If there's a transfer on the day, the terms that cover it at the school that's being left.
fn old_terms(events: [Event], date: Date) -> List<Term> {
  moves = events.filter(event => event is :transfer(_)).map(event => event.date())
  terms = events.filter_map(event => if event is :term(term) { term } else { none })
  terms.filter(term => {
    moves.has(date)
      and term.date < date <= term.ends
      and not moves.any(moved => term.date < moved < date)
  })
}

fn is_about_old_school(events: [Event], change: LoadChange) -> Bool {
  left = old_terms(events, change.date)
  if change.school is some(school) { return left.any(term => term.school == school) }
  not left.is_empty() and not events.any(event => event is :term(term) and term.date == change.date)
}

// A waiver is never the cause of one of the model's problems, so its turn doesn't matter.
fn turn_of(events: [Event], at: Int) -> Turn {
  match events[at] {
    :credits(earned) => (earned.date, 0, at)
    :transfer(moved) => (moved.date, 2, at)
    :term(term) => (term.date, 3, at)
    :load_change(change) =>
      (change.date, if is_about_old_school(events, change) { 1 } else { 4 }, at)
    :waiver(granted) => (granted.date, 5, at)
    :game(game) => (game.date, 6, at)
  }
}

// What's wrong with one event, supposing that nothing is wrong with those before it.
fn model_problem(rules: Rules, events: [Event], at: Int) -> Problem? {
  var terms = List<Term>(), transfers = List<Transfer>(), loads = List<LoadChange>(), units = 0
  for other, event in events {
    if turn_of(events, other) >= turn_of(events, at) { continue }
    match event {
      :credits(earned) => units += earned.earned.units
      :transfer(moved) => {
        transfers.push(moved)
        units -= moved.credits_lost.units
      }
      :term(term) => terms.push(term)
      :load_change(change) => loads.push(change)
      :waiver(_) | :game(_) => {}
    }
  }

  // Of a day's transfers, only the first gets this far.
  school: Text? = transfers.max_by(moved => moved.date)?.to else terms.first()?.school
  terms_here = terms.filter(term => transfers.all(moved => moved.date <= term.date))
  match events[at] {
    :transfer(moved) => {
      if terms.is_empty() { return :no_school_to_leave }
      if school == moved.to { return :same_school }
      if transfers.any(other => other.date == moved.date) { return :two_transfers }
      if moved.credits_lost.units > units { return :lost_unearned }
    }
    :term(term) => {
      if term.ends < term.date { return :term_ends_early }
      if term.ends > plus(term.date, 365) { return :term_too_long }
      if not terms.is_empty() and school != term.school { return :missing_transfer }
      if terms_here.any(other => other.ends >= term.date) { return :terms_overlap }
    }
    :load_change(change) => {
      covering = terms_here.first_where(term => change.date <= term.ends)
      if covering is none or (change.school is not none and change.school != school) {
        return :load_outside_term
      }

      if change.school is none
          and covering?.date == change.date
          and not old_terms(events, change.date).is_empty() {
        return :either_school
      }

      if loads.any(other => other.date == change.date and term_of(other, terms) == covering) {
        return :two_loads
      }
    }
    :game(game) => if not rules.sports.has(game.sport) { return :unknown_sport }
    :credits(earned) => {
      if earned.term is some(named)
          and not (named < earned.date
            and events.any(event => event is :term(term) and term.date == named)) {
        return :no_earlier_term
      }

      if earned.graded is some(graded)
          and (earned.points?.units else 0) > graded.units * rules.top_gpa.units / 100 {
        return :points_above_top
      }
    }
    :waiver(_) => {}
  }

  none
}

fn model_refusal(rules: Rules, events: [Event]) -> Refusal? {
  for turn in List.filled_by(events.size, at => turn_of(events, at)).sorted() {
    (date, _, at) = turn
    if model_problem(rules, events, at) is some(problem) { return Refusal { date, problem } }
  }

  none
}

// Drops or repeats an event, or adds a stray one on or beside another's day.
fn make_mistake(edit rng: random.Rng, edit events: List<Event>) {
  at = rng.below(events.size)
  date = plus(turn_of(events, at).0, pick(edit rng, [-1, 0, 0, 1]))
  school = "{rng.below(3)}"
  match rng.below(10) {
    0 => _ = events.remove(at)
    1 => events.push(events[at])
    2 => {
      ends = plus(date, pick(edit rng, [-1, 0, 1, 30, 365, 366]))
      events.push(:term(Term { date, ends, school, load: 12, vacation: rng.below(3) == 0 }))
    }
    3 | 4 => {
      credits_lost = Credits.units(pick(edit rng, [0, 1, 1200, 9000]))
      events.push(:transfer(Transfer { date, to: school, credits_lost }))
    }
    5 => events.push(:load_change(LoadChange { date, load: 12 }))
    6 => {
      // Which school a change is about matters most on a transfer's day.
      moves = events.filter(event => event is :transfer(_)).map(event => event.date())
      named: Name? = if rng.below(3) == 0 { none } else { school }
      events.push(:load_change(LoadChange {
        date: rng.choice(moves) else date,
        load: 12,
        school: named,
      }))
    }
    7 => events.push(:credits(Earned { date, earned: 3, term: events[at].date() }))
    8 => {
      points = Points.units(pick(edit rng, [600, 601, 649, 650]))
      events.push(:credits(Earned { date, earned: 0, graded: 1.5, points }))
    }
    else => {
      sport = if school == "0" { "Track" } else { "track" }
      events.push(:game(Game { date, sport, exhibition: rng.below(3) == 0 }))
    }
  }
}

fn mistaken_case(edit rng: random.Rng) -> Case {
  var case = random_case(edit rng)
  for _ in 0..=rng.below(2) { make_mistake(edit rng, edit case.history.events) }
  rng.shuffle(edit case.history.events)
  case
}

fn Case.refusal(self) -> Refusal? {
  _ = certify(@rules, @history, @on) catch refusal { return refusal }
  none
}

test "a history is refused for its first problem, and accepted if it has none" (seed: u32) {
  var rng = random.new(seed)
  case = mistaken_case(edit rng)
  expect case.refusal() == model_refusal(case.rules, case.history.events)
  if case.refusal() is none {
    expect certify(case.rules, case.history, case.on)
      == model_certificate(case.rules, case.history, case.on)
  }
}

test "the mistakes reach every problem, apart from those of size" {
  var rng = random.new(1), reached = Set<Problem>()
  for _ in 0..3000 {
    if mistaken_case(edit rng).refusal() is some(refusal) { reached.add(refusal.problem) }
  }

  expect Problem.all.filter(problem => not reached.has(problem))
    == [:past_calendar, :too_many_credits]
}

test "a clock, a wait or a total that's too large is refused on its own day" {
  (on, enrolled) = ("2020-01-01", enrolled_from("2020-08-20"))
  past_calendar = "this reaches past the year 9999"
  expect refusal_on(on, [term("9994-12-31", "9994-12-31")]) is none
  expect refusal_on(on, [term("9995-01-01", "9995-01-01")]) == "9995-01-01: {past_calendar}"
  expect refusal_on(on, [enrolled, waiver("2021-01-01", :clock_days(Int.max_value()))])
    == "2021-01-01: {past_calendar}"
  expect refusal_on(on, [enrolled, transfer("9999-01-01", "Tech")]) is none
  expect refusal_on(on, [enrolled, transfer("9999-01-02", "Tech")]) == "9999-01-02: {past_calendar}"
  expect refusal_on(on, [earn("2021-01-01", 92233720368547758.07), earn("2021-01-02", 0.01)])
    == "2021-01-02: the credits add up to more than can be counted"
}
