// Values that several modules' tests share.
import time { Date }
import ./history { Earned, Event, Game, LoadChange, Relief, Term, Transfer, Waiver }
import ./rules { Credits, GradedCredits, Points, Rules }

pub const rules_json: [u8] = embed "../examples/rules.json"

// These are examples/rules.json, whose sports are football and then track.
pub fn sample_rules() -> Rules {
  Rules.read(rules_json) catch _ { panic("the sample is valid") }
}

pub fn one_free_transfer() -> Rules { Rules { ..sample_rules(), free_transfers: 1 } }

pub fn day(text: Str) -> Date { Date.read(text) else panic("a test's date is valid") }

pub fn plus(date: Date, days: Int) -> Date { date.plus_days(days) else panic("it's near 2020") }

pub fn term(begins: Str, ends: Str, school: Str = "State", load: Credits = 12) -> Event {
  :term(Term { date: day(begins), ends: day(ends), school, load })
}

pub fn vacation(begins: Str, ends: Str, school: Str = "State", load: Credits = 12) -> Event {
  :term(Term { date: day(begins), ends: day(ends), school, load, vacation: true })
}

// Three terms in a row at State.
pub fn autumn(load: Credits = 12) -> Event { term("2024-08-19", "2024-12-13", load: load) }
pub fn spring(load: Credits = 12) -> Event { term("2025-01-13", "2025-05-09", load: load) }
pub fn next_autumn(load: Credits = 12) -> Event { term("2025-08-25", "2025-12-12", load: load) }

fn year_long_term(begins: Date, school: Str) -> Event {
  ends = begins.plus_months(12)?.plus_days(-1) else panic("it's near 2020")
  :term(Term { date: begins, ends, school, load: 12 })
}

// One term that lasts a year.
pub fn enrolled_from(begins: Str, school: Str = "State") -> Event {
  year_long_term(day(begins), school)
}

// Steady enrollment, with one term a year and the credits for every checkpoint.
pub fn enrolled_for(years: Size, begins: Str) -> List<Event> {
  [earn(begins, 72)] + List.filled_by(years, at => {
    year_long_term(day(begins).plus_months(12 * at) else panic("it's near 2020"), "State")
  })
}

pub fn load_change(date: Str, load: Credits, school: Str? = none) -> Event {
  :load_change(LoadChange { date: day(date), load, school })
}

pub fn earn(date: Str, earned: Credits) -> Event { :credits(Earned { date: day(date), earned }) }

pub fn earn_in(first_day: Str, date: Str, earned: Credits) -> Event {
  :credits(Earned { date: day(date), earned, term: day(first_day) })
}

// The credits are all graded and all earned.
pub fn grade(date: Str, graded: GradedCredits, points: Points) -> Event {
  :credits(Earned { date: day(date), earned: graded, graded, points })
}

pub fn transfer(date: Str, to: Str, credits_lost: Credits = 0) -> Event {
  :transfer(Transfer { date: day(date), to, credits_lost })
}

pub fn waiver(date: Str, restores: Relief) -> Event {
  :waiver(Waiver { date: day(date), restores })
}

pub fn game(date: Str, sport: Str = "track") -> Event { :game(Game { date: day(date), sport }) }

pub fn exhibition(date: Str, sport: Str = "track") -> Event {
  :game(Game { date: day(date), sport, exhibition: true })
}
