// An athlete's history, as the records office supplies it. The parts put its events in order.
part history/order, history/departures

import json { Json }
import time { Date }
import ./rules { Credits, GradedCredits, Name, Points, Positive }
import ./seasons { SeasonId }

// The events may be in any order.
pub data History is Json { athlete: Name, events: List<Event> }

pub type Event =
  | credits(Earned)
  | transfer(Transfer)
  | term(Term)
  | load_change(LoadChange)
  | waiver(Waiver)
  | game(Game)

pub Event is Json { tag = :member("type") }

pub data Earned {
  date: Date,
  earned: Credits,
  graded: GradedCredits? = none,  // the credits that got a grade, whether passed or failed
  points: Points? = none,
  term: Date? = none,  // the first day of the term that earned them
} where (graded is none) == (points is none), "must give both graded and points, or neither"

pub data Transfer { date: Date, to: Name, credits_lost: Credits = 0 }

// `load` is the credits that the athlete is taking. A withdrawal changes it to 0.
// A vacation term is never full time, whatever its load.
pub data Term { date: Date, ends: Date, school: Name, load: Credits, vacation: Bool = false }

// With no `school`, the dates alone say which term the change is about.
pub data LoadChange { date: Date, load: Credits, school: Name? = none }

// An exhibition, such as a scrimmage, counts toward no season.
pub data Game { date: Date, sport: Text, exhibition: Bool = false }
pub data Waiver { date: Date, restores: Relief }

// The one thing that a waiver names.
pub type Relief =
  | season(SeasonId)
  | clock_days(Positive)
  | checkpoint(before_term: Positive)  // its credits alone
  | gpa(before_term: Positive)
  | term(first_day: Date)
  | transfer(date: Date)

pub fn History.read(source: [u8]) -> History fails json.Error {
  json.decode_strict<History>(source)
}

// The day that the event takes effect. A waiver that's granted ahead of a transfer waits for it.
pub fn Event.date(self) -> Date {
  // Other claims go by this date, so it has one of its own.
  claim match self {
    :credits(Earned { date, .. })
      | :transfer(Transfer { date, .. })
      | :term(Term { date, .. })
      | :load_change(LoadChange { date, .. })
      | :game(Game { date, .. }) => result == date
    :waiver(Waiver { date, restores: :transfer(moved) }) => result == max(date, moved)
    :waiver(Waiver { date, .. }) => result == date
  }

  match self {
    :credits(earned) => earned.date
    :transfer(transfer) => transfer.date
    :term(term) => term.date
    :load_change(change) => change.date
    :waiver(waiver) => if waiver.restores is :transfer(date) and date > waiver.date {
      date
    } else {
      waiver.date
    }
    :game(game) => game.date
  }
}
