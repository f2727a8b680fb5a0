// An athlete's history, as the records office supplies it.
import json { Json }
import time { Date }
import ./rules { Credits, Name, Positive }
import ./seasons { SeasonId }

// The events may be in any order.
pub data History is Json { athlete: Name, events: List<Event> }

pub type Event =
  | credits(Earned)
  | transfer(Transfer)
  | term(Term)
  | load_change(LoadChange)
  | waiver(Waiver)
  | game(Game)

pub Event is Json { tag = :member("type") }

pub data Earned { date: Date, earned: Credits }
pub data Transfer { date: Date, to: Name, credits_lost: Credits = 0 }

// `load` is the credits that the athlete is taking. A withdrawal changes it to 0.
pub data Term { date: Date, ends: Date, school: Name, load: Credits }
pub data LoadChange { date: Date, load: Credits }
pub data Game { date: Date, sport: Text }
pub data Waiver { date: Date, restores: Relief }

// The one thing that a waiver names.
pub type Relief =
  | season(SeasonId)
  | clock_days(Positive)
  | checkpoint(before_term: Positive)
  | transfer(date: Date)

pub fn History.read(source: [u8]) -> History fails json.Error {
  json.decode_strict<History>(source)
}

// The day that the event takes effect. A waiver that's granted ahead of a transfer waits for it.
pub fn Event.date(self) -> Date {
  // Other claims go by this date, so it has one of its own.
  claim match self {
    :credits(Earned { date, .. })
      | :transfer(Transfer { date, .. })
      | :term(Term { date, .. })
      | :load_change(LoadChange { date, .. })
      | :game(Game { date, .. }) => result == date
    :waiver(Waiver { date, restores: :transfer(moved) }) => result == max(date, moved)
    :waiver(Waiver { date, .. }) => result == date
  }

  match self {
    :credits(earned) => earned.date
    :transfer(transfer) => transfer.date
    :term(term) => term.date
    :load_change(change) => change.date
    :waiver(waiver) => if waiver.restores is :transfer(date) and date > waiver.date {
      date
    } else {
      waiver.date
    }
    :game(game) => game.date
  }
}

// The order of events within a day. Credits come before the checkpoint that a term brings, and
// games come last, so that everything else on their day applies to them.
table place_in_day(event: Event) -> Int {
  :credits(_)     => 0
  :transfer(_)    => 1
  :term(_)        => 2
  :load_change(_) => 3
  :waiver(_)      => 4
  :game(_)        => 5
}

// Whether `late` may come after `early`. This is written without `place_in_day`, which it checks.
pub spec fn may_follow(early: Event, late: Event) -> Bool {
  if early.date() != late.date() { return early.date() < late.date() }

  match early {
    :credits(_) => true
    :transfer(_) => late is not :credits(_)
    :term(_) => late is :term(_) | :load_change(_) | :waiver(_) | :game(_)
    :load_change(_) => late is :load_change(_) | :waiver(_) | :game(_)
    :waiver(first) => late is :game(_) or (late is :waiver(second) and first.date <= second.date)
    :game(_) => late is :game(_)
  }
}

pub spec fn is_in_order(events: [Event]) -> Bool {
  every late in 0..events.size {
    every early in 0..late { may_follow(events[early], events[late]) }
  }
}

// Whether there's a transfer on the day, and it ends a term that covers that day.
pub spec fn leaves_midterm(events: [Event], day: Date) -> Bool {
  opaque
  (any event in events { event is :transfer(transfer) and transfer.date == day })
    and any event in events {
      event is :term(term) and term.date < day <= term.ends and every other in events {
        if other is :transfer(earlier) { not (term.date < earlier.date < day) }
      }
    }
}

pub fn History.in_order(self) -> List<Event> {
  claim is_permutation(result, @events)
  claim is_in_order(result)

  // A waiver that waited for its transfer comes before any that was granted after it.
  @events.sorted_by(event => {
    dated = if event is :waiver(waiver) { waiver.date } else { event.date() }
    (event.date(), place_in_day(event), dated)
  })
}
