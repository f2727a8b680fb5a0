// An athlete's history, as the records office supplies it.
import json { Json }
import time { Date }
import ./rules { Credits, GradedCredits, Name, Points, Positive }
import ./seasons { SeasonId }

// The events may be in any order.
pub data History is Json { athlete: Name, events: List<Event> }

pub type Event =
  | credits(Earned)
  | transfer(Transfer)
  | term(Term)
  | load_change(LoadChange)
  | waiver(Waiver)
  | game(Game)

pub Event is Json { tag = :member("type") }

pub data Earned {
  date: Date,
  earned: Credits,
  graded: GradedCredits? = none,  // the credits that got a grade, whether passed or failed
  points: Points? = none,
  term: Date? = none,  // the first day of the term that earned them
} where (graded is none) == (points is none), "must give both graded and points, or neither"

pub data Transfer { date: Date, to: Name, credits_lost: Credits = 0 }

// `load` is the credits that the athlete is taking. A withdrawal changes it to 0.
// A vacation term is never full time, whatever its load.
pub data Term { date: Date, ends: Date, school: Name, load: Credits, vacation: Bool = false }

// With no `school`, the dates alone say which term the change is about.
pub data LoadChange { date: Date, load: Credits, school: Name? = none }

// An exhibition, such as a scrimmage, counts toward no season.
pub data Game { date: Date, sport: Text, exhibition: Bool = false }
pub data Waiver { date: Date, restores: Relief }

// The one thing that a waiver names.
pub type Relief =
  | season(SeasonId)
  | clock_days(Positive)
  | checkpoint(before_term: Positive)  // its credits alone
  | gpa(before_term: Positive)
  | term(first_day: Date)
  | transfer(date: Date)

pub fn History.read(source: [u8]) -> History fails json.Error {
  json.decode_strict<History>(source)
}

// The day that the event takes effect. A waiver that's granted ahead of a transfer waits for it.
pub fn Event.date(self) -> Date {
  // Other claims go by this date, so it has one of its own.
  claim match self {
    :credits(Earned { date, .. })
      | :transfer(Transfer { date, .. })
      | :term(Term { date, .. })
      | :load_change(LoadChange { date, .. })
      | :game(Game { date, .. }) => result == date
    :waiver(Waiver { date, restores: :transfer(moved) }) => result == max(date, moved)
    :waiver(Waiver { date, .. }) => result == date
  }

  match self {
    :credits(earned) => earned.date
    :transfer(transfer) => transfer.date
    :term(term) => term.date
    :load_change(change) => change.date
    :waiver(waiver) => if waiver.restores is :transfer(date) and date > waiver.date {
      date
    } else {
      waiver.date
    }
    :game(game) => game.date
  }
}

// The order of events within a day. Credits come before the checkpoint that a term brings, and
// games come last, so that everything else on their day applies to them.
table place_in_day(event: Event, is_at_old_school: Bool) -> Int {
  :credits(_)     | _     => 0
  :load_change(_) | true  => 1
  :transfer(_)    | _     => 2
  :term(_)        | _     => 3
  :load_change(_) | false => 4
  :waiver(_)      | _     => 5
  :game(_)        | _     => 6
}

// Whether `late` may come after `early`. This is written without `place_in_day`, which it checks.
// A load change's place depends on the rest of the history, so `places_load_changes` gives that.
pub spec fn may_follow(early: Event, late: Event) -> Bool {
  if early.date() != late.date() { return early.date() < late.date() }

  match early {
    :credits(_) => true
    :transfer(_) => late is not :credits(_)
    :term(_) => late is :term(_) | :load_change(_) | :waiver(_) | :game(_)
    :load_change(_) => late is not :credits(_)
    :waiver(first) => late is :game(_) or (late is :waiver(second) and first.date <= second.date)
    :game(_) => late is :game(_)
  }
}

pub spec fn is_in_order(events: [Event]) -> Bool {
  every late in 0..events.size {
    every early in 0..late { may_follow(events[early], events[late]) }
  }
}

pub spec fn has_transfer_on(record: [Event], date: Date) -> Bool {
  any event in record { event is :transfer(transfer) and transfer.date == date }
}

// Whether the first transfer since the term began is on this day, and the term covers it.
pub spec fn is_left_on(events: [Event], term: Term, day: Date) -> Bool {
  opaque
  term.date < day <= term.ends and has_transfer_on(events, day) and every event in events {
    if event is :transfer(earlier) { not (term.date < earlier.date < day) }
  }
}

pub spec fn leaves_midterm(events: [Event], day: Date) -> Bool {
  any event in events { event is :term(term) and is_left_on(events, term, day) }
}

// Whether the day is a transfer's, and the old school's term covers it but the new school's
// doesn't.
pub spec fn is_old_school_day(events: [Event], day: Date) -> Bool {
  opaque
  leaves_midterm(events, day)
    and not any event in events { event is :term(term) and term.date == day }
}

pub spec fn leaves_school(events: [Event], school: Str, day: Date) -> Bool {
  opaque
  any event in events {
    event is :term(term) and term.school == school and is_left_on(events, term, day)
  }
}

// Whether the change is about a term that a transfer ends on the same day.
pub spec fn is_about_old_school(events: [Event], change: LoadChange) -> Bool {
  match change.school {
    some(school) => leaves_school(events, school, change.date)
    none => is_old_school_day(events, change.date)
  }
}

// A load change comes before its day's transfer or term exactly when it's about the old school.
pub spec fn places_load_changes(record: [Event], events: [Event]) -> Bool {
  opaque
  every at, event in record {
    every other_at, other in record {
      if event is :load_change(change)
          and other is :transfer(_) | :term(_)
          and other.date() == change.date {
        (at < other_at) == is_about_old_school(events, change)
      }
    }
  }
}

// The transfers that come during a term.
type Departures {
  schools: Set<(Date, Text)>,  // each one's day, and the school that it leaves
  old_school_days: Set<Date>,  // those days that no term at the new school covers
}

fn Departures.is_at_old_school(self, change: LoadChange) -> Bool {
  match change.school {
    some(school) => @schools.has((change.date, school))
    none => @old_school_days.has(change.date)
  }
}

fn History.departures(self) -> Departures {
  claim every day: Date {
    result.old_school_days.has(day) == is_old_school_day(@events, day)
  }

  claim every day: Date {
    every school: Text {
      result.schools.has((day, school)) == leaves_school(@events, school, day)
    }
  }

  terms = @events.filter_map(event => if event is :term(term) { term } else { none })
  transfers = @events.filter(event => event is :transfer(_)).map(event => event.date()).sorted()
  prove every day: Date { transfers.has(day) == has_transfer_on(@events, day) }
  prove every term in terms {
    every day: Date {
      (term.day_left(transfers) == day) == is_left_on(@events, term, day)
    }
  }

  left = Set.of(terms.filter_map(term => term.day_left(transfers)))
  prove every day: Date {
    left.has(day) == any term in terms { term.day_left(transfers) == day }
  }

  prove every day: Date { left.has(day) == leaves_midterm(@events, day) }
  begun = Set.of(terms.map(term => term.date))
  prove every day: Date {
    begun.has(day) == any event in @events { event is :term(term) and term.date == day }
  }

  schools =
    Set<(Date, Text)>.of(terms.filter_map(term => (try term.day_left(transfers), term.school)))
  prove every day: Date {
    every school: Text {
      schools.has((day, school))
        == any term in terms { term.school == school and term.day_left(transfers) == day }
    }
  }

  prove every event in @events {
    every day: Date {
      if event is :term(term) and is_left_on(@events, term, day) { schools.has((day, term.school)) }
    }
  }

  Departures { schools, old_school_days: left.difference(begun) }
}

// The day of the transfer that ends the term, if one does.
fn Term.day_left(self, transfers: [Date]) -> Date? {
  claim if transfers.is_sorted() {
    every day: Date {
      (result == day)
        == (transfers.has(day)
          and @date < day <= @ends
          and every other in transfers { not (@date < other < day) })
    }
  }

  next = try transfers.get(transfers.partition_point(day => day <= @date))
  if next <= @ends { next } else { none }
}

pub fn History.in_order(self) -> List<Event> {
  claim is_permutation(result, @events)
  claim is_in_order(result)
  claim places_load_changes(result, @events)

  departures = @departures()

  // A waiver that waited for its transfer comes before any that was granted after it.
  @events.sorted_by(event => {
    dated = if event is :waiver(waiver) { waiver.date } else { event.date() }
    is_at_old_school = event is :load_change(change) and departures.is_at_old_school(change)
    (event.date(), place_in_day(event, is_at_old_school), dated)
  })
}
