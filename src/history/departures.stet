// Finds the load changes that are about a term that a transfer ends on the same day. Those come
// before their day's transfer, and any others come after it.
part of history

// The transfers that end a term.
type Departures {
  schools: Set<(Date, Text)>,     // each one's day, and the school that it leaves
  old_term_only_days: Set<Date>,  // those days that no term at the new school covers
}

fn Departures.is_to_old_term(self, change: LoadChange) -> Bool {
  match change.school {
    some(school) => @schools.has((change.date, school))
    none => @old_term_only_days.has(change.date)
  }
}

fn History.departures(self) -> Departures {
  claim every day: Date {
    result.old_term_only_days.has(day) == only_old_term_covers(@events, day)
  }

  claim every day: Date {
    every school: Text {
      result.schools.has((day, school)) == transfer_ends_term_at(@events, school, day)
    }
  }

  terms = @events.filter_map(event => if event is :term(term) { term } else { none })
  transfers = @events.filter(event => event is :transfer(_)).map(event => event.date()).sorted()
  left = Set.of(terms.filter_map(term => term.day_left(transfers)))
  begun = Set.of(terms.map(term => term.date))
  schools =
    Set<(Date, Text)>.of(terms.filter_map(term => (try term.day_left(transfers), term.school)))

  proof departures_are_found(@events, terms, transfers, left, begun, schools)
  Departures { schools, old_term_only_days: left.difference(begun) }
}

// The day of the transfer that ends the term, if one does.
fn Term.day_left(self, transfers: [Date]) -> Date? {
  claim if transfers.is_sorted() {
    every day: Date {
      (result == day)
        == (transfers.has(day)
          and @date < day <= @ends
          and every other in transfers { not (@date < other < day) })
    }
  }

  next = try transfers.get(transfers.partition_point(day => day <= @date))
  if next <= @ends { next } else { none }
}

// The rest is what the claims say, and their proof.

// A load change comes before its day's transfer or term exactly when it's about the old school.
pub spec fn places_load_changes(record: [Event], events: [Event]) -> Bool {
  opaque
  every at, event in record {
    every other_at, other in record {
      if event is :load_change(change)
          and other is :transfer(_) | :term(_)
          and other.date() == change.date {
        (at < other_at) == changes_old_term(events, change)
      }
    }
  }
}

// Whether the change is about a term that a transfer ends on the same day.
pub spec fn changes_old_term(events: [Event], change: LoadChange) -> Bool {
  match change.school {
    some(school) => transfer_ends_term_at(events, school, change.date)
    none => only_old_term_covers(events, change.date)
  }
}

// Whether a transfer on this day ends a term at this school.
pub spec fn transfer_ends_term_at(events: [Event], school: Str, day: Date) -> Bool {
  opaque
  any event in events {
    event is :term(term) and term.school == school and is_left_on(events, term, day)
  }
}

// Whether the day is a transfer's, and the old school's term covers it but the new school's
// doesn't.
pub spec fn only_old_term_covers(events: [Event], day: Date) -> Bool {
  opaque
  transfer_ends_any_term(events, day)
    and not any event in events { event is :term(term) and term.date == day }
}

// Whether a transfer on this day ends a term, at whichever school.
pub spec fn transfer_ends_any_term(events: [Event], day: Date) -> Bool {
  any event in events { event is :term(term) and is_left_on(events, term, day) }
}

// Whether the first transfer since the term began is on this day, and the term covers it.
pub spec fn is_left_on(events: [Event], term: Term, day: Date) -> Bool {
  opaque
  term.date < day <= term.ends and has_transfer_on(events, day) and every event in events {
    if event is :transfer(earlier) { not (term.date < earlier.date < day) }
  }
}

pub spec fn has_transfer_on(record: [Event], date: Date) -> Bool {
  any event in record { event is :transfer(transfer) and transfer.date == date }
}

proof fn departures_are_found(
  events: [Event],
  terms: [Term],
  transfers: [Date],
  left: Set<Date>,
  begun: Set<Date>,
  schools: Set<(Date, Text)>,
) {
  require every term: Term { terms.has(term) == events.has(:term(term)) }
  require transfers.is_sorted(),
    every day: Date { transfers.has(day) == has_transfer_on(events, day) }
  require every day: Date {
    left.has(day) == any term in terms { term.day_left(transfers) == day }
  }

  require every day: Date {
    begun.has(day) == any term in terms { term.date == day }
  }

  require every day: Date {
    every school: Text {
      schools.has((day, school))
        == any term in terms { term.school == school and term.day_left(transfers) == day }
    }
  }

  claim every day: Date {
    (left.has(day) and not begun.has(day)) == only_old_term_covers(events, day)
  }

  claim every day: Date {
    every school: Text {
      schools.has((day, school)) == transfer_ends_term_at(events, school, day)
    }
  }

  prove every term in terms {
    every day: Date {
      (term.day_left(transfers) == day) == is_left_on(events, term, day)
    }
  }

  prove every day: Date { left.has(day) == transfer_ends_any_term(events, day) }
  prove every day: Date {
    begun.has(day) == any event in events { event is :term(term) and term.date == day }
  }

  prove every event in events {
    every day: Date {
      if event is :term(term) and is_left_on(events, term, day) { schools.has((day, term.school)) }
    }
  }
}
