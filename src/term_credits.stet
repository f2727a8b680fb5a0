// The credits that each term has earned, and which term has to have earned the minimum. A term goes
// by its first day, which no other can share.
import json { Json }
import time { Date }
import ./problems { Problem }
import ./rules { Credits }

pub type TermCredits {
  pub readonly earned: Map<Date, Credits> = Map(),  // every term so far, of any kind
  pub readonly full_time: Set<Date> = Set(),        // those that have counted as full time
  pub readonly latest: Date? = none,                // the last of those
  pub readonly previous: Date? = none,              // the one before it, whose minimum is due
  pub readonly waived: Set<Date> = Set(),
}

pub data ShortTerm is Json { term: Date, required: Credits, credits: Credits }

pub fn TermCredits.new() -> TermCredits { TermCredits {} }

pub fn TermCredits.begin_term(edit self, term: Date) { _ = @earned.get_or_insert(term, 0) }

// A day's credits come before its term, so one that begins on that day isn't found.
pub fn TermCredits.earn(edit self, term: Date, credits: Credits) {
  edit earned = @earned.get(term) else fail Problem.no_earlier_term
  earned = earned.checked_add(credits) else fail Problem.too_many_credits
}

pub fn TermCredits.count_as_full_time(edit self, term: Date) {
  @full_time.add(term)
  @previous = @latest
  @latest = term
}

// Returns false if the term has no minimum, or it's already waived.
pub fn TermCredits.waive(edit self, term: Date, minimum: Credits?) -> Bool {
  minimum is not none and @full_time.has(term) and @waived.add(term)
}

// The previous full-time term, if it has earned too little and that isn't waived.
pub fn TermCredits.shortfall(self, minimum: Credits?) -> ShortTerm? {
  (term, required) = (try @previous, try minimum)
  credits = @earned.get(term) else panic("a term that has counted has begun")
  if credits >= required or @waived.has(term) { return none }
  ShortTerm { term, required, credits }
}
