// The credits that each term has earned. A term goes by its first day, which no other can share.
import time { Date }
import ./problems { Problem }
import ./rules { Credits }

pub type TermCredits {
  pub readonly earned: Map<Date, Credits> = Map(),  // every term so far, of any kind
}

pub fn TermCredits.new() -> TermCredits { TermCredits {} }

pub fn TermCredits.begin_term(edit self, term: Date) { _ = @earned.get_or_insert(term, 0) }

// A day's credits come before its term, so one that begins on that day isn't found.
pub fn TermCredits.earn(edit self, term: Date, credits: Credits) {
  edit earned = @earned.get(term) else fail Problem.no_earlier_term
  earned = earned.checked_add(credits) else fail Problem.too_many_credits
}
