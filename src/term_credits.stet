// The credits that each term has earned, and which term has to have earned the minimum. A term goes
// by its first day, which no other can share.
import json { Json }
import time { Date }
import ./problems { Problem }
import ./rules { Credits }

pub type TermCredits {
  pub readonly begun: List<Date> = [],              // every term so far, of any kind
  pub readonly full_time: List<Date> = [],          // those that have counted as full time
  pub readonly earned: Map<Date, Credits> = Map(),  // those that credits have named
  pub readonly waived: Set<Date> = Set(),
}
  claim @begun.is_sorted() and @full_time.is_sorted()
  claim every term in @full_time { @begun.last() is some(latest) and term <= latest }

pub data ShortTerm is Json { term: Date, required: Credits, credits: Credits }

pub fn TermCredits.new() -> TermCredits { TermCredits {} }

pub fn TermCredits.credits(self, term: Date) -> Credits { @earned.get(term) else 0 }

pub fn TermCredits.begin_term(edit self, term: Date) {
  proved require every earlier in @begun { earlier <= term }

  @begun.push(term)
}

pub fn TermCredits.count_latest_as_full_time(edit self) {
  @full_time.push(@begun.last() else panic("only a term can be full time"))
}

// A day's credits come before its term, so one that begins on that day isn't found.
pub fn TermCredits.earn(edit self, term: Date, credits: Credits) {
  claim succeeds
    == ((old @begun).has(term)
      and (old self).credits(term).units + credits.units <= Int.max_value())
  claim if succeeds {
    @credits(term).units == (old self).credits(term).units + credits.units
  }

  claim every other: Date {
    other == term or @credits(other) == (old self).credits(other)
  }

  if not is_among(@begun, term) { fail Problem.no_earlier_term }
  @earned[term] = @credits(term).checked_add(credits) else fail Problem.too_many_credits
}

// Returns false if the term has no minimum, or it's already waived.
pub fn TermCredits.waive(edit self, term: Date, minimum: Credits?) -> Bool {
  claim result == (minimum is not none and @full_time.has(term) and not (old @waived).has(term))
  claim every other: Date {
    @waived.has(other) == ((old @waived).has(other) or (result and other == term))
  }

  claim if not result { self == old self }

  minimum is not none and is_among(@full_time, term) and @waived.add(term)
}

// The full-time term before the latest, if it has earned too little and that isn't waived.
pub fn TermCredits.shortfall(self, minimum: Credits?) -> ShortTerm? {
  (required, term) = (try minimum, try @full_time.get(@full_time.size - 2))
  credits = @credits(term)
  if credits >= required or @waived.has(term) { return none }
  ShortTerm { term, required, credits }
}

fn is_among(terms: [Date], term: Date) -> Bool {
  proved require terms.is_sorted()
  claim result == terms.has(term)

  terms.get(terms.partition_point(other => other < term)) == term
}
