// The ways that a history can fail to make sense. A guess at what it meant could clear an athlete
// who is barred, so each of these refuses it.
import time { Date }

pub table Problem    | message: Str {
  term_ends_early    | "the term ends before it begins"
  term_too_long      | "the term lasts more than a year"
  terms_overlap      | "the term begins before the previous one has ended"
  missing_transfer   | "the term is at another school, and no transfer to it is on record"
  load_outside_term  | "the load changes outside any term"
  either_school      | "the load change could be about either school"
  two_loads          | "the load changes twice on one day"
  no_school_to_leave | "the transfer comes before any term"
  same_school        | "the transfer is to the school that the athlete is already at"
  past_calendar      | "this reaches past the year 9999"
  too_many_credits   | "the credits add up to more than can be counted"
  lost_unearned      | "the transfer loses more credits than the athlete has"
  two_transfers      | "there are two transfers on one day"
  no_earlier_term    | "the credits name no earlier term"
  points_above_top   | "the grade points are above the top of the scale"
  unknown_sport      | "the game is in a sport that the rules don't list"
}

// A problem, and the day that it's found on.
pub data Refusal { date: Date, problem: Problem }
