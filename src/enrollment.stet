// Where the athlete studies, and whether they do so full time.
import time { Date }
import ./problems { Problem }
import ./rules { Count }

// This counts a term's first and last days.
const max_term_days = 366

pub type Enrollment {
  pub readonly school: Text? = none,
  pub readonly term: LatestTerm? = none,
  pub readonly left_midterm: Date? = none,  // the latest transfer's day, if the old term covered it

  // When the latest term at this school ends, if it's full time. Vacation terms are passed over.
  pub readonly full_time_ends: Date? = none,

  // The `ends` of the latest term to have counted as full time, at any school.
  pub readonly counted_ends: Date? = none,
}

// How the latest term to begin at this school stands.
pub data LatestTerm {
  ends: Date,
  is_vacation: Bool,
  was_ever_full_time: Bool,
  numbering: Numbering,  // which applies if it comes to count as full time
  load_changed: Date? = none,
}

// Whether a full-time term takes the next term number, or shares the previous full-time term's.
pub type Numbering = next_number | shared_number

pub fn Enrollment.new() -> Enrollment { Enrollment {} }

// The day can't be before the latest event, since only the latest term is kept.
pub fn Enrollment.is_full_time(self, day: Date, break_days: Count) -> Bool {
  @full_time_ends is some(ends) and time.days_between(ends, day) <= break_days
}

// Returns the term's numbering if it counts as full time from its first day.
pub fn Enrollment.begin_term(
  edit self,
  school: Str,
  begins: Date,
  ends: Date,
  is_full_load: Bool,
  is_vacation: Bool = false,
) -> Numbering? {
  claim if succeeds { @term is some(term) and term.ends == ends }
  claim if succeeds { (result is not none) == (is_full_load and not is_vacation) }
  claim if succeeds and not is_vacation {
    @full_time_ends == if is_full_load { some(ends) } else { none }
  }

  claim if is_vacation {
    @counted_ends == old @counted_ends and @full_time_ends == old @full_time_ends
  }

  if ends < begins { fail Problem.term_ends_early }
  if time.days_between(begins, ends) + 1 > max_term_days { fail Problem.term_too_long }
  if @school is some(current) and current != school { fail Problem.missing_transfer }
  if @term is some(previous) and begins <= previous.ends { fail Problem.terms_overlap }

  // Terms at one school can't overlap, so this needs a transfer to have cut the earlier one short.
  shares_number = @counted_ends is some(earlier_ends) and begins < earlier_ends
  numbering: Numbering = if shares_number { :shared_number } else { :next_number }

  @school = school
  @term = LatestTerm { ends, is_vacation, was_ever_full_time: false, numbering }
  @set_load(is_full_load)
}

// Returns the term's numbering if this change is what makes it count as full time.
pub fn Enrollment.change_load(
  edit self,
  day: Date,
  is_full_load: Bool,
  school: Str? = none,
) -> Numbering? {
  claim if succeeds {
    old @term is some(term)
      and (result is not none)
        == (is_full_load and not term.is_vacation and not term.was_ever_full_time)
  }

  claim if succeeds {
    @term is some(term)
      and if term.is_vacation {
        @counted_ends == old @counted_ends and @full_time_ends == old @full_time_ends
      } else {
        @full_time_ends == if is_full_load { some(term.ends) } else { none }
      }
  }

  if school is some(named) and @school != named { fail Problem.load_outside_term }
  edit term = @term else fail Problem.load_outside_term
  if day > term.ends { fail Problem.load_outside_term }
  if school is none and @left_midterm == day { fail Problem.either_school }
  if term.load_changed == day { fail Problem.two_loads }

  term.load_changed = day
  @set_load(is_full_load)
}

// A term counts once it has been full time on any day, so dropping courses doesn't put off a
// checkpoint. A vacation term's load changes nothing.
fn Enrollment.set_load(edit self, is_full_load: Bool) -> Numbering? {
  require @term is not none

  edit term = @term else never
  if term.is_vacation { return none }

  @full_time_ends = if is_full_load { term.ends } else { none }
  if not is_full_load or term.was_ever_full_time { return none }

  term.was_ever_full_time = true
  @counted_ends = term.ends
  term.numbering
}

// Ends the term at the old school. The athlete isn't enrolled until one begins at the new school.
pub fn Enrollment.transfer(edit self, day: Date, to: Str) {
  claim @counted_ends == old @counted_ends
  claim if succeeds { @term is none and @full_time_ends is none }

  current = @school else fail Problem.no_school_to_leave
  if current == to { fail Problem.same_school }

  @school = to
  @left_midterm = if @term is some(term) and day <= term.ends { day } else { none }
  @term = none
  @full_time_ends = none
}
