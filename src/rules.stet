// The association's rules, as the records office supplies them.
import json { Json }
import time { Date }

pub type Count = Int where it >= 0
pub type Positive = Int where it >= 1
pub type Credits = Decimal(2) where it >= 0
pub type GradedCredits = Credits where it > 0
pub type Points = Decimal(2) where it >= 0
pub type Gpa = Decimal(2) where it >= 0
pub type TopGpa = Gpa where it > 0
pub type Name = Text where not it.is_blank(), "can't be blank"

// An academic year goes by the calendar year that it starts in, so 2026 is 2026-27.
pub type AcademicYear = Int where -1 <= it <= 9999

// A rule that was left out by mistake could clear an athlete. So only those that an association
// may not have are optional, along with the usual scale, and a misspelled name is refused.
pub data Rules is Json {
  year_starts: YearStart,
  clock_years: Positive,
  seasons_per_sport: Positive,
  full_time_credits: FullLoad,
  break_days: Count,  // how long an athlete may still compete after a full-time term ends
  free_transfers: Count,
  transfer_wait_days: Count,
  checkpoints: Checkpoints,
  term_credits: Credits? = none,  // the least that a full-time term has to earn
  top_gpa: TopGpa = 4,            // the most points that one graded credit can get
  sports: Map<Text, Sport>,
}

pub type FullLoad = Credits where it > 0

// 2001 wasn't a leap year, so this rules out February 29.
pub data YearStart { month: time.Month, day: time.Day }
  where Date.of(2001, month, day) is not none, "must be a day that every year has"

// The total of credits, and any grade average, that's due when the athlete's full-time term of this
// number begins.
pub data Checkpoint { before_term: Positive, credits: Credits, gpa: Gpa? = none }

// A waiver names a checkpoint by its term, so no two may share one.
pub type Checkpoints = List<Checkpoint>
  where every at in 1..it.size { it[at - 1].before_term < it[at].before_term },
    "must be in order of their terms, with one at most for each"

// An athlete may appear in `free_games` games in an academic year without using a season.
pub data Sport { free_games: Count }

pub fn Rules.read(source: [u8]) -> Rules fails json.Error { json.decode_strict<Rules>(source) }

pub fn Rules.academic_year(self, date: Date) -> AcademicYear {
  // The date is on or after that year's first day, and before the next year's.
  claim (result, @year_starts.month, @year_starts.day) <= (date.year, date.month, date.day)
  claim (date.year, date.month, date.day) < (result + 1, @year_starts.month, @year_starts.day)

  is_early = (date.month, date.day) < (@year_starts.month, @year_starts.day)
  if is_early { date.year - 1 } else { date.year }
}

pub fn Rules.is_full_time(self, load: Credits) -> Bool { load >= @full_time_credits }

// The product has four decimals, and isn't rounded.
pub fn Rules.is_on_scale(self, graded: GradedCredits, points: Points) -> Bool {
  100 * i128(points.units) <= i128(graded.units) * i128(@top_gpa.units)
}
