// The library as other projects see it: `certify`, and the types that go in and come out.
pub module

import time { Date }
import ./src/certificate
import ./src/clock
import ./src/grades
import ./src/history
import ./src/problems
import ./src/progress
import ./src/rules
import ./src/seasons
import ./src/standing
import ./src/term_credits
import ./src/transfers

// Reports an athlete's seasons, their week from `on`, and the games they played while ineligible.
// Fails if any part of the history makes no sense, even a part after `on`.
pub fn certify(rules: Rules, history: History, on: Date) -> Certificate fails Refusal {
  claim same as certificate.certify

  certificate.certify(rules, history, on)
}

// The rules.
pub type Rules = rules.Rules
pub type YearStart = rules.YearStart
pub type Checkpoints = rules.Checkpoints
pub type Checkpoint = rules.Checkpoint
pub type Sport = rules.Sport

// The history.
pub type History = history.History
pub type Event = history.Event
pub type Earned = history.Earned
pub type Transfer = history.Transfer
pub type Term = history.Term
pub type LoadChange = history.LoadChange
pub type Game = history.Game
pub type Waiver = history.Waiver
pub type Relief = history.Relief
pub type SeasonId = seasons.SeasonId

// The certificate.
pub type Certificate = certificate.Certificate
pub type CheckpointReport = certificate.CheckpointReport
pub type SportReport = certificate.SportReport
pub type SeasonReport = certificate.SeasonReport
pub type Verdict = certificate.Verdict
pub type DayReport = certificate.DayReport
pub type EligibilityClock = clock.EligibilityClock
pub type GpaOutcome = grades.GpaOutcome
pub type Outcome = progress.Outcome
pub type TermStart = progress.TermStart
pub type Status = seasons.Status
pub type Bar = standing.Bar
pub type Shortfall = standing.Shortfall
pub type LowGpa = standing.LowGpa
pub type ShortTerm = term_credits.ShortTerm
pub type Violation = standing.Violation
pub type Wait = transfers.Wait

// Why a history was refused.
pub type Refusal = problems.Refusal
pub type Problem = problems.Problem

// The numbers and names in all of those.
pub type AcademicYear = rules.AcademicYear
pub type Count = rules.Count
pub type Credits = rules.Credits
pub type FullLoad = rules.FullLoad
pub type Gpa = rules.Gpa
pub type GradedCredits = rules.GradedCredits
pub type Name = rules.Name
pub type Points = rules.Points
pub type Positive = rules.Positive
pub type TopGpa = rules.TopGpa
