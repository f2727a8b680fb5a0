// Words a certificate for people to read.
import printf
import ./certificate { Certificate, CheckpointReport, DayReport, SportReport, Verdict }
import ./grades { GpaOutcome }
import ./history { Relief }
import ./progress { Outcome }
import ./rules { AcademicYear, Credits }
import ./seasons { Status }
import ./standing { Bar, Violation }

pub fn text(certificate: Certificate) -> Text {
  var sections = [summary_lines(certificate)] + certificate.sports.map(sport => sport_lines(sport))

  played = certificate.violations.filter(violation => violation.date <= certificate.on)
  later = certificate.violations.filter(violation => violation.date > certificate.on)
  sections.push(violation_lines("Games played while ineligible", played))
  if not later.is_empty() {
    sections.push(violation_lines("Later games on record that fall on barred days", later))
  }

  if not certificate.idle_waivers.is_empty() { sections.push(idle_waiver_lines(certificate)) }

  // A name that held a line break could otherwise forge a line of the report.
  sections
    .map(lines => lines.map(line => printf.replace_control_chars(line) + "\n").join(""))
    .join("\n")
}

fn summary_lines(certificate: Certificate) -> List<Text> {
  var lines: List<Text> = [
    "{certificate.athlete}, on {certificate.on} (academic year {year_text(certificate.academic_year)})",
    "School: {certificate.school else "none yet"}",
    match certificate.clock {
      some(clock) => "Clock: started {clock.started}, last day {clock.last_day}"
      none => "Clock: not started"
    },
    "Credits: {credits_text(certificate.credits)}",
  ]
  for checkpoint in certificate.checkpoints { lines.push("  {checkpoint_text(checkpoint)}") }
  lines.append(gpa_lines(certificate))
  if certificate.later_events > 0 {
    lines.push(
      "The history has {certificate.later_events.with_noun("event", "events")} after this day."
    )
  }

  lines
}

fn checkpoint_text(checkpoint: CheckpointReport) -> Text {
  var line = "{credits_text(checkpoint.required)} before term {checkpoint.before_term}: "
  line.add(outcome_text(checkpoint.outcome))
  if checkpoint.when_due is some(due) {
    line.add(" (had {credits_text(due.credits)} on {due.date})")
  }

  line
}

// There are none if nothing is graded and the rules ask for no average.
fn gpa_lines(certificate: Certificate) -> List<Text> {
  checkpoints = certificate.checkpoints.filter_map(checkpoint => {
    (required, outcome) = (try checkpoint.required_gpa, try checkpoint.gpa_outcome)
    "  {required} before term {checkpoint.before_term}: {gpa_outcome_text(outcome)}"
  })

  match certificate.gpa {
    some(gpa) => ["Grade average: {gpa}"] + checkpoints
    none if checkpoints.is_empty() => []
    none => ["Grade average: nothing graded, which counts as 0"] + checkpoints
  }
}

fn sport_lines(sport: SportReport) -> List<Text> {
  left = sport.seasons_left.with_noun("season", "seasons")
  var lines: List<Text> = [
    "{sport.sport}: {left} left, {sport.seasons_used} used; {verdict_text(sport.may_compete)}",
  ]
  for season in sport.seasons {
    games = season.games.with_noun("game", "games")
    lines.push("  {year_text(season.year)}: {games}, {status_text(season.status)}")
  }

  if sport.exhibitions is some(count) { lines.push("  Exhibitions, not counted: {count}") }
  for days in sport.week.chunks_by(day => (day.bars, day.next_game_spends_season)) {
    lines.append(day_lines(days))
  }

  lines
}

// Describes a run of days that are all alike.
fn day_lines(days: [DayReport]) -> List<Text> {
  require not days.is_empty()

  (first, last) = (days[0], days[days.size - 1])
  dates = if days.size == 1 { "{first.date}" } else { "{first.date} to {last.date}" }
  state = if first.bars.is_empty() { "cleared" } else { "barred" }
  would = if first.next_game_spends_season { "would" } else { "would not" }
  ["  {dates}: {state}; one more appearance {would} spend a season"] + bar_lines(first.bars)
}

fn violation_lines(heading: Str, violations: [Violation]) -> List<Text> {
  var lines: List<Text> = ["{heading}: {violations.size}"]
  for violation in violations {
    lines.push("  {violation.date} {violation.sport}")
    lines.append(bar_lines(violation.bars))
  }

  lines
}

fn idle_waiver_lines(certificate: Certificate) -> List<Text> {
  ["Waivers that found nothing to restore: {certificate.idle_waivers.size}"]
    + certificate.idle_waivers.map(waiver => "  {waiver.date} for {relief_text(waiver.restores)}")
}

fn bar_lines(bars: [Bar]) -> List<Text> { bars.map(bar => "    - {bar_text(bar)}") }

fn bar_text(bar: Bar) -> Text {
  match bar {
    :not_full_time => "not enrolled full time"
    :clock_ran_out(clock) => "the clock's last day was {clock.last_day}"
    :no_seasons_left => "no seasons left"
    :short_of_credits(short) => {
      (credits, required) = (credits_text(short.credits), credits_text(short.required))
      "{credits} of the {required} credits due before term {short.before_term}"
    }
    :low_gpa(low) =>
      "a grade average of {low.gpa}, below the {low.required} due before term {low.before_term}"
    :short_term(short) => {
      (credits, required) = (credits_text(short.credits), credits_text(short.required))
      "{credits} of the {required} credits due from the term that began on {short.term}"
    }
    :transfer_wait(wait) => "waiting through {wait.last_day} after the transfer of {wait.transfer}"
  }
}

fn relief_text(relief: Relief) -> Text {
  match relief {
    :season(id) => "the {year_text(id.year)} {id.sport} season"
    :clock_days(days) => "{days.with_noun("day", "days")} on the clock"
    :checkpoint(before_term) => "the checkpoint before term {before_term}"
    :gpa(before_term) => "the grade average due before term {before_term}"
    :term(first_day) => "the credits due from the term that began on {first_day}"
    :transfer(date) => "the transfer of {date}"
  }
}

table verdict_text(verdict: Verdict) -> Str {
  :all_week      => "may compete all week"
  :some_days     => "may compete on some days only"
  :not_this_week => "may not compete this week"
}

table status_text(status: Status) -> Str {
  :brief    => "too few to use the season"
  :used     => "season used"
  :restored => "season restored by waiver"
}

table outcome_text(outcome: Outcome) -> Str {
  :not_due => "not due yet"
  :met     => "met"
  :made_up => "made up"
  :waived  => "waived"
  :short   => "short"
}

table gpa_outcome_text(outcome: GpaOutcome) -> Str {
  :not_due => "not due yet"
  :met     => "met"
  :waived  => "waived"
  :short   => "short"
}

fn year_text(year: AcademicYear) -> Text { "{year}-{((year + 1) % 100).zero_pad(2)}" }

fn credits_text(credits: Credits) -> Text { credits.text().without_trailing_zeros() }
