import random
import time { Date }
import ./answers { certificate_on }
import ./certificate { certify }
import ./history { Event, History }
import ./model { model_certificate }
import ./random_cases { Case, random_case }
import ./samples {
  autumn, day, earn, enrolled_for, exhibition, game, load_change, sample_rules, term, waiver,
}
import ./seasons { SeasonId }

test "a week is split where its bars or its forecast change" {
  events = enrolled_for(4, "2021-08-04")
    + [term("2025-08-20", "2026-08-19"), load_change("2026-08-05", 0)]
    + ["2023", "2024", "2025", "2026"].map(year => game("{year}-04-01"))
  report = text(certificate_on("2026-07-30", events))
  expect report.contains("The history has 1 event after this day.\n")
  expect report.contains("""
    track: 0 seasons left, 4 used; may compete on some days only
      2022-23: 1 game, season used
      2023-24: 1 game, season used
      2024-25: 1 game, season used
      2025-26: 1 game, season used
      2026-07-30 to 2026-07-31: cleared; one more appearance would not spend a season
      2026-08-01 to 2026-08-03: barred; one more appearance would spend a season
        - no seasons left
      2026-08-04: barred; one more appearance would spend a season
        - the clock's last day was 2026-08-03
        - no seasons left
      2026-08-05: barred; one more appearance would spend a season
        - not enrolled full time
        - the clock's last day was 2026-08-03
        - no seasons left

    Games played while ineligible: 0
    """)
}

test "waivers that restored nothing are listed" {
  report = text(certificate_on("2026-07-30", [
    waiver("2026-01-01", :season(SeasonId { sport: "golf", year: 1999 })),
    waiver("2026-01-02", :clock_days(30)),
    waiver("2026-01-03", :checkpoint(2)),
    waiver("2026-01-04", :transfer(day("2025-06-01"))),
  ]))
  expect report.contains("School: none yet\nClock: not started\nCredits: 0\n")
  expect report.contains("track: 4 seasons left, 0 used; may not compete this week\n")
  expect report.contains("""
    Waivers that found nothing to restore: 4
      2026-01-01 for the 1999-00 golf season
      2026-01-02 for 30 days on the clock
      2026-01-03 for the checkpoint before term 2
      2026-01-04 for the transfer of 2025-06-01
    """)
}

// Spring's term hasn't been entered yet.
fn autumn_alone() -> List<Event> {
  [autumn(load: 15), exhibition("2024-08-17", "football"), game("2025-02-01")]
}

test "a game that's still to come isn't called played" {
  on = each("2024-08-17", "2024-10-07", "2025-01-31")
  expect text(certificate_on(on, autumn_alone())).ends_with("""

    Games played while ineligible: 1
      2024-08-17 football
        - not enrolled full time

    Later games on record that fall on barred days: 1
      2025-02-01 track
        - not enrolled full time

    """)
  expect certificate_on(on, autumn_alone()).violations.size == 2
}

test "a game on the day that's asked about has been played" {
  expect text(certificate_on("2025-02-01", autumn_alone())).ends_with("""

    Games played while ineligible: 2
      2024-08-17 football
        - not enrolled full time
      2025-02-01 track
        - not enrolled full time

    """)
}

test "later games come before the waivers that restored nothing" {
  events = [game("2025-02-01"), waiver("2024-01-01", :checkpoint(2))]
  expect text(certificate_on("2024-08-16", events)).contains("""
    Games played while ineligible: 0

    Later games on record that fall on barred days: 1
      2025-02-01 track
        - not enrolled full time

    Waivers that found nothing to restore: 1
    """)
}

test "a name can't forge a line" {
  forged = History { athlete: "Dana\nCredits: 120", events: [] }
  expect not text(certify(sample_rules(), forged, day("2026-07-30"))).contains("\nCredits: 120")
}

test "each checkpoint's line says how it stands" {
  // The checkpoints are 24, 48 and 72 credits, before terms 3, 5 and 7.
  terms = List.filled_by(7, at => term("{2020 + at}-09-01", "{2020 + at}-12-15"))
  events = terms + [earn("2020-12-15", 24), waiver("2024-10-01", :checkpoint(5))]
  expect text(certificate_on("2026-10-01", events)).contains("""
    Credits: 24
      24 before term 3: met (had 24 on 2022-09-01)
      48 before term 5: waived (had 24 on 2024-09-01)
      72 before term 7: short (had 24 on 2026-09-01)
    """)
}

// What a sport's section says of a day: its state and forecast, and how many bars are below it.
fn printed_day(section: Str, date: Date) -> (Text, Int)? {
  var found: Text? = none, bars = 0
  for line in section.lines() {
    if line.starts_with("    - ") {
      if found is not none { bars += 1 }
    } else if found is not none {
      break
    } else if line.trim().cut_text(": ") is (dates, some(state)) and dates.size >= 10 {
      if dates.first_bytes(10) <= "{date}" and "{date}" <= dates.last_bytes(10) { found = state }
    }
  }

  (try found, bars)
}

test "the report gives each day of the week the certificate's answers" (seed: u32) {
  var rng = random.new(seed)
  Case { rules, history, on } = random_case(edit rng)
  certificate = certify(rules, history, on)
  sections = text(certificate).split_text("\n\n").map(section => "{section}")
  for at, sport in certificate.sports {
    section = sections[at + 1]
    expect section.starts_with("{sport.sport}: {sport.seasons_left} season")
    for shown in sport.week {
      state = if shown.bars.is_empty() { "cleared" } else { "barred" }
      would = if shown.next_game_spends_season { "would" } else { "would not" }
      expect printed_day(section, shown.date)
        == ("{state}; one more appearance {would} spend a season", shown.bars.size)
    }
  }
}

// A game as it's printed: its section's heading, its own line, and how many bars are below it.
data PrintedGame { heading: Text, game: Text, bars: Int }

// The games that the report lists, in any of its sections.
fn printed_games(report: Str) -> List<PrintedGame> {
  var games = List<PrintedGame>()
  for section in report.split_text("\n\n") {
    lines = section.lines()
    for at, line in lines {
      [date, "football" | "track"] = line.words().list() else continue
      if Date.read(date) is none { continue }

      below = lines[at + 1..]
      bars = below.find_where(other => not other.starts_with("    - ")) else below.size
      games.push(PrintedGame { heading: lines[0], game: line.trim(), bars })
    }
  }

  games
}

test "each game on a barred day is printed once, and as played only if it has been" (seed: u32) {
  var rng = random.new(seed)
  Case { rules, history, on } = random_case(edit rng)
  barred = model_certificate(rules, history, on).violations
  played = barred.count(violation => violation.date <= on)
  report = text(certify(rules, history, on))
  expect printed_games(report) == barred.map(violation => PrintedGame {
    heading: if violation.date <= on {
      "Games played while ineligible: {played}"
    } else {
      "Later games on record that fall on barred days: {barred.size - played}"
    },
    game: "{violation.date} {violation.sport}",
    bars: violation.bars.size,
  })

  expect report.count("\nGames played while ineligible: {played}\n") == 1
  expect report.contains("Later games") == (played < barred.size)
}
