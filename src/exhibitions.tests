// An exhibition counts toward no season, but is still reported if it's played while barred.
import json
import random
import ./answers { certificate_on }
import ./certificate { Certificate, SeasonReport, SportReport, certify }
import ./history { Event, History }
import ./random_cases { Case, random_case }
import ./report
import ./samples { autumn, day, earn, exhibition, game, next_autumn, spring, waiver }
import ./seasons { SeasonId }
import ./standing { Violation }

fn school_year() -> List<Event> { [autumn(load: 15), spring(load: 15)] }

fn SportReport.forecasts(self) -> List<Bool> { @week.map(shown => shown.next_game_spends_season) }

fn september_games(days: [Str]) -> List<Event> {
  days.map(date => game("2024-09-{date}", "football"))
}

// A football game in August, with these other members in its JSON.
fn opener(members: Str) -> Event {
  json.decode_strict<Event>(
    `{"type": "game", "date": "2024-08-24", "sport": "football"` + members + "}"
  )
}

test "an exhibition takes none of the free games" {
  events =
    school_year() + [opener(`, "exhibition": true`)] + september_games(["07", "14", "21", "28"])
  football = certificate_on("2024-09-30", events).sports[0]
  expect football.seasons == [SeasonReport { year: 2024, games: 4, status: :brief }]
  expect football.seasons_left == 4
  expect football.exhibitions == 1
  expect football.forecasts() == List.filled(7, true)
}

test "a game that isn't marked as an exhibition is an ordinary one" {
  unmarked = opener(each(`, "exhibition": false`, ""))
  events = school_year() + [unmarked] + september_games(["07", "14", "21", "28"])
  football = certificate_on("2024-09-30", events).sports[0]
  expect football.seasons == [SeasonReport { year: 2024, games: 5, status: :used }]
  expect football.seasons_left == 3
  expect football.exhibitions is none
}

test "an exhibition is a later event until its day, and never changes the forecast" {
  (date, exhibitions, later_events): (Str, Int?, Int) =
    each(("2024-09-23", none, 2), ("2024-10-05", 1, 1))
  events =
    school_year() + september_games(["07", "14", "21"]) + [exhibition("2024-10-05", "football")]
  certificate = certificate_on(date, events)
  football = certificate.sports[0]
  expect football.exhibitions == exhibitions
  expect certificate.later_events == later_events
  expect football.seasons == [SeasonReport { year: 2024, games: 3, status: :brief }]
  expect football.forecasts() == List.filled(7, false)
}

fn track_waiver() -> Event {
  waiver("2025-03-01", :season(SeasonId { sport: "track", year: 2024 }))
}

test "an exhibition doesn't spend again a season that was given back" {
  events = school_year() + [game("2025-02-01"), track_waiver(), exhibition("2025-04-12")]
  certificate = certificate_on("2025-04-14", events)
  track = certificate.sports[1]
  expect track.seasons == [SeasonReport { year: 2024, games: 1, status: :restored }]
  expect track.seasons_left == 4
  expect track.exhibitions == 1
  expect certificate.idle_waivers == []
}

test "a year of nothing but exhibitions isn't listed, and leaves a waiver nothing to restore" {
  events = school_year() + [exhibition("2025-02-01"), track_waiver(), exhibition("2025-04-12")]
  certificate = certificate_on("2025-04-14", events)
  track = certificate.sports[1]
  expect track.seasons == []
  expect track.exhibitions == 2
  expect certificate.idle_waivers.map(idle => Event.waiver(idle)) == [track_waiver()]
}

test "an exhibition that's played while barred is reported, and still costs no season" {
  events = school_year() + [exhibition("2024-08-10")]
  certificate = certificate_on(each("2024-08-01", "2024-09-30"), events)
  expect certificate.violations
    == [Violation { date: day("2024-08-10"), sport: "track", bars: [:not_full_time] }]
  expect certificate.sports[1].seasons_left == 4
}

test "an exhibition and an ordinary game on one barred day are both reported" {
  events = school_year() + [exhibition("2024-08-10"), game("2024-08-10")]
  certificate = certificate_on("2024-09-30", events)
  expect certificate.violations.size == 2
  expect certificate.sports[1].seasons == [SeasonReport { year: 2024, games: 1, status: :used }]
}

test "exhibitions are shown for their own sport alone" {
  events = school_year() + [exhibition("2025-01-18"), exhibition("2025-01-18")]
  certificate = certificate_on("2025-01-20", events)
  expect report.text(certificate).contains("""
    football: 4 seasons left, 0 used; may compete all week
      2025-01-20 to 2025-01-26: cleared; one more appearance would not spend a season

    track: 4 seasons left, 0 used; may compete all week
      Exhibitions, not counted: 2
      2025-01-20 to 2025-01-26: cleared; one more appearance would spend a season

    """)

  written = json.encode(certificate)
  expect written.count("exhibitions") == 1
  expect written.contains(
    `{"sport":"track","seasons_used":0,"seasons_left":4,"seasons":[],"exhibitions":2,"may_compete":`
  )
}

test "the exhibitions of all years are printed together, between the years and the week" {
  events = school_year() + [
    earn("2025-05-13", 24),
    next_autumn(load: 15),
    game("2024-09-07", "football"),
    exhibition("2025-04-19", "football"),
    exhibition("2025-08-30", "football"),
  ]
  certificate = certificate_on("2025-09-01", events)
  expect report.text(certificate).contains("""
    football: 4 seasons left, 0 used; may compete all week
      2024-25: 1 game, too few to use the season
      Exhibitions, not counted: 2
      2025-09-01 to 2025-09-07: cleared; one more appearance would not spend a season

    """)
}

test "deleting the exhibitions changes only their count, the later events and their reports" (
  seed: u32,
) {
  var rng = random.new(seed)
  Case { rules, history, on } = random_case(edit rng)
  events = history.events.filter(event => not (event is :game(played) and played.exhibition))
  (whole, without) =
    (certify(rules, history, on), certify(rules, History { ..history, events }, on))
  expect without == Certificate {
    ..whole,
    sports: whole.sports.map(sport => SportReport { ..sport, exhibitions: none }),
    violations: without.violations,
    later_events: without.later_events,
  }

  // Each exhibition on a barred day adds one report, and no other report comes or goes.
  var expected = copy without.violations
  for event in history.events {
    if event is :game(played) and played.exhibition {
      then = certify(rules, History { ..history, events }, played.date)
      bars = then.sports.first_where(sport => sport.sport == played.sport)?.week[0].bars else []
      if not bars.is_empty() {
        expected.push(Violation { date: played.date, sport: played.sport, bars })
      }
    }
  }

  expect whole.violations.sorted_by(violation => (violation.date, violation.sport))
    == expected.sorted_by(violation => (violation.date, violation.sport))
}
