// An exhibition counts toward no season, but is still reported if it's played while barred.
import json
import random
import ./certificate { Certificate, SeasonReport, SportReport, certify }
import ./history { Event, History }
import ./model { Case, random_case }
import ./report
import ./samples { day, earn, exhibition, game, sample_rules, term, waiver }
import ./seasons { SeasonId }
import ./standing { Violation }

// Every history has an autumn and a spring, and is read from its JSON.
fn certificate_on(date: Str, events: [Event]) -> Certificate {
  terms = [term("2024-08-19", "2024-12-13", load: 15), term("2025-01-13", "2025-05-09", load: 15)]
  source = json.encode(History { athlete: "Dana", events: terms + events })
  certify(sample_rules(), History.read(source), day(date))
}

fn SportReport.forecasts(self) -> List<Bool> { @week.map(shown => shown.next_game_spends_season) }

fn september_games(days: [Str]) -> List<Event> {
  days.map(date => game("2024-09-{date}", "football"))
}

// The opener is a football game with these other members, and four ordinary ones follow it.
fn football_after_opener(members: Str) -> SportReport {
  opener = json.decode_strict<Event>(
    `{"type": "game", "date": "2024-08-24", "sport": "football"` + members + "}"
  )
  certificate_on("2024-09-30", [opener] + september_games(["07", "14", "21", "28"])).sports[0]
}

test "an exhibition takes none of the free games" {
  football = football_after_opener(`, "exhibition": true`)
  expect football.seasons == [SeasonReport { year: 2024, games: 4, status: :brief }]
  expect football.seasons_left == 4
  expect football.exhibitions == 1
  expect football.forecasts() == List.filled(7, true)
}

test "a game that isn't marked as an exhibition is an ordinary one" {
  football = football_after_opener(each(`, "exhibition": false`, ""))
  expect football.seasons == [SeasonReport { year: 2024, games: 5, status: :used }]
  expect football.seasons_left == 3
  expect football.exhibitions is none
}

test "an exhibition is a later event until its day, and never changes the forecast" {
  (date, exhibitions, later_events): (Str, Int?, Int) =
    each(("2024-09-23", none, 2), ("2024-10-05", 1, 1))
  events = september_games(["07", "14", "21"]) + [exhibition("2024-10-05", "football")]
  certificate = certificate_on(date, events)
  football = certificate.sports[0]
  expect football.exhibitions == exhibitions
  expect certificate.later_events == later_events
  expect football.seasons == [SeasonReport { year: 2024, games: 3, status: :brief }]
  expect football.forecasts() == List.filled(7, false)
}

fn track_waiver() -> Event {
  waiver("2025-03-01", :season(SeasonId { sport: "track", year: 2024 }))
}

test "an exhibition doesn't spend again a season that was given back" {
  events = [game("2025-02-01"), track_waiver(), exhibition("2025-04-12")]
  certificate = certificate_on("2025-04-14", events)
  track = certificate.sports[1]
  expect track.seasons == [SeasonReport { year: 2024, games: 1, status: :restored }]
  expect track.seasons_left == 4
  expect track.exhibitions == 1
  expect certificate.idle_waivers == []
}

test "a year of nothing but exhibitions isn't listed, and leaves a waiver nothing to restore" {
  events = [exhibition("2025-02-01"), track_waiver(), exhibition("2025-04-12")]
  certificate = certificate_on("2025-04-14", events)
  track = certificate.sports[1]
  expect track.seasons == []
  expect track.exhibitions == 2
  expect certificate.idle_waivers.map(idle => Event.waiver(idle)) == [track_waiver()]
}

test "an exhibition that's played while barred is reported, and still costs no season" {
  certificate = certificate_on(each("2024-08-01", "2024-09-30"), [exhibition("2024-08-10")])
  expect certificate.violations
    == [Violation { date: day("2024-08-10"), sport: "track", bars: [:not_full_time] }]
  expect certificate.sports[1].seasons_left == 4
}

test "an exhibition and an ordinary game on one barred day are both reported" {
  certificate = certificate_on("2024-09-30", [exhibition("2024-08-10"), game("2024-08-10")])
  expect certificate.violations.size == 2
  expect certificate.sports[1].seasons == [SeasonReport { year: 2024, games: 1, status: :used }]
}

test "exhibitions are shown for their own sport alone" {
  certificate = certificate_on("2025-01-20", [exhibition("2025-01-18"), exhibition("2025-01-18")])
  expect report.text(certificate).contains("""
    football: 4 seasons left, 0 used; may compete all week
      2025-01-20 to 2025-01-26: cleared; one more appearance would not spend a season

    track: 4 seasons left, 0 used; may compete all week
      Exhibitions, not counted: 2
      2025-01-20 to 2025-01-26: cleared; one more appearance would spend a season

    """)

  written = json.encode(certificate)
  expect written.count("exhibitions") == 1
  expect written.contains(
    `{"sport":"track","seasons_used":0,"seasons_left":4,"seasons":[],"exhibitions":2,"may_compete":`
  )
}

test "the exhibitions of all years are printed together, between the years and the week" {
  certificate = certificate_on("2025-09-01", [
    earn("2025-05-13", 24),
    term("2025-08-25", "2025-12-12", load: 15),
    game("2024-09-07", "football"),
    exhibition("2025-04-19", "football"),
    exhibition("2025-08-30", "football"),
  ])
  expect report.text(certificate).contains("""
    football: 4 seasons left, 0 used; may compete all week
      2024-25: 1 game, too few to use the season
      Exhibitions, not counted: 2
      2025-09-01 to 2025-09-07: cleared; one more appearance would not spend a season

    """)
}

test "deleting the exhibitions changes only their count, the later events and their reports" (
  seed: u32,
) {
  var rng = random.new(seed)
  Case { rules, history, on } = random_case(edit rng)
  events = history.events.filter(event => not (event is :game(played) and played.exhibition))
  (whole, without) =
    (certify(rules, history, on), certify(rules, History { ..history, events }, on))
  expect without == Certificate {
    ..whole,
    sports: whole.sports.map(sport => SportReport { ..sport, exhibitions: none }),
    violations: without.violations,
    later_events: without.later_events,
  }

  // Each exhibition on a barred day adds one report, and no other report comes or goes.
  var expected = copy without.violations
  for event in history.events {
    if event is :game(played) and played.exhibition {
      then = certify(rules, History { ..history, events }, played.date)
      bars = then.sports.first_where(sport => sport.sport == played.sport)?.week[0].bars else []
      if not bars.is_empty() {
        expected.push(Violation { date: played.date, sport: played.sport, bars })
      }
    }
  }

  expect whole.violations.sorted_by(violation => (violation.date, violation.sport))
    == expected.sorted_by(violation => (violation.date, violation.sport))
}
