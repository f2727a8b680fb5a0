import ./samples {
  day, earn, enrolled_from, game, load_change, sample_rules, term, transfer, waiver,
}
import ./seasons { SeasonId }

fn certificate_on(date: Str, events: [Event]) -> Certificate {
  certify(sample_rules(), History { athlete: "Dana", events }, day(date))
}

fn track_on(date: Str, events: [Event]) -> SportReport { certificate_on(date, events).sports[1] }

fn SportReport.cleared(self) -> List<Bool> { @week.map(each_day => each_day.bars.is_empty()) }

test "an athlete with no history has every season, and isn't cleared" {
  certificate = certificate_on("2026-10-05", [])
  expect certificate.clock is none
  expect certificate.sports.map(sport => (sport.seasons_left, sport.may_compete))
    == [(4, :not_this_week), (4, :not_this_week)]
}

test "a clock that runs out midweek clears only the days before" {
  events = [enrolled_from("2021-10-08")]
  expect track_on("2026-10-01", events).may_compete == :all_week
  expect track_on("2026-10-02", events).may_compete == :some_days
  expect track_on("2026-10-05", events).cleared() == [true, true, true, false, false, false, false]
  expect track_on("2026-10-08", events).may_compete == :not_this_week
}

test "an event later in the week counts from its own day" {
  events = [transfer("2026-10-10", "Tech"), enrolled_from("2026-10-07")]
  expect track_on("2026-10-05", events).cleared() == [false, false, true, true, true, false, false]
  expect certificate_on("2026-10-05", events).school is none
  expect certificate_on("2026-10-05", events).later_events == 2
}

test "the forecast changes when a new academic year begins midweek" {
  track = track_on("2026-07-30", [enrolled_from("2025-08-20"), game("2026-04-01")])
  expect track.week.map(each_day => each_day.next_game_spends_season)
    == [false, false, true, true, true, true, true]
}

test "a waiver after a fifth season doesn't leave one over" {
  played =
    [enrolled_from("2020-08-20")] + [2021, 2022, 2023, 2024, 2025].map(year => game("{year}-04-01"))
  events = played + [waiver("2025-05-01", :season(SeasonId { sport: "track", year: 2020 }))]
  (before, after) = (track_on("2025-04-30", events), track_on("2025-05-01", events))
  expect (before.seasons_used, before.seasons_left) == (5, 0)
  expect (after.seasons_used, after.seasons_left) == (4, 0)
  expect after.seasons[0] == SeasonReport { year: 2020, games: 1, status: :restored }
}

test "a violation is reported whatever day is asked about" {
  certificate = certificate_on(each("2000-01-01", "2062-10-01", "9999-12-25"), [game("2062-10-01")])
  expect certificate.violations.size == 1
}

test "a problem after the day refuses the history, as does a week past the calendar" {
  expect certificate_on("2020-01-01", [term("2026-08-20", "2026-08-19")]) fails Refusal {
    problem: :term_ends_early,
    ..,
  }

  expect certificate_on("9999-12-26", []) fails Refusal { problem: :past_calendar, .. }
}

test "a waiver, a transfer or a withdrawal applies to a game on its own day" {
  at = each(0..4)
  (earlier, change, is_reported) = [
    (enrolled_from("2021-10-05"), waiver("2026-10-05", :clock_days(1)), false),
    (earn("2026-08-20", 3), enrolled_from("2026-10-05"), false),
    (enrolled_from("2026-08-20"), transfer("2026-10-05", "Tech"), true),
    (enrolled_from("2026-08-20"), load_change("2026-10-05", 0), true),
  ][at]
  played = game("2026-10-05")
  events = each([earlier, played, change], [earlier, change, played])
  expect certificate_on("2026-10-05", events).violations.size == Int(is_reported)
  expect certificate_on("2026-10-05", [earlier, played]).violations.size == Int(not is_reported)
}
