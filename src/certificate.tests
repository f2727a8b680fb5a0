import random
import ./answers { certificate_on }
import ./model { model_certificate }
import ./random_cases { Case, random_case }
import ./samples {
  autumn, day, earn, enrolled_for, enrolled_from, game, load_change, term, transfer, waiver,
}

fn track_on(date: Str, events: [Event]) -> SportReport { certificate_on(date, events).sports[1] }

fn SportReport.cleared(self) -> List<Bool> { @week.map(each_day => each_day.bars.is_empty()) }

test "certificates agree with the model in every part" (seed: u32) {
  var rng = random.new(seed)
  Case { rules, history, on } = random_case(edit rng)
  expect certify(rules, history, on) == model_certificate(rules, history, on)
}

test "an athlete with no history has every season, and isn't cleared" {
  certificate = certificate_on("2026-10-05", [])
  expect certificate.clock is none
  expect certificate.sports.map(sport => (sport.seasons_left, sport.may_compete))
    == [(4, :not_this_week), (4, :not_this_week)]
}

test "a clock that runs out midweek clears only the days before" {
  events = enrolled_for(6, "2021-10-08")
  expect track_on("2026-10-01", events).may_compete == :all_week
  expect track_on("2026-10-02", events).may_compete == :some_days
  expect track_on("2026-10-05", events).cleared() == [true, true, true, false, false, false, false]
  expect track_on("2026-10-08", events).may_compete == :not_this_week
}

test "an event later in the week counts from its own day" {
  events = [transfer("2026-10-10", "Tech"), enrolled_from("2026-10-07")]
  expect track_on("2026-10-05", events).cleared() == [false, false, true, true, true, false, false]
  expect certificate_on("2026-10-05", events).school is none
  expect certificate_on("2026-10-05", events).later_events == 2
}

test "a one-day term with no load ends a break" {
  left = certificate_on("2024-12-18", [autumn(load: 15), term("2024-12-20", "2024-12-20", load: 0)])
  for sport in left.sports {
    expect sport.week.map(shown => shown.bars)
      == List<List<Bar>>.filled_by(7, at => if at < 2 { [] } else { [:not_full_time] })
  }

  // Without that term, the break's last day is 2025-01-27.
  expect track_on("2024-12-18", [autumn(load: 15)]).may_compete == :all_week
  expect track_on("2025-01-27", [autumn(load: 15)]).cleared() == [true] + List.filled(6, false)
}

test "a waiver after a fifth season doesn't leave one over" {
  played =
    enrolled_for(5, "2020-08-20") + [2021, 2022, 2023, 2024, 2025].map(year => game("{year}-04-01"))
  events = played + [waiver("2025-05-01", :season(SeasonId { sport: "track", year: 2020 }))]
  (before, after) = (track_on("2025-04-30", events), track_on("2025-05-01", events))
  expect (before.seasons_used, before.seasons_left) == (5, 0)
  expect (after.seasons_used, after.seasons_left) == (4, 0)
  expect after.seasons[0] == SeasonReport { year: 2020, games: 1, status: :restored }
}

test "a violation is reported whatever day is asked about" {
  certificate = certificate_on(each("2000-01-01", "2062-10-01", "9999-12-25"), [game("2062-10-01")])
  expect certificate.violations.size == 1
}

test "a problem after the day refuses the history, as does a week past the calendar" {
  expect certificate_on("2020-01-01", [term("2026-08-20", "2026-08-19")]) fails Refusal {
    problem: :term_ends_early,
    ..,
  }

  expect certificate_on("9999-12-26", []) fails Refusal { problem: :past_calendar, .. }
}

test "a waiver, a transfer or a withdrawal applies to a game on its own day" {
  cases: List<(List<Event>, Event, Bool)> = [
    (enrolled_for(6, "2021-10-05"), waiver("2026-10-05", :clock_days(1)), false),
    ([earn("2026-08-20", 3)], enrolled_from("2026-10-05"), false),
    ([enrolled_from("2026-08-20")], transfer("2026-10-05", "Tech"), true),
    ([enrolled_from("2026-08-20")], load_change("2026-10-05", 0), true),
  ]
  (earlier, change, is_reported) = cases[each(0..4)]
  played = game("2026-10-05")
  events = earlier + each([played, change], [change, played])
  expect certificate_on("2026-10-05", events).violations.size == Int(is_reported)
  expect certificate_on("2026-10-05", earlier + [played]).violations.size == Int(not is_reported)
}

// Other programs read the JSON. examples/dana-certificate.json fixes how it's laid out, and these
// tests fix the names that it doesn't show.
test "the JSON names every bar, and its details" {
  events = [
    term("2020-08-20", "2020-12-15"),
    term("2021-08-20", "2021-12-15"),
    term("2022-08-20", "2022-12-15"),
    earn("2022-12-15", 20.5),
    transfer("2025-06-01", "Tech"),
  ] + [2020, 2021, 2022, 2023].map(year => game("{year}-10-01"))
  expect json.encode(track_on("2025-09-01", events).week[0].bars)
    == "["
      + [
        `{"type":"not_full_time"}`,
        `{"type":"clock_ran_out","started":"2020-08-20","last_day":"2025-08-19"}`,
        `{"type":"no_seasons_left"}`,
        `{"type":"short_of_credits","before_term":3,"required":24.00,"credits":20.50}`,
        `{"type":"transfer_wait","transfer":"2025-06-01","last_day":"2026-05-31"}`,
      ].join(",")
      + "]"
}

test "the JSON lists each kind of idle waiver, and leaves out a school and a clock if there's none" {
  certificate = certificate_on("2026-01-03", [
    waiver("2026-01-01", :season(SeasonId { sport: "golf", year: 1999 })),
    waiver("2026-01-02", :clock_days(30)),
    waiver("2026-01-03", :checkpoint(2)),
    waiver("2026-01-04", :transfer(day("2025-06-01"))),
  ])
  expect json.encode(Certificate { ..certificate, checkpoints: [], sports: [] })
    == [
      `{"athlete":"Dana","on":"2026-01-03","academic_year":2025,"credits":0.00,"checkpoints":[],`,
      `"sports":[],"violations":[],"idle_waivers":[`,
      `{"date":"2026-01-01","restores":{"season":{"sport":"golf","year":1999}}},`,
      `{"date":"2026-01-02","restores":{"clock_days":30}},`,
      `{"date":"2026-01-03","restores":{"checkpoint":2}},`,
      `{"date":"2026-01-04","restores":{"transfer":"2025-06-01"}}`,
      `],"later_events":1}`,
    ].join("")
}

data Names is Json {
  outcomes: List<Outcome>,
  statuses: List<Status>,
  verdicts: List<Verdict>,
  gpa_outcomes: List<GpaOutcome>,
}

test "the JSON names every outcome, status and verdict" {
  expect json.encode(Names {
    outcomes: Outcome.all,
    statuses: Status.all,
    verdicts: Verdict.all,
    gpa_outcomes: GpaOutcome.all,
  })
    == `{"outcomes":["not_due","met","made_up","waived","short"],`
      + `"statuses":["brief","used","restored"],`
      + `"verdicts":["all_week","some_days","not_this_week"],`
      + `"gpa_outcomes":["not_due","met","waived","short"]}`
}
