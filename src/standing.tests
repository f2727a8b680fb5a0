import ./samples {
  day, earn, enrolled_for, enrolled_from, game, load_change, sample_rules, term, transfer, waiver,
}

fn standing_after(events: [Event]) -> Standing { replay(sample_rules(), events) }

fn Standing.reported(self) -> List<Text> { @violations.map(violation => "{violation.date}") }

test "the clock starts with full-time study, and a transfer doesn't restart it" {
  standing = standing_after([
    term("2020-01-10", "2020-05-01", load: 11.99),
    term("2020-08-20", "2020-12-15", load: 6),
    load_change("2020-09-01", 12),
    transfer("2022-06-01", "Tech"),
    enrolled_from("2025-08-20", "Tech"),
    game("2025-08-31"),
    game("2025-09-01"),
  ])
  clock = EligibilityClock { started: day("2020-09-01"), last_day: day("2025-08-31") }
  expect standing.clock == clock
  expect standing.violations
    == [Violation { date: day("2025-09-01"), sport: "track", bars: [:clock_ran_out(clock)] }]
}

test "games for two schools in one year use one season" {
  standing = standing_after([
    enrolled_from("2020-08-20"),
    game("2020-10-01"),
    transfer("2021-01-05", "Tech"),
    enrolled_from("2021-01-05", "Tech"),
    game("2021-04-01"),
  ])
  expect standing.seasons.used("track") == 1
  expect standing.reported() == ["2021-04-01"]
}

test "every game of a fifth season is reported, and other sports stay open" {
  events = enrolled_for(5, "2020-08-20") + [
    game("2021-04-01"),
    game("2022-04-01"),
    game("2023-04-01"),
    game("2024-04-01"),
    game("2024-07-31"),
    game("2024-08-01"),
    game("2024-08-01"),
    game("2024-09-01", "football"),
  ]
  standing = standing_after(events.sorted_by(event => event.date()))
  expect standing.reported() == ["2024-08-01", "2024-08-01"]
  expect standing.violations.all(violation => violation.bars == [:no_seasons_left])
}

test "later credits or a later waiver lift a bar, but don't excuse a game" {
  standing = standing_after([
    term("2020-08-20", "2020-12-15"),
    term("2021-01-10", "2021-05-01"),
    earn("2021-05-01", 21),
    term("2021-08-20", "2021-12-15"),
    game("2021-09-01"),
    each(earn("2021-09-02", 3), waiver("2021-09-02", :checkpoint(3))),
    game("2021-09-02"),
  ])
  shortfall = Shortfall { before_term: 3, required: 24, credits: 21 }
  expect standing.violations
    == [Violation { date: day("2021-09-01"), sport: "track", bars: [:short_of_credits(shortfall)] }]
}

test "each waiver lifts its own bar, and leaves the others" {
  barred = [
    term("2020-08-20", "2020-12-15"),
    game("2020-10-01"),
    term("2021-08-20", "2021-12-15"),
    game("2021-10-01"),
    game("2022-10-01"),
    game("2023-10-01"),
    transfer("2025-06-01", "Tech"),
    enrolled_from("2025-08-20", "Tech"),
  ]
  reliefs: List<Relief> = [
    :clock_days(365),
    :season(SeasonId { sport: "track", year: 2021 }),
    :checkpoint(3),
    :transfer(day("2025-06-01")),
  ]
  var bars = standing_after(barred).bars(sample_rules(), "track", day("2025-09-01"))
  expect bars.size == 4

  at = each(0..4)
  waived = standing_after(barred + [waiver("2025-09-01", reliefs[at])])
  _ = bars.remove(at)
  expect waived.bars(sample_rules(), "track", day("2025-09-01")) == bars
  expect waived.reported() == ["2022-10-01", "2023-10-01"]
  expect waived.idle_waivers.is_empty()
}

test "a waiver that finds nothing to restore is listed" {
  relief: Relief = each(
    :clock_days(365),
    :season(SeasonId { sport: "track", year: 2021 }),
    :checkpoint(4),
    :transfer(day("2020-01-01")),
  )
  expect standing_after([waiver("2020-01-01", relief)]).idle_waivers.size == 1
}

test "a game with no enrollment is reported, and one in an unknown sport is refused" {
  expect standing_after([game("2020-10-01")]).violations[0].bars == [:not_full_time]
  expect standing_after([game("2020-10-01", "Track")]) fails Refusal { problem: :unknown_sport, .. }
}
