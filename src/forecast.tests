// Whether one more appearance would spend a season, and what happens when it's made.
import random
import ./answers { certificate_on }
import ./certificate { certify }
import ./history { Event, Game, History }
import ./model { last_game_day }
import ./random_cases { Case, random_case }
import ./samples { autumn, enrolled_from, game, one_free_transfer, plus }
import ./standing { Violation }

fn football_games(dates: [Str]) -> List<Event> {
  dates.map(date => game("2024-{date}", "football"))
}

test "the forecast changes when a new academic year begins midweek" {
  track = certificate_on("2026-07-30", [enrolled_from("2025-08-20"), game("2026-04-01")]).sports[1]
  expect track.week.map(each_day => each_day.next_game_spends_season)
    == [false, false, true, true, true, true, true]
}

test "a later game that's on record has already taken its free place" {
  // Football has four free games, and the fourth is on the Saturday of this week.
  events = [enrolled_from("2026-08-20")]
    + ["09-05", "09-12", "09-19", "10-03"].map(date => game("2026-{date}", "football"))
  played = events + [game("2026-09-30", "football")]
  expect certificate_on("2026-10-04", events).sports[0].seasons_used == 0
  expect certificate_on("2026-10-04", played).sports[0].seasons_used == 1
  expect certificate_on("2026-09-28", events).sports[0].week
    .all(each_day => each_day.next_game_spends_season)
}

test "a later game that's on record doesn't cost a season while a free place is left" {
  events = [autumn()] + football_games(["09-07", "09-14", "10-05"])
  football = certificate_on("2024-09-25", events, one_free_transfer()).sports[0]
  expect not football.week[0].next_game_spends_season
}

test "a game that takes a later one's free place spends the season on that one's day" {
  rules = one_free_transfer()
  events = [autumn()] + football_games(["09-07", "09-14", "09-21", "10-05"])
  played = events + football_games(["09-25"])
  expect certificate_on("2024-09-25", events, rules).sports[0].week[0].next_game_spends_season
  expect certificate_on("2024-09-25", played, rules).sports[0].seasons_used == 0
  expect certificate_on("2024-10-05", played, rules).sports[0].seasons_used == 1
}

test "playing on a day of the week does what the certificate said it would" (seed: u32) {
  var rng = random.new(seed)
  Case { rules, history, on } = random_case(edit rng)
  at = rng.below(2)
  told = certify(rules, history, on).sports[at]
  day = told.week[rng.below(7)]
  var played = copy history
  played.events.insert(
    rng.below(history.events.size + 1),
    :game(Game { date: day.date, sport: told.sport }),
  )

  (before, after) = (certify(rules, history, day.date), certify(rules, played, day.date))
  last = last_game_day(rules, history.events, told.sport, day.date)
  added_at_once = after.sports[at].seasons_used - before.sports[at].seasons_used
  added_later = certify(rules, played, last).sports[at].seasons_used
    - certify(rules, history, last).sports[at].seasons_used
  expect added_at_once >= 0 and added_later >= 0
  expect max(added_at_once, added_later) == Int(day.next_game_spends_season)
  expect after.sports[1 - at] == before.sports[1 - at]
  report = Violation { date: day.date, sport: told.sport, bars: day.bars }
  expect after.violations.count(violation => violation == report)
    == before.violations.count(violation => violation == report) + Int(not day.bars.is_empty())
  expect after.violations.all(violation => not violation.bars.is_empty())
}

test "a game that's forecast as free costs no season in the end" (seed: u32) {
  var rng = random.new(seed)
  Case { rules, history, on } = random_case(edit rng)
  end = history.events.map(event => event.date()).sorted().last() else on
  until = plus(max(end, on), 7)
  unplayed = certify(rules, history, until)
  for at, told in certify(rules, history, on).sports {
    for day in told.week.filter(day => not day.next_game_spends_season) {
      events = history.events + [:game(Game { date: day.date, sport: told.sport })]
      played = certify(rules, History { ..history, events }, until)
      expect played.sports[at].seasons_used == unplayed.sports[at].seasons_used
    }
  }
}
