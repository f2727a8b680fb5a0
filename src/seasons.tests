fn football(year: AcademicYear) -> SeasonId { SeasonId { sport: "football", year } }

fn Seasons.play(edit self, year: AcademicYear, games: Int) {
  for _ in 0..games { @add_game(football(year), 4) }
}

test "the game after the free ones spends the season, and later ones spend nothing" {
  games = each(0..=12)
  var seasons = Seasons.new()
  seasons.play(2025, games)
  expect seasons.used("football") == if games >= 5 { 1 } else { 0 }
  expect seasons.next_game_spends(football(2025), 4) == (games == 4)
}

test "games don't add up across years or sports" {
  var seasons = Seasons.new()
  seasons.play(2024, 4)
  seasons.play(2025, 4)
  seasons.add_game(SeasonId { sport: "track", year: 2025 }, 0)
  expect seasons.used("football") == 0
  expect seasons.used("track") == 1
}

test "the last season may be finished, and playing past it opens no other" {
  var seasons = Seasons.new()
  seasons.play(2024, 5)
  expect not seasons.is_exhausted(football(2024), 1)
  expect seasons.is_exhausted(football(2025), 1)
  seasons.play(2025, 5)
  expect seasons.is_exhausted(football(2025), 1)
}

test "a restored season is spent again by one more game" {
  var seasons = Seasons.new()
  seasons.play(2025, 6)
  expect seasons.restore(football(2025))
  expect seasons.used("football") == 0
  expect seasons.next_game_spends(football(2025), 4)
  seasons.play(2025, 1)
  expect seasons.used("football") == 1
}

test "only a used season can be restored, and only once" {
  var seasons = Seasons.new()
  seasons.play(2024, 2)
  seasons.play(2025, 5)
  expect not seasons.restore(football(2023))
  expect not seasons.restore(football(2024))
  expect seasons.restore(football(2025))
  expect not seasons.restore(football(2025))
}
