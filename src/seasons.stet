// The seasons that an athlete has played, and which of them count as used.
import json { Json }
import ./rules { AcademicYear, Count }

// A season is one sport in one academic year. No school is part of it.
pub data SeasonId is Json { sport: Text, year: AcademicYear }

pub type Status =
  | brief  // too few games to use the season
  | used
  | restored  // used, and then given back by a waiver

pub data Season { games: Size, status: Status }

pub type Seasons { pub readonly played: Map<SeasonId, Season> }

pub fn Seasons.new() -> Seasons { Seasons { played: Map() } }

pub fn Seasons.games(self, id: SeasonId) -> Count { @played.get(id)?.games else 0 }

pub fn Seasons.is_used(self, id: SeasonId) -> Bool { @played.get(id)?.status == :used }

pub fn Seasons.used(self, sport: Str) -> Count {
  @played.count((id, season) => id.sport == sport and season.status == :used)
}

// Whether the athlete has no season left for this year. This year's own doesn't count against them,
// so they may finish their last season, but playing while barred never opens an extra one.
pub fn Seasons.is_exhausted(self, id: SeasonId, limit: Count) -> Bool {
  @used(id.sport) - Int(@is_used(id)) >= limit
}

pub fn Seasons.next_game_spends(self, id: SeasonId, free_games: Count) -> Bool {
  not @is_used(id) and @games(id) >= free_games
}

pub fn Seasons.add_game(edit self, id: SeasonId, free_games: Count) {
  claim @games(id) == (old self).games(id) + 1
  claim @is_used(id) == ((old self).is_used(id) or @games(id) > free_games)
  claim every other: SeasonId {
    other == id or @played.get(other) == (old @played).get(other)
  }

  // The forecast is exact.
  claim @used(id.sport)
    == (old self).used(id.sport) + Int((old self).next_game_spends(id, free_games))

  // A season that's already used is never charged again.
  claim if (old self).is_used(id) { @used(id.sport) == (old self).used(id.sport) }

  edit season = @played.get_or_insert(id, Season { games: 0, status: :brief })
  season.games += 1
  if season.games > free_games { season.status = :used }
}

// Gives a season back, and returns false if it wasn't used. Its games still count, so one more
// spends it again.
pub fn Seasons.restore(edit self, id: SeasonId) -> Bool {
  claim result == (old self).is_used(id)
  claim not @is_used(id) and @games(id) == (old self).games(id)
  claim every other: SeasonId {
    other == id or @played.get(other) == (old @played).get(other)
  }

  claim @used(id.sport) == (old self).used(id.sport) - Int(result)

  edit season = @played.get(id) else return false
  if season.status != :used { return false }
  season.status = :restored
  true
}
