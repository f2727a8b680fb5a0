// One more event keeps the seasons in agreement.
part of agreement

proof fn spent_after(rules: Rules, record: [Event], event: Event, sport: Str, year: Int) {
  require every earlier in record { may_follow(earlier, event) }
  claim is_spent(rules, record + [event], sport, year)
    == if is_game_of(rules, event, sport, year) {
      not is_brief(rules, record + [event], sport, year)
    } else {
      is_spent(rules, record, sport, year) and not is_waiver_of(event, sport, year)
    }
}

// An event changes a sport's total by one year at most.
proof fn total_after(rules: Rules, record: [Event], event: Event, sport: Str, year: AcademicYear) {
  require every earlier in record { may_follow(earlier, event) }
  require every other: AcademicYear {
    other == year
      or not (is_game_of(rules, event, sport, other) or is_waiver_of(event, sport, other))
  }

  spec longer = record + [event]
  claim seasons_spent(rules, longer, sport) - Int(is_spent(rules, longer, sport, year))
    == seasons_spent(rules, record, sport) - Int(is_spent(rules, record, sport, year))

  years = range_list(-1, 10_000)
  prove every at, other in years {
    at == year + 1 or is_spent(rules, longer, sport, other) == is_spent(rules, record, sport, other)
  } by {
    spent_after(rules, record, event, sport, other)
  }

  count_differs_at(
    years,
    year + 1,
    other => is_spent(rules, longer, sport, other),
    other => is_spent(rules, record, sport, other),
  )
}

// The season that an event is about, if any.
spec fn season_named(rules: Rules, event: Event) -> SeasonId? {
  match event {
    :game(game) if not game.exhibition => SeasonId {
      sport: game.sport,
      year: rules.academic_year(game.date),
    }
    :waiver(Waiver { restores: :season(id), .. }) => id
    else => none
  }
}

// What an event does to the seasons.
spec fn is_season_step(before: Seasons, after: Seasons, rules: Rules, event: Event) -> Bool {
  id = season_named(rules, event) else return identical(after, before)
  is_right = if event is :game(_) {
    rules.sports.get(id.sport) is some(sport)
      and after.played.get(id) is some(season)
      and season.games == before.games(id) + 1
      and season.status
        == if season.games > sport.free_games {
          Status.used
        } else {
          before.played.get(id)?.status else :brief
        }
  } else if before.is_used(id) {
    after.played.get(id) == Season { games: before.games(id), status: :restored }
  } else {
    after.played.get(id) == before.played.get(id)
  }

  is_right
    and (every other: SeasonId {
      other == id or after.played.get(other) == before.played.get(other)
    })
    and every sport: Text {
      after.used(sport) - before.used(sport)
        == if sport == id.sport { Int(after.is_used(id)) - Int(before.is_used(id)) } else { 0 }
    }
}

proof fn seasons_after(
  before: Seasons,
  after: Seasons,
  rules: Rules,
  record: [Event],
  event: Event,
) {
  require every earlier in record { may_follow(earlier, event) }
  require seasons_agree(before, rules, record), is_season_step(before, after, rules, event)
  claim seasons_agree(after, rules, record + [event])

  prove every id: SeasonId { season_agrees(after, id, rules, record + [event]) } by {
    prove season_agrees(before, id, rules, record)
    spent_after(rules, record, event, id.sport, id.year)
  }

  prove every sport: Text {
    after.used(sport) == seasons_spent(rules, record + [event], sport)
  } by {
    id = SeasonId { sport, year: season_named(rules, event)?.year else 0 }
    prove season_agrees(before, id, rules, record),
      season_agrees(after, id, rules, record + [event])
    prove before.is_used(id) == is_spent(rules, record, sport, id.year)
    prove after.is_used(id) == is_spent(rules, record + [event], sport, id.year)
    total_after(rules, record, event, sport, id.year)
  }
}
