// What the records office learns about the waivers that it puts on record.
import random
import ./answers { certificate_on }
import ./certificate { Certificate, certify }
import ./history { Event, History, Relief, Waiver }
import ./random_cases { Case, pick, random_case }
import ./report
import ./samples { day, enrolled_from, game, next_autumn, plus, spring, term, transfer, waiver }
import ./seasons { SeasonId, Status }

fn idle_dates(certificate: Certificate) -> List<Text> {
  certificate.idle_waivers.map(idle => "{idle.date}")
}

test "a waiver that comes after the transfer's wait has ended is listed" {
  // The wait's last day is 2026-06-01.
  moved = [enrolled_from("2024-08-19"), transfer("2025-06-02", "Tech")]
  relief: Relief = :transfer(day("2025-06-02"))
  (timely, late) = (waiver("2026-06-01", relief), waiver("2026-06-02", relief))
  expect idle_dates(certificate_on("2026-09-28", moved + [timely])).is_empty()
  expect idle_dates(certificate_on("2026-09-28", moved + [late])) == ["2026-06-02"]
}

test "days on the clock that are all in the past clear no day, and aren't listed" {
  events = [
    term("2019-08-19", "2019-12-13", load: 15),
    next_autumn(load: 15),
    waiver("2025-08-25", :clock_days(365)),
  ]
  certificate = certificate_on("2025-09-01", events)
  expect certificate.idle_waivers == []
  expect report.text(certificate).contains("""
    track: 4 seasons left, 0 used; may not compete this week
      2025-09-01 to 2025-09-07: barred; one more appearance would spend a season
        - the clock's last day was 2025-08-18

    """)
}

test "a waiver saves a season only from the day after its last game, and isn't listed either way" {
  (granted, status, seasons_left): (Str, Status, Int) =
    each(("2025-02-08", :used, 3), ("2025-02-09", :restored, 4))
  events = [
    spring(load: 15),
    game("2025-02-01"),
    game("2025-02-08"),
    waiver(granted, :season(SeasonId { sport: "track", year: 2024 })),
  ]
  certificate = certificate_on("2025-02-10", events)
  track = certificate.sports[1]
  expect track.seasons.map(season => season.status) == [status]
  expect track.seasons_left == seasons_left
  expect certificate.idle_waivers == []
}

// What a waiver might name, going by an event in the history.
fn reliefs_for(event: Event) -> List<Relief> {
  match event {
    :credits(earned) => [:clock_days(1), :gpa(1 + earned.date.day % 4)]
    :load_change(_) => [:clock_days(1)]
    :transfer(moved) => [:transfer(moved.date)]
    :term(term) => [:checkpoint(1 + term.date.day % 4), :term(term.date)]
    :waiver(granted) => [granted.restores]
    :game(game) => [:season(SeasonId { sport: game.sport, year: game.date.year })]
  }
}

test "a waiver either shows in its day's certificate or is listed, and never both" (seed: u32) {
  var rng = random.new(seed)
  Case { rules, history, on } = random_case(edit rng)

  // The waiver is the latest event, so nothing else can undo it.
  past = history.events.filter(event => event.date() < on)
  before = certify(rules, History { ..history, events: past }, on)
  for restores in Set.of(past.flat_map(event => reliefs_for(event))) {
    granted = Waiver { date: on, restores }
    after = certify(rules, History { ..history, events: past + [:waiver(granted)] }, on)
    is_listed = after.idle_waivers == before.idle_waivers + [granted]
    shows = Certificate { ..after, idle_waivers: before.idle_waivers } != before

    // A checkpoint may be waived before the athlete is short.
    is_in_advance = before.checkpoints.any(checkpoint => {
      (restores == :checkpoint(checkpoint.before_term) and checkpoint.outcome != :short)
        or (restores == :gpa(checkpoint.before_term)
          and checkpoint.gpa_outcome is some(:not_due | :met | :waived))
    })

    // So may a term, and its waiver only shows while that term would bar the athlete.
    is_unneeded = restores is :term(first_day)
      and not before.sports[0].week[0].bars.any(
        bar => bar is :short_term(short) and short.term == first_day
      )
    if is_in_advance or is_unneeded { expect not shows } else { expect shows != is_listed }
  }
}

test "of two waivers granted ahead of a transfer, the later one is listed" {
  moved = [enrolled_from("2024-08-19"), transfer("2025-06-02", "Tech")]
  relief: Relief = :transfer(day("2025-06-02"))
  (first, second) = (waiver("2025-05-01", relief), waiver("2025-05-20", relief))
  waivers: List<Event> = each([first, second], [second, first])
  expect idle_dates(certificate_on("2026-09-28", moved + waivers)) == ["2025-05-20"]
}

// Games and waivers that share a day are shown in the order that they're listed in.
fn with_sorted_lists(certificate: Certificate) -> Certificate {
  Certificate {
    ..certificate,
    violations: certificate.violations.sorted_by(violation => "{violation}"),
    idle_waivers: certificate.idle_waivers.sorted_by(idle => "{idle}"),
  }
}

test "the certificate says the same however the events are listed" (seed: u32) {
  var rng = random.new(seed)
  Case { rules, history, on } = random_case(edit rng)

  // More waivers, on and shortly before the days of what they name, make for more ties.
  var events = copy history.events
  for event in history.events {
    for _ in 0..pick(edit rng, [0, 0, 2]) {
      date = plus(event.date(), -rng.below(3))
      for restores in reliefs_for(event) { events.push(:waiver(Waiver { date, restores })) }
    }
  }

  as_listed = certify(rules, History { ..history, events }, on)
  rng.shuffle(edit events)
  shuffled = certify(rules, History { ..history, events }, on)
  expect with_sorted_lists(shuffled) == with_sorted_lists(as_listed)
}
