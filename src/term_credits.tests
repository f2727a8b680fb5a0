import json
import ./answers { bars_on, certificate_on }
import ./history { Event }
import ./problems { Refusal }
import ./report
import ./rules { Rules }
import ./samples {
  autumn, day, earn, earn_in, game, load_change, next_autumn, sample_rules, spring, term, transfer,
  vacation, waiver,
}

fn six_a_term() -> Rules { Rules { ..sample_rules(), term_credits: 6 } }

// The term that bars the athlete on the day, and what it has earned.
fn short_on(date: Str, events: [Event], rules: Rules) -> Text? {
  for bar in bars_on(date, events, rules) {
    if bar is :short_term(short) { return "{short.term}: {short.credits}" }
  }

  none
}

test "credits may name any term that began before their day, even at a school that was left" {
  named = each(autumn(), autumn(load: 3), vacation("2024-08-19", "2024-12-13"))
  earned = earn_in("2024-08-19", each("2024-08-20", "2025-02-01"), 3)
  events = [named, transfer("2025-01-06", "Tech"), earned]
  expect certificate_on("2025-02-03", events, six_a_term()).credits == 3
}

test "credits that name no earlier term are refused" {
  (named, date) =
    each(("2024-08-20", "2024-12-17"), ("2024-08-19", "2024-08-19"), ("2024-08-19", "2024-08-18"))
  events = [autumn(), earn_in(named, date, 3)]
  expect certificate_on("2025-02-03", events, six_a_term()) fails Refusal {
    date: day(date),
    problem: :no_earlier_term,
  }
}

test "a term's credits can be too many to count, though a transfer has lowered the total" {
  events = [
    autumn(),
    earn_in("2024-08-19", "2024-12-17", 92233720368547758.07),
    transfer("2025-01-06", "Tech", credits_lost: 1),
    earn_in("2024-08-19", "2025-01-07", 0.01),
  ]
  expect certificate_on("2025-02-03", events, six_a_term()) fails Refusal {
    problem: :too_many_credits,
    ..,
  }
}

test "a term's minimum is due from the day that the next one counts, until another does" {
  events = [
    autumn(),
    earn_in("2024-08-19", "2024-12-17", 5.99),
    spring(load: 6),
    load_change("2025-01-20", 12),
    earn_in("2025-01-13", "2025-05-13", 3),
    next_autumn(),
  ]
  expect short_on("2025-01-19", events, six_a_term()) is none
  expect short_on(each("2025-01-20", "2025-08-24"), events, six_a_term()) == "2024-08-19: 5.99"
  expect short_on("2025-08-25", events, six_a_term()) == "2025-01-13: 3.00"
}

test "a part-time or vacation term is passed over, and its credits help no other" {
  between = each(spring(load: 11.99), vacation("2025-01-13", "2025-05-09"))
  events = [
    autumn(),
    between,
    earn_in("2025-01-13", "2025-05-13", 9),
    earn("2025-05-13", 9),
    next_autumn(),
  ]
  expect short_on("2025-08-25", events, six_a_term()) == "2024-08-19: 0.00"
}

test "a transfer neither takes a term's credits nor excuses it" {
  moved = [
    autumn(),
    earn_in("2024-08-19", "2024-12-17", 3),
    transfer("2025-01-06", "Tech", credits_lost: 3),
    term("2025-01-13", "2025-05-09", "Tech"),
  ]
  expect short_on("2025-02-03", moved, six_a_term()) == "2024-08-19: 3.00"
  expect short_on("2025-02-03", moved + [earn_in("2024-08-19", "2025-02-03", 3)], six_a_term())
    is none
  expect json.encode(bars_on("2025-02-03", moved, six_a_term()))
    == `[{"type":"short_term","term":"2024-08-19","required":6.00,"credits":3.00},`
      + `{"type":"transfer_wait","transfer":"2025-01-06","last_day":"2026-01-05"}]`
}

test "a term that's dropped on its first day still starts the clock, and owes its minimum" {
  events = [autumn(load: 15), load_change("2024-08-19", 0), spring(load: 15)]
  for sport in certificate_on("2024-08-19", events, six_a_term()).sports {
    expect sport.week.all(shown => shown.bars == [:not_full_time])
  }

  in_spring = certificate_on("2025-02-03", events, six_a_term())
  expect in_spring.clock?.started == day("2024-08-19")
  expect report.text(in_spring).contains("""
    track: 4 seasons left, 0 used; may not compete this week
      2025-02-03 to 2025-02-09: barred; one more appearance would spend a season
        - 0 of the 6 credits due from the term that began on 2024-08-19

    """)
}

test "a term may be waived from the day that it counts as full time, and only once" {
  events = [autumn(load: 6), load_change("2024-09-02", 12), spring()]
  early = waiver("2024-09-01", :term(day("2024-08-19")))
  timely = waiver("2024-09-02", :term(day("2024-08-19")))
  expect short_on("2025-02-03", events + [early], six_a_term()) == "2024-08-19: 0.00"
  expect short_on("2025-02-03", events + [early, timely], six_a_term()) is none
  expect certificate_on("2025-02-03", events + [early, timely, timely], six_a_term()).idle_waivers
      .map(idle => "{idle.date}")
    == ["2024-09-01", "2024-09-02"]
}

test "a term's waiver excuses no other term, and no checkpoint" {
  events = [autumn(), spring(), next_autumn()]
  (first, second) = (day("2024-08-19"), day("2025-01-13"))
  late = certificate_on("2025-09-01", events + [waiver("2025-09-01", :term(first))], six_a_term())
  expect late == certificate_on("2025-09-01", events, six_a_term())
  waived =
    certificate_on("2025-09-01", events + [waiver("2025-09-01", :term(second))], six_a_term())
  expect waived.sports[0].week[0].bars is [:short_of_credits(_)]
  expect short_on("2025-09-01", events + [waiver("2025-09-01", :checkpoint(3))], six_a_term())
    == "2025-01-13: 0.00"
}

test "a waiver for a term that's no longer the previous one isn't listed" {
  events = [
    autumn(load: 15),
    spring(load: 15),
    earn_in("2025-01-13", "2025-05-13", 24),
    next_autumn(load: 15),
    waiver("2025-08-28", :term(day("2024-08-19"))),
  ]
  certificate = certificate_on("2025-09-01", events, six_a_term())
  expect certificate.sports.map(sport => sport.may_compete) == [:all_week, :all_week]
  expect certificate.idle_waivers == []
}

test "with no minimum in the rules, no term bars, and a term's waiver is listed" {
  events = [autumn(), spring(), waiver("2025-02-01", :term(day("2024-08-19")))]
  certificate = certificate_on("2025-01-20", events, sample_rules())
  expect certificate.sports[0].may_compete == :all_week
  expect json.encode(certificate)
    .contains(`"idle_waivers":[{"date":"2025-02-01","restores":{"term":"2024-08-19"}}]`)
}

test "the report words a term's bar and its waiver" {
  events = [
    autumn(),
    earn_in("2024-08-19", "2024-12-17", 4.5),
    spring(),
    game("2025-02-01"),
    waiver("2025-02-02", :term(day("2024-08-20"))),
  ]
  expect report.text(certificate_on("2025-02-03", events, six_a_term())).contains("""
      2025-02-01 track
        - 4.5 of the 6 credits due from the term that began on 2024-08-19

    Waivers that found nothing to restore: 1
      2025-02-02 for the credits due from the term that began on 2024-08-20
    """)
}
