// A term that takes the place of one that a transfer cut short shares its number.
import random
import ./answers { bars_on, certificate_on }
import ./certificate { Certificate, certify }
import ./history { Earned, Event, History, LoadChange, Term, Transfer }
import ./progress { TermStart }
import ./random_cases { pick }
import ./rules { Checkpoint, Credits, Rules }
import ./samples {
  autumn, day, earn, load_change, one_free_transfer, plus, sample_rules, term, transfer, vacation,
}
import ./term_credits { ShortTerm }

// The athlete leaves State early in the autumn, and spends the rest of the year at Tech.
fn first_year(state_ends: Str = "2024-12-13") -> List<Event> {
  [
    term("2024-08-19", state_ends, "State", 15),
    transfer("2024-09-03", "Tech"),
    term("2024-09-09", "2024-12-13", "Tech", 15),
    earn("2024-12-13", 15),
    term("2025-01-13", "2025-05-09", "Tech", 15),
  ]
}

test "an autumn at two schools is one term, so spring is the second" {
  certificate = certificate_on("2025-02-03", first_year(), one_free_transfer())
  expect certificate.checkpoints[0].outcome == :not_due
  expect certificate.sports.map(sport => sport.may_compete) == [:all_week, :all_week]
  expect certificate.clock?.started == day("2024-08-19")
}

test "the next autumn is the third" {
  events = first_year() + [term("2025-08-25", "2025-12-12", "Tech", 15)]
  certificate = certificate_on("2025-09-01", events, one_free_transfer())
  expect certificate.checkpoints[0].when_due == TermStart { date: day("2025-08-25"), credits: 15 }
  expect certificate.checkpoints[0].outcome == :short
  expect certificate.clock?.started == day("2024-08-19")
}

test "the new term has to begin before the old one's last day" {
  overlapping =
    certificate_on("2025-02-03", first_year(state_ends: "2024-09-10"), one_free_transfer())
  expect overlapping.checkpoints[0].outcome == :not_due

  apart = certificate_on("2025-02-03", first_year(state_ends: "2024-09-09"), one_free_transfer())
  checkpoint = apart.checkpoints[0]
  expect checkpoint.when_due?.date == day("2025-01-13")
  expect checkpoint.outcome == :short
}

test "both terms still owe their minimum" {
  (on, owing) = each(("2024-10-07", "2024-08-19"), ("2025-02-03", "2024-09-09"))
  expect bars_on(on, first_year(), Rules { ..one_free_transfer(), term_credits: 6 })
    == [:short_term(ShortTerm { term: day(owing), required: 6, credits: 0 })]
}

// The athlete leaves State on September 3, and has these events at Tech before its spring.
fn first_year_with(autumn_at_tech: [Event]) -> List<Event> {
  [autumn(), transfer("2024-09-03", "Tech"), term("2025-01-13", "2025-05-09", "Tech")]
    + autumn_at_tech
}

// The first checkpoint is due before term 3.
fn Certificate.has_reached_third_term(self) -> Bool { @checkpoints[0].outcome != :not_due }

test "sharing goes by a term's first day, and not by the day that it rose to full time" {
  events =
    first_year_with([term("2024-09-09", "2024-12-20", "Tech", 6), load_change("2024-12-16", 12)])
  expect not certificate_on("2025-02-03", events, one_free_transfer()).has_reached_third_term()
}

test "only the previous full-time term's number can be shared" {
  second_half = term("2024-10-21", "2024-12-13", "Tech")
  both_count = first_year_with([term("2024-09-09", "2024-10-18", "Tech"), second_half])
  expect certificate_on("2025-02-03", both_count, one_free_transfer()).has_reached_third_term()

  passed_over =
    each(term("2024-09-09", "2024-10-18", "Tech", 6), vacation("2024-09-09", "2024-10-18", "Tech"))
  one_counts = first_year_with([passed_over, second_half])
  expect not certificate_on("2025-02-03", one_counts, one_free_transfer()).has_reached_third_term()
}

// Transfers up to three times during the term, and each time takes up the rest of it at the new
// school. That may begin part time, and then stay so or rise to full time.
fn random_moves(edit rng: random.Rng, whole: Term, edit school: Int) -> List<Event> {
  var events: List<Event> = [:term(Term { ..whole, school: "{school}" })], date = whole.date
  for _ in 0..rng.below(4) {
    moved = plus(date, pick(edit rng, [2, 15, 50]))
    date = plus(moved, pick(edit rng, [0, 1, 6]))
    if date >= whole.ends { break }

    school += 1
    load = Credits.units(pick(edit rng, [600, 1500, 1500]))
    events.push(:transfer(Transfer { date: moved, to: "{school}" }))
    events.push(:term(Term { date, ends: whole.ends, school: "{school}", load }))
    if rng.below(2) == 0 {
      events.push(:load_change(LoadChange { date: plus(date, 1), load: 12 }))
    }
  }

  events
}

test "finishing a term at other schools changes no checkpoint" (seed: u32) {
  var rng = random.new(seed), stayed = List<Event>(), moved = List<Event>(), school = 0
  var date = day("2024-08-19")
  for _ in 0..6 {
    whole = Term { date, ends: plus(date, pick(edit rng, [3, 16, 116])), school: "0", load: 15 }
    earned = Event.credits(Earned { date: whole.ends, earned: 12 })
    stayed.append([:term(whole), earned])
    moved.append(random_moves(edit rng, whole, edit school) + [earned])
    date = plus(whole.ends, pick(edit rng, [1, 31]))
  }

  checkpoints = List.filled_by(7, at => Checkpoint { before_term: at + 1, credits: 24, gpa: 2 })
  rules = Rules { ..sample_rules(), checkpoints }
  for on in moved.map(event => event.date()) {
    expect certify(rules, History { athlete: "Dana", events: moved }, on).checkpoints
      == certify(rules, History { athlete: "Dana", events: stayed }, on).checkpoints
  }
}
