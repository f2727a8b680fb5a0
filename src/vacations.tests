// A vacation term is never full time, but is otherwise a term like any other.
import random
import ./answers { certificate_on, full_time_days, refusal_on }
import ./certificate { certify }
import ./history { Earned, Event, History }
import ./model { term_of }
import ./problems { Problem, Refusal }
import ./random_cases { Case, random_case }
import ./samples { autumn, game, load_change, spring, term, transfer, vacation }

test "a vacation term starts no clock and clears no day, whatever its load" {
  summer: List<Event> = each(
    [vacation("2024-06-10", "2024-08-02")],
    [vacation("2024-06-10", "2024-08-02", load: 3), load_change("2024-06-17", 15)],
  )
  certificate = certificate_on("2024-07-30", summer + [game("2024-07-06")])
  expect certificate.clock is none
  expect certificate.school == "State"
  expect not full_time_days(certificate).has(true)
  expect certificate.violations[0].bars == [:not_full_time]
}

test "a vacation term brings no checkpoint" {
  events = [autumn(), vacation("2024-12-30", "2025-01-10"), spring()]
  expect certificate_on("2025-02-03", events).checkpoints[0].outcome == :not_due
}

test "a vacation term neither ends nor lengthens a break" {
  // The break's last day is 2025-01-27.
  winter = vacation("2024-12-30", each("2025-01-10", "2025-02-28"), load: each(3, 12))
  changes: List<Event> = each([], [load_change("2025-01-06", 0)], [load_change("2025-01-06", 15)])
  events = [autumn(), winter] + changes
  expect full_time_days(certificate_on("2025-01-25", events))
    == [true, true, true, false, false, false, false]
}

test "a rise in a vacation term doesn't count for the part-time term before it" {
  events = [autumn(load: 6), vacation("2024-12-30", "2025-01-10"), load_change("2025-01-06", 15)]
  expect certificate_on("2025-01-06", events).clock is none
  expect not full_time_days(certificate_on("2025-01-06", events)).has(true)
}

test "a vacation term has a school, can't overlap, and places a load change" {
  winter = vacation("2024-12-30", "2025-01-10")
  (moved, dropped) = (transfer("2025-01-06", "Tech"), load_change("2025-01-06", 0))
  expect refusal_on("2025-02-03", [winter, moved, dropped]) is none

  (events, problem): (List<Event>, Problem) = each(
    ([autumn(), vacation("2024-12-30", "2025-01-10", "Tech")], :missing_transfer),
    ([autumn(), vacation("2024-12-13", "2025-01-10")], :terms_overlap),
    ([winter, term("2025-01-10", "2025-05-09")], :terms_overlap),
    ([winter, dropped, load_change("2025-01-06", 3)], :two_loads),
    ([winter, load_change("2025-01-11", 3)], :load_outside_term),
    ([winter, moved, dropped, term("2025-01-06", "2025-05-09", "Tech")], :either_school),
  )
  expect certificate_on("2025-02-03", events) fails Refusal { problem: problem, .. }
}

test "without its vacation terms, a history has the same clock and full-time days" (seed: u32) {
  var rng = random.new(seed)
  Case { rules, history, .. } = random_case(edit rng)

  // A transfer needs a school to leave, so both histories begin with a part-time term.
  events = history.events + [term("2019-08-20", "2019-12-15", "0", 3)]
  terms = events.filter_map(event => if event is :term(begun) { begun } else { none })
  regular = events.filter_map(event => match event {
    :term(begun) if begun.vacation => none
    :load_change(change) if term_of(change, terms)?.vacation == true => none
    // The term that they name may be gone.
    :credits(earned) => Event.credits(Earned { ..earned, term: none })
    else => event
  })

  for event in events.filter(event => event is :term(_) | :load_change(_)) {
    whole = certify(rules, History { ..history, events }, event.date())
    without = certify(rules, History { ..history, events: regular }, event.date())
    expect whole.clock == without.clock
    expect full_time_days(whole) == full_time_days(without)
    expect whole.checkpoints == without.checkpoints
  }
}
