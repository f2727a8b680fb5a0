// One more event keeps the grades and each term's credits in agreement.
part of agreement

// What an event does to the grades.
spec fn is_grade_step(before: Grades, after: Grades, rules: Rules, event: Event) -> Bool {
  has_sums = if event is :credits(Earned { graded: some(graded), points: some(points), .. }) {
    after.graded.units == before.graded.units + graded.units
      and after.points.units == before.points.units + points.units
      and after.average?.units == 100 * after.points.units / after.graded.units
  } else {
    after.graded == before.graded
      and after.points == before.points
      and after.average == before.average
  }

  has_sums and every checkpoint in rules.checkpoints {
    term = checkpoint.before_term
    if checkpoint.gpa is not none {
      after.waived_checkpoints.has(term)
        == (before.waived_checkpoints.has(term)
          or (event is :waiver(waiver) and waiver.restores == :gpa(term)))
    }
  }
}

proof fn grades_after(before: Grades, after: Grades, rules: Rules, record: [Event], event: Event) {
  require grades_agree(before, rules, record), is_grade_step(before, after, rules, event)
  claim grades_agree(after, rules, record + [event])
}

pub proof fn terms_are_earlier(terms: TermCredits, record: [Event], event: Event) {
  require earnings_agree(terms, record), every earlier in record { may_follow(earlier, event) }
  claim every term in terms.begun { term <= event.date() }
}

// What an event does to the terms that have begun, and to their credits.
spec fn is_earning_step(before: TermCredits, after: TermCredits, event: Event) -> Bool {
  after.begun == before.begun + (if event is :term(term) { [term.date] } else { [] })
    and every term: Date {
      after.credits(term).units - before.credits(term).units
        == if event is :credits(credits) and credits.term == term {
          credits.earned.units
        } else {
          0
        }
    }
}

proof fn earnings_after(before: TermCredits, after: TermCredits, record: [Event], event: Event) {
  require earnings_agree(before, record), is_earning_step(before, after, event)
  claim earnings_agree(after, record + [event])
}

proof fn term_waivers_after(rules: Rules, record: [Event], event: Event) {
  claim every term: Date {
    is_term_waived(rules, record + [event], term)
      == (is_term_waived(rules, record, term)
        or (event is :waiver(waiver)
          and waiver.restores == :term(term)
          and counted_terms(rules, record).has(term)))
  }
}

// What an event does to the full-time terms, and to which of them are excused.
spec fn is_minimum_step(
  before: TermCredits,
  after: TermCredits,
  rules: Rules,
  record: [Event],
  event: Event,
) -> Bool {
  has_terms = if opens_full_time_term(rules, record, event) {
    latest_move(record + [event]) is some(:term(_))
      and after.begun.last() is some(latest)
      and after.full_time == before.full_time + [latest]
  } else {
    after.full_time == before.full_time
  }

  has_terms and every term: Date {
    is_named = event is :waiver(waiver) and waiver.restores == :term(term)
    after.waived.has(term)
      == (before.waived.has(term)
        or (is_named and rules.term_credits is not none and before.full_time.has(term)))
  }
}

proof fn minimums_after(
  before: TermCredits,
  after: TermCredits,
  rules: Rules,
  record: [Event],
  event: Event,
) {
  require minimums_agree(before, rules, record), earnings_agree(after, record + [event])
  require is_minimum_step(before, after, rules, record, event)
  claim minimums_agree(after, rules, record + [event])
}
