// One more event keeps a standing in agreement. The steps for the clock, the term, the checkpoints
// and the waits are here too.
part of agreement

// If each part of a standing takes its step, the whole still agrees. The last three are simple
// enough to need no lemma.
pub proof fn agreement_after(before: Standing, after: Standing, rules: Rules, event: Event) {
  spec record = before.record

  require agrees(before, rules), after.record == record + [event]
  require every earlier in record { may_follow(earlier, event) }
  require is_clock_step(before.clock, after.clock, rules, record, event)
  require is_enrollment_step(before.enrollment, after.enrollment, rules, event)
  require is_start_step(before.progress, after.progress, rules, record, event)
  require is_grade_step(before.grades, after.grades, rules, event)
  require is_earning_step(before.term_credits, after.term_credits, event)
  require is_minimum_step(before.term_credits, after.term_credits, rules, record, event)
  require is_season_step(before.seasons, after.seasons, rules, event)
  require is_transfer_step(before.transfers, after.transfers, rules, event)
  require after.progress.credits.units == credit_units(after.record)
  require excuses_agree(after.progress, rules, after.record)
  require exhibitions_agree(after.exhibitions, after.record)

  claim agrees(after, rules)

  clock_after(before.clock, after.clock, rules, record, event)
  enrollment_after(before.enrollment, after.enrollment, rules, record, event)
  starts_after(before.progress, after.progress, rules, record, event)
  grades_after(before.grades, after.grades, rules, record, event)
  earnings_after(before.term_credits, after.term_credits, record, event)
  minimums_after(before.term_credits, after.term_credits, rules, record, event)
  seasons_after(before.seasons, after.seasons, rules, record, event)
  transfers_after(before.transfers, after.transfers, rules, record, event)
}

// What an event does to the clock.
spec fn is_clock_step(
  before: EligibilityClock?,
  after: EligibilityClock?,
  rules: Rules,
  record: [Event],
  event: Event,
) -> Bool {
  match before {
    some(was) => after is some(now)
      and now.started == was.started
      and time.days_between(was.last_day, now.last_day) == days_granted(event)
    none if makes_full_time(rules, event) and not is_vacation(record, event) => after is some(now)
      and now.started == event.date()
      and days_past_anniversary(now.last_day, now.started, rules.clock_years) == -1
    none => after is none
  }
}

proof fn clock_after(
  before: EligibilityClock?,
  after: EligibilityClock?,
  rules: Rules,
  record: [Event],
  event: Event,
) {
  require is_the_clock(before, rules, record), is_clock_step(before, after, rules, record, event)
  claim is_the_clock(after, rules, record + [event])

  regular_after(record, event)
}

pub proof fn study_after(
  before: EligibilityClock?,
  after: EligibilityClock?,
  rules: Rules,
  record: [Event],
  event: Event,
) {
  require every earlier in record { may_follow(earlier, event) }
  require starts_with_study(before, rules, without_vacations(record))
  require match before {
    some(was) => after is some(now) and now.started == was.started
    none if makes_full_time(rules, event) and not is_vacation(record, event) =>
      after is some(now) and now.started == event.date()
    none => after is none
  }

  claim starts_with_study(after, rules, without_vacations(record + [event]))

  regular_is_on_record(record)
}

pub proof fn regular_after(record: [Event], event: Event) {
  claim without_vacations(record + [event])
    == if is_vacation(record, event) {
      without_vacations(record)
    } else {
      without_vacations(record) + [event]
    }
}

pub proof fn regular_is_on_record(record: [Event]) {
  claim every event in without_vacations(record) { record.has(event) }
}

pub proof fn term_after(rules: Rules, record: [Event], event: Event) {
  spec longer = record + [event]
  claim latest_move(longer)
    == if event is :term(_) | :transfer(_) { some(event) } else { latest_move(record) }
  claim latest_load(longer)
    == if event is :term(_) | :load_change(_) { some(event) } else { latest_load(record) }
  claim has_been_full_time(rules, longer)
    == (makes_full_time(rules, event)
      or (event is not :term(_) and has_been_full_time(rules, record)))
  claim day_left_midterm(longer)
    == if event is :transfer(Transfer { date, .. }) {
      if latest_move(record) is some(:term(term)) and date <= term.ends { some(date) } else { none }
    } else {
      day_left_midterm(record)
    }
}

// What an event does to the enrollment.
spec fn is_enrollment_step(
  before: Enrollment,
  after: Enrollment,
  rules: Rules,
  event: Event,
) -> Bool {
  match event {
    :term(term) => {
      shares_number = before.counted_ends is some(ends) and term.date < ends
      begun = LatestTerm {
        ends: term.ends,
        is_vacation: term.vacation,
        was_ever_full_time: false,
        numbering: if shares_number { :shared_number } else { :next_number },
      }

      after.school == term.school and sets_load(before, after, begun, makes_full_time(rules, event))
    }
    :load_change(change) => before.term is some(term)
      and after.school == before.school
      and sets_load(
        before,
        after,
        LatestTerm { ..term, load_changed: change.date },
        makes_full_time(rules, event),
      )
    :transfer(Transfer { date, to, .. }) => after.school == to
      and after.term is none
      and after.full_time_ends is none
      and after.counted_ends == before.counted_ends
      and after.left_midterm
        == if before.term is some(term) and date <= term.ends { some(date) } else { none }
    else => after == before
  }
}

// The latest term is now `term`, once its load has been set.
spec fn sets_load(
  before: Enrollment,
  after: Enrollment,
  term: LatestTerm,
  is_full_load: Bool,
) -> Bool {
  counts = is_full_load and not term.is_vacation and not term.was_ever_full_time
  after.term == LatestTerm { ..term, was_ever_full_time: term.was_ever_full_time or counts }
    and after.left_midterm == before.left_midterm
    and after.counted_ends == (if counts { some(term.ends) } else { before.counted_ends })
    and after.full_time_ends
      == if term.is_vacation {
        before.full_time_ends
      } else if is_full_load {
        some(term.ends)
      } else {
        none
      }
}

proof fn enrollment_after(
  before: Enrollment,
  after: Enrollment,
  rules: Rules,
  record: [Event],
  event: Event,
) {
  require term_agrees(before, rules, record), numbering_agrees(before, rules, record)
  require is_enrollment_step(before, after, rules, event)
  claim term_agrees(after, rules, record + [event]) by { cases event }
  claim numbering_agrees(after, rules, record + [event]) by { cases event }

  regular_after(record, event)
  term_after(rules, without_vacations(record), event)
  term_after(rules, record, event)
}

// What an event does to the term numbers that have been reached.
spec fn is_start_step(
  before: Progress,
  after: Progress,
  rules: Rules,
  record: [Event],
  event: Event,
) -> Bool {
  after.numbered_terms
    == if takes_new_number(rules, record, event) {
      before.numbered_terms + [TermStart { date: event.date(), credits: before.credits }]
    } else {
      before.numbered_terms
    }
}

proof fn starts_after(
  before: Progress,
  after: Progress,
  rules: Rules,
  record: [Event],
  event: Event,
) {
  require starts_agree(before, rules, record), before.credits.units == credit_units(record)
  require is_start_step(before, after, rules, record, event)
  claim starts_agree(after, rules, record + [event])
}

proof fn waits_after(rules: Rules, record: [Event], event: Event) {
  require every earlier in record { may_follow(earlier, event) }
  claim every date: Date {
    brings_wait(rules, record + [event], date) == match event {
      :transfer(transfer) if transfer.date == date => brings_wait(rules, record, date)
        or (rules.transfer_wait_days > 0 and transfer_count(record) >= rules.free_transfers)
      :waiver(waiver) if lifts_wait(rules, waiver, date) => false
      else => brings_wait(rules, record, date)
    }
  }
}

// What an event does to the transfers.
spec fn is_transfer_step(before: Transfers, after: Transfers, rules: Rules, event: Event) -> Bool {
  match event {
    :transfer(Transfer { date, .. }) => after.dates.size == before.dates.size + 1
      and (every other: Date {
        after.dates.has(other) == (other == date or before.dates.has(other))
      })
      and if before.dates.size >= rules.free_transfers and rules.transfer_wait_days > 0 {
        after.waits.last() is some(wait)
          and after.waits == before.waits + [wait]
          and wait.transfer == date
          and time.days_between(date, wait.last_day) == rules.transfer_wait_days - 1
      } else {
        after.waits == before.waits
      }
    :waiver(Waiver { date: granted, restores: :transfer(date) }) => identical(
      after.dates, before.dates,
    )
      and after.waits
        == if before.waits.any(wait => wait.transfer == date and granted <= wait.last_day) {
          before.waits.filter(wait => wait.transfer != date)
        } else {
          before.waits
        }
    else => identical(after, before)
  }
}

proof fn transfers_after(
  before: Transfers,
  after: Transfers,
  rules: Rules,
  record: [Event],
  event: Event,
) {
  require every earlier in record { may_follow(earlier, event) }
  require waits_agree(before, rules, record), is_transfer_step(before, after, rules, event)
  claim waits_agree(after, rules, record + [event]) by { cases event }

  waits_after(rules, record, event)
}
