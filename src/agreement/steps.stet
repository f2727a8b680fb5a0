// One more event keeps the clock, the term, the checkpoints and the waits in agreement.
part of agreement

pub proof fn clock_after(
  before: EligibilityClock?,
  after: EligibilityClock?,
  rules: Rules,
  record: [Event],
  event: Event,
) {
  require is_the_clock(before, rules, record)
  require match before {
    some(was) => after is some(now)
      and now.started == was.started
      and time.days_between(was.last_day, now.last_day) == days_granted(event)
    none if makes_full_time(rules, event) and not is_vacation(record, event) => after is some(now)
      and now.started == event.date()
      and days_past_anniversary(now.last_day, now.started, rules.clock_years) == -1
    none => after is none
  }

  claim is_the_clock(after, rules, record + [event])

  regular_after(record, event)
}

pub proof fn study_after(
  before: EligibilityClock?,
  after: EligibilityClock?,
  rules: Rules,
  record: [Event],
  event: Event,
) {
  require every earlier in record { may_follow(earlier, event) }
  require starts_with_study(before, rules, without_vacations(record))
  require match before {
    some(was) => after is some(now) and now.started == was.started
    none if makes_full_time(rules, event) and not is_vacation(record, event) =>
      after is some(now) and now.started == event.date()
    none => after is none
  }

  claim starts_with_study(after, rules, without_vacations(record + [event]))

  regular_is_on_record(record)
}

pub proof fn regular_after(record: [Event], event: Event) {
  claim without_vacations(record + [event])
    == if is_vacation(record, event) {
      without_vacations(record)
    } else {
      without_vacations(record) + [event]
    }
}

pub proof fn regular_is_on_record(record: [Event]) {
  claim every event in without_vacations(record) { record.has(event) }
}

pub proof fn term_after(rules: Rules, record: [Event], event: Event) {
  spec longer = record + [event]
  claim latest_move(longer)
    == if event is :term(_) | :transfer(_) { some(event) } else { latest_move(record) }
  claim latest_load(longer)
    == if event is :term(_) | :load_change(_) { some(event) } else { latest_load(record) }
  claim has_been_full_time(rules, longer)
    == (makes_full_time(rules, event)
      or (event is not :term(_) and has_been_full_time(rules, record)))
  claim day_left_midterm(longer)
    == if event is :transfer(Transfer { date, .. }) {
      if latest_move(record) is some(:term(term)) and date <= term.ends { some(date) } else { none }
    } else {
      day_left_midterm(record)
    }
}

pub proof fn starts_after(
  before: Progress,
  after: Progress,
  rules: Rules,
  record: [Event],
  event: Event,
) {
  require starts_agree(before, rules, record), before.credits.units == credit_units(record)
  require after.numbered_terms
    == if takes_new_number(rules, record, event) {
      before.numbered_terms + [TermStart { date: event.date(), credits: before.credits }]
    } else {
      before.numbered_terms
    }

  claim starts_agree(after, rules, record + [event])
}

proof fn waits_after(rules: Rules, record: [Event], event: Event) {
  require every earlier in record { may_follow(earlier, event) }
  claim every date: Date {
    brings_wait(rules, record + [event], date) == match event {
      :transfer(transfer) if transfer.date == date => brings_wait(rules, record, date)
        or (rules.transfer_wait_days > 0 and transfer_count(record) >= rules.free_transfers)
      :waiver(waiver) if lifts_wait(rules, waiver, date) => false
      else => brings_wait(rules, record, date)
    }
  }
}

// What an event does to the transfers.
pub spec fn is_transfer_step(
  before: Transfers,
  after: Transfers,
  rules: Rules,
  event: Event,
) -> Bool {
  match event {
    :transfer(Transfer { date, .. }) => after.dates.size == before.dates.size + 1
      and (every other: Date {
        after.dates.has(other) == (other == date or before.dates.has(other))
      })
      and if before.dates.size >= rules.free_transfers and rules.transfer_wait_days > 0 {
        after.waits.last() is some(wait)
          and after.waits == before.waits + [wait]
          and wait.transfer == date
          and time.days_between(date, wait.last_day) == rules.transfer_wait_days - 1
      } else {
        after.waits == before.waits
      }
    :waiver(Waiver { date: granted, restores: :transfer(date) }) => identical(
      after.dates, before.dates,
    )
      and after.waits
        == if before.waits.any(wait => wait.transfer == date and granted <= wait.last_day) {
          before.waits.filter(wait => wait.transfer != date)
        } else {
          before.waits
        }
    else => identical(after, before)
  }
}

pub proof fn transfers_after(
  before: Transfers,
  after: Transfers,
  rules: Rules,
  record: [Event],
  event: Event,
) {
  require every earlier in record { may_follow(earlier, event) }
  require waits_agree(before, rules, record), is_transfer_step(before, after, rules, event)
  claim waits_agree(after, rules, record + [event]) by { cases event }

  waits_after(rules, record, event)
}
