// One more event keeps the clock, the term, the checkpoints and the waits in agreement.
part of agreement

pub proof fn clock_after(
  before: EligibilityClock?,
  after: EligibilityClock?,
  rules: Rules,
  record: [Event],
  event: Event,
) {
  require is_the_clock(before, rules, record)
  require match before {
    some(was) => after is some(now)
      and now.started == was.started
      and time.days_between(was.last_day, now.last_day) == days_granted(event)
    none if makes_full_time(rules, event) => after is some(now)
      and now.started == event.date()
      and days_past_anniversary(now.last_day, now.started, rules.clock_years) == -1
    none => after is none
  }

  claim is_the_clock(after, rules, record + [event])
}

pub proof fn term_after(rules: Rules, record: [Event], event: Event) {
  spec longer = record + [event]
  claim latest_move(longer)
    == if event is :term(_) | :transfer(_) { some(event) } else { latest_move(record) }
  claim latest_load(longer)
    == if event is :term(_) | :load_change(_) { some(event) } else { latest_load(record) }
  claim has_been_full_time(rules, longer)
    == (makes_full_time(rules, event)
      or (event is not :term(_) and has_been_full_time(rules, record)))
}

pub proof fn starts_after(
  before: Progress,
  after: Progress,
  rules: Rules,
  record: [Event],
  event: Event,
) {
  require starts_agree(before, rules, record), before.credits.units == credit_units(record)
  require after.term_starts
    == if opens_full_time_term(rules, record, event) {
      before.term_starts + [TermStart { date: event.date(), credits: before.credits }]
    } else {
      before.term_starts
    }

  claim starts_agree(after, rules, record + [event])
}

pub proof fn waits_after(rules: Rules, record: [Event], event: Event) {
  require every earlier in record { may_follow(earlier, event) }
  claim every date: Date {
    brings_wait(rules, record + [event], date) == match event {
      :transfer(transfer) if transfer.date == date => brings_wait(rules, record, date)
        or (rules.transfer_wait_days > 0 and transfer_count(record) >= rules.free_transfers)
      :waiver(waiver) if waiver.restores == :transfer(date) => false
      else => brings_wait(rules, record, date)
    }
  }
}
