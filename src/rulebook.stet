// What the rules say about a history, as questions about its events. The claims on `certify` are
// written in these words. None of this is built, and none of it calls the replay that it checks.
//
// A `record` is a list of events in the order of `History.in_order`.
import time { Date }
import ./clock { EligibilityClock }
import ./history { Event }
import ./rules { Rules }

// What's on record by the end of a day.
pub spec fn as_of(record: [Event], day: Date) -> [Event] {
  record.filter(event => event.date() <= day)
}

pub spec fn makes_full_time(rules: Rules, event: Event) -> Bool {
  match event {
    :term(term) => term.load >= rules.full_time_credits
    :load_change(change) => change.load >= rules.full_time_credits
    else => false
  }
}

pub spec fn days_granted(event: Event) -> Int {
  if event is :waiver(waiver) and waiver.restores is :clock_days(days) { days } else { 0 }
}

// The clock starts on the first day of full-time study. Its last day is the one before the
// anniversary, plus the days that waivers have granted since it started. No transfer comes into it.
pub spec fn is_the_clock(clock: EligibilityClock?, rules: Rules, record: [Event]) -> Bool {
  first = record.find_where(event => makes_full_time(rules, event)) else return clock is none
  clock is some(running)
    and running.started == record[first].date()
    and days_past_anniversary(running.last_day, running.started, rules.clock_years)
      == record[first..].sum(event => days_granted(event)) - 1
}

// In a year with no February 29, `day_number` takes that date for March 1.
pub spec fn days_past_anniversary(day: Date, start: Date, years: Int) -> Int {
  time.day_number(day.year, day.month, day.day)
    - time.day_number(start.year + years, start.month, start.day)
}
