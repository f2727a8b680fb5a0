// The time that an athlete has to sit out after transferring.
import json { Json }
import time { Date }
import ./problems { Problem }
import ./rules { Count }

pub type Transfers {
  pub readonly dates: Set<Date> = Set(),
  pub readonly waits: List<Wait> = [],  // those that haven't been waived
}

// Each transfer has its own wait, which a later transfer neither ends nor lengthens.
pub data Wait is Json { transfer: Date, last_day: Date }

pub fn Transfers.new() -> Transfers { Transfers {} }

// The day of the transfer is the first day of its wait.
pub fn Transfers.add(edit self, date: Date, free_transfers: Count, wait_days: Count) {
  claim every wait in old @waits { @waits.has(wait) }
  claim if succeeds and (old @dates).size >= free_transfers and wait_days > 0 {
    @waits.last() is some(wait)
      and wait.transfer == date
      and time.days_between(date, wait.last_day) == wait_days - 1
  }

  claim if (old @dates).size < free_transfers or wait_days == 0 { @waits == old @waits }

  if not @dates.add(date) { fail Problem.two_transfers }
  if @dates.size <= free_transfers or wait_days == 0 { return }

  last_day = date.plus_days(wait_days - 1) else fail Problem.past_calendar
  @waits.push(Wait { transfer: date, last_day })
}

// Returns false if there's no wait to lift, or it ended before the waiver was granted. The transfer
// itself still counts.
pub fn Transfers.waive(edit self, date: Date, granted: Date) -> Bool {
  claim @waits
    == if result { (old @waits).filter(wait => wait.transfer != date) } else { old @waits }
  claim identical(@dates, old @dates)

  if not @waits.any(wait => wait.transfer == date and granted <= wait.last_day) { return false }
  @waits.retain(wait => wait.transfer != date)
  true
}

pub fn Transfers.waits_on(self, day: Date) -> List<Wait> {
  @waits.filter(wait => day <= wait.last_day)
}
