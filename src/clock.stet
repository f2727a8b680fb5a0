// The overall eligibility clock, which all sports share.
import json { Json }
import time { Date }
import ./problems { Problem }
import ./rulebook { days_past_anniversary }
import ./rules { Positive }

pub data EligibilityClock is Json { started: Date, last_day: Date }

// The clock runs out as its anniversary begins. In most years, February 29's is March 1.
internal fn EligibilityClock.start(day: Date, years: Positive) -> EligibilityClock {
  claim fails == (day.year + years > 9999)
  claim if succeeds { result.started == day and result.last_day >= day }
  claim if succeeds { days_past_anniversary(result.last_day, day, years) == -1 }

  if years > 9999 - day.year { fail Problem.past_calendar }
  year = day.year + years
  anniversary = Date.of(year, day.month, day.day) else Date { year, month: 3, day: 1 }
  last_day = anniversary.plus_days(-1) else panic("an anniversary isn't the first day of year 0")
  EligibilityClock { started: day, last_day }
}

// The days are added to the clock's own end, even if that has passed.
internal fn EligibilityClock.extend(edit self, days: Positive) {
  claim @started == old @started
  claim @last_day >= old @last_day
  claim if succeeds { time.days_between(old @last_day, @last_day) == days }

  @last_day = @last_day.plus_days(days) else fail Problem.past_calendar
}

internal fn EligibilityClock.has_run_out(self, day: Date) -> Bool { day > @last_day }
