// What the records office learns about the waivers that it puts on record.
import ./certificate { Certificate, certify }
import ./history { Event, History, Relief }
import ./samples { day, enrolled_from, sample_rules, transfer, waiver }

fn certificate_of(events: [Event]) -> Certificate {
  certify(sample_rules(), History { athlete: "Dana", events }, day("2026-09-28"))
}

fn idle_dates(events: [Event]) -> List<Text> {
  certificate_of(events).idle_waivers.map(idle => "{idle.date}")
}

test "a waiver that comes after the transfer's wait has ended is listed" {
  // The wait's last day is 2026-06-01.
  moved = [enrolled_from("2024-08-19"), transfer("2025-06-02", "Tech")]
  relief: Relief = :transfer(day("2025-06-02"))
  expect idle_dates(moved + [waiver("2026-06-01", relief)]).is_empty()
  expect idle_dates(moved + [waiver("2026-06-02", relief)]) == ["2026-06-02"]
}
