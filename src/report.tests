import ./certificate { certify }
import ./history { Event, History }
import ./samples { day, enrolled_from, game, load_change, sample_rules, waiver }
import ./seasons { SeasonId }

fn text_on(date: Str, events: [Event], athlete: Str = "Dana") -> Text {
  text(certify(sample_rules(), History { athlete, events }, day(date)))
}

test "a week is split where its bars or its forecast change" {
  events = [enrolled_from("2021-08-04"), load_change("2026-08-05", 0)]
    + ["2023", "2024", "2025", "2026"].map(year => game("{year}-04-01"))
  report = text_on("2026-07-30", events)
  expect report.contains("The history has 1 event after this day.\n")
  expect report.contains("""
    track: 0 seasons left, 4 used; may compete on some days only
      2022-23: 1 game, season used
      2023-24: 1 game, season used
      2024-25: 1 game, season used
      2025-26: 1 game, season used
      2026-07-30 to 2026-07-31: cleared; one more appearance would not spend a season
      2026-08-01 to 2026-08-03: barred; one more appearance would spend a season
        - no seasons left
      2026-08-04: barred; one more appearance would spend a season
        - the clock's last day was 2026-08-03
        - no seasons left
      2026-08-05: barred; one more appearance would spend a season
        - not enrolled full time
        - the clock's last day was 2026-08-03
        - no seasons left

    Games played while ineligible: 0
    """)
}

test "waivers that restored nothing are listed" {
  report = text_on("2026-07-30", [
    waiver("2026-01-01", :season(SeasonId { sport: "golf", year: 1999 })),
    waiver("2026-01-02", :clock_days(30)),
    waiver("2026-01-03", :checkpoint(2)),
    waiver("2026-01-04", :transfer(day("2025-06-01"))),
  ])
  expect report.contains("School: none yet\nClock: not started\nCredits: 0\n")
  expect report.contains("track: 4 seasons left, 0 used; may not compete this week\n")
  expect report.contains("""
    Waivers that found nothing to restore: 4
      2026-01-01 for the 1999-00 golf season
      2026-01-02 for 30 days on the clock
      2026-01-03 for the checkpoint before term 2
      2026-01-04 for the transfer of 2025-06-01
    """)
}

test "a name can't forge a line" {
  expect not text_on("2026-07-30", [], athlete: "Dana\nCredits: 120").contains("\nCredits: 120")
}
