Dana Reyes, on 2026-09-28 (academic year 2026-27)
School: Tech
Clock: started 2024-08-19, last day 2029-08-18
Credits: 49.5
  24 before term 3: made up (had 22.5 on 2025-08-25)
  48 before term 5: met (had 49.5 on 2026-08-24)
  72 before term 7: not due yet

football: 4 seasons left, 0 used; may compete all week
  2024-25: 2 games, too few to use the season
  2025-26: 1 game, too few to use the season
  2026-27: 4 games, too few to use the season
  2026-09-28 to 2026-10-04: cleared; one more appearance would spend a season

track: 3 seasons left, 1 used; may compete all week
  2024-25: 1 game, season restored by waiver
  2025-26: 1 game, season used
  2026-09-28 to 2026-10-04: cleared; one more appearance would spend a season

Games played while ineligible: 1
  2025-09-06 football
    - 22.5 of the 24 credits due before term 3
    - waiting through 2026-06-01 after the transfer of 2025-06-02
