Sam Okafor, on 2025-09-01 (academic year 2025-26)
School: State
Clock: started 2024-08-19, last day 2029-08-18
Credits: 30
  24 before term 3: met (had 30 on 2025-08-25)
  48 before term 5: not due yet
  72 before term 7: not due yet
Grade average: 1.69
  1.80 before term 3: short
The history has 1 event after this day.

football: 4 seasons left, 0 used; may compete on some days only
  2024-25: 4 games, too few to use the season
  Exhibitions, not counted: 2
  2025-09-01 to 2025-09-03: barred; one more appearance would not spend a season
    - a grade average of 1.69, below the 1.80 due before term 3
    - 3 of the 6 credits due from the term that began on 2025-01-13
  2025-09-04 to 2025-09-07: cleared; one more appearance would not spend a season

track: 4 seasons left, 0 used; may compete on some days only
  2025-09-01 to 2025-09-03: barred; one more appearance would spend a season
    - a grade average of 1.69, below the 1.80 due before term 3
    - 3 of the 6 credits due from the term that began on 2025-01-13
  2025-09-04 to 2025-09-07: cleared; one more appearance would spend a season

Games played while ineligible: 1
  2025-08-30 football
    - a grade average of 1.69, below the 1.80 due before term 3
    - 3 of the 6 credits due from the term that began on 2025-01-13
