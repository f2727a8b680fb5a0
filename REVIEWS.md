# Reviews

## 2027-01-09, of 2d27597

**No bug was found.**

### What was tried
- 20,000 random, shuffled histories under random rules, with crowded days, leap days and the turn of
  the year, against a separate model of README.md and NOTES.md. The same 9,292 were accepted, and
  each had the same JSON and the same printed report.
- Repeated, misspelled and null members, odd numbers and dates, the largest numbers, other
  encodings, control characters in names, and files that were cut short, doubled, swapped, linked or
  piped back in. Each was read rightly or refused. A full or closed output exits with 3.
- The library from another project, with values that were read and values that were built by hand.
- 200,000 games took 1 s in one sport, and 2 s in 37. 5,000 transfers took 0.04 s.

### For the owner to decide
Each of these is as README.md or NOTES.md says, but could hurt someone. They use the example rules.
Autumn is 2024-08-19 to 2024-12-13, and spring is 2025-01-13 to 2025-05-09, both full time.

1. **An event that's entered twice counts twice, with no warning.** Autumn's 12 credits, entered
   twice, meet the checkpoint of 24 and clear the athlete. Four football games, with one entered
   twice, use a season. A repeated waiver of 365 days adds two years to the clock.
2. **A number that can't be right is accepted, and can clear an athlete.** With 12 points for 12
   graded credits, and then 240 typed for 24 on 12 more, the average is 10.50 and meets a `gpa` of
   1.80. The true one is 1.50. An autumn that `ends` in 2042 still clears the athlete in 2027.
3. **A season waiver can fail to save its season, and not be listed.** With track games on
   2025-02-01 and 2025-02-08, and the waiver dated 2025-02-08, the season is used and the report
   doesn't mention the waiver. Nor is a late clock waiver listed: after a last day of 2024-08-18,
   365 days granted on 2025-08-25 move that to 2025-08-18, and clear no day.
4. **"Would not spend a season" relies on later games on record being played.** With football games
   on 2024-09-07, 09-14, 09-21, 10-05 and 10-12, that's the forecast for 2024-09-23, since five
   games use the season anyway. Play that day, and it's used from 10-05 and not 10-12. If the game
   of 10-12 was only scheduled, and is then dropped, the "free" game has cost the season.
5. **An exhibition on a barred day is reported, and isn't marked as one.** A scrimmage on
   2024-08-17, two days before autumn, is listed under "Games played while ineligible". The ticket
   says that the certificate reads as though it hadn't been played, and SPEC.md that such games are
   always reported. This is the open question in NOTES.md.
6. **README.md's way around a load change that both schools cover can hide a game.** Take a
   part-time autumn, a game on 2024-10-14, and a transfer, a new term and a rise to 12 at the old
   school, all on 2024-10-15. That's refused. With the rise dated a day earlier, as advised, the
   game that was played part time is no longer reported.
7. **A withdrawal on a term's first day still starts the clock.** Drop autumn to 0 on 2024-08-19,
   and the clock runs from that day. With `term_credits` 6, the athlete is also barred in spring.
8. **Setting `term_credits` bars anyone whose credits name no term.** With a minimum of 6, and 15
   credits on 2024-12-13 that name none, spring shows "0 of the 6 credits", with no hint of why.
