# Reviews

## 2027-01-09, of 2d27597

**No bug was found.**

### What was tried
- 20,000 random, shuffled histories under random rules, with crowded days, leap days and the turn of
  the year, against a separate model of README.md and NOTES.md. The same 9,292 were accepted, and
  each had the same JSON and the same printed report.
- Repeated, misspelled and null members, odd numbers and dates, the largest numbers, other
  encodings, control characters in names, and files that were cut short, doubled, swapped, linked or
  piped back in. Each was read rightly or refused. A full or closed output exits with 3.
- The library from another project, with values that were read and values that were built by hand.
- 200,000 games took 1 s in one sport, and 2 s in 37. 5,000 transfers took 0.04 s.

### For the owner to decide
Each of these is as README.md or NOTES.md says, but could hurt someone. They use the example rules.
Autumn is 2024-08-19 to 2024-12-13, and spring is 2025-01-13 to 2025-05-09, both full time.

1. **An event that's entered twice counts twice, with no warning.** Autumn's 12 credits, entered
   twice, meet the checkpoint of 24 and clear the athlete. Four football games, with one entered
   twice, use a season. A repeated waiver of 365 days adds two years to the clock.
2. **A number that can't be right is accepted, and can clear an athlete.** With 12 points for 12
   graded credits, and then 240 typed for 24 on 12 more, the average is 10.50 and meets a `gpa` of
   1.80. The true one is 1.50. An autumn that `ends` in 2042 still clears the athlete in 2027.
3. **A season waiver can fail to save its season, and not be listed.** With track games on
   2025-02-01 and 2025-02-08, and the waiver dated 2025-02-08, the season is used and the report
   doesn't mention the waiver. Nor is a late clock waiver listed: after a last day of 2024-08-18,
   365 days granted on 2025-08-25 move that to 2025-08-18, and clear no day.
4. **"Would not spend a season" relies on later games on record being played.** With football games
   on 2024-09-07, 09-14, 09-21, 10-05 and 10-12, that's the forecast for 2024-09-23, since five
   games use the season anyway. Play that day, and it's used from 10-05 and not 10-12. If the game
   of 10-12 was only scheduled, and is then dropped, the "free" game has cost the season.
5. **An exhibition on a barred day is reported, and isn't marked as one.** A scrimmage on
   2024-08-17, two days before autumn, is listed under "Games played while ineligible". The ticket
   says that the certificate reads as though it hadn't been played, and SPEC.md that such games are
   always reported. This is the open question in NOTES.md.
6. **README.md's way around a load change that both schools cover can hide a game.** Take a
   part-time autumn, a game on 2024-10-14, and a transfer, a new term and a rise to 12 at the old
   school, all on 2024-10-15. That's refused. With the rise dated a day earlier, as advised, the
   game that was played part time is no longer reported.
7. **A withdrawal on a term's first day still starts the clock.** Drop autumn to 0 on 2024-08-19,
   and the clock runs from that day. With `term_credits` 6, the athlete is also barred in spring.
8. **Setting `term_credits` bars anyone whose credits name no term.** With a minimum of 6, and 15
   credits on 2024-12-13 that name none, spring shows "0 of the 6 credits", with no hint of why.

## 2027-01-09, a second review, of 82624e7

The code is the same as above. This review looked where that one didn't. **No bug was found.**

### What was tried
- The code, read against the two earlier tickets as well as the present one.
- 5,000 random careers of up to six years, each changed in one way at a time. Overlapping weeks
  agreed, and so did careers moved by centuries. An extra waiver, extra credits or a looser clock,
  season limit, break or number of free transfers never left the athlete worse off. Another sport's
  games, and exhibitions, changed no season, bar or forecast.
- The same careers, without exhibitions, in a build of 8503d95, from before exhibitions could be
  marked. The report and the JSON were the same, byte for byte.
- The command's options, weeks in the years 0 and 9999, names in other scripts, repeats hidden by
  escapes, waivers that name two things or none, and JSON nested 200,000 deep.
- 200,000 barred games, exhibitions, waivers or credits on one day, 200,000 load changes, and 4,000
  sports, checkpoints or waived transfers. None took much over a second.
- From another project: rules, a history and a certificate written as JSON and read back, the
  library inside that project's tests, and `stet prove deps`, which passes.

### For the owner to decide
These add to the eight above, and use the same rules and terms. In 9 and 10, `free_transfers` is 1.

9. **A withdrawal from the old school that's dated after the transfer is taken for the new one's.**
   Transfer in autumn to Tech on 2024-09-03, with a full-time term there from that day, and date
   State's withdrawal 2024-09-04. The athlete is "not enrolled full time", and a game on 2024-10-05
   is reported. That's the harm in the ticket on withdrawals, one day later, and nothing is refused.
   It can clear someone too: with both loads at 6, a rise to 12 at State on 09-04 clears them at
   Tech. The transfer has ended State's term, and a load change names no school, so the program
   can't tell. But rule 7 in NOTES.md says "never", and README.md warns only of the transfer's day.
10. **A transfer early in a term makes one autumn count as two terms.** Leave State on 2024-09-03,
    study full time at Tech from 2024-09-09, and earn 15 credits. Spring is then term 3, and is
    barred with "15 of the 24 credits". With `term_credits` 6, autumn at Tech is barred as well, for
    what two weeks at State didn't earn.
11. **A change to the rules reaches back over the whole history.** Rules have no dates. Lower
    football's `free_games` to 3 in the second year, and the first year's four games use a season.
    Add `term_credits`, and a game of 2025-02-01 that was proper then is reported as ineligible.
    Neither README.md nor NOTES.md says so.
12. **Grades that were left out can clear an athlete.** With 3 credits graded at 12 points, and 24
    more entered without grades, the average is 4.00 and meets a `gpa` of 1.80. The certificate
    doesn't show that it rests on 3 of the 27 credits.
13. **Leaving school during a break can't be entered.** A withdrawal on 2024-12-20 is refused, as
    outside any term. Without it, an athlete with no spring term is cleared through 2025-01-27.
14. **A game that's still to come can be reported as played while ineligible.** With autumn alone
    and a track game on record for 2025-02-01, the certificate of 2024-10-07 reports that game,
    since spring hasn't been entered yet.
