# Notes

## Open questions about the spec
None.

## What must always hold
1. I use at most one season per sport in an academic year, however many games I play, and for
   however many schools.
2. Transferring never restarts my clock.
3. A waiver restores only what it names. One for credits, for an average or for a term excuses that
   alone.
4. Every game that I played while ineligible is reported, whatever happened afterward. That
   includes exhibitions.
5. When I'm told that one more appearance won't spend a season, it doesn't. When I'm told that it
   will, an ordinary game does, whatever games are on record for later: on its own day, or on the
   day of its year's last ordinary game in that sport.
6. I'm cleared for a day exactly when nothing bars me on that day.
7. A load change that gives its school never changes my load at another. One that gives none isn't
   taken for the new school's on a day that the old school's term covers. But after the transfer's
   day it is, whichever school sent it.
8. A vacation term never changes my clock, or the days on which I count as enrolled full time.
9. I'm never cleared while my average or my previous term's credits are below what's due and not
   waived. No transfer changes either number.
10. An exhibition never costs me a season or a free game.
11. No certificate shows an average above the top of the scale.
12. I never count as enrolled on the strength of a term that began over a year and a break ago.
13. Every game on a barred day is printed exactly once, and none after the day that's asked about is
    called played.

## Other rules
These are the ones that neither SPEC.md nor README.md gives.

- **The clock** counts calendar years, and can't count semesters. Its last day is the day before its
  anniversary. February 29's anniversary is March 1, except in a leap year. Seasons left are still
  shown once it has run out, since a waiver may extend it.
- **Brief participation** goes by `free_games` alone. There's no share of the schedule, and no
  exemption for the postseason. An athlete with no seasons left may not play a few games for free.
- **A game on a barred day** counts toward its season like any other, so seasons used can pass the
  limit. Seasons left stop at 0. An exhibition on such a day is reported with nothing to mark it as
  one.
- **The forecast** counts the ordinary games that are on record for later days, and assumes no
  others. If the year's games, with those, are exactly the free ones, one more "would spend a
  season". So the forecast for a past day can differ from the one that was given then.
- **Enrollment** begins on a term's `date`. To cover a preseason, date the term from the day that
  the athlete reports.
- **A break** follows only a term that ends full time, so a vacation term brings none. It ends early
  if the athlete transfers or a part-time term begins, though not if that's a vacation term.
- **A term counts as full time** once it has been so at any point, at whichever school, even if its
  load drops on its first day. It then starts the clock and counts toward the checkpoints, though
  the athlete isn't cleared while its load is low.
- **A term can share a number** only with the latest one to have counted as full time. So if the new
  school has two short full-time terms within the old one's dates, the second takes a new number.
  Sharing goes by a term's first day, even if it only rises to full time later.
- **A checkpoint** that has fallen due bars the athlete whenever their credits are below it. So
  making them up lifts the bar at once, and losing some in a transfer can bring it back. Later
  grades can likewise lift the bar for its average, or bring it back.
- **The average** counts a course that's taken again both times. One `top_gpa` applies to every
  school's grades. A checkpoint may ask for an average above it, and then only a waiver lifts that
  bar.
- **A term's minimum** is owed even if the term was dropped or cut short by a transfer. Part-time
  and vacation terms are passed over in finding the previous term, though their credits and grades
  count toward the total and the average. A term has the credits that name it, each from its own
  date, even if they come after a transfer. Those that a transfer loses come off the total only.
- **Each transfer's wait** runs by the calendar, whether or not the athlete is enrolled or transfers
  again. A waived transfer still counts as a transfer.
- **A waiver** applies from its date and doesn't reach back, so a game that was played while barred
  stays reported. If it finds nothing to restore, it changes nothing then or later, and is listed in
  the certificate. What it can find depends on what it names:

  | It names | It finds something to restore if | And then |
  |-|-|-|
  | A season | The season is used | The next ordinary game spends it again |
  | Days on the clock | The clock has started | They're added to its old end, so 365 days that are granted a year after it ran out clear no day |
  | A checkpoint's credits or average | The rules ask for that, and it isn't excused already | It's excused, even before it falls due |
  | A term | The rules have `term_credits`, and the term has counted as full time and isn't excused already | It's excused, which clears no day if it's no longer the previous term |
  | A transfer | The transfer brings a wait that hasn't ended or been lifted | The wait is lifted. A waiver that's granted ahead takes effect on the transfer's day |

- **A day's bars** go by the events dated up to and including it, so an event that's on record for
  later in the week counts from its own day. The clock and the checkpoints are reported as of the
  day that's asked about, as the seasons, the credits and the average are.
- **Within a day,** the order is credits, transfer, term, load change, waivers and then games. So a
  term that begins on a transfer's day has to be at the new school. A load change that's about the
  school being left comes just before the transfer. Waivers go in the order that they were granted.
  Otherwise, events of one kind keep the order that they're listed in.
- **Around a transfer,** a load change with no school is refused on a day that both schools' terms
  cover, even if another change on that day gives its school. A term that a transfer has ended stays
  ended, even if the athlete comes back.
- **The names** of sports and schools have to match exactly.
- **A history that makes no sense** is refused whole, with the date and the reason of its first
  problem. src/problems.stet lists them. Grades whose sums are too large to count are refused as
  credits are, with "the credits add up to more than can be counted".
