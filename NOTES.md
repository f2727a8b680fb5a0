# Notes

## Open questions about the spec
None.

## What must always hold
1. I use at most one season per sport in an academic year, however many games I play, and for
   however many schools.
2. Transferring never restarts my clock.
3. A waiver restores only what it names.
4. Every game that I played while ineligible is reported, whatever happened afterward.
5. When I'm told that one more appearance won't spend a season, it doesn't. When I'm told that it
   will, it does, whatever games are on record for later: on its own day, or on the day of its
   year's last game in that sport.
6. I'm cleared for a day exactly when nothing bars me on that day.
7. A load change at the school that I'm leaving is never taken for my load at the new one.

## Other rules
- The clock is a number of calendar years from the first day of full-time enrollment. A clock that
  counts semesters isn't supported.
- Brief participation is no more than a sport's `free_games` in one academic year. There's no share
  of the schedule, and no exemption for exhibitions or the postseason.
- A checkpoint is a total of credits that's due when the athlete's Nth full-time term begins. The
  history has no grades, so there's no grade average.
- "This week" is the day that's asked about and the six days after it.
- A waiver doesn't reach back. It applies from its date, and a game that was played while barred
  stays reported. But days on the clock are added to its old end, so 365 days that are granted a
  year after it ran out clear no day.
- If an athlete plays on in a season that was given back, the next game spends it again. So a waiver
  that's meant to cover a whole year has to be dated after that year's last game. One that's dated
  on the day of that game doesn't save the season.
- An athlete with no seasons left may not play a few games for free.
- The forecast counts games that are on record for later days. If the year's games, with those, are
  exactly the free ones, one more "would spend a season". So the forecast for a past day can differ
  from the one that was given then.
- A term counts even if its load drops below full time on its first day. It starts the clock and
  counts toward the checkpoints, though the athlete is never cleared in it unless the load rises.
- A day's bars go by the events dated up to and including it. So an event that's already recorded
  for later in the week counts from its own day. A forecast assumes no games but those on record.
- Seasons, credits and the clock are reported as of the day that's asked about. Games played while
  ineligible, and waivers that restored nothing, are reported from the whole history.
- Within a day, the order is credits, transfer, term, load change, waivers and then games.
  A load change that's about the school being left comes just before the transfer. Waivers go in
  the order that they were granted. Otherwise, events of one kind keep the order that they're
  listed in.
- A term that begins on a transfer's day has to be at the new school. A term that a transfer has
  ended covers no later day, even if the athlete comes back.
- A waiver that's granted ahead of the transfer that it names takes effect on the transfer's day.
- Every event counts, even if it's the same as another. Two games on a day are two games.
- A game that's played while barred counts toward its season like any other, so seasons used can
  pass the limit. Seasons left stop at 0.
- Seasons left are still shown once the clock has run out, since a waiver may extend it.
- The clock's last day is the day before its anniversary. February 29's anniversary is March 1,
  except in a leap year.
- An athlete isn't enrolled before a term's `date`. To cover a preseason, date the term from the
  day that they report.
- A break ends early if a part-time term begins or the athlete transfers. There's no break after a
  term that ends part time.
- A term that was full time at any point counts toward the checkpoints, at whichever school.
- A checkpoint that has fallen due bars the athlete whenever their credits are below it. So making
  them up lifts the bar at once, and losing some in a transfer can bring it back.
- Each transfer's wait runs by the calendar, whether or not the athlete is enrolled or transfers
  again. A waived transfer still counts as a transfer.
- A checkpoint or a transfer may be waived in advance. A season has to have been used, and the clock
  has to have started.
- A waiver that finds nothing to restore changes nothing, and is listed in the certificate.
  That includes one for a transfer whose wait had already ended.
- The names of sports and schools have to match exactly.
- A history that makes no sense is refused whole, with the date and the reason of its first problem.
  src/problems.stet lists them, such as a game in a sport that the rules don't list, terms that
  overlap at one school, and a change of school with no transfer.
