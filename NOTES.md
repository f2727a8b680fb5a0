# Notes

## Open questions about the spec
None.

## What must always hold
1. I use at most one season per sport in an academic year, however many games I play, and for
   however many schools.
2. Transferring never restarts my clock.
3. A waiver restores only what it names. One for credits, for an average or for a term excuses that
   alone.
4. Every game that I played while ineligible is reported, whatever happened afterward. That
   includes exhibitions.
5. When I'm told that one more appearance won't spend a season, it doesn't. When I'm told that it
   will, an ordinary game does, whatever games are on record for later: on its own day, or on the
   day of its year's last ordinary game in that sport.
6. I'm cleared for a day exactly when nothing bars me on that day.
7. A load change that gives its school never changes my load at another. One that gives none isn't
   taken for the new school's on a day that the old school's term covers. But after the transfer's
   day it is, whichever school sent it.
8. A vacation term never changes my clock, or the days on which I count as enrolled full time.
9. I'm never cleared while my average or my previous term's credits are below what's due and not
   waived. No transfer changes either number.
10. An exhibition never costs me a season or a free game.
11. The rules on exhibitions change no answer for a history that has none.
12. No certificate shows an average above the top of the scale.
13. I never count as enrolled on the strength of a term that began over a year and a break ago.
14. Every game on a barred day is printed exactly once, and none after the day that's asked about is
    called played.

## Other rules
- The clock is a number of calendar years from the first day of full-time enrollment. A clock that
  counts semesters isn't supported.
- Brief participation is no more than a sport's `free_games` in one academic year. There's no share
  of the schedule, and no exemption for the postseason.
- An exhibition is left out of the seasons and the forecast, so where a rule about those says
  "game", it means an ordinary one. A year with nothing but exhibitions isn't listed. Each sport
  shows how many were played in it, over all years, up to and including the day that's asked about.
- An exhibition that's played while ineligible is reported like any other game, with nothing to mark
  it as an exhibition. It still costs no season.
- A checkpoint is a total of credits, and perhaps a grade average, that's due when the athlete's
  full-time term number N begins.
- A term can share a number only with the latest one to have counted as full time. So if the new
  school has two short full-time terms within the old one's dates, the second takes a new number.
  Sharing goes by a term's first day, even if it only rises to full time later.
- The average is all grade points so far over all graded credits, from every school, cut to two
  decimals. With nothing graded, it counts as 0. A course that's taken again counts both times.
- One `top_gpa` applies to every school's grades. A checkpoint may ask for an average above it, and
  then only a waiver lifts that bar.
- From the day that a term counts as full time until the next one does, the athlete is barred
  whenever the previous full-time term has earned less than `term_credits`. Part-time and vacation
  terms in between are passed over. A term that was dropped or cut short by a transfer still owes
  its minimum.
- A term has earned the credits that name it, each from its own date, and even if they come after a
  transfer. Credits that are lost in a transfer come off the total only.
- A vacation term is never full time, whatever its load. Its credits and grades count toward the
  total and the average. For its school, overlaps, transfers and placing a load change, it's a term
  like any other.
- "This week" is the day that's asked about and the six days after it.
- A waiver doesn't reach back. It applies from its date, and a game that was played while barred
  stays reported. But days on the clock are added to its old end, so 365 days that are granted a
  year after it ran out clear no day.
- If an athlete plays on in a season that was given back, the next game spends it again. So a waiver
  that's meant to cover a whole year has to be dated after that year's last game. One that's dated
  on the day of that game doesn't save the season.
- An athlete with no seasons left may not play a few games for free.
- The forecast counts games that are on record for later days. If the year's games, with those, are
  exactly the free ones, one more "would spend a season". So the forecast for a past day can differ
  from the one that was given then.
- A term counts even if its load drops below full time on its first day. It starts the clock and
  counts toward the checkpoints, though the athlete is never cleared in it unless the load rises.
- A day's bars go by the events dated up to and including it. So an event that's already recorded
  for later in the week counts from its own day. A forecast assumes no games but those on record.
- Seasons, credits, the average and the clock are reported as of the day that's asked about. Games
  on barred days, and waivers that restored nothing, are reported from the whole history.
- Within a day, the order is credits, transfer, term, load change, waivers and then games.
  A load change that's about the school being left comes just before the transfer. Waivers go in
  the order that they were granted. Otherwise, events of one kind keep the order that they're
  listed in.
- A term that begins on a transfer's day has to be at the new school. A term that a transfer has
  ended covers no later day, even if the athlete comes back.
- A load change with no school is refused on a day that both schools' terms cover, even if another
  change on that day gives its school.
- A waiver that's granted ahead of the transfer that it names takes effect on the transfer's day.
- Every event counts, even if it's the same as another. Two games on a day are two games.
- A game that's played while barred counts toward its season like any other, so seasons used can
  pass the limit. Seasons left stop at 0.
- Seasons left are still shown once the clock has run out, since a waiver may extend it.
- The clock's last day is the day before its anniversary. February 29's anniversary is March 1,
  except in a leap year.
- An athlete isn't enrolled before a term's `date`. To cover a preseason, date the term from the
  day that they report.
- A break ends early if a part-time term begins or the athlete transfers. There's no break after a
  term that ends part time. A vacation term neither ends nor lengthens a break, and brings none.
- A term that was full time at any point counts toward the checkpoints, at whichever school, unless
  it shares a number.
- A checkpoint that has fallen due bars the athlete whenever their credits are below it. So making
  them up lifts the bar at once, and losing some in a transfer can bring it back. Its
  average works the same way, so later grades can lift that bar or bring it back.
- Each transfer's wait runs by the calendar, whether or not the athlete is enrolled or transfers
  again. A waived transfer still counts as a transfer.
- A checkpoint's credits, its average or a transfer may be waived in advance. A season has to have
  been used, the clock has to have started, and a term has to have counted as full time. A waiver
  that comes too early for its term excuses nothing later, so it has to be granted again.
- A waiver that finds nothing to restore changes nothing, and is listed in the certificate.
  That includes one for a transfer whose wait had already ended, and one for an average or a term's
  minimum that the rules don't ask for, or that's already excused.
- A waiver for a full-time term that's no longer the previous one isn't listed as restoring nothing,
  since the term had a minimum to excuse. It clears no day.
- The names of sports and schools have to match exactly.
- A history that makes no sense is refused whole, with the date and the reason of its first problem.
  src/problems.stet lists them, such as a game in a sport that the rules don't list, terms that
  overlap at one school, and a change of school with no transfer.
- Grades whose sums are too large to count are refused as credits are, with "the credits add up to
  more than can be counted".
