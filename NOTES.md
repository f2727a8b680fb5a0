# Notes

## Open questions about the spec
SPEC.md is a brief, so each of these was decided here. Where in doubt, the choice is the one that
doesn't clear an athlete.

1. **What kind of clock is it?** It's a number of calendar years from the first day of full-time
   enrollment. A clock that counts semesters isn't supported.
2. **What is brief participation?** It's no more than a sport's `free_games` in one academic year.
   There's no share of the schedule, and no exemption for exhibitions or the postseason.
3. **What is a checkpoint?** It's a total of credits that's due when the athlete's Nth full-time
   term begins. The history has no grades, so there's no grade average.
4. **What is "this week"?** It's the day that's asked about and the six days after it.
5. **Does a waiver reach back?** No. It applies from its date, and a game that was played while
   barred stays reported.
6. **What if an athlete plays on in a season that was given back?** The next game spends it again.
   So a waiver that's meant to cover a whole year has to be dated after that year's last game.
7. **May an athlete with no seasons left play a few games for free?** No.

## What must always hold
1. I use at most one season per sport in an academic year, however many games I play, and for
   however many schools.
2. Transferring never restarts my clock.
3. A waiver restores only what it names.
4. Every game that I played while ineligible is reported, whatever happened afterward.
5. When I'm told that one more appearance won't spend a season, it doesn't. When I'm told that it
   will, it does.
6. I'm cleared for a day exactly when nothing bars me on that day.
