# Notes

## Open questions
None.

## What must always hold
These hold on level lines and hill lines alike.
1. A door is open only while its own car is still and its doorway overlaps the platform.
2. No coupling stretches beyond its slack, and no car runs into the one ahead.
3. The brake reaches the cars one after another, a fixed number of ticks apart.
4. Every passenger is counted once: they step off through their own open door, or it's missed.
5. When a car has stopped, its door is drawn at the platform if and only if it is at the platform.
6. Tea is spilled only by a jolt, and the record counts just what left the cups.
7. A good driver can finish any journey on time, with no door missed and no tea spilled.
8. The journey never moves on while the terminal is too small, nor afterward until the player asks.
9. Resizing costs nothing: the journey carries on from just where it was.
10. At every size that can be driven at, the whole train, the clock, the ruler and both levers show.
11. Each vehicle feels just the slope under its middle, and that's the one the screen shows for it.
12. With the throttle shut, any notch of the brake brings the train to rest on any slope, and holds
    it there.
13. While the emergency brake's lock lasts, the throttle stays shut and the brake's lever stays at
    Full, whatever is pressed.
14. The lock lasts just 5 seconds of the journey's time. A pause or a small terminal makes it no
    shorter and no longer.
15. The emergency brake has no effect on how a journey runs or scores unless B is pressed.
16. Once Space has put the brake on, no run of Spaces under three quarters of a second apart, in the
    journey's time, takes it off.
17. A journey and its record depend only on the line, and on how the levers are set at each tick.
18. After Ctrl-Z, the journey never moves on until the player asks, and suspending costs it nothing.

## Other rules
- There are 20 ticks in a second. The brake takes 30 to come fully on, and as many to come off.
- The emergency brake is full on in the engine at the next tick. It reaches each car in turn, as rule
  3 asks, and is full on there as soon as it arrives. It comes off as slowly as ever.
- A key that the lock refuses does nothing later, and B doesn't start the 5 seconds again.
- The time between two Spaces is counted in whole ticks, and it takes 15 to release the brake. So by
  the wall clock, a gap between 0.7 and 0.75 seconds can go either way. A Space that the lock refuses
  doesn't count, and nor does one on another screen or in an earlier journey.
- The lock's countdown rounds part seconds up. It stands still behind a pause or the record.
- B works whenever the levers do, even at rest or just after the journey ends. It earns no demerit.
- A coupling has one step of slack, and the buffers' springs act over the inner half of it.
- The brake works against an open throttle. Light stops the train against Crawl, and Firm against any.
  On a steep fall, it takes Firm against Crawl, and Full against Full. On a climb, Half and Light
  all but balance, so a moving train hardly slows.
- The engine never rolls backward, though the cars may.
- Passengers open their own doors, as soon as they may.
- A passenger needs their door open for 24 ticks. If their car moves, it shuts and they start again.
- A door is missed once it would be past the platform even with every coupling at full stretch.
- For a door that's past, the screen advises rolling it back if its station is on a climb or a steep
  climb. Anywhere else, it advises driving on if the door won't spring back.
- A passenger who's carried past shouts until the platform is 20 steps behind. Till then, the shout
  takes the place of the arrows over that door.
- Each station has its own allowance of time, from finishing with the one before until its last
  passenger is off or missed. Neither lateness nor time in hand carries over. Part seconds are dropped.
- Each car has a cup of 8 spoons of tea, which is topped up after each station.
- A second late is 1 demerit, a spoon of tea 1, and a missed door 30.
- A hill line has no post where level track meets a level station's stretch, as nothing changes.
- The ruler's marker hides the whole of a number that it's on.
- A puff of smoke hides the scenery for a column on each side. Signs and their posts stand in front
  of the smoke, so that they can always be read.
- Esc counts however soon another key follows. A terminal sends Alt and a letter in the same way,
  so that pauses too, and Alt-Q then quits and Alt-R starts again.
- The record comes up two seconds after the journey ends. In that time, P, Esc or Q brings it at once.
- After the record, Enter starts the line with the next number. Nothing is saved.
- A terminal is too small with under 80 columns or under 20 rows. Down to that size only sky is
  lost. One that reports no size counts as 80 by 24.
- While it's too small, the screen only asks for room. Q quits and Ctrl-C interrupts. Any other key,
  even Ctrl-Z, does nothing, then or later. Keys count again once the screen has come back, and Esc
  a hundredth of a second after that.
- When there's room again, and after Ctrl-Z, a journey that was being driven is paused, and one that
  had ended shows its record. Any other screen comes back as it was.
- After `fg`, the screen comes back once no key has come for a tenth of a second. A key that's typed
  between Ctrl-Z and then does nothing. Where the program can't be suspended, Ctrl-Z only pauses.
