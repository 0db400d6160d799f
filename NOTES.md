# Notes

## Open questions
None.

## What must always hold
These hold on level lines and hill lines alike.
1. A door is open only while its own car is still and its doorway overlaps the platform.
2. No coupling stretches beyond its slack, and no car runs into the one ahead.
3. The brake reaches the cars one after another, a fixed number of ticks apart.
4. Every passenger is counted once: they step off through their own open door, or it's missed.
5. When a car has stopped, its door is drawn at the platform if and only if it is at the platform.
6. Tea is spilled only by a jolt, and the record counts just what left the cups.
7. A good driver can finish any journey on time, with no door missed and no tea spilled.
8. Resizing and suspending cost a journey nothing. It stands still from the moment that the terminal
   is too small, or Ctrl-Z is pressed, until the player asks, and then carries on from just where it
   was. So one that was being driven comes back paused, one that had ended shows its record, and any
   other screen comes back as it was.
9. At every size that can be driven at, the whole train, the clock, the ruler and both levers show.
10. Each vehicle feels just the slope under its middle, and that's the one the screen shows for it.
11. With the throttle shut, any notch of the brake brings the train to rest on any slope, and holds
    it there.
12. The emergency brake locks the levers at Shut and Full, whatever is pressed, for just 5 seconds
    of the journey's time. A pause or a small terminal makes that no shorter and no longer.
13. Once Space has put the brake on, no run of Spaces under three quarters of a second apart, in the
    journey's time, takes it off.
14. A journey and its record depend only on the line, and on the levers' settings at each tick: the
    throttle's notch, the brake's notch, and whether the emergency brake is on. B and Space both
    show Shut and Full, but they're different settings, and stop the train differently.

## Other rules

### The train
- The brake takes 30 ticks to come fully on, and as many to come off, even after an emergency.
- The emergency brake is full on in the engine at the next tick, and in each car as soon as it
  arrives there.
- A coupling has one step of slack, and the buffers' springs act over the inner half of it.
- The brake works against an open throttle. Light stops the train against Crawl, and Firm against
  any. On a steep fall, it takes Firm against Crawl, and Full against Full. On a climb, Half and
  Light all but balance, so a moving train hardly slows.

### The levers
- B works whenever the levers do, even at rest or just after the journey ends. It earns no demerit.
  A B that comes once the lock is over, even from a held key, starts another 5 seconds.
- The lock's countdown rounds part seconds up. It stands still behind a pause or the record.
- The time between two Spaces is counted in whole ticks, and it takes 15 to release the brake. So by
  the wall clock, a gap between 0.7 and 0.75 seconds can go either way. A Space on another screen,
  or in an earlier journey, doesn't count.

### Passengers and the record
- If a car moves while its passenger is getting off, the door shuts and they start again.
- A door is missed once it would be past the platform even with every coupling at full stretch.
- Each station has its own allowance of time, from finishing with the one before until its last
  passenger is off or missed. Neither lateness nor time in hand carries over. Part seconds are
  dropped.
- Each car's cup holds 8 spoons of tea.
- The record comes up two seconds after the journey ends. In that time, P, Esc or Q brings it at
  once.
- After the record, Enter starts the line with the next number. Nothing is saved.

### The screen
- For a door that's past, the screen advises rolling it back if its station is on a climb or a steep
  climb. Anywhere else, it advises driving on if the door won't spring back.
- A passenger who's carried past shouts until the platform is 20 steps behind. Till then, the shout
  takes the place of the arrows over that door.
- A hill line has no post where level track meets a level station's stretch, as nothing changes.
- The ruler's marker hides the whole of a number that it's on.
- A puff of smoke hides the scenery for a column on each side. Signs and their posts stand in front
  of the smoke, so that they can always be read.

### The terminal
- Esc counts however soon another key follows, unless that's `[` or a capital O, with which an arrow
  begins. A terminal sends Alt and a letter in the same way, so that pauses too, and Alt-Q then
  quits and Alt-R starts again.
- Down to 80 by 20, only sky is lost. A terminal that reports no size counts as 80 by 24.
- While it's too small, only Q, which quits, and Ctrl-C do anything. Keys count again once the
  screen has come back, and Esc a hundredth of a second after that.
- After `fg`, the screen comes back once no key has come for a tenth of a second. Where the program
  can't be suspended, Ctrl-Z only pauses.
