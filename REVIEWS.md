# Reviews

## 2027-01-08, at f8ef9d3 (after the emergency brake)
I found no bug in the emergency brake, the doors or the record, and one small one elsewhere.

### Bugs
1. **On a climb, Half and Light don't slow a moving train to a creep, as NOTES.md says they do.**
   - Input: run `tmp/main --line 0 --hills`, whose first station is on a climb. Press Enter, D and D.
     After 15 seconds, when every vehicle shows ↗, press S. The levers are now at Half and Light.
   - Right answer: NOTES.md says that at this setting on a climb "the train creeps by under half a
     step a minute", with no word about how fast it was going. The owner accepted the setting as one
     that "creeps on a climb" (TICKET.md).
   - What it did: the speed went from 4.5 steps a second to 4.1 in 20 seconds, and the train covered
     84 steps. On hill line 7, it left the climb still doing 4.2. No line has a climb long enough
     for such a train to slow to a creep.
   - It's minor, since the game doesn't show the player this promise. The owner may want the train
     as it is, and the sentence changed.

### For the owner to decide
- Alt-R throws a journey away at one stroke while driving, and Alt-Q quits. NOTES.md says so.
- A B that's still held down when the lock ends starts another 5 seconds.
- After Ctrl-Z and `fg`, the train runs on at once, where a small terminal would leave it paused.
- NOTES.md says that Esc counts however soon another key follows. It's lost if `[` or a capital O
  follows at once, since that's how an arrow begins. Neither is a key of the game's.

### What I tried
- **The lock, on a real terminal:** across a pause, a small terminal, Ctrl-Z and a restart, and under
  a stream of lever keys, where it lasted 5.0 seconds. It took about as long up to 1000 by 300. At
  1000 by 1000 the whole game slows down, and the lock with it.
- **Keys:** B just before and after other keys, with Ctrl and Alt and in a paste. Also the mouse,
  Esc before odd keys, and a byte that isn't UTF-8.
- **Screens:** a hill line's briefing, pause, countdown and record at 80 by 20. Also a hangup, no
  terminal, and a line's number that's too large.
- **Stopping:** all 80 combinations of slope and levers, each after 300 random drives. Only the one
  above differed from NOTES.md. With the throttle shut, each of 150,000 randomly driven trains came
  to rest near a random change of slope, and B moved none that would otherwise have stood still.
- **B's distances:** 10.8 steps from 9 a second, and about 0.1 from Crawl with no tea spilled, each at
  about 50 moments of a run.
- **Whole journeys:** 3,000 driven at random, with B, all ended and counted nine passengers. The
  tests' driver was flawless on 500 level lines and 500 hill lines.
- **What's called proved:** in a scratch copy, I made six slips at once, and every claim still held.
  A capital B was ignored, the brake was released as the lock ended, R kept the lock, a level line had
  slopes, a hill line had another number's stations, and a missed door cost 3 demerits. The program
  has none of these faults, and there's a test of each rule.

## 2027-01-08, at 50e8094 (a second look, where the review above didn't go)
I found one small bug, in the advice for climbs. The code hasn't changed since the review above, so
its bug and its questions still stand.

### Bugs
1. **On a climb, releasing the brake can move the engine forward, and lose the door that it's meant
   to save.**
   - Input: run `tmp/main --line 134 --hills`, whose first station is on a climb. Press Enter, D, D and
     D, and press B just as car 1's door has 8.6 steps to go. Ten seconds later the train is at rest,
     and the door is 0.7 steps past, with its passenger still waiting. Press Space, which releases the
     brake and leaves the throttle shut.
   - Right answer: the engine stays put, car 1 rolls back to the platform, and the passenger gets off.
     README.md says of a climb, "If a door is a little past, release the brake with the throttle shut.
     The engine stands, and the cars roll back until their couplings are taut."
   - What it did: the engine moved up the climb, with "0.1 steps a second" showing at Shut and Off.
     After 1.7 seconds the door was missed, which costs 30 demerits.
   - It's minor, since the engine goes under a tenth of a step, so only a door at the very edge of
     reach is lost. That was 13 of 848 overshoots from full speed, on 86 lines, after B, Space or Firm.
     I never saw it on a steep climb, or after a stop from Crawl or Half. The owner may want the train
     as it is, and the sentence changed.

### For the owner to decide
- **A held Space can release the brake.** Each repeat of the key swaps between Full and Off, so it's
  luck which one a driver who leans on it is left with. A held Q likewise pauses and then quits.
- **On a climb, the screen advises giving up a door that could be saved.** It says "If it won't spring
  back, drive on", as it does on the level, while the briefing says to release the brake. Releasing
  it let the passenger off in 3,736 of 3,856 overshoots on the two climbs.
- **The journey runs on unseen while the terminal takes no output,** as over a stalled connection. On
  line 7 at Full, I held the output for 25 seconds, and Narrowly had gone by when the picture came
  back. A small terminal pauses the game, so that nobody loses a door that they couldn't see.
- With its input from a pipe or from /dev/null, the program rightly refuses to start, but the reason
  that it gives is "the path or the operation is invalid".

### What I tried
- **README.md's advice:** rolling back on both climbs, for each car, from three speeds and after each
  way of braking. Besides the bug, 116 of those 3,856 doors rolled through to stop short, where Crawl
  can try again. On the level, Half, Light, Crawl and an early Space set the passenger down with no tea
  spilled in all 1,932 approaches for cars 1 and 4. Starting again on Crawl spilled none on any slope.
- **That old journeys are unchanged:** 300 level lines, driven at random without B, match the game from
  before hills, and 300 hill lines match the game from before B. I compared every position at every
  tick, and the records.
- **slow/hill_legs.sh,** which the gate doesn't run. It passes.
- **Time and memory:** the clock was right to the second after three minutes on a busy machine, and
  memory stayed near 3 MB. A pause uses no CPU, and SIGSTOP costs no time.
- **The terminal:** a resize while suspended, `bg`, `kill` while suspended, only one dimension
  reported, TERM as dumb, vt100 or unset, the C locale and NO_COLOR. At 40 moments of a journey, the
  picture's text was the same as after a full repaint.
- **Keys and options:** the arrows' other encoding, Shift and an arrow, function keys, focus reports,
  Ctrl-S, Ctrl-D and Ctrl-\, Esc after repeated resizes, and malformed or repeated options.

I didn't check what README.md calls proved, since the review above did.
