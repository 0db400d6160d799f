# Reviews

## 2027-01-08, at f8ef9d3 (after the emergency brake)
I found no bug in the emergency brake, the doors or the record, and one small one elsewhere.

### Bugs
1. **On a climb, Half and Light don't slow a moving train to a creep, as NOTES.md says they do.**
   - Input: run `tmp/main --line 0 --hills`, whose first station is on a climb. Press Enter, D and D.
     After 15 seconds, when every vehicle shows ↗, press S. The levers are now at Half and Light.
   - Right answer: NOTES.md says that at this setting on a climb "the train creeps by under half a
     step a minute", with no word about how fast it was going. The owner accepted the setting as one
     that "creeps on a climb" (TICKET.md).
   - What it did: the speed went from 4.5 steps a second to 4.1 in 20 seconds, and the train covered
     84 steps. On hill line 7, it left the climb still doing 4.2. No line has a climb long enough
     for such a train to slow to a creep.
   - It's minor, since the game doesn't show the player this promise. The owner may want the train
     as it is, and the sentence changed.

### For the owner to decide
- Alt-R throws a journey away at one stroke while driving, and Alt-Q quits. NOTES.md says so.
- A B that's still held down when the lock ends starts another 5 seconds.
- After Ctrl-Z and `fg`, the train runs on at once, where a small terminal would leave it paused.
- NOTES.md says that Esc counts however soon another key follows. It's lost if `[` or a capital O
  follows at once, since that's how an arrow begins. Neither is a key of the game's.

### What I tried
- **The lock, on a real terminal:** across a pause, a small terminal, Ctrl-Z and a restart, and under
  a stream of lever keys, where it lasted 5.0 seconds. It took about as long up to 1000 by 300. At
  1000 by 1000 the whole game slows down, and the lock with it.
- **Keys:** B just before and after other keys, with Ctrl and Alt and in a paste. Also the mouse,
  Esc before odd keys, and a byte that isn't UTF-8.
- **Screens:** a hill line's briefing, pause, countdown and record at 80 by 20. Also a hangup, no
  terminal, and a line's number that's too large.
- **Stopping:** all 80 combinations of slope and levers, each after 300 random drives. Only the one
  above differed from NOTES.md. With the throttle shut, each of 150,000 randomly driven trains came
  to rest near a random change of slope, and B moved none that would otherwise have stood still.
- **B's distances:** 10.8 steps from 9 a second, and about 0.1 from Crawl with no tea spilled, each at
  about 50 moments of a run.
- **Whole journeys:** 3,000 driven at random, with B, all ended and counted nine passengers. The
  tests' driver was flawless on 500 level lines and 500 hill lines.
- **What's called proved:** in a scratch copy, I made six slips at once, and every claim still held.
  A capital B was ignored, the brake was released as the lock ended, R kept the lock, a level line had
  slopes, a hill line had another number's stations, and a missed door cost 3 demerits. The program
  has none of these faults, and there's a test of each rule.
