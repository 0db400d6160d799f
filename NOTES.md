# Notes

## Open questions
- **Can the train reverse?** SPEC.md names only a throttle and a brake, so it can't. A door that
  overshoots is missed, unless the slack brings it back.
- **Who opens a door?** SPEC.md doesn't give the player that job, so a passenger opens their own as
  soon as they may.

## What must always hold
1. A door is open only while its own car is still and its doorway overlaps the platform.
2. No coupling stretches beyond its slack, and no car runs into the one ahead.
3. The brake reaches the cars one after another, a fixed number of ticks apart.
4. Every passenger is counted once: they step off through their own open door, or it's missed.
5. When a car has stopped, its door is drawn at the platform if and only if it is at the platform.
6. Tea is spilled only by a jolt, and the record counts just what left the cups.
7. A good driver can finish any journey on time, with no door missed and no tea spilled.
