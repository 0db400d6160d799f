# The Smallest Station

This is a terminal game about stopping a train in just the right place. Each platform is one step
wide, and you have to bring the right door to rest beside it, while the loose-coupled cars keep
bumping and stretching behind you.

```text
                                       Narrowly
                                      ▼▼  ▕▏         °
▗▄▄▄▄▄▄▄▄▖ ▗▄▄▄▄▄▄▄▄▖  ▗▄▄▄▄▄▄▄▄▖ ▗▄▄▄▄▄▄▄▄▖  ▄▄▄▄▄  ▄▄
█░░█░░█░░█ █░░█░░█░░█  █░░█░░█░░█ █░░█☺ █░░█  █░░█▄▟▄██▖
████▒▒████ ████▒▒████  ████▒▒████ ████▓▓████  █████████▌
▀▀▀▀▒▒▀▀▀▀╫▀▀▀▀▒▒▀▀▀▀╰╯▀▀▀▀▒▒▀▀▀▀╫▀▀▀▀▓▓▀▀▀▀╰╯▀▀▀▀▀▀▀▀▀▀
 ◑      ◑   ◑      ◑    ◓      ◓   ◓      ██   ◓ ◓ ◓  ◓
═══╤═══╤═══╤═══╤═══╤═══╤═══╤═══╤═══╤═══╤══██═══╤═══╤═══╤
```

A journey has five stations and nine passengers, and takes about three minutes. The aim is to let
everyone off on time, without spilling the cup of tea that's in each car.

## Your first stop
You need a UTF-8 terminal of at least 80 columns by 20 rows. Build the game, and start line 7:

    stet build
    tmp/main --line 7

The first station is Narrowly, and its passenger is in car 1. The middle of the screen says how many
steps their door has to go, and your speed is at the bottom, beside the levers.

1. Press Enter to leave the briefing, and then D twice. The throttle is at Half.
2. Two seconds later, press D again for Full.
3. With 37 steps to go, press A three times and S once. That's Shut and Light. It's safer to be a
   step or two early than late.
4. Once the speed is under 2 steps a second, press W and then D. That's Off and Crawl.
5. With half a step to go, press Space, and wait.

The door opens, and the passenger gets off with about 10 seconds in hand and all four cups full. The
heading then names the next station. Press Space to release the brake and drive on, or Q twice to
leave the game.

## Playing
Without `--line`, you get a new line each time. Add `--hills` for a hill line.

| Key | What it does |
|-|-|
| → ← or D A | Opens and closes the throttle: Shut, Crawl, Half, Full |
| ↓ ↑ or S W | Applies and eases the brake: Off, Light, Firm, Full |
| Space | Shuts the throttle and brakes fully. Pressed again after three quarters of a second, it releases the brake |
| B | The emergency brake. Shuts the throttle, brakes fully at once, and locks the levers for 5 seconds |
| P, Esc or Q | Pauses. From there, Enter carries on, R starts again and Q quits |
| Ctrl-Z | Suspends the game. After `fg`, a journey that you were driving is paused |
| H | On the briefing or the record, swaps between the level line and the hill line |

On a level line, every stop goes much like the first. Start on Half, since Full from rest spills the
tea, and then open up to Full, or you'll be late. Slow down on Light, and crawl up to the platform.
The cars run on after the engine has stopped, so press Space early: about half a step for car 1, and
two steps for car 4. There's no reverse, so take a station's doors in order from the front.

The journey ends with a record of lateness, missed doors and spilled tea. A second late is 1
demerit, a spoon of tea is 1, and a missed door is 30. With none at all, the verdict is "Flawless".

**Space** releases the brake only if the last Space was at least three quarters of a second before,
in the journey's time. Any sooner, it sets the levers to Shut and Full, or leaves them there, so
holding it down keeps the brake on. The other lever keys work at once. A held key can't be told from
quick presses, so if your keyboard waits longer than that before repeating, its first repeat
releases the brake, and the next puts it back on.

**B** is a last resort. From 9 steps a second on the level, it stops the engine in about 11 steps
where Space takes 17, and spills more tea. The cars still get the brake one after another. When the
lock ends, the levers stay at Shut and Full until you move them.

**If the terminal is too small,** the game stops and only asks for room, and the journey stays
paused until you carry on. But if the terminal stalls, as over a bad connection, the journey runs on
while it shows nothing. The keys have to come from the terminal, and can't come from a pipe.

## Hill lines
Hill line 7 has line 7's stations, distances and passengers, with 4 more seconds for each station.
Each station has a different one of these slopes, in an order that the line's number fixes.

| Slope | Mark | Track | Steps a second gained each second | Steps to stop on Light, from 9 a second |
|-|-|-|-|-|
| steep climb | ↗↗ | `//══//══` | −0.4 | about 25 |
| climb | ↗ | `/═══/═══` | −0.2 | about 29 |
| level | → | `╤═══╤═══` | 0 | about 34 |
| fall | ↘ | `\═══\═══` | 0.2 | about 40 |
| steep fall | ↘↘ | `\\══\\══` | 0.4 | about 50 |

A station's slope runs from 30 steps past the platform before, or from 30 steps ahead of where the
engine starts, to 30 steps past its own. The heading names it, and a post stands at each change.
Each vehicle feels the slope under its own middle, whose mark is beside its name among the gauges.

- **On a fall,** the throttle won't hold you back, so brake early and dab Light to keep to a crawl.
  Keep the brake on at the platform, or the train rolls away. Start again on Crawl, as the cars are
  bunched.
- **On a climb,** the cars run on less, so stop later. If a door is a little past, release the brake
  with the throttle shut, and the cars roll back until their couplings are taut. The engine never
  rolls back. After a hard stop it can edge forward, which can lose a door at the very limit of
  reach.

## What's proved
`stet prove` shows that these hold however the train is driven.

**The train**
- No coupling stretches beyond its slack, and no car runs into the one ahead.
- Each car's brake has the pressure that the vehicle ahead had a fixed number of ticks before.
- The engine's brake is full on throughout the emergency brake's lock. Otherwise it moves toward the
  lever's setting by one unit a tick.
- The throttle never slows the engine, and the engine never rolls backward.

**A train whose vehicles aren't pushing or pulling each other**

These hold while no buffer or coupling is acting, and the engine isn't being kept from rolling back.
- Only the engine is pulled. Each vehicle feels just its own brake, the rolling drag and the slope
  under its middle.
- With the throttle shut and at least Light on every vehicle, each one slows down on any slope, and
  a standing train stays put.

**The levers**
- Each notch of the brake has more pressure than the last. Each notch of the throttle has more pull,
  and a higher top speed.
- While you're driving, B locks the levers at Shut and Full, and nothing else does.
- The lock lasts 5 seconds of the journey's time, so a pause or a small terminal doesn't change it.
  Until it's over, no key moves that journey's levers.
- A Space that comes under three quarters of a second after the last, in the journey's time, leaves
  the levers at Shut and Full. One that the lock refuses doesn't count.

**Doors and passengers**
- A door is open only while its own car is still and its doorway overlaps the platform. A waiting
  passenger's door opens as soon as that's so.
- Each passenger that a station lists starts aboard, and is counted once, as off or as missed.
- A passenger gets off only when their own door has been open for the full time.
- A door is missed only when it can never reach the platform again.
- A tick ends the journey just when everyone is off or missed.

**Tea and the record**
- Until the journey ends, a cup that isn't empty spills just when its own car is jolted over the
  limit. What it loses is put down to the next station.
- The cups are topped up as each station is finished with, and at no other time.
- The record's totals are the sums of the stations' whole seconds of lateness, missed doors and
  spilled tea. The verdict is "Flawless" just when all three are 0.

**The line**
- It has five stations, which are more than a train's length apart.
- Its hill line has the same stations, with 4 more seconds for each, and each station's slope lies
  where this page says. A level line's track has no slopes.

**The positions that are worked out for the picture**
- A stopped car's door lines up with the platform just when the two really overlap.
- A stopped vehicle's middle is over the step of track that it's really on.
- The whole train fits in 80 columns.
- The engine keeps its column. The ground and the platforms slide by as far as it goes, to within a
  column, and never the wrong way.
- The distance to go is the least that would bring the door to the platform.

**A small terminal and Ctrl-Z**
- Under 80 columns or 20 rows, nothing about the journey or the levers changes, whatever is pressed,
  and the game never asks to be suspended.
- At such a size, or at Ctrl-Z, a journey that was being driven is paused, and one that had ended
  goes to its record. No other size pauses it, and Ctrl-Z changes nothing else about the game.
- The briefing, a pause and the record stay as they are until a key is pressed.

The proofs take the game's numbers as given. Overflow and indexes are checked at run time, and the
proofs say nothing of a call that fails such a check.

## What's only tested
`stet test --scripts` tries these on examples and on generated inputs.

**That a journey can be flawless**
- A scripted driver makes no mistake on any of the 4,536 legs that lines are made of, nor on some
  whole lines that it drives by the real keys. That's every length of run with every choice of
  doors, but not every order that legs can come in.
- On hills, it drives each leg on some hill line, and the shortest on every slope, coming from every
  other. slow/hill_legs.sh does that for them all.
- It knows exact distances and speeds, and reacts within a tick. On hill lines it also foresees just
  where Space would stop the train. So it doesn't show how hard a person finds the game.
- The first stop above is driven by what the screen shows, with up to 0.3 seconds to react.

**The train**
- The game's numbers are right, such as 20 ticks to a second, the brake's 6 ticks from car to car, a
  door's 24 ticks, the slopes' gains and the limit on a jolt.
- The cars bunch up and rebound, and the stopping distances are the ones on this page.
- A train that's bunched or taut, as a moving one usually is, feels just its pull, its brakes and
  the slopes.
- The train comes to rest just when its brakes beat its pull, at each setting of the levers. A slope
  adds to the pull or takes from it, and NOTES.md has the one setting that's too close to call.
- With the throttle shut, every notch stops the train and holds it, on each slope and across each
  change of slope.
- Two recorded journeys, one on the level and one on hills, end in the same place with the same
  record.

**The keys**
- Each key does its own job on each screen, and in quick pairs. No key brings the record up before
  the journey has ended.
- A first Space brakes, and a later one releases the brake.
- A capital B works too, and a key that the lock refuses does nothing later. The levers stay put
  when the lock ends, and starting again clears it.

**The line and the record**
- You get the line that you ask for, and its timetable leaves a careful driver under 10 seconds in
  hand at each station on the level.
- A hill line's five slopes differ, and can come in any order.
- Each fault costs the demerits above, the other verdicts follow from those, and the record prints
  the right figures.

**The screens**
- Tests read the drawn picture for each kind of door, every platform of a line, the ruler, the
  advice on each slope, the gauges, the lock's countdown, the smoke, the record and the request for
  room. They also read the slopes' names, marks, track and posts.
- They find the whole train, the clock, the ruler, both levers and the slopes at 16 sizes from 80 by
  20 up.
- The only colors that they check are a waiting door's, the countdown's and the clock's.

**The terminal**
- The game reads its options and the terminal's size, and starts, resizes and quits on a terminal.
- A key that's pressed without room does nothing later.
- Ctrl-Z is recognized, and gives the terminal to the shell. A key that's typed before the screen is
  back does nothing. Suspending is tested on a simulated terminal.

## Where things are
SPEC.md is the brief, and NOTES.md has the rules that must always hold.

| In src/ | What it has |
|-|-|
| units, consist, brake, track, train | The train, the slopes and how it moves |
| levers | The throttle's notches, and the rules of Space and the emergency brake |
| door, tea, route, journey, record | The lines, and the rules of a journey |
| camera, landscape, scene, signs, cab | The picture and the instruments |
| app, view, main | The state of a game, the whole screen and the terminal |
| keys, notices, briefing | The levers' keys, and the briefing, the pause and the record |
| interruptions | A small terminal and Ctrl-Z |
| promises | The claims that are proved of the view |

A module's tests are in it, or in the .tests file of the same name. playthrough.tests plays whole
stops and journeys, and the tests share player, driver, legs and fixtures. The scripts in test/ run
the built program, and the one in slow/ is run by hand, since it takes several minutes.
