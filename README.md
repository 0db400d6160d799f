# The Smallest Station

A terminal game. Stop a loose-coupled train with the right door beside a platform one step wide,
while the cars keep bumping and stretching behind you.

```text
                                       Narrowly
                                      ▼▼  ▕▏         °
▗▄▄▄▄▄▄▄▄▖ ▗▄▄▄▄▄▄▄▄▖  ▗▄▄▄▄▄▄▄▄▖ ▗▄▄▄▄▄▄▄▄▖  ▄▄▄▄▄  ▄▄
█░░█░░█░░█ █░░█░░█░░█  █░░█░░█░░█ █░░█☺ █░░█  █░░█▄▟▄██▖
████▒▒████ ████▒▒████  ████▒▒████ ████▓▓████  █████████▌
▀▀▀▀▒▒▀▀▀▀╫▀▀▀▀▒▒▀▀▀▀╰╯▀▀▀▀▒▒▀▀▀▀╫▀▀▀▀▓▓▀▀▀▀╰╯▀▀▀▀▀▀▀▀▀▀
 ◑      ◑   ◑      ◑    ◓      ◓   ◓      ██   ◓ ◓ ◓  ◓
═══╤═══╤═══╤═══╤═══╤═══╤═══╤═══╤═══╤═══╤══██═══╤═══╤═══╤
```

A journey has five stations and nine passengers, and takes about three minutes. It ends with a
record of lateness, missed doors and spilled tea.

## Playing
It needs a UTF-8 terminal of at least 80 by 20. In a smaller one it stops and asks for room, and
the journey stays paused until you carry on. But if the terminal stalls, as over a bad connection,
the journey runs on while it shows nothing. The keys have to come from the terminal, and can't come
from a pipe.

    stet build
    tmp/main             # a new line
    tmp/main --line 7    # the same line every time
    tmp/main --hills     # a hill line, with or without --line

| Key | What it does |
|-|-|
| → ← or D A | Opens and closes the throttle: Shut, Crawl, Half, Full |
| ↓ ↑ or S W | Applies and eases the brake: Off, Light, Firm, Full |
| Space | Shuts the throttle and brakes fully. Pressed again after three quarters of a second, it releases the brake |
| B | The emergency brake. Shuts the throttle, brakes fully at once, and locks the levers for 5 seconds |
| P, Esc or Q | Pauses. From there, R starts again and Q quits |
| Ctrl-Z | Suspends the game. After `fg`, a journey that you were driving is paused |
| H | On the briefing or the record, swaps between the level line and the hill line |

There's no reverse, so take the doors in order from the front. On a level line, start on Half, slow
down on Light, crawl up to the platform, and press Space early: about half a step for car 1, and two
steps for car 4.

Space releases the brake only if the last Space was at least three quarters of a second before, in
the journey's time. Any sooner, it sets the levers to Shut and Full, or leaves them there, so holding
it down keeps the brake on. The other lever keys work at once. A held key can't be told from quick
presses, so if your keyboard waits longer than that before repeating, its first repeat releases the
brake, and the next puts it back on.

B is a last resort. From 9 steps a second on the level, it stops the engine in about 11 steps where
Space takes 17, and spills more tea. The cars still get the brake one after another. When the lock
ends, the levers stay at Shut and Full until you move them.

## Hill lines
Hill line 7 has line 7's stations, distances and passengers, with 4 more seconds for each station.
Each station has a different one of these slopes, in an order that the line's number fixes.

| Slope | Mark | Track | Steps a second gained each second | Steps to stop on Light, from 9 a second |
|-|-|-|-|-|
| steep climb | ↗↗ | `//══//══` | −0.4 | about 25 |
| climb | ↗ | `/═══/═══` | −0.2 | about 29 |
| level | → | `╤═══╤═══` | 0 | about 34 |
| fall | ↘ | `\═══\═══` | 0.2 | about 40 |
| steep fall | ↘↘ | `\\══\\══` | 0.4 | about 50 |

A station's slope runs from 30 steps past the platform before, or from 30 steps ahead of where the
engine starts, to 30 steps past its own. The heading names it, and a post stands at each change. Each
vehicle feels the slope under its own middle, whose mark is beside its name among the gauges.

- **On a fall,** the throttle won't hold you back, so brake early and dab Light to keep to a crawl.
  Keep the brake on at the platform, or the train rolls away. Start again on Crawl, as the cars are
  bunched.
- **On a climb,** the cars run on less, so stop later. If a door is a little past, release the brake
  with the throttle shut, and the cars roll back until their couplings are taut. The engine never
  rolls back. After a hard stop it can edge forward, which can lose a door at the very limit of reach.

## What's proved
These hold however the train is driven.
- **Doors.** A door is open only while its own car is still and its doorway overlaps the platform,
  and a waiting passenger's opens as soon as that's so.
- **Couplings.** None stretches beyond its slack, and no car runs into the one ahead.
- **The brake.** Each car's brake has the pressure that the vehicle ahead had a fixed number of ticks
  before. The engine's is full on throughout the emergency brake's lock. Otherwise it moves toward
  the lever's setting by one unit a tick.
- **The emergency brake.** While you're driving, B locks the levers at Shut and Full, and nothing else
  does. The lock lasts 5 seconds of the journey's time, so a pause or a small terminal doesn't change
  it. Until it's over, no key moves the levers. These parts are only tested: a capital B works too,
  a refused key does nothing later, the levers stay put when the lock ends, starting again clears
  the lock, and the screen counts it down.
- **Space.** Under three quarters of a second after the last Space, in the journey's time, another
  leaves the levers at Shut and Full. One that the lock refuses doesn't count. That a first Space
  brakes, and that a later one releases, is only tested.
- **Slopes.** Each station's slope lies where this page says. The throttle never slows the engine, and
  the engine never rolls backward.
- **Pulling and stopping.** Only the engine is pulled. Each vehicle feels just its own brake, the
  rolling drag and the slope under its middle. With the throttle shut and at least Light on every
  vehicle, each one slows down on any slope, and a standing train stays put. All this is proved only
  while no buffer or coupling is acting, and the engine isn't being kept from rolling backward. A
  moving train is usually bunched or taut, and then it's only tested.
- **The levers.** Each notch of the brake has more pressure than the last, and each of the throttle
  has more pull and a higher top speed.
- **Passengers.** Each one that a station lists starts aboard, and is counted once, as off or as
  missed. They get off only when their own door has been open for the full time, and it's missed
  only when it can never reach the platform again. A tick ends the journey just when all are off or
  missed. That no key brings the record up sooner is only tested.
- **Tea.** Until the journey ends, a cup that isn't empty spills just when its own car is jolted
  over the limit. What it loses is put down to the next station, and the record's total is the sum
  of the stations'. The cups are topped up as each station is finished with, and at no other time.
- **The record** adds up each station's whole seconds of lateness and its missed doors. The verdict
  is "Flawless" just when there are none of either, and no tea was spilled. What each fault costs in
  demerits, the other verdicts and the printing of the figures are only tested.
- **The picture.** A stopped car's door lines up with the platform just when the two really overlap,
  and a stopped vehicle's middle is over the step of track that it's really on. The whole train fits
  in 80 columns. The engine keeps its column, while the ground and the platforms slide by as far as
  it goes, to within a column, and never the wrong way. The distance to go is the least that would
  bring the door to the platform. These are proved of the positions that are worked out. Drawing them
  is only tested.
- **A small terminal.** Under 80 columns or 20 rows, nothing about the journey or the levers
  changes, whatever is pressed. A journey that was being driven is paused, and one that had ended
  goes to its record. No other size pauses it. The briefing, a pause and the record stay as they are
  until a key is pressed. Reading the terminal's size is only tested, and so is that a key pressed
  without room does nothing later.
- **Ctrl-Z.** A journey that was being driven is paused, one that had ended goes to its record, and
  nothing else about the game changes. It then stays so until a key is pressed. In a small terminal,
  the game never asks to be suspended. These parts are only tested: recognizing the key, giving the
  terminal to the shell, and that a key typed before the screen is back does nothing.
- **The line** has five stations, which are more than a train's length apart. Its hill line has the
  same ones, each with a slope and 4 more seconds. These parts are only tested: a level line has no
  slopes, a hill line's five differ and can come in any order, and you get the line that you ask for.

The proofs take the game's numbers as given, such as 20 ticks to a second, the brake's 6 ticks, a
door's 24, the slopes' gains and the limit on a jolt. Tests check those.

## What's only tested
- **That a journey can be flawless.** A scripted driver makes no mistake on any of the 4,536 legs
  that lines are made of, nor on some whole lines that it drives by the real keys. That's every
  length of run with every choice of doors, but not every order that legs can come in. It knows
  exact distances and speeds, and reacts within a tick, so it doesn't show how hard a person finds
  the game. On hill lines it also foresees just where Space would stop the train. The tests drive
  each leg on some hill line, and the shortest on every slope, coming from every other.
  slow/hill_legs.sh does that for them all.
- **That a journey without B is as it was** before there was an emergency brake. One level journey and
  one on hills are compared with the figures from then.
- **The feel of the train:** the bunching, the rebound and the stopping distances.
- **That the train comes to rest** just when its brakes beat its pull, at each setting of the levers.
  A slope adds to the pull or takes from it, and NOTES.md has the one setting that's too close to
  call. With the throttle shut, every notch stops and holds it on each slope and across each change.
- **The screens.** Tests read the drawn picture for each kind of door, every platform of a line, the
  ruler, the advice on each slope, the gauges, the smoke, the slopes' names, marks, track and posts,
  the record and the request for room. They find the whole train, the clock, the ruler, both levers
  and the slopes at 16 sizes from 80 by 20 up. The only colors that they check are a waiting door's
  and the countdown's.
- **The keys** on each screen and in quick pairs, the timetable, and starting, resizing and quitting
  on a terminal. Suspending is tested on a simulated one.

Overflow and indexes are checked at run time, and the proofs say nothing of a call that fails such
a check.

## Where things are
| In src/ | What it has |
|-|-|
| units, consist, brake, track, train | The train, the slopes and how it moves |
| door, tea, route, journey, record | The rules of a journey |
| camera, landscape, scene, signs, cab | The picture and the instruments |
| app, view, main | The screens, the keys and the terminal |
