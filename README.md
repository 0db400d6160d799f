# The Smallest Station

A terminal game. Stop a loose-coupled train with the right door beside a platform one step wide,
while the cars keep bumping and stretching behind you.

```text
                                       Narrowly
                                      ▼▼  ▕▏         °
▗▄▄▄▄▄▄▄▄▖ ▗▄▄▄▄▄▄▄▄▖  ▗▄▄▄▄▄▄▄▄▖ ▗▄▄▄▄▄▄▄▄▖  ▄▄▄▄▄  ▄▄
█░░█░░█░░█ █░░█░░█░░█  █░░█░░█░░█ █░░█☺ █░░█  █░░█▄▟▄██▖
████▒▒████ ████▒▒████  ████▒▒████ ████▓▓████  █████████▌
▀▀▀▀▒▒▀▀▀▀╫▀▀▀▀▒▒▀▀▀▀╰╯▀▀▀▀▒▒▀▀▀▀╫▀▀▀▀▓▓▀▀▀▀╰╯▀▀▀▀▀▀▀▀▀▀
 ◑      ◑   ◑      ◑    ◓      ◓   ◓      ██   ◓ ◓ ◓  ◓
═══╤═══╤═══╤═══╤═══╤═══╤═══╤═══╤═══╤═══╤══██═══╤═══╤═══╤
```

A journey has five stations and nine passengers, and takes about three minutes. It ends with a
record of lateness, missed doors and spilled tea.

## Playing
It needs a UTF-8 terminal of at least 80 by 20. In a smaller one it stops and asks for room, and
the journey stays paused until you carry on.

    stet build
    tmp/main             # a new line
    tmp/main --line 7    # the same line every time

| Key | What it does |
|-|-|
| → ← or D A | Opens and closes the throttle: Shut, Crawl, Half, Full |
| ↓ ↑ or S W | Applies and eases the brake: Off, Light, Firm, Full |
| Space | Shuts the throttle and brakes fully. Pressed again, it releases the brake |
| P, Esc or Q | Pauses. From there, R starts again and Q quits |

There's no reverse, so take the doors in order from the front. Start on Half, slow down on Light,
crawl up to the platform, and press Space early: about half a step for car 1, and two steps for car 4.

## What's proved
These hold however the train is driven.
- **Doors.** A door is open only while its own car is still and its doorway overlaps the platform,
  and a waiting passenger's opens as soon as that's so.
- **Couplings.** None stretches beyond its slack, and no car runs into the one ahead.
- **The brake.** Each car's has the pressure that the vehicle ahead had a fixed number of ticks
  before, and the engine's moves toward the handle's by one unit a tick. With no buffer or coupling
  acting, only the engine is pulled, and each vehicle is slowed by just its own pressure and the
  rolling drag. A train that's bunched or taut, as it usually is when moving, is only tested.
- **The levers.** Each notch of the brake has more pressure than the last, and each of the throttle
  has more pull and a higher top speed.
- **Passengers.** Each one that a station lists starts aboard, and is counted once, as off or as
  missed. They get off only when their own door has been open for the full time, and it's missed
  only when it can never reach the platform again. A tick ends the journey just when all are off or
  missed. That no key brings the record up sooner is only tested.
- **Tea.** Until the journey ends, a cup that isn't empty spills just when its own car is jolted
  over the limit. What it loses is put down to the next station, and the record's total is the sum
  of the stations'. The cups are topped up as each station is finished with, and at no other time.
- **The record** adds up each station's whole seconds of lateness and its missed doors. The verdict
  is "Flawless" just when there are none of either, and no tea was spilled. The other verdicts and
  the printing of the figures are only tested.
- **The picture.** The columns worked out for a stopped car's door overlap the platform's just when
  the two really overlap, and no door's or vehicle's are off the side of an 80-column screen. The
  distance to go is the least that would bring the door to the platform. The engine keeps its
  column, and the ground and the platforms slide by as far as it goes, to within a column, and never
  the wrong way. Drawing all of these is only tested.
- **A small terminal.** Under 80 columns or 20 rows, nothing about the journey or the levers
  changes, whatever is pressed. A journey that was being driven is paused, and one that had ended
  goes to its record. No other size pauses it. The briefing, a pause and the record stay as they are
  until a key is pressed. Reading the terminal's size is only tested, and so is that a key pressed
  without room does nothing later.
- **The line** has five stations, which are more than a train's length apart.

The proofs take the game's numbers as given, such as the brake's 6 ticks, a door's 24 and the limit
on a jolt. Tests check those.

## What's only tested
- **That a journey can be flawless.** A scripted driver makes no mistake on any of the 4,536 legs
  that lines are made of, nor on some whole lines that it drives by the real keys. That's every
  length of run with every choice of doors, but not every order that legs can come in. It knows
  exact distances and speeds, and reacts within a tick, so it doesn't show how hard a person finds
  the game.
- **The feel of the train:** the bunching, the rebound and the stopping distances.
- **That the train comes to rest** just when its brakes beat its pull, at each setting of the levers.
- **The screens.** Tests read the drawn picture for each kind of door, every platform of a line, the
  ruler, the gauges, the record and the request for room. They find the whole train, the clock, the
  ruler and both levers at 16 sizes from 80 by 20 up. The only color that they check is a waiting
  door's.
- **The keys** on each screen and in quick pairs, the timetable, and starting, resizing and quitting
  on a terminal.

Overflow and indexes are checked at run time, and the proofs say nothing of a call that fails such
a check.

## Where things are
| In src/ | What it has |
|-|-|
| units, consist, brake, train | The train and how it moves |
| door, tea, route, journey, record | The rules of a journey |
| camera, landscape, scene, signs, cab | The picture and the instruments |
| app, view, main | The screens, the keys and the terminal |
