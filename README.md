# The Smallest Station

A terminal game. Stop a loose-coupled train with the right door beside a platform one step wide,
while the cars keep bumping and stretching behind you.

```text
                                       Narrowly
                                      ▼▼  ▕▏         °
▗▄▄▄▄▄▄▄▄▖ ▗▄▄▄▄▄▄▄▄▖  ▗▄▄▄▄▄▄▄▄▖ ▗▄▄▄▄▄▄▄▄▖  ▄▄▄▄▄  ▄▄
█░░█░░█░░█ █░░█░░█░░█  █░░█░░█░░█ █░░█☺ █░░█  █░░█▄▟▄██▖
████▒▒████ ████▒▒████  ████▒▒████ ████▓▓████  █████████▌
▀▀▀▀▒▒▀▀▀▀╫▀▀▀▀▒▒▀▀▀▀╰╯▀▀▀▀▒▒▀▀▀▀╫▀▀▀▀▓▓▀▀▀▀╰╯▀▀▀▀▀▀▀▀▀▀
 ◑      ◑   ◑      ◑    ◓      ◓   ◓      ██   ◓ ◓ ◓  ◓
═══╤═══╤═══╤═══╤═══╤═══╤═══╤═══╤═══╤═══╤══██═══╤═══╤═══╤
```

A journey has five stations and nine passengers, and takes about three minutes. It ends with a
record of lateness, missed doors and spilled tea.

## Playing
It's laid out for a UTF-8 terminal of 80 by 24 or more.

    stet build
    tmp/main             # a new line
    tmp/main --line 7    # the same line every time

| Key | What it does |
|-|-|
| → ← or D A | Opens and closes the throttle: Shut, Crawl, Half, Full |
| ↓ ↑ or S W | Applies and eases the brake: Off, Light, Firm, Full |
| Space | Shuts the throttle and brakes fully. Pressed again, it releases the brake |
| P, Esc or Q | Pauses. From there, R starts again and Q quits |

There's no reverse, so take the doors in order from the front. Start on Half, slow down on Light,
crawl up to the platform, and press Space early: about half a step for car 1, and two steps for car 4.

## What's proved
These hold however the train is driven.
- A door is open only while its own car is still and its doorway overlaps the platform.
- No coupling stretches beyond its slack, and no car runs into the one ahead.
- Each car's brake has the pressure that the vehicle ahead had six ticks before, and the engine's
  moves toward the handle's by one unit a tick. How that pressure slows a car is only tested.
- Once the journey has begun, no passenger appears, vanishes or is counted twice. They get off only
  through their own open door, and it's missed only when it can never reach the platform again.
- The columns worked out for a stopped car's door overlap the platform's just when the two really
  overlap. Drawing them there is only tested.
- A cup spills only at a jolt over the limit, and loses just what it spills. Measuring the jolt and
  adding up the record are only tested.

## What's only tested
The bunching and rebound, the stations and their timetable, the record, the keys and the screens. A
scripted driver finishes generated lines on time, with no door missed and no tea spilled. Overflow
and indexes are checked at run time.

## Where things are
| In src/ | What it has |
|-|-|
| units, consist, brake, train | The train and how it moves |
| door, tea, route, journey, record | The rules of a journey |
| camera, landscape, scene, signs, cab | The picture and the instruments |
| app, view, main | The screens, the keys and the terminal |
