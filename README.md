# Lowering the water sampler

A ship's live depth profile, which finds ocean layers on the way down and calls the stops for
filling sample bottles on the way up. It fills a terminal of 80 by 24 or more. Every depth is a
pressure in decibars (dbar), each of which is about a metre.

    stet build
    tmp/main practice

That lowers a frame from a simulated ship, at 16 times real speed. Watch the layers appear, and press
`u` and `y` when the winch stops at 1,000 dbar. The winch driver then goes to each stop. Press Space
whenever the screen says READY.

| Key | |
|-|-|
| `u` | End the descent, and fix the stops |
| Space | Record that the next bottle has been closed. If it wasn't ready, this asks first |
| `s` | Skip the next stop |
| `z` | Zoom in on the frame, or back out |
| ↑ ↓ | Scroll the table, and see what's in a bottle |
| `+` `-` | Change the speed of a practice cast |
| `q` | Quit |

## A real cast

    tmp/main watch plans/example.plan feed.csv station-12

The program commands neither the winch nor the bottles. You close each bottle on the deck unit.

**The feed** is a file that the deck unit's software keeps adding to, with a line at least every 2
seconds. A line has the time in seconds, the pressure, the temperature in °C, the practical salinity
and the oxygen in µmol/kg. Any of the last three may be empty.

    time,pressure,temperature,salinity,oxygen
    12.500,103.2,14.021,35.110,212.4

**The plan** gives the number of bottles, the depth band and the settling time, and then the requests
with the most important first. [plans/example.plan](plans/example.plan) shows the form. End a request
with `x2` to ask for two bottles.

| Request | Where it is |
|-|-|
| `oxygen-min`, `oxygen-max`, and the same for `salinity` and `temperature` | The lowest or highest value |
| `thermocline`, `halocline`, `oxycline` | The fastest change in temperature, salinity or oxygen |
| Any of those with a range, as in `salinity-min 300-1500` | The same, between two depths |
| `mixed-layer-base` | The first water that's over 0.2 °C from the temperature at 10 dbar |
| `surface` | 5 dbar |
| `bottom` | 2 dbar above the deepest point of the cast |
| `600 dbar`, or just `600` | That depth |

**The folder** gets `bottles.csv`, which says what each bottle was meant for and what it sampled, and
`cast.json`, which also has the profile. Both are saved after each bottle. If the program stops, run
the same command to carry on. Each cast needs its own folder and feed.

## What's proved
- Each bottle has at most one stop, and the stops run from deep to shallow. Once the ascent has
  begun, no stop changes, and nor does anything that was recorded for a bottle.
- A request whose feature was found goes short only if more important requests hold all of the other
  bottles. None gets more than it asked for. Finding the features is only tested.
- A bottle is ready exactly when the feed is live and an unbroken run of readings has kept the frame
  in the stop's band for the full settling time. Only then is it recorded as settled, with the latest
  reading. Telling whether the feed is live is only tested.
- Once the operator has begun the ascent, nothing alters the profile. Before that, a reading can't
  enter it unless it's deeper than both the reading before it and every reading already there.

The rest is only tested: reading the feed and the plan, averaging the profile, the screen and its
keys, and saving and resuming. When a record is resumed, its stops are checked against the rules on
order and priority. The layers have been tried on made-up profiles, and not on real casts.

## Where things are
| In src/ | |
|-|-|
| reading, feed, plan | The inputs |
| track, profile, features | The frame's movement, the descent, and its layers |
| allocation, schedule, cast | The bottles, and the rules of the ascent |
| archive, sheet | What's saved |
| app, view, plot, tables, countdown, look | The screen |
| main, watch, practice, ship | The two commands, and the simulated ship |
