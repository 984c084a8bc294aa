# Lowering the water sampler

A ship's live depth profile, which finds ocean layers on the way down and calls the stops for
filling sample bottles on the way up. It fills a terminal of 80 by 24 or more. Every depth is a
pressure in decibars (dbar), each of which is about a metre.

    stet build
    tmp/main practice

That lowers a frame from a simulated ship, at 16 times real speed. Watch the layers appear, and press
`u` and `y` when the winch stops at 1,000 dbar. The winch driver then goes to each stop. Press Space
whenever the screen says READY. Two bottles are kept spare, so you can try `a` and `x`.

| Key | |
|-|-|
| `r` | Start the profile again, as after a soak. It's only offered on the way down |
| `u` | End the descent, and set the requests' stops |
| Space | Record that the next bottle has been closed. If it wasn't ready, this asks first. So does a Space that may have waited over a second while the screen stood still, and `y` then records no reading. A Space within a second of the last is ignored |
| `s` | Skip the next stop |
| `a` | Add a stop for a spare bottle, on the way up. Type its depth, and press Enter, or Escape to cancel |
| `m` | Move the next stop, on the way up. Type its new depth, as for `a` |
| `x` | Mark a misfire: the selected bottle if that's closed, and otherwise the one closed last |
| `z` | Zoom in on the frame, or back out |
| ↑ ↓ | Scroll the table, and see what's in a bottle |
| `+` `-` | Change the speed of a practice cast |
| `q` | Quit |

## A real cast

    tmp/main watch plans/example.plan feed.csv station-12

The program commands neither the winch nor the bottles. You close each bottle on the deck unit.
Fire it by the number that the screen gives, since bottles may close out of their numbers' order.

**The feed** is a file that the deck unit's software keeps adding to, with a line at least every 2
seconds. A line has the time in seconds, the pressure, the temperature in °C, the practical salinity
and the oxygen in µmol/kg. Any of the last three may be empty.

    time,pressure,temperature,salinity,oxygen
    12.500,103.2,14.021,35.110,212.4

**The plan** gives the number of bottles, the depth band and the settling time, and then the requests
with the most important first. [plans/example.plan](plans/example.plan) shows the form. End a request
with `x2` to ask for two bottles. `reserve 2` keeps the two highest bottles spare, and the requests
share the rest.

| Request | Where it is |
|-|-|
| `oxygen-min`, `oxygen-max`, and the same for `salinity` and `temperature` | The lowest or highest value |
| `thermocline`, `halocline`, `oxycline` | The fastest change in temperature, salinity or oxygen |
| Any of those with a range, as in `salinity-min 300-1500` | The same, from just the water between two depths. That needs at least six decibars with a value |
| `mixed-layer-base` | The first water that's over 0.2 °C from the temperature at 10 dbar |
| `surface` | 5 dbar |
| `bottom` | 2 dbar above the deepest point of the cast |
| `600 dbar`, or just `600` | That depth |

**The start.** The readings can't say where a cast begins, so you do. Press `r` and `y` when the frame
is back at the surface after its soak, or if the profile holds a false depth or the last station's
cast. A feed that starts again is otherwise taken as more of the same cast.

**A copied feed.** From when a feed starts again until its first new reading, lines that have already
been read count for nothing. They don't make it live, or change the settling time or the profile.

**An added stop** goes to the lowest-numbered spare, with the request `extra`. A skipped bottle isn't
spare. Its depth is a whole number from 1 to the profile's deepest decibar, and can't be deeper than
the stop of a closed bottle. It's called in its place by depth, after any that remain at that depth,
and time that the frame has already spent in its band counts. The table lists the stops in the order
that they're taken.

**A moved stop** keeps its bottle and its request, and needs no spare. Its new depth has the same
limits as an added stop's, and may be outside the request's range. Any kind of stop can be moved while
it's next, and more than once. It's called in its place by depth, so if you move it above another that
remains, that one is next, and the first can't be moved back until it's next again. Time that the frame
has already spent in the new band counts. The sheet's `target` has the new depth, and so does the
bottle's replacement if it misfires.

**A misfire** is marked for good. The bottle's status and readings stay as recorded, and the sheet has
`yes` under `misfired`. You're then offered a spare to replace it. That adds a stop by the rules above,
with the same request and depth, and its row has the failed bottle's number under `replaces`. For a
bottle that's already marked, `x` offers just the replacement. None is replaced twice, but a
replacement can itself misfire and be replaced.

**The folder** gets `bottles.csv`, which says what each bottle was meant for and what it sampled, and
`cast.json`, which also has the profile. Both are saved after each bottle, added stop, move and
misfire. After an `r`, it also gets `restart.json`, which says where in the feed the profile begins. A
feed with one of those three names is refused, wherever it is. If the program stops, run the same
command to carry on. Each cast needs its own folder. A bottle, an added stop, a move, a mark or an `r`
is safe once the screen no longer says "Not saved".

If the folder is deleted, renamed or replaced after a save, the screen says "Not saved" within 3
seconds, and nothing is saved into one that has taken its name. Put it back, and saving carries on. If
it's still gone at the end, any bottle sheet is printed and the exit code is 1.

## Limits
- A false pressure partway down enters the profile if it lasts until the frame could have sunk there.
  It hides the water above it, and can put `bottom` below the seabed. `r` throws it out only along
  with the rest of the profile.
- If the feed's disk hangs or fails just when `r` is confirmed, all that the feed has when it's next
  read is left out, unless it has been replaced. That can lose real water. If the file is just
  missing, only what had been read is left out.
- The descent isn't saved, but rebuilt from the feed. If both the deck unit's file and the program are
  started again on the way down, the profile has only what's in the new file.
- A repeat can't be recognised if this run of the program hadn't read the line, so don't start the
  program during a copy. Nor can it if it comes after a new or altered reading, or is added to a feed
  that hasn't started again. Such lines pass for new ones, and can give READY. The other way round, a
  new cast's first lines are passed over for as long as they're exactly like lines already read.
- The program keeps 8 bytes for each line that it has read, which is 17 MB a day at 24 lines a second.
- A closed bottle counts by its stop, and not by where it really closed. So if the bottle for 80 dbar
  is closed unsettled at 30, a stop can still be added at 70 or moved there, which takes that sample
  back down.
- A layer inside a gap in the descent, or within two readings of its edge, can't be known, and nothing
  warns of one. The program chooses among the depths that were measured, so it may give a lesser layer
  or none. A mixed layer that ends in a gap gets one of the first depths below it. A cline is still
  found across two missing decibars, or in readings that are sparse throughout, at a depth beside it.
- If a sensor fails, an extreme may be found where it failed.
- The feed's header isn't read, so nothing notices if two columns are swapped.
- A line is taken to be as new as its arrival. If the feed runs late, READY is that far behind too.
- A Space that waited up to a second is judged when it's used. So a bottle closed up to a second early
  can count as settled, and its reading can be from that much later. A delay before the key reaches
  this computer, as over a network, can't be seen at all.
- A disk that hangs just as a saved file is being renamed stops the screen, so keep the folder on a
  local one.
- A folder that's deleted isn't made again, and a copy of it counts as another folder. Files that are
  deleted or changed inside the folder aren't noticed, and are only written again at the next save.

## What's proved
**The stops**
- Each bottle has at most one stop, and the remaining stops run from deep to shallow. Once the ascent
  has begun, no key or reading changes a stop's bottle or request, the depth of one that's closed or
  skipped, or a recorded status or reading, or takes a misfire's mark off.
- The ascent begins with the stops that were on offer, and those are always up to date with the
  profile. Each is at the depth where its request's feature was located, and none has a bottle from
  the reserve.
- As the ascent begins, no request has more bottles than it asked for. One whose feature was found has
  fewer only if more important requests hold all of the other bottles outside the reserve.
- As the ascent begins, no stop is deeper than the profile, or outside its request's range. The
  surface and fixed depths are where the table above says, and the bottom is 2 dbar above the
  profile's end.
- Two profiles with the same values in a request's range give it the same answer, unless one is empty.
- Whether a layer or the mixed layer's base is found, and at what depth, is only tested, on made-up
  profiles. So is that missing readings make no false one. No real cast has been tried.

**The spares and moves**
- No stop is added or moved deeper than the profile, or than the stop of a closed bottle.
- A stop is added only when the operator confirms it, and then exactly if its depth is allowed, there's
  a spare, and no bottle would be replaced twice. It gets the lowest-numbered spare, and comes after
  all that remain at its depth or below. A replacement has the request and depth of the bottle that it
  replaces.
- A stop is moved only when the operator confirms it, and then exactly if its new depth is allowed.
  Only the next stop's depth changes, and any remaining stops that are then deeper go ahead of it. No
  other stop changes, nor the number of spares, nor anything that has been recorded.
- Only the bottle that the operator confirms is marked as misfired. That a marked bottle was closed,
  and that a replaced one was marked, are checked on every call.
- Which bottle `x` asks about, when a question is offered, and reading the typed depth are only tested.

**The calls**
- A bottle is ready exactly when the feed is live and an unbroken run of readings has kept the frame
  in the stop's band for the full settling time. Only then is it recorded as settled, with the latest
  reading. Until then, the distance to the stop and the time left to settle are exact.
- Only a reading makes the feed live, and for no more than 3 seconds. Every reading that's taken from
  the feed counts. Reading the file, and telling which of its lines are new, are only tested. So is
  passing over the lines of a feed that's written again.
- A Space that comes less than a second after another records nothing and asks nothing. Noticing each
  Space and when it came, even if the screen stood still, is only tested.
- A Space that may have waited over a second never settles a bottle or gives it a reading. Working
  out how long it may have waited is only tested.
- Any other bottle that's closed unsettled gets the latest reading as Space is used. It gets none if
  that was old, came within a second of a break in the readings, or was farther below the profile's end
  than the frame can have sunk. So a false pressure within the profile is recorded if it lasts a second.

**The profile**
- Once the operator has begun the ascent, nothing alters the profile.
- Before that, a confirmed `r` empties it and its counts, and nothing else takes a reading out while
  the program runs.
- A reading that's known to be from before `r` never enters it. Telling which those are is only tested,
  and they can come back if the feed is edited, or the program is started during a copy of it.
- Any other reading of the descent enters it exactly when it's under water, ends a second of unbroken
  readings, is no deeper than the frame can have sunk by then, and is deeper than both the reading
  before it and every reading already there. It's added to its own decibar, and each point of the
  profile is the mean of a decibar.
- That doesn't keep out every false pressure. One that opens the feed or lasts long enough gets in,
  and can put the bottom stop deeper than the frame has been.

**The record**
- When the screen closes, either the plan, the profile, the stops and every outcome and mark have
  been written, or the program fails. Resuming from what was written gives them all back. On the way
  down, the same goes for the latest `r` and its place in the feed.
- Files are saved only into the folder that the cast began in, and the program fails unless its name
  still led there after the last save. Noting which folder that is, saying "Not saved" within 3 seconds
  of its going, and noticing that the working folder has been deleted are only tested.
- A record or a saved `r` that can't be read is never taken for a new cast, and a practice cast writes
  no file.
- It's only tested that each bottle, added stop, move, mark and `r` is saved at once and in the right
  file, that the screen says "Not saved" until then, and that it outlasts a kill, a power cut or a
  failing disk. So are which feeds are refused, and resuming a folder from before stops could be added
  or moved.

The proofs stop short of the screen. What's drawn, and which key does what, are only tested, partly
against a plain model. So are reading the plan, writing the bottle sheet, and locking the folder. A
resumed record's stops are checked against the rules on order, priority and replacement, but not
against its profile. The program isn't proved never to panic, and the rules say nothing about a key or
a reading that makes it do so.

## Where things are
| In src/ | |
|-|-|
| reading, feed, repeats, plan | The inputs |
| track, profile, features | The frame's movement, the descent, and its layers |
| allocation, schedule, cast | The bottles, and the rules of the ascent |
| saver, archive, sheet | What's saved |
| app, view, keys, plot, tables, countdown, look | The screen |
| main, watch, practice, ship | The two commands, and the simulated ship |
