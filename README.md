# Lowering the water sampler

Oceanographers lower a frame of sensors and open bottles on a wire, and close the bottles one by one as
it comes back up. That trip is a *cast*, and there's just one chance to close each bottle at the right
depth. This program guides the operator through it. On the way down, it draws the *profile* of the
water, finds the layers that the scientists asked for, and shares the bottles among them. On the way up,
it counts down to each stop, says when the bottle is ready, and records what was sampled.

The program commands neither the winch nor the bottles. It needs a terminal of 80 by 24 or more. Every
depth is a pressure in decibars (dbar), each of which is about a metre.

## Try a practice cast

    stet build
    tmp/main practice

That lowers a frame from a simulated ship, at 16 times real speed. Watch the layers appear, and press
`u` and `y` when the winch stops at 1,000 dbar. The winch driver then goes to each stop. Press Space
whenever the screen says READY, and `q` when you're done. A practice cast saves nothing, but once its
ascent has begun, it prints its bottle sheet at the end.

## Run a real cast
`tmp/main watch PLAN FEED FOLDER` takes a [plan](#the-plan) that says what to sample, follows the
[feed](#the-feed) of readings from the ship's deck unit, and keeps the record in a [folder](#the-folder).

1. Launch the program with a new feed and a new folder for each cast.
2. If the frame soaks first, press `r` and `y` when it's back at the surface. The readings can't say
   where a cast begins, so you do. Do the same if the profile holds a false depth or an earlier cast.
3. Lower the frame. The table shows where each request has been found so far.
4. At the bottom, press `u` and `y`. That ends the profile, and sets the stops.
5. Haul to the stop that's called, and hold there until the screen says READY. Close the bottle on the
   deck unit, and then press Space. Fire it by the number that the screen gives, since bottles may
   close out of their numbers' order.
6. After the last stop, press `q`. The bottle sheet is `bottles.csv` in the folder.

If the program stops partway, *relaunch* it with the same command, and it carries on.

You can try this without a ship. The loop below stands in for the deck unit for three minutes. It lowers
the frame to 30 dbar and holds it there.

    for second in $(seq 180); do
      dbar=$((second < 30 ? second : 30))
      echo "$second,$dbar,$((dbar < 15 ? 25 : 20)),35,200"
      sleep 1
    done > tmp/feed.csv &
    tmp/main watch plans/example.plan tmp/feed.csv tmp/station-1

Press `u` and `y` when the frame reaches 30 dbar. It's then close enough to the first stop, so READY
comes within half a minute. Press Space and `q`, and look at `tmp/station-1/bottles.csv`.

## The keys
The program asks before it acts on `r`, `u`, `s` or `x`. Answer with `y` or `n`.

| Key | What it does |
|-|-|
| `r` | Restart the profile, as after a soak. It's only offered on the way down |
| `u` | End the descent, and set the requests' stops |
| Space | Record that the next bottle has been closed |
| `s` | Skip the next stop. Its bottle stays open, and doesn't become a spare |
| `a` | Add a stop for a spare bottle, on the way up. Type its depth, and press Enter, or Escape to cancel |
| `m` | Move the next stop, on the way up. Type its new depth, as for `a` |
| `x` | Mark a misfire: the selected bottle if that's closed, and otherwise the one closed last |
| `z` | Zoom in on the frame, or back out |
| ↑ ↓ | Scroll the table, and see what's in a bottle |
| `+` `-` | Change the speed of a practice cast |
| `q` | Quit |

**Space** records a bottle that's ready as *settled*. If the bottle wasn't ready, the program asks first,
and records it as *unsettled*. It also asks about a Space that may have waited over a second while the
screen stood still, and `y` then records no reading. A Space within a second of the last is ignored.

**An added stop** goes to the lowest-numbered spare, with the request `extra`. Its depth is a whole
number from 1 to the profile's deepest decibar, and can't be deeper than the stop of a closed bottle.
It's called in its place by depth, after any that remain at that depth, and time that the frame has
already spent in its band counts. The table lists the stops in the order that they're taken.

**A moved stop** keeps its bottle and its request, and needs no spare. Its new depth has the same
limits as an added stop's, and may be outside the request's range. Any kind of stop can be moved while
it's next, and more than once. It's called in its place by depth, so if you move it above another that
remains, that one is next, and the first can't be moved back until it's next again. Time that the frame
has already spent in the new band counts. The sheet's `target` has the new depth, and so does the
bottle's replacement if it misfires.

**A misfire** is marked for good. The bottle's status and readings stay as recorded, and the sheet has
`yes` under `misfired`. You're then offered a spare to replace it. That adds a stop by the rules above,
with the same request and depth, and its row has the failed bottle's number under `replaces`. For a
bottle that's already marked, `x` offers just the replacement. None is replaced twice, but a
replacement can itself misfire and be replaced.

## The files
### The plan
The plan gives its settings, and then the requests with the most important first.
[plans/example.plan](plans/example.plan) shows the form. End a request with `x2` to ask for two bottles.

| Setting | What it means |
|-|-|
| `bottles 12` | The frame has this many bottles, from 1 to 99 |
| `reserve 2` | The two highest bottles are kept spare, and the requests share the rest. The default is 0 |
| `band 2` | The frame may stray this many dbar above or below a stop. The default is 2 |
| `settle 30` | It has to stay in that band for this many seconds. The default is 30 |

| Request | Where it is |
|-|-|
| `oxygen-min`, `oxygen-max`, and the same for `salinity` and `temperature` | The lowest or highest value |
| `thermocline`, `halocline`, `oxycline` | The fastest change in temperature, salinity or oxygen |
| Any of those with a range, as in `salinity-min 300-1500` | The same, from just the water between two depths. That needs at least six decibars with a value |
| `mixed-layer-base` | The first water that's over 0.2 °C from the temperature at 10 dbar |
| `surface` | 5 dbar |
| `bottom` | 2 dbar above the deepest point of the cast |
| `600 dbar`, or just `600` | That depth |

### The feed
The feed is a file that the deck unit's software keeps adding to, with a line at least every 2 seconds.
A line has the time in seconds, the pressure, the temperature in °C, the practical salinity and the
oxygen in µmol/kg. Any of the last three may be empty. The feed is *live* for 3 seconds after a reading
is added, and otherwise the screen says that there's no signal.

    time,pressure,temperature,salinity,oxygen
    12.500,103.2,14.021,35.110,212.4

If the feed is emptied or another file takes its place, it has been *replaced*, and the screen may say
"The feed started again". Unless you press `r`, the new file is taken as more of the same cast. It may
be a copy, so until its first new reading, lines that have already been read count for nothing. Such
*repeats* don't make the feed live, or change the settling time or the profile.

### The folder
The folder gets `bottles.csv`, the sheet that says what each bottle was meant for and what it sampled,
and `cast.json`, which also has the profile. Both are saved after each bottle, added stop, move and
misfire. After an `r`, it also gets `restart.json`, which says where in the feed the profile begins. A
feed with one of those three names is refused, wherever it is. A bottle, an added stop, a move, a mark
or an `r` is safe once the screen no longer says "Not saved".

If the folder is deleted, renamed or replaced after a save, the screen says "Not saved" within 3
seconds, and nothing is saved into one that has taken its name. Put it back, and saving carries on. If
it's still gone at the end, any bottle sheet is printed and the exit code is 1.

## What's proved, and what's only tested
The compiler proves some rules for every input, and the rest are only tested on some. The proofs stop
short of the screen. What's drawn, and which key does what, are only tested, partly against a plain
model. So are reading the plan, writing the bottle sheet, and locking the folder. The program isn't
proved never to panic, and the rules say nothing about a key or a reading that makes it do so. No real
cast has been tried.

### The stops
These are proved:
- Each bottle has at most one stop, and the remaining stops run from deep to shallow. Once the ascent
  has begun, no key or reading changes a stop's bottle or request, the depth of one that's closed or
  skipped, or a recorded status or reading, or takes a misfire's mark off.
- The ascent begins with the stops that were on offer, and those are always up to date with the
  profile. Each is at the depth where its request's feature was located, and none has a bottle from
  the reserve.
- As the ascent begins, no request has more bottles than it asked for. One whose feature was found has
  fewer only if more important requests hold all of the other bottles outside the reserve.
- As the ascent begins, no stop is deeper than the profile, or outside its request's range. The
  surface and fixed depths are where the table above says, and the bottom is 2 dbar above the
  profile's end.
- Two profiles with the same values in a request's range give it the same answer, unless one is empty.

Whether a layer or the mixed layer's base is found, and at what depth, is only tested, on made-up
profiles. So is the rule that missing readings make no false layer.

### The spares and moves
These are proved:
- No stop is added or moved deeper than the profile, or than the stop of a closed bottle.
- A stop is added only when the operator confirms it, and then exactly if its depth is allowed, there's
  a spare, and no bottle would be replaced twice. It gets the lowest-numbered spare, and comes after
  all that remain at its depth or below. A replacement has the request and depth of the bottle that it
  replaces.
- A stop is moved only when the operator confirms it, and then exactly if its new depth is allowed.
  Only the next stop's depth changes, and any remaining stops that are then deeper go ahead of it. No
  other stop changes, nor the number of spares, nor anything that has been recorded.
- Only the bottle that the operator confirms is marked as misfired.

The program checks on every call that a marked bottle was closed, and that a replaced one was marked.
Which bottle `x` asks about, when a question is offered, and reading the typed depth are only tested.

### The calls
These are proved:
- A bottle is ready exactly when the feed is live and an unbroken run of readings has kept the frame
  in the stop's band for the full settling time. Only then is it recorded as settled, with the latest
  reading. Until then, the distance to the stop and the time left to settle are exact, before the
  screen rounds them.
- Only a reading makes the feed live, and for no more than 3 seconds. Every reading that's taken from
  the feed counts.
- A Space that comes less than a second after another records nothing and asks nothing.
- A Space that may have waited over a second never settles a bottle or gives it a reading.
- Any other bottle that's closed unsettled gets the latest reading as Space is used. It gets none if
  that was old, came within a second of a break in the readings, or was farther below the profile's end
  than the frame can have sunk. So a false pressure within the profile is recorded if it lasts a second.

Reading the file, telling which of its lines are new, and passing over repeats are only tested. So are
noticing each Space, and working out when it came and how long it may have waited.

### The profile
These are proved:
- Once the operator has begun the ascent, nothing alters the profile.
- Before that, a confirmed `r` empties it and its counts, and nothing else takes a reading out while
  the program runs.
- A reading that's known to be from before `r` never enters it.
- Any other reading of the descent enters it exactly when it's under water, ends a second of unbroken
  readings, is no deeper than the frame can have sunk by then, and is deeper than both the reading
  before it and every reading already there. It's added to its own decibar, and each point of the
  profile is the mean of a decibar.

Telling which readings are from before `r` is only tested. These rules don't keep out every
[false pressure](#false-readings).

### The record
These are proved:
- When the screen closes, either the plan, the profile, the stops and every outcome and mark have
  been written, or the program fails. Resuming from what was written gives them all back. On the way
  down, the same goes for the latest `r` and its place in the feed.
- Files are saved only into the folder that the cast began in, and the program fails unless its name
  still led there after the last save.
- A record or a saved `r` that can't be read is never taken for a new cast, and a practice cast writes
  no file.

It's only tested that each bottle, added stop, move, mark and `r` is saved at once and in the right
file, that the screen says "Not saved" until then, and that it outlasts a kill, a power cut or a failing
disk. Noting which folder the cast began in, saying "Not saved" within 3 seconds of its going, and
noticing that the working folder has been deleted are only tested too. So are which feeds are refused,
and resuming a folder from before stops could be added or moved. A resumed record's stops are checked
against the rules on order, priority and replacement, but not against its profile.

## Limits
### Reading the feed
- A long feed is read at about 10 MB a second, with "No signal" meanwhile. Use a new file for each cast.
- The program keeps 8 bytes for each line that it has read, which is 17 MB a day at 24 lines a second.
- The feed's header isn't read, so nothing notices if two columns are swapped.
- A line is taken to be as new as its arrival. If the feed runs late, READY is that far behind too.

### Copies of the feed
- A repeat can't be recognised unless the line has been read since the launch, so don't launch the
  program during a copy. Nor can it if it comes after a new or altered reading, or is added to a feed
  that hasn't been replaced. Such lines pass for new ones, and can give READY.
- A new cast's first lines are passed over for as long as they're exactly like lines already read.

### Restarts and relaunches
- An edit to the feed's earlier part, such as a new header, undoes `r` at the next launch. The readings
  from before `r` can also come back if the program is launched during a copy.
- If the feed's disk hangs or fails just when `r` is confirmed, all that the feed has when it's next
  read is left out, unless it has been replaced. That can lose real water. If the file is just
  missing, only what had been read is left out.
- The descent isn't saved, but rebuilt from the feed. If the feed is replaced and the program is
  relaunched on the way down, the profile has only what's in the new file.

### False readings
- A false pressure enters the profile if it opens the feed, or lasts until the frame could have sunk
  there. It hides the water above it, and can put `bottom` below the seabed. `r` throws it out only
  along with the rest of the profile.
- Until `u`, a false pressure or two can deepen the profile, even on the way up.
- If a sensor fails, an extreme may be found where it failed.
- A salinity of 0 counts as water, for the halocline too.

### Finding layers
- Smoothing drops a layer under three points thick. It can flatten an extreme in a narrow range until
  it isn't found, and it puts a sharp mixed layer's base a little high.
- A layer inside a gap in the descent, or within two readings of its edge, can't be known, and nothing
  warns of one. The program chooses among the depths that were measured, so it may give a lesser layer
  or none. A mixed layer that ends in a gap gets one of the first depths below it. A cline is still
  found across two missing decibars, or in readings that are sparse throughout, at a depth beside it.

### Closing bottles
- A Space that waited up to a second is judged when it's used. So a bottle closed up to a second early
  can count as settled, and its reading can be from that much later. A delay before the key reaches
  this computer, as over a network, can't be seen at all.
- A closed bottle counts by its stop, and not by where it really closed. So if the bottle for 80 dbar
  is closed unsettled at 30, a stop can still be added at 70 or moved there, which takes that sample
  back down.
- A bounced `y` at a misfire takes a spare, since it also accepts the replacement.
- With a band under 0.5 dbar, the distance can read 0 while the frame is outside it.

### Saved files
- The sheet is saved over. That loses any hand edits when the cast is resumed, and a sheet that has no
  `cast.json` beside it. It also loses a feed that's linked to a sheet that wasn't there at launch.
- A folder that's deleted isn't made again, and a copy of it counts as another folder. Files that are
  deleted or changed inside the folder aren't noticed, and are only written again at the next save.
- A disk that hangs just as a saved file is being renamed stops the screen, so keep the folder on a
  local one.

## Where things are
[NOTES.md](NOTES.md) has the rules that must always hold, and the finer ones that aren't given here.

| In src/ | What it holds |
|-|-|
| reading, feed, repeats, plan | The inputs |
| track, profile, water, features | The frame's movement, the descent, and its layers |
| allocation, schedule, cast | The bottles, and the rules of the ascent |
| saver, archive, sheet | What's saved |
| app, view, space_timing, plot, tables, countdown, look | The screen |
| main, watch, practice, ship | The two commands, and the simulated ship |

A module's own tests are beside it. Those that go through the screen or the whole program are in
test/, in a file for each subject. `stet test --scripts` runs them all, and `stet prove` checks the proofs.

| In test/ | What it tests |
|-|-|
| descent, replaced_feed | The stops on offer, `r`, and a feed that's replaced or copied |
| calls, space | The countdown, the signal, and which Spaces count |
| stop_changes, stop_changes_model | Added stops, misfires and moves |
| saving, folder, relaunch, old_folders | What's saved, where it goes, and carrying on from it |
| deepest_cast | The built program, on the largest cast |
| desk, scene | Nothing, but they have the helpers for the screen alone and for the whole program |
