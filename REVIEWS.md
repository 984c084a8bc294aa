# Reviews

Bugs 1 to 7 below have since been mended. Bug 8 stands.

## 2027-01-09, at f42a01a
I ran the built program on a terminal. Unless a case says otherwise, readings come once a second,
and the frame moves at 1 dbar a second.

**Tried, with nothing wrong:** moves with odd and refused depths, a move past another stop and back,
a misfire after a move, and a kill after a move; a second copy, SIGTERM and a record that's cut short;
a feed that's missing, a pipe, a link that's pointed elsewhere, or replaced by a rename; CR LF, a
byte-order mark, `nan` and times from 1970; windows from 1 by 1 to 200 by 60; a practice cast; and
12,000 dbar at 24 readings a second with 99 bottles, which loads in about a second.

### Bugs, worst first
**1. A gap in the descent makes a false thermocline, and moves the mixed layer's base.**
- Input: the plan is `bottles 3`, `thermocline`. The water is 25 °C down to 50 dbar, cools by 0.1 °C a
  dbar to 90, and by 0.02 °C a dbar from there to 600. The feed drops out for 60 s, so it has no lines
  for 301 to 360 dbar.
- Right: between 50 and 90 dbar. README.md says "the fastest change in temperature", and the water
  changes five times faster there than beside the gap or across it. With no gap, the program says 70.
- Seen: `thermocline 364 1 of 1`, with no warning. It's 363 if the lines are there and only their
  temperatures are empty. README.md's limit on a failed sensor is about extremes alone.
- Likewise, water that cools by 0.005 °C a dbar all the way has no thermocline, but with no lines for
  301 to 330 it gets one at 334.
- And in water that's 25 °C to 70 dbar and then cools by 0.1 °C a dbar, `mixed-layer-base` is 73. With
  no lines for 31 to 90 it's 29, where the feed says 25.000, just as at 10 dbar. The right answer is
  91, the first water seen that differs, or "not found".

**2. Readings that `r` threw out come back if the feed is written again in more than one piece.**
- Input: the plan is `bottles 3`, `bottom`. The feed has the last station's cast, 2 to 500 dbar and
  back to 1. Press `r`, `y`, and go down to 100, so `bottom` is 98. Then empty the feed and write the
  same bytes again, as a copy over a network does: the first 8,192, and the rest 0.3 s later.
- Right: `bottom` stays at 98, by rule 11 of NOTES.md, and by its "It stays out if the feed is emptied
  and the same lines are written again". It does if they're written in one piece.
- Seen: 499 readings kept, `bottom` at 498, and "The frame is coming up. Press u to begin the ascent."
  After `u`, `y`, the sheet has `1,bottom,498,pending`, 398 dbar below where this cast has been.
  Starting the program again before `u` gives 98 again.
- A plain `cp` of the same 8 MB over a local feed did it too, at the 37th try.

**3. While the feed is being written again, old readings are live, and can settle a bottle.**
- Input: the plan is `bottles 3`, `80`, `5`. The frame soaks at 5 dbar for 60 s and goes down to 100.
  Bottle 1 is closed at 80, and the frame comes up to 70. Then the feed is emptied, and 0.3 s later
  has its first 700 bytes again, which end in the soak. Press Space before the rest is written.
- Right: no READY, and no settled bottle. SPEC.md calls one ready only once the frame has stayed in
  its band, and the frame is at 70. README.md's limit on a late feed doesn't warn of this: these lines
  had been read already, and the program had seen later ones.
- Seen: "● live", READY and "Close bottle 2, then press Space", with no warning. The sheet has
  `2,5 dbar,5,settled,47.000,5.000,…`, from before the descent, under bottle 1 at time 207.

**4. A folder that's deleted or replaced after the latest save loses the record without a word.**
- Input: the plan is `bottles 5`, `reserve 2`, `80`, `50`, `20`. Close bottle 1, delete the folder,
  wait 3 s, and press `q`.
- Right: by README.md's last limit, "The screen says "Not saved", and the bottle sheet is printed at
  the end". That does happen if another stop is recorded after the folder has gone.
- Seen: no "Not saved", no sheet, and exit code 0. The record is nowhere.
- Or rename the folder, start a second copy under the old name with another plan, and record a bottle
  in it. Then skip a stop in the first copy. NOTES.md lets only one copy use a folder at a time, but
  the first saves over the second's record. The second shows no warning, and exits with 0.

### Gaps for the owner to decide
I saw each of these. They're named in README.md or NOTES.md, or nothing rules them out.
- **A false pressure on the way up is recorded as a sample.** With a profile to 1,000 dbar and the
  frame at 50, two readings of 900 and then Space, `y` give `1,50 dbar,50,unsettled,…,900.000`, with no
  warning about the pressure. The limit on sinking is measured from the profile's end.
- **Any edit to the feed's earlier part undoes `r`.** In bug 2's cast, adding a header line at the top
  brings `bottom` back to 498. NOTES.md has such a feed read whole, though rule 11 has no exception.
- **A feed that links to a saved file that isn't there yet is saved over.** With `feed.csv` a link to
  `cast/bottles.csv`, the sheet took the readings' place at `u`, though rule 8 has no exception. A plan
  that's kept as `cast/bottles.csv` is lost in the same way.
- **A sheet with no `cast.json` beside it is saved over.** An operator who removes a damaged
  `cast.json` to get started again loses the closed bottles' rows at the next `u`.
- **A move above another stop can't be undone until the stop is next again.** This is the open
  question in NOTES.md. If the other is closed first, the deeper water is out of reach.

These limits in README.md are as it says, and each can still put a bottle in the wrong water:
- 25 s of a false 150 dbar, in a cast to 100, put `bottom` at 148.
- An oxygen sensor that failed at 150 dbar put `oxygen-min` at 149, for a true 300.
- Starting both the feed and the program again at 200 dbar moved `thermocline` from 70 to 301.
- A feed that couldn't be read at `r` lost the 100 dbar that came before it could be.
- A bottle for 80 dbar that was closed at 30 let the next stop be moved to 70.
- Swapped columns hid the thermocline, and a line that came 10 s late gave READY.

I didn't try a disk that hangs, or a power cut.

## 2027-01-09, a second look, at c5d7852
I ran the built program on a terminal, and looked where the review above didn't. The code is the same,
so its bugs stand, and these are numbered on from them. Readings and speed are as above.

**Tried, with nothing wrong:** keys that come in one burst, and a paste, Tab and cursor keys in a typed
depth; Ctrl-C, and a terminal that's closed just after Space; scrolling and resuming with 36 bottles;
a plan from a pipe, and odd or malformed plans; folders that are links, `.` or not UTF-8; a feed whose
folder comes late or is replaced; output sent into the feed; a sheet that can't be written; noisy casts
with a roll of up to 4 dbar, at 24 lines a second down to one every 2 s; the largest practice seed; and
99 layer requests at 11,900 dbar, where a key is answered at once and a move outlasts a kill.

### Bugs, worst first
**5. A layer just outside a request's range is found inside it, and hides the one that's there.**
- Input: the plan is `bottles 3`, `thermocline 53-300`, to pass over a shallow thermocline and sample
  the deeper one. The water is 25 °C down to 50 dbar and 20 °C from 51 to 130. It cools by 0.05 °C a
  dbar to 170, and is 18 °C from there to 300.
- Right: between 130 and 170 dbar. README.md says the fastest change "between two depths", and nothing
  else in the range changes at all. `thermocline 55-300` gives 150.
- Seen: `53`, `1 of 1`, with no warning. The feed has 20.0000 for every line from 51 to 130. With a line
  every 2 s, `57-300` still gives 57.
- Likewise for an extreme. Oxygen is 20 above 100 dbar and 200 from there on, but for a dip to 170 at
  200 dbar. `oxygen-min 100-300` gives 100, which has the range's highest value. The right answer is 200.

**6. A false pressure that was kept out gets into the profile when the same feed is read again.**
- Input: the plan is `bottles 3`, `bottom`. The frame goes from 2 to 100 dbar, and the ten lines for 21
  to 30 read 120 too deep, as 141 to 150. `bottom` is 98. Then empty the feed, and 0.3 s later write the
  same bytes again, in one piece. `r` is never pressed.
- Right: 98. No reading is new, and README.md lets a false pressure in only "if it lasts until the frame
  could have sunk there", which this one didn't. Starting the program again on that file gives 98.
- Seen: `bottom` at 148, and "The frame is coming up. Press u to begin the ascent." After `u`, `y`, the
  sheet has `1,bottom,148,pending`, 48 dbar below where the frame has been.

**7. A Space that waits while the screen stands still is judged by later readings.**
- Input: the plan is `bottles 5`, `reserve 2`, `80`, `50`, `20`, and readings come ten a second. Bottle 1
  has 2 s left to settle, at time 145.0. Pause the program with SIGSTOP, press Space, and let it go on
  2.5 s later. The pause stands in for the slow disk that README.md says stops the screen.
- Right: the question, and `unsettled`. NOTES.md says "A bottle that wasn't ready when Space was pressed
  is recorded as unsettled, with the reading from that moment."
- Seen: no question, and `1,80 dbar,80,settled,147.500,…`. READY had never been shown.
- The other way round, press Space at READY, at time 151.0 and 80 dbar, and haul during the pause. The
  program says that the bottle wasn't ready, and `y` records `unsettled,153.500,77.500`, which is water
  that the bottle doesn't hold. README.md says that it gets "the reading from when Space was pressed".
- After a pause of 6 s it asks, and records no reading, which is safe.

**8. With a long feed, a resumed ascent has no signal for minutes.**
- Input: the deck unit has added to one file for two weeks, at 24 lines a second, which is 1.3 GB. With
  bug 7's plan, press `r`, `y`, go down to 100, begin the ascent, close bottle 1, and come up to 50.
  Kill the program and run the same command, while readings keep coming.
- Right: the countdown is back in seconds. README.md allows a feed that has earlier casts, and sets no
  limit on its size. The profile is already saved, and the wait used under 8 s of processor time.
- Seen: "No signal from the frame" for 122 s, with nothing to say that the feed is still being read.
  Bottle 2, closed after 60 s at its stop, is `2,50 dbar,50,unsettled,,,,,,,`. A week's feed takes 61 s.
- Each new station waits as long. Meanwhile the screen has an earlier cast's profile, and can say "The
  frame is coming up. Press u to begin the ascent."

### Gaps for the owner to decide
I saw each of these. They follow from rules in README.md or NOTES.md, or nothing rules them out.
- **A reading from the way up can alter the profile, until `u` is pressed.** In a cast to 100, with the
  frame back at 50 and the screen saying that it's coming up, two false readings of 109 and 110 moved
  `bottom` from 98 to 108. SPEC.md says that readings from the ascent never alter the profile.
- **One false reading is enough to put `bottom` below the cast.** With the frame holding at 100, a single
  106 moved it to 104. README.md speaks of one that "lasts long enough".
- **A thin layer is dropped as a spike, however many readings show it.** In a cast to 30 dbar at 16
  readings a dbar, oxygen is 30 in the last 1.5 dbar and 210 to 220 above. `oxygen-min` is 12, where it's
  210. With a line every 2 s, a maximum that's 4 dbar thick and 80 high, at 40 dbar, gives `oxygen-max` 7.
- **`mixed-layer-base` is inside the mixed layer if its base is sharp.** With 25 °C down to 50 dbar and
  20 °C below, it's 49. With a line every 2 s at 2 dbar a second, it's 45.
- **A salinity of 0 counts as water.** Just under 4 dbar of it, at 202, gave `salinity-min` 202 and
  `halocline` 205, though the real minimum was at 400. README.md's limit doesn't mention clines.
- **Resuming a folder writes its sheet again at once.** A note that was added to `bottles.csv` by hand
  was gone after just starting the program and pressing `q`.
- **A bounced `y` at a misfire also takes a spare.** Two, a moment apart, marked the bottle and gave its
  replacement a stop. That can be skipped or moved, but the bottle isn't spare again.
- **With a narrow band, the distance can read 0.** With `band 0.25` and the frame 0.4 dbar below its
  stop, the screen says "0 dbar to haul", and the settling time never starts.

I didn't try a disk that really hangs, a full one, or a power cut.
