# Reviews

## 2027-01-09, at f42a01a
I ran the built program on a terminal. Unless a case says otherwise, readings come once a second,
and the frame moves at 1 dbar a second.

**Tried, with nothing wrong:** moves with odd and refused depths, a move past another stop and back,
a misfire after a move, and a kill after a move; a second copy, SIGTERM and a record that's cut short;
a feed that's missing, a pipe, a link that's pointed elsewhere, or replaced by a rename; CR LF, a
byte-order mark, `nan` and times from 1970; windows from 1 by 1 to 200 by 60; a practice cast; and
12,000 dbar at 24 readings a second with 99 bottles, which loads in about a second.

### Bugs, worst first
**1. A gap in the descent makes a false thermocline, and moves the mixed layer's base.**
- Input: the plan is `bottles 3`, `thermocline`. The water is 25 °C down to 50 dbar, cools by 0.1 °C a
  dbar to 90, and by 0.02 °C a dbar from there to 600. The feed drops out for 60 s, so it has no lines
  for 301 to 360 dbar.
- Right: between 50 and 90 dbar. README.md says "the fastest change in temperature", and the water
  changes five times faster there than beside the gap or across it. With no gap, the program says 70.
- Seen: `thermocline 364 1 of 1`, with no warning. It's 363 if the lines are there and only their
  temperatures are empty. README.md's limit on a failed sensor is about extremes alone.
- Likewise, water that cools by 0.005 °C a dbar all the way has no thermocline, but with no lines for
  301 to 330 it gets one at 334.
- And in water that's 25 °C to 70 dbar and then cools by 0.1 °C a dbar, `mixed-layer-base` is 73. With
  no lines for 31 to 90 it's 29, where the feed says 25.000, just as at 10 dbar. The right answer is
  91, the first water seen that differs, or "not found".

**2. Readings that `r` threw out come back if the feed is written again in more than one piece.**
- Input: the plan is `bottles 3`, `bottom`. The feed has the last station's cast, 2 to 500 dbar and
  back to 1. Press `r`, `y`, and go down to 100, so `bottom` is 98. Then empty the feed and write the
  same bytes again, as a copy over a network does: the first 8,192, and the rest 0.3 s later.
- Right: `bottom` stays at 98, by rule 11 of NOTES.md, and by its "It stays out if the feed is emptied
  and the same lines are written again". It does if they're written in one piece.
- Seen: 499 readings kept, `bottom` at 498, and "The frame is coming up. Press u to begin the ascent."
  After `u`, `y`, the sheet has `1,bottom,498,pending`, 398 dbar below where this cast has been.
  Starting the program again before `u` gives 98 again.
- A plain `cp` of the same 8 MB over a local feed did it too, at the 37th try.

**3. While the feed is being written again, old readings are live, and can settle a bottle.**
- Input: the plan is `bottles 3`, `80`, `5`. The frame soaks at 5 dbar for 60 s and goes down to 100.
  Bottle 1 is closed at 80, and the frame comes up to 70. Then the feed is emptied, and 0.3 s later
  has its first 700 bytes again, which end in the soak. Press Space before the rest is written.
- Right: no READY, and no settled bottle. SPEC.md calls one ready only once the frame has stayed in
  its band, and the frame is at 70. README.md's limit on a late feed doesn't warn of this: these lines
  had been read already, and the program had seen later ones.
- Seen: "● live", READY and "Close bottle 2, then press Space", with no warning. The sheet has
  `2,5 dbar,5,settled,47.000,5.000,…`, from before the descent, under bottle 1 at time 207.

**4. A folder that's deleted or replaced after the latest save loses the record without a word.**
- Input: the plan is `bottles 5`, `reserve 2`, `80`, `50`, `20`. Close bottle 1, delete the folder,
  wait 3 s, and press `q`.
- Right: by README.md's last limit, "The screen says "Not saved", and the bottle sheet is printed at
  the end". That does happen if another stop is recorded after the folder has gone.
- Seen: no "Not saved", no sheet, and exit code 0. The record is nowhere.
- Or rename the folder, start a second copy under the old name with another plan, and record a bottle
  in it. Then skip a stop in the first copy. NOTES.md lets only one copy use a folder at a time, but
  the first saves over the second's record. The second shows no warning, and exits with 0.

### Gaps for the owner to decide
I saw each of these. They're named in README.md or NOTES.md, or nothing rules them out.
- **A false pressure on the way up is recorded as a sample.** With a profile to 1,000 dbar and the
  frame at 50, two readings of 900 and then Space, `y` give `1,50 dbar,50,unsettled,…,900.000`, with no
  warning about the pressure. The limit on sinking is measured from the profile's end.
- **Any edit to the feed's earlier part undoes `r`.** In bug 2's cast, adding a header line at the top
  brings `bottom` back to 498. NOTES.md has such a feed read whole, though rule 11 has no exception.
- **A feed that links to a saved file that isn't there yet is saved over.** With `feed.csv` a link to
  `cast/bottles.csv`, the sheet took the readings' place at `u`, though rule 8 has no exception. A plan
  that's kept as `cast/bottles.csv` is lost in the same way.
- **A sheet with no `cast.json` beside it is saved over.** An operator who removes a damaged
  `cast.json` to get started again loses the closed bottles' rows at the next `u`.
- **A move above another stop can't be undone until the stop is next again.** This is the open
  question in NOTES.md. If the other is closed first, the deeper water is out of reach.

These limits in README.md are as it says, and each can still put a bottle in the wrong water:
- 25 s of a false 150 dbar, in a cast to 100, put `bottom` at 148.
- An oxygen sensor that failed at 150 dbar put `oxygen-min` at 149, for a true 300.
- Starting both the feed and the program again at 200 dbar moved `thermocline` from 70 to 301.
- A feed that couldn't be read at `r` lost the 100 dbar that came before it could be.
- A bottle for 80 dbar that was closed at 30 let the next stop be moved to 70.
- Swapped columns hid the thermocline, and a line that came 10 s late gave READY.

I didn't try a disk that hangs, or a power cut.
