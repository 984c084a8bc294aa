# Notes

## Open questions
None.

## What must always hold
1. A bottle gets one stop at most, and its number and request never change. Its depth changes only
   when the operator moves that very stop, and never once it's closed or skipped. Its recorded status
   and reading never change, and a misfire's mark is never taken off.
2. The remaining stops always run from deep to shallow.
3. No stop is ever added or moved deeper than the profile, or than the stop of a closed bottle.
   "Closed" means recorded as settled or unsettled, even if it misfired.
4. Of the bottles that aren't in reserve, no request gets one at `u` while a more important one, whose
   feature was found, goes short. After that, the operator decides who gets a spare.
5. Only a bottle that misfired is replaced, and none is replaced twice.
6. A bottle is called ready only after the frame has stayed within its own depth band for the full
   settling time.
7. A held or bounced Space records one bottle at most.
8. Once the ascent has begun, nothing alters the profile. Before that, only a confirmed `r` takes
   readings out of it.
9. A reading taken while the roll reverses the descent never enters the profile.
10. After a confirmed `r`, no earlier reading has any part in the profile or the stops, even after a
    relaunch. README.md has the limits on this, under
    [Restarts and relaunches](README.md#restarts-and-relaunches).
11. Writing the same feed again never makes a bottle ready, or alters the profile. README.md has the
    limits on this, under [Copies of the feed](README.md#copies-of-the-feed).
12. Water outside a request's range never changes where its layer is found.
13. Nothing is saved over the feed. README.md has the limit on this, under
    [Saved files](README.md#saved-files).
14. A relaunch loses no closed bottle, added stop, misfire or move that was saved. A cast never saves
    over another's record, or ends with exit code 0 when its folder has gone.

## Other rules
Readings
- A run of readings is broken by a gap of over 2 s, a time that doesn't advance, or a jump of more
  than 1 dbar plus 5 dbar a second. A break resets the countdown, and the profile takes nothing
  until the new run is 1 s long.
- Nor does the profile take a reading that the frame can't have sunk to, at that same speed, since the
  last one that was believed. That's measured from the end of the profile, if it's deeper. There's no
  such limit at the start of a feed, or when the instrument's clock has gone back. A false pressure
  that's too shallow is believed after a second.
- A line without a valid time and pressure (-20 to 12,000 dbar) is counted as damaged, and passed
  over. A sensor's value is left out by itself if it's outside -5 to 50 °C, 0 to 50 PSU or -10 to
  1,000 µmol/kg. Sea-Bird's bad-value flag isn't valid in any column.
- Nothing at 1 dbar or less enters the profile, and no band reaches above 1 dbar.

The feed
- What was in the file at launch builds the profile and counts toward settling, but isn't live.
- A feed that's missing is waited for. If a read takes over 1 s, the feed stops being live at once, and
  is tried again.
- A feed counts as replaced if it gets shorter, or if the last 4 KB that were read have changed. It's
  then read from its top.
- A repeat may be of a line from any earlier file since the launch. It isn't counted as damaged again.
  A comment or a new damaged line doesn't end the repeats.
- If the feed is replaced on the way down, even by a copy, and the profile isn't empty, the status line
  suggests `r` in place of `u`. That lasts until a reading enters the profile or either key is
  confirmed. A clock that goes back within one file doesn't bring it on.

Restarting the profile
- A reading is from before `r` if its whole line was in the feed when `r` was confirmed, even if it
  hadn't been read yet, or if it had been read and a copy hadn't reached it again.
- The very next reading after `r` can enter the profile, and a glitch can't, since the run and the
  limit on sinking carry on through it. So does the count of damaged lines.
- At a relaunch, a feed that no longer has the 4 KB that it ended with at `r` is read whole.

Features
- Layers are looked for at 5 dbar and below, after a median and then a mean over 5 points. A tie goes
  to the middle one of the tied depths. An extreme may be at the end of the profile or of its range.
- A range is a set of the profile's whole decibars, each with the readings within half a decibar of
  it. Its ends are treated like the profile's, so a change in its outermost two points is a spike. One
  that's written from 0 begins at 1, and is named that way on the sheet.
- Where a decibar is missing within 6 points, a layer has to show in the medians and in the measured
  values too, and counts as the weakest of the three. The mixed layer's reference is then a median of
  the points down to 20 dbar.
- A gap is a step between points that's over 3 times the mean of the 5 steps on either side of it.
  Within 4 points of one, a gradient is only as steep as its gentlest step.
- An extreme isn't found unless the water varies by 0.1 °C, 0.02 PSU or 5 µmol/kg. A cline has to
  change at a rate of that much in 10 dbar.
- The mixed layer isn't found if there's no temperature between 10 and 20 dbar. A fixed depth isn't
  found if the descent didn't reach it.

Bottles
- `reserve` may come before or after `bottles`. One that's too large is reported at its own line.
- A band includes its edges, and the settling time is on the instrument's clock.
- A request takes what's left if it can't have all that it wants, and one that isn't found takes none.
  Requests at the same depth don't share a bottle.
- At `u`, bottles are numbered from the deepest stop. At one depth the more important comes first, and
  one wait serves them all.
- A bottle that the requests didn't need is spare too. A skipped one doesn't limit the depth of an
  added or moved stop.

Space
- A Space's wait runs from when the keyboard was last read before it, and includes any read of the
  feed that comes before it's used. One that may have waited over a second gets the usual question,
  even in practice, and even if the bottle was ready throughout.
- The second after a Space is real time, even in practice. Every Space begins a new one, even a Space
  that was ignored, or came during a question or the descent. "Space ignored" shows for 2 s.
- A Space that waited while the screen stood still is ignored if it may have come within that second.

Added stops, moves and misfires
- All that's typed for a depth counts, except Space. So `6.5` is refused, and isn't taken for 65.
- A refusal ends the question. Its reason has a line of its own, until the next `a`, `m` or `x`, or
  until a bottle is recorded or skipped.
- Adding or moving a stop, or marking a misfire, leaves the same row of the table selected.
- A moved stop comes before any others at its new depth, so a move to its own depth changes nothing.
- A misfired bottle also counts as settled or unsettled in the closing summary.
- A bottle whose replacement was skipped has still been replaced, so `x` offers no other. `a` can add
  a stop at that depth.
- The practice winch goes no deeper than 1,000 dbar, even for a stop that's added or moved below that.

Saving
- A resumed ascent uses the plan that it began with, and doesn't read the plan file. A record or a
  saved `r` that can't be read stops the program from launching, and is left as it is.
- A folder that's resumed is saved in today's form. A program from before `a` then refuses it, one from
  before `m` refuses it if a request's stop has been moved, and one from before copies were recognised
  refuses a descent's `r`.
- The screen goes on during a save. A save that fails is tried again each second. If it still fails at
  the end, or the disk hasn't answered after another 30 s, any bottle sheet is printed and the exit
  code is 1.
- A feed that's a link to one of the folder's saved files is refused, if that file is there and the
  feed's disk answers within 1 s.
- Only one copy of the program can use a folder at a time.
- A folder that goes before there's anything to save gets no "Not saved" until there is, but the exit
  code is still 1. A folder whose disk doesn't answer at the end counts as gone, even if all was saved.
- A saved file's name can't be a link. A save through one fails, and the screen says so.
