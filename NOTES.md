# Notes

## Open questions
None.

## What must always hold
1. A bottle gets one stop at most. Its number and request never change, and nor do its recorded status
   and reading. Its depth is fixed once it's closed or skipped. A misfire's mark is never taken off.
2. The remaining stops always run from deep to shallow.
3. A bottle is called ready only after the frame has stayed within its own depth band for the full
   settling time.
4. Readings from the ascent never alter the descent profile.
5. A reading taken while the roll reverses the descent never enters the profile.
6. Of the bottles that aren't in reserve, no request gets one at `u` while a more important one, whose
   feature was found, goes short. After that, the operator decides who gets a spare.
7. Stopping and starting the program doesn't lose the record of a closed bottle, an added stop, a
   misfire or a move that was saved.
8. Nothing is saved over the feed.
9. A held or bounced Space records one bottle at most.
10. Nothing but a confirmed `r` takes readings out of the profile, and nothing does once the ascent
    has begun.
11. After a confirmed `r`, no earlier reading has any part in the profile or the stops, even if the
    program is started again.
12. No stop is ever added or moved deeper than the profile, or than the stop of a closed bottle.
    "Closed" means recorded as settled or unsettled, even if it misfired.
13. Only a bottle that misfired is replaced, and none is replaced twice.
14. A move changes no other stop's depth, no bottle's number or request, and nothing that has been
    recorded.
15. Writing the same feed again never makes a bottle ready, or alters the profile.
16. Water outside a request's range never changes where its layer is found.
17. A cast never saves over another's record, or ends with exit code 0 when its folder has gone.

## Other rules
Readings
- A run of readings is broken by a gap of over 2 s, a time that doesn't advance, or a jump of more
  than 1 dbar plus 5 dbar a second. A break restarts the settling time, and the profile takes nothing
  until the new run is 1 s long.
- Nor does it take a reading that the frame can't have sunk to, at that same speed, since the last
  one that was believed. That's measured from the end of the profile, if it's deeper. There's no such
  limit at the start of a feed, or when the instrument's clock has gone back. A false pressure that's
  too shallow is believed after a second.
- A line without a valid time and pressure (-20 to 12,000 dbar) is counted as damaged, and passed
  over. A sensor's value is left out by itself if it's outside -5 to 50 °C, 0 to 50 PSU or -10 to
  1,000 µmol/kg. Sea-Bird's bad-value flag isn't valid in any column.
- The feed is live for 3 s after a reading is added to it. What was in the file at the start builds
  the profile and counts toward settling, but isn't live.
- A feed that's missing is waited for. One that gets shorter, or whose last 4 KB that were read have
  changed, is read again from its top, as more of the same cast. If a read of it takes over 1 s, it
  stops being live at once, and is tried again.
- A repeat is any line that this run read before the feed started again, even in an earlier file. It
  isn't counted as damaged again. A comment or a new damaged line doesn't end the repeats.
- `r` doesn't break the run or lift the limit on sinking, so the very next reading can enter the
  profile, and a glitch can't. It leaves the count of damaged lines as it is.
- A reading is from before `r` if its whole line was in the feed when `r` was confirmed, even if it
  hadn't been read yet, or if it had been read and a copy hadn't reached it again. It stays out if the
  feed is emptied and the same lines are written again.
- If the feed starts again on the way down, and the profile isn't empty, the status line suggests `r`
  in place of `u`, until a reading enters the profile or either key is confirmed. A clock that goes
  back within one file doesn't count as that, but a copy does.
- Nothing at 1 dbar or less enters the profile, and no band reaches above 1 dbar.

Features
- Layers are looked for at 5 dbar and below, after a median and then a mean over 5 points. A tie goes
  to the middle one of the tied depths. An extreme may be at the end of the profile or of its range.
- A range is a set of the profile's whole decibars, each with the readings within half a decibar of
  it. Its ends are treated like the profile's, so a change in its outermost two points is a spike.
- Where a decibar is missing within 6 points, a layer has to show in the medians and in the measured
  values too, and counts as the weakest of the three. The mixed layer's reference is then a median of
  the points down to 20 dbar.
- A gap is a step between points that's over 3 times the mean of the 5 steps on either side of it.
  Within 4 points of one, a gradient is only as steep as its gentlest step.
- An extreme isn't found unless the water varies by 0.1 °C, 0.02 PSU or 5 µmol/kg. A cline has to
  change at a rate of that much in 10 dbar.
- The mixed layer isn't found if there's no temperature between 10 and 20 dbar. A fixed depth isn't
  found if the descent didn't reach it.

Bottles
- A plan has 1 to 99 bottles. Unless it says otherwise, the band is 2 dbar each way, including its
  edges, and the settling time is 30 s on the instrument's clock.
- A request takes what's left if it can't have all that it wants, and one that isn't found takes none.
  Requests at the same depth don't share a bottle.
- `reserve` may come before or after `bottles`. One that's too large is reported at its own line.
- At `u`, bottles are numbered from the deepest stop. At one depth the more important comes first, and
  one wait serves them all.
- A bottle that the requests didn't need is spare too. A skipped one gets no other stop, and doesn't
  limit the depth of an added or moved one.
- A bottle that wasn't ready when Space was pressed is recorded as unsettled, with the reading from
  that moment. It has no reading if the feed wasn't live, its run was under 1 s long, or the frame
  can't have sunk so far.
- A Space's wait runs from when the keyboard was last read before it, and includes any read of the
  feed that comes before it's used. One that may have waited over a second gets the usual question,
  even in practice, and even if the bottle was ready throughout.
- The second after a Space is real time, even in practice. Every Space starts it again, even one that
  was ignored, or came during a question or the descent. "Space ignored" shows for 2 s.
- A Space that waited while the screen stood still is ignored if it may have come within that second.

Added stops, moves and misfires
- All that's typed for a depth counts, except Space. So `6.5` is refused, and isn't taken for 65.
- A refusal ends the question. Its reason has a line of its own, until the next `a`, `m` or `x`, or
  until a bottle is recorded or skipped.
- Adding or moving a stop, or marking a misfire, leaves the same row of the table selected.
- A moved stop comes before any others at its new depth, so a move to its own depth changes nothing.
- A misfired bottle still counts as settled or unsettled in the closing summary.
- A bottle whose replacement was skipped has still been replaced, so `x` offers no other. `a` can add
  a stop at that depth.
- The practice winch goes no deeper than 1,000 dbar, even for a stop that's added or moved below that.

Saving
- A resumed ascent uses the plan that it began with, and doesn't read the plan file. A record or a
  saved `r` that can't be read stops the program from starting, and is left as it is.
- A folder from before stops could be added is saved again in the new form as soon as it's resumed,
  and the earlier program then refuses it. A program from before `m` refuses a folder in which a
  request's stop has been moved. One from before copies were recognised refuses a descent whose `r`
  this one saved.
- A descent is rebuilt from the feed, without the readings from before the latest `r`. If the feed no
  longer has the 4 KB that it ended with then, it has been replaced, and is read whole.
- The screen goes on during a save, and says "Not saved" until the folder has all that it shows. A
  save that fails is tried again each second. If it still fails at the end, or the disk hasn't
  answered after another 30 s, any bottle sheet is printed and the exit code is 1.
- A feed that's a link to one of the folder's saved files is refused too, if that file is there and
  the feed's disk answers within 1 s.
- Only one copy of the program can use a folder at a time.
- A folder that goes before there's anything to save gets no "Not saved" until there is, but the exit
  code is still 1. A folder whose disk doesn't answer at the end counts as gone, even if all was saved.
- A saved file's name can't be a link. A save through one fails, and the screen says so.
- A practice cast saves nothing, and prints its bottle sheet at the end.
