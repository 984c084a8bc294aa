# Notes

## Open questions
- **Where do the readings come from?** SPEC.md names no instrument. The program follows a text file
  that the deck unit's software adds lines to, and has a simulated ship for practice.
- **Who closes the bottles?** The program calls the stops, and commands neither the winch nor the
  frame. The operator closes a bottle on the deck unit, and presses a key to record it.
- **When does the ascent begin?** When the operator says so. The winch may haul in during a descent,
  as it does after a soak, and a wrong guess would end the profile for good.
- **Metres or decibars?** Every depth is a pressure in decibars, each of which is about a metre.
  Metres would need the ship's latitude.

## What must always hold
1. Each bottle is assigned once, and what was recorded for it never changes.
2. The remaining stops always run from deep to shallow.
3. A bottle is called ready only after the frame has stayed within its depth band for the full
   settling time.
4. Readings from the ascent never alter the descent profile.
5. A reading taken while the roll reverses the descent never enters the profile.
6. No request gets a bottle while a more important one, whose feature was found, goes short.
7. Stopping and starting the program doesn't lose the record of a closed bottle.
