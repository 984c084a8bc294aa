// One cast: the frame's trip down and back up. It knows nothing about screens or files.
import ./profile { Profile }
import ./reading { Reading }
import ./track { Track }

pub type Cast { pub readonly track: Track, pub readonly profile: Profile = Profile.new() }

pub fn Cast.new() -> Cast { Cast { track: Track.new(0) } }

pub fn Cast.add(edit self, reading: Reading) {
  claim @track.history == old @track.history + [reading]

  // A reading that's no deeper than the one before it, or than the profile, never enters it.
  claim if reading.pressure <= old @profile.deepest
      or ((old @track.history).last() is some(previous) and reading.pressure <= previous.pressure) {
    @profile.bins == old @profile.bins
  }

  latest = @track.latest()
  @track.add(reading)
  if latest is some(previous) and @track.trusted() is not none {
    @profile.add(reading, previous.pressure)
  }
}
