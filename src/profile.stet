// The descent profile: each sensor's average in each decibar of undisturbed water.
import json { Json }
import ./reading { Pressure, Reading, Sensor }

// A pressure in whole decibars.
pub type Depth = Int where 1 <= it <= 12_000

// Above this, the sensors may be in the air.
pub const waterline: Pressure = 1

// `total` is in ten-thousandths of the sensor's unit.
// A decibar has room for 1,000 readings, since each is at least 0.001 dbar below the last.
pub data Sum { total: Int = 0, count: Size = 0 }
  where count <= 1000 and -10_000_000 * count <= total <= 10_000_000 * count

// The readings within half a decibar of `depth`, with a Sum for each Sensor.
pub data Bin { depth: Depth, sums: [Sum; 3] = [Sum {}; 3] }

// `value` is in ten-thousandths of the sensor's unit.
pub data Point { depth: Depth, value: Int }

pub type Profile {
  pub readonly bins: List<Bin> = [],
  pub readonly deepest: Pressure = waterline,
  pub readonly kept: Size = 0,
  pub readonly set_aside: Size = 0,
}
  claim @deepest >= waterline
  claim every i in 1..@bins.size { @bins[i - 1].depth < @bins[i].depth }
  claim if @bins.last() is some(last) { last.depth * 1000 <= @deepest.units + 500 }

pub Profile is Json

pub fn Profile.new() -> Profile { Profile {} }

// No reading has been taken out: each decibar is still there, with at least as many.
pub spec fn keeps_readings(before: Profile, after: Profile) -> Bool {
  after.kept >= before.kept
    and after.bins.size >= before.bins.size
    and every i, bin in before.bins {
      after.bins[i].depth == bin.depth
        and every at in 0..3 { after.bins[i].sums[at].count >= bin.sums[at].count }
    }
}

// Each of the reading's values has been added to its own sensor's sum.
spec fn gains(before: Bin, after: Bin, reading: Reading) -> Bool {
  every at, value in [reading.temperature, reading.salinity, reading.oxygen] {
    after.sums[at].total == before.sums[at].total + (value?.units else 0)
      and after.sums[at].count == before.sums[at].count + if value is none { 0 } else { 1 }
  }
}

// When the ship rolls, the frame rises into its own wake. So a reading is kept only if the frame is
// sinking, and has come to water that it hasn't stirred yet.
pub fn Profile.add(edit self, reading: Reading, previous: Pressure) {
  claim keeps_readings(old self, self)
  claim if reading.pressure > previous and reading.pressure > old @deepest {
    @deepest == reading.pressure and @kept == old @kept + 1
  } else {
    @bins == old @bins and @deepest == old @deepest and @kept == old @kept
  }

  // A reading that's kept is added to its own decibar, which is the last, and no other changes.
  claim if @kept > old @kept {
    @bins.last() is some(bin)
      and bin.depth * 1000 - 500 <= reading.pressure.units < bin.depth * 1000 + 500
      and if (old @bins).last() is some(earlier) and earlier.depth == bin.depth {
        @bins[..@bins.size - 1] == (old @bins)[..old @bins.size - 1]
          and gains(earlier, bin, reading)
      } else {
        @bins[..@bins.size - 1] == old @bins and gains(Bin { depth: bin.depth }, bin, reading)
      }
  }

  if reading.pressure <= waterline { return }
  if reading.pressure <= previous or reading.pressure <= @deepest {
    @set_aside += 1
    return
  }

  @deepest = reading.pressure
  @kept += 1
  depth = (reading.pressure.units + 500) / 1000
  if @bins.last()?.depth != depth { @bins.push(Bin { depth }) }
  edit bin = @bins[@bins.size - 1]
  for sensor in Sensor.all {
    value = reading.value(sensor) else continue
    sum = bin.sums[Int(sensor)]
    bin.sums[Int(sensor)] = Sum { total: sum.total + value.units, count: sum.count + 1 }
  }
}

// How far down the profile goes.
pub fn Profile.depth(self) -> Depth? {
  claim (result is none) == @bins.is_empty()
  claim if result is some(depth) {
    depth * 1000 <= @deepest.units + 500 and every bin in @bins { bin.depth <= depth }
  }

  @bins.last()?.depth
}

// To within the last place.
spec fn is_mean(value: Int, sum: Sum) -> Bool { (value * sum.count - sum.total).abs() < sum.count }

// One sensor's averages from shallow to deep, leaving out the depths where it gave nothing.
pub fn Profile.series(self, sensor: Sensor) -> List<Point> {
  claim every point in result { @depth() is some(deepest) and point.depth <= deepest }
  claim result.size == @bins.count(bin => bin.sums[Int(sensor)].count > 0)
  claim every point in result {
    any bin in @bins {
      bin.depth == point.depth and is_mean(point.value, bin.sums[Int(sensor)])
    }
  }

  @bins.filter_map(bin => {
    sum = bin.sums[Int(sensor)]
    if sum.count > 0 { Point { depth: bin.depth, value: sum.total / sum.count } } else { none }
  })
}
