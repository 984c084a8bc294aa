// A simulated ship for practice: a layered sea, a swell, and a winch driver who does as asked.
import math { tau }
import random
import ./profile { Depth }
import ./reading { Dbar, Pressure, Quantity, Reading, Seconds, Value }

pub const scan_interval = 100ms

// The winch stops here, safely above the seabed.
pub const cast_depth: Depth = 1000

// In dbar a second.
const winch_speed = 1.0

// The driver slows down so as to cover the remaining wire in about this many seconds.
const braking_time = 5.0

// The depths of the layers, in dbar.
pub data Sea { thermocline: F64, oxygen_minimum: F64, salinity_minimum: F64 }

pub type Ship {
  pub readonly sea: Sea,
  rng: random.Rng,
  scans: Size = 0,
  // The frame's depth, if the sea were calm.
  wire: F64 = 0.0,
}

// Each seed puts the layers at different depths.
pub fn Ship.new(seed: Int) -> Ship {
  var rng = random.new(seed)
  sea = Sea {
    thermocline: F64(rng.between(70, 130)),
    oxygen_minimum: F64(rng.between(330, 480)),
    salinity_minimum: F64(rng.between(640, 800)),
  }

  Ship { sea, rng }
}

// Moves the winch toward `target` for one scan interval, and returns what the sensors then read.
pub fn Ship.scan(edit self, target: Depth) -> Reading {
  @scans += 1
  elapsed = scan_interval * @scans
  speed = ((F64(min(target, cast_depth)) - @wire) / braking_time).clamp(-winch_speed, winch_speed)
  @wire += speed * scan_interval.float_seconds()

  depth = @wire + heave(elapsed.float_seconds())
  pressure = Dbar.from_float(depth, :half_even) else panic("the frame is within the cast's depth")
  Reading {
    time: Seconds.units(elapsed.ms()),
    pressure: Pressure(pressure),
    temperature: @measure(@sea.temperature(depth), noise: 0.004),
    salinity: @measure(@sea.salinity(depth), noise: 0.002),
    oxygen: @measure(@sea.oxygen(depth), noise: 0.4),
  }
}

fn Ship.measure(edit self, truth: F64, noise: F64) -> Value {
  Quantity.from_float(truth + noise * @rng.normal(), :half_even) else panic("the sea is finite")
}

// The swell comes in sets. The larger rolls reverse the descent, and the very largest lift the
// frame out of a band of 2 dbar.
fn heave(seconds: F64) -> F64 {
  height = 1.3 + 0.45 * (tau * seconds / 53.0).sin() + 0.4 * (tau * seconds / 137.0).sin()
  height * (tau * seconds / 7.0).sin()
}

// Goes from 1 well above `middle` to 0 well below it.
fn above(depth: F64, middle: F64, width: F64) -> F64 {
  1.0 / (1.0 + ((depth - middle) / width).exp())
}

// Is 1 at `middle`, and 0 far from it.
fn near(depth: F64, middle: F64, width: F64) -> F64 { (-((depth - middle) / width).powi(2)).exp() }

fn Sea.temperature(self, depth: F64) -> F64 {
  4.0 + 11.0 * above(depth, @thermocline, 9.0) + 11.0 * above(depth, 450.0, 110.0)
}

fn Sea.salinity(self, depth: F64) -> F64 {
  34.7 + 0.6 * near(depth, @thermocline + 40.0, 70.0) - 0.35 * near(depth, @salinity_minimum, 130.0)
}

fn Sea.oxygen(self, depth: F64) -> F64 {
  120.0
    + 90.0 * above(depth, @thermocline + 25.0, 12.0)
    + 25.0 * near(depth, @thermocline - 30.0, 20.0)
    - 105.0 * near(depth, @oxygen_minimum, 150.0)
}
