// One scan of the frame's sensors, and how it's written in the feed.

pub type Dbar = Decimal(3)
pub type Seconds = Decimal(3)
pub type Quantity = Decimal(4)

// The deepest trench is at about 11,300 dbar, and a sensor on deck can read a little below zero.
pub type Pressure = Dbar where -20 <= it <= 12_000

// A time on the instrument's clock, which may count from the start of the cast or from 1970.
pub type Time = Seconds where 0 <= it <= 100_000_000_000

pub type Value = Quantity where -1000 <= it <= 1000

// A value outside `low` to `high` can't be seawater's, so it means that the sensor has failed.
// `contrast` is the smallest difference that counts as a change in the water, and not as noise.
pub table Sensor | symbol: Str | unit: Str | places: Size | low: Value | high: Value
    | contrast: Value {
  temperature | "T"  | "°C"      | 3 | -5  | 50   | 0.1
  salinity    | "S"  | "PSU"     | 3 | 0   | 50   | 0.02
  oxygen      | "O₂" | "µmol/kg" | 1 | -10 | 1000 | 5
}

// A sensor that has failed has no value, and the cast goes on with the others.
pub data Reading {
  time: Time,
  pressure: Pressure,
  temperature: Value? = none,
  salinity: Value? = none,
  oxygen: Value? = none,
}

pub fn Reading.value(self, sensor: Sensor) -> Value? {
  match sensor {
    :temperature => @temperature
    :salinity => @salinity
    :oxygen => @oxygen
  }
}

pub type Line = reading(Reading) | comment | damaged

// Reads a line such as "12.5,103.2,14.021,35.110,212.4".
pub fn parse_line(bytes: [u8]) -> Line {
  line = bytes.trim()
  if line.is_empty() or line.starts_with("#") or line.starts_with("time,") { return :comment }
  if parse_reading(line) is some(reading) { :reading(reading) } else { :damaged }
}

fn parse_reading(line: [u8]) -> Reading? {
  [time, pressure, temperature, salinity, oxygen] = line.split(',').list() else return none
  Reading {
    time: try Time.of(try parse_decimal<Seconds>(time)),
    pressure: try Pressure.of(try parse_decimal<Dbar>(pressure)),
    temperature: parse_value(temperature, :temperature),
    salinity: parse_value(salinity, :salinity),
    oxygen: parse_value(oxygen, :oxygen),
  }
}

// Sea-Bird's software writes this in place of a value that it knows is bad. It would round to zero.
const bad_value_flag = -9.99e-29

// Instruments print any number of places, so this rounds where `Decimal.read` would refuse.
fn parse_decimal<D: Decimal>(cell: [u8]) -> D? {
  number = try cell.trim().to_float()
  if number == bad_value_flag { none } else { D.from_float(number, :half_even) }
}

fn parse_value(cell: [u8], sensor: Sensor) -> Value? {
  value = try parse_decimal<Quantity>(cell)
  if sensor.low <= value <= sensor.high { Value.of(value) } else { none }
}

// For showing and drawing, where nothing has to be exact.
pub fn approximate<D: Decimal>(number: D) -> F64 { F64(number.units) / 10.0.powi(D.places) }
