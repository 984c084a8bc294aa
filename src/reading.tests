test "a line gives a time, a pressure and three values" {
  expected = Reading {
    time: 12.5,
    pressure: 103.2,
    temperature: 14.021,
    salinity: 35.11,
    oxygen: 212.4,
  }

  expect parse_line("12.5,103.2,14.021,35.110,212.4") == :reading(expected)
  expect parse_line(" 12.50004, 1.032e2 ,14.021,35.110,212.4\r") == :reading(expected)
}

test "blank lines, comments and the heading aren't readings" {
  line = each("", " \r", "# station 12", "time,pressure,temperature,salinity,oxygen")
  expect parse_line(line) == :comment
}

test "a line without a believable time and pressure is damaged" {
  line = each(
    "1,2,3,4",
    "1,2,3,4,5,6",
    ",2,3,4,5",
    "-1,2,3,4,5",
    "1,12001,3,4,5",
    "1,nan,3,4,5",
    "1,1e300,3,4,5",
  )
  expect parse_line(line) == :damaged
}

test "a time or a pressure that the instrument flags as bad isn't taken for zero" {
  expect parse_line(each("1,-9.990e-29,3,4,5", "-9.990e-29,2,3,4,5")) == :damaged
}

test "a failed sensor loses only its own value" {
  oxygen = each("", "nan", "-99", "1001", "-9.990e-29")
  expect parse_line("1,2,3,4,{oxygen}")
    == :reading(Reading { time: 1, pressure: 2, temperature: 3, salinity: 4 })
}

test "each column's limits count, and nothing beyond them does" {
  expect parse_line("0,-20,-5,0,-10")
    == :reading(Reading { time: 0, pressure: -20, temperature: -5, salinity: 0, oxygen: -10 })
  expect parse_line("0,12000,50,50,1000")
    == :reading(Reading { time: 0, pressure: 12_000, temperature: 50, salinity: 50, oxygen: 1000 })
  expect parse_line(each("0,1,-5.0001,-0.0001,-10.0001", "0,1,50.0001,50.0001,1000.0001"))
    == :reading(Reading { time: 0, pressure: 1 })
  expect parse_line(each("0,-20.001,,,", "0,12000.001,,,")) == :damaged
}

test "a reading that's written out reads back the same" (time: Time, pressure: Pressure) {
  expect parse_line("{time},{pressure},,,") == :reading(Reading { time, pressure })
}

test "no bytes make the parser panic" (bytes: List<u8>) { _ = parse_line(bytes) }
