fn convert(number: F64, from: Str, to: Str) -> F64 {
  expect parse(from).dimension == parse(to).dimension
  parse(to).from_base(parse(from).to_base(number))
}

test "each unit and prefix has its defined size" {
  for (unit, size, other) in [
    ("kg", 1e3, "g"),
    ("g", 1e3, "mg"),
    ("mg", 1e3, "ug"),
    ("µg", 1e3, "ng"),
    ("μg", 1e6, "pg"),
    ("t", 1e3, "kg"),
    ("ct", 200.0, "mg"),
    ("lb", 453.59237, "g"),
    ("lb", 16.0, "oz"),
    ("ozt", 31.1034768, "g"),
    ("h", 60.0, "min"),
    ("min", 60.0, "s"),
    ("L", 1.0, "dm^3"),
    ("g/cm^3", 1e3, "kg*m^-3"),
    ("GHz", 1e9, "1/s"),
    ("MN", 1e6, "kg*m/s/s"),
    ("Pa", 1.0, "N/m^2"),
    ("mbar", 1.0, "hPa"),
    ("J", 1.0, "N*m"),
    ("W", 1.0, "J/s"),
    ("V", 1.0, "W/A"),
    ("ohm", 1.0, "V/A"),
    ("1", 100.0, "%"),
    ("mg/kg", 1.0, "ppm"),
  ] {
    expect convert(1.0, unit, other) == size
  }
}

test "a reading comes back with the digits that it was given" (digits: u32, places: u8) {
  reading = F64.from_decimal(digits, -Int(places % 12))
  unit = each("g", "mg", "t")
  expect convert(reading, unit, unit) == reading
}

test "a dimension's symbol reads back as its base unit" (dimension: Dimension) {
  expect parse(dimension.symbol()) == Unit { dimension }
}

expect parse("V").dimension.symbol() == "kg*m^2/s^3/A"
expect parse("Hz").dimension.symbol() == "1/s"

test "an unknown or ambiguous unit is refused" {
  expect parse(
    each("", "k", "KG", "kkg", "klb", "degF", "g ", "g/", "/s", "g**m", "m^", "m^1.5", "kg/m*s")
  ) fails :unknown_unit
}

test "a unit or a number that's out of range is refused" {
  expect parse(each("m^100", "m^99*m", "1/m^-9223372036854775808", "h^99")) fails :out_of_range
  expect parse("t").to_base(1e308) fails :out_of_range
  expect parse("pg").to_base(1e-320) fails :out_of_range
  expect parse("pg").from_base(1e308) fails :out_of_range
}
