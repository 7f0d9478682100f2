// Every rule about degC: reading it, reporting in it, and which results are temperatures.
import json
import server/scenarios
import ./build
import ./certificate { Certificate }
import ./client { call, certify, combine, create, describe, measure, report_on, with_server }
import ./estimate { Estimate }
import ./handles { Handles }
import ./quantity { Quantity }
import ./simulation { Report }
import ./units

with scenarios
with Handles = handles.Counter.new()

// Readings.

test "degrees Celsius stand alone" {
  symbol = each("degC", "°C")
  for form in [
    "m_", "k_", "_^1", "_^2", "_^100", "ppm/_", "1/_", "_/s", "_*1", "K*_", "_/_", "_ ",
  ] {
    expect units.parse(form.replace("_", symbol)) fails :unknown_unit
  }
}

type Nanodegrees = Int where -273_150_000_000 <= it < 1_000_000_000_000

test "a reading in degC is 273.15 more in K, and comes back with its digits" (nano: Nanodegrees) {
  digits = nano - nano % 10.pow(each(0..=9))
  (reading, kelvin) = (F64.from_decimal(digits, -9), F64.from_decimal(digits + 273_150_000_000, -9))
  expect units.parse("degC").value_to_base(reading) == kelvin
  expect units.parse("degC").value_from_base(kelvin) == reading
}

test "a temperature converts at absolute zero and at a float's limits" {
  (unit, largest) = (units.parse("degC"), F64.max_value())
  for (reading, kelvin) in [(-273.15, 0.0), (-273.149999999, 1e-9), (largest, largest)] {
    expect unit.value_to_base(reading) == kelvin and unit.value_from_base(kelvin) == reading
  }

  expect unit.value_to_base(5e-324) == 273.15
  expect unit.value_from_base(-largest) == -largest
  expect unit.value_to_base(-273.15000000000003) fails :out_of_range
  expect unit.value_from_base(F64.infinity()) fails :out_of_range
}

test "degC doesn't mix with other units" {
  with_server(() => {
    for unit in ["mdegC", "degC^2", "ppm/degC"] {
      expect call("a", "measure", "'value':1,'uncertainty':1,'unit':'{unit}'") == "unknown_unit"
    }

    (room, gram) = (measure("a", 20.1, 0.05, "degC"), measure("a", 1.0, 0.0, "g"))
    expect call("a", "add", "'left':{room},'right':{gram}") == "incompatible_units"
    expect call("a", "estimate", "'handle':{gram},'unit':'degC'") == "incompatible_units"
  })
}

test "a temperature's value is shifted, and its uncertainty isn't" {
  with_server(() => {
    room = measure("a", 20.1, 0.05, "degC")
    expect describe("a", room) == "293.25 ± 0.05 K from [(1, 0.05)]"
    expect call("a", "estimate", "'handle':{room},'unit':'mK'")
      == `{"value":293250,"uncertainty":50,"unit":"mK","breakdown":[`
        + `{"source":1,"label":"","contribution":50,"share":1}]}`
    expect call("a", "estimate", "'handle':{room},'unit':'degC'")
      == `{"value":20.1,"uncertainty":0.05,"unit":"degC","breakdown":[`
        + `{"source":1,"label":"","contribution":0.05,"share":1}]}`

    square = create("a", "power", "'handle':{measure("a", 26.85, 0.5, "°C")},'exponent':2")
    expect describe("a", square) == "90000 ± 300 K^2 from [(2, 300)]"
  })
}

test "a reading in degC can't be below absolute zero, even if it's one of several" {
  with_server(() => {
    expect call("a", "measure", "'value':-273.16,'uncertainty':1,'unit':'degC'") == "out_of_range"
    expect call("a", "average", "'readings':[20.1,-300,20.2],'unit':'degC'") == "out_of_range"

    expect describe("a", measure("a", -273.15, 0.0, "degC")) == "0 ± 0 K from []"
    for (unit, expected) in [("°C", "0 ± 0 K from []"), ("K", "-273.15 ± 0 K from []")] {
      mean = create("a", "average", "'readings':[-273.15,-273.15],'unit':'{unit}'")
      expect describe("a", mean) == expected
    }
  })
}

fn average_of(hundredths: [Int], unit: Str) -> (F64, F64) {
  values = hundredths.map(reading => F64.from_decimal(reading, -2))
  mean = build.average(values, unit)
  (mean.value, mean.uncertainty())
}

test "readings have exactly the same average in degC as in K" (
  first: i8,
  second: i8,
  rest: List<i8>,
) {
  all = (rest + [first, second]).map(reading => Int(reading))
  expect average_of(all, "degC") == average_of(all.map(reading => reading + 27315), "K")
}

// Reports.

test "a temperature is certified on either scale, in the request's spelling" {
  with_server(() => {
    for (value, uncertainty, from, to, expected) in [
      (20.1, 0.05, "degC", "degC", "(20.10 ± 0.10) degC"),
      (20.1, 0.05, "degC", "°C", "(20.10 ± 0.10) °C"),
      (0.0, 0.01, "°C", "K", "(273.150 ± 0.020) K"),
      (0.0, 0.01, "°C", "degC", "(0.000 ± 0.020) degC"),
      (77.35, 0.02, "K", "degC", "(-195.800 ± 0.040) degC"),
      (20.005, 0.0498, "degC", "degC", "(20.01 ± 0.10) degC"),
      (-273.15, 0.0, "degC", "degC", "(-273.15 ± 0) degC"),
      (0.0, 0.05, "K", "degC", "(-273.15 ± 0.10) degC"),
    ] {
      found = certify("a", measure("a", value, uncertainty, from), to)
      expect found.statement == expected and found.unit == to
    }
  })
}

test "an average temperature has the same certificates on another bench" {
  with_server(() => {
    mean = create("a", "average", "'readings':[20.1,20.3,20.2],'unit':'degC'")
    (celsius, kelvin) = (certify("a", mean, "degC"), certify("a", mean, "K"))
    expect celsius.uncertainty.is_near(0.0577350, 5e-8)
    expect (celsius.dof, celsius.k, celsius.statement) == (2, 4.53, "(20.20 ± 0.27) degC")
    expect kelvin
      == Certificate { ..celsius, value: 293.35, unit: "K", statement: "(293.35 ± 0.27) K" }

    expect call("a", "publish", "'name':'room','handle':{mean}") == `{}`
    opened = create("b", "open", "'name':'room'")
    expect certify("b", opened, "degC") == celsius and certify("b", opened, "K") == kelvin
  })
}

test "temperatures can be corrected, averaged by hand and divided by" {
  with_server(() => {
    room = measure("a", 20.1, 0.05, "degC")
    corrected = combine("a", "add", room, measure("a", -0.15, 0.12, "K"))
    expect certify("a", corrected, "degC").statement == "(19.95 ± 0.26) degC"

    both = combine("a", "add", room, measure("a", 20.5, 0.05, "degC"))
    mean = combine("a", "divide", both, measure("a", 2.0, 0.0, "1"))
    expect certify("a", mean, "degC").statement == "(20.300 ± 0.071) degC"

    product = combine("a", "multiply", measure("a", 287.05, 0.0, "J/kg/K"), room)
    density = combine("a", "divide", measure("a", 101325.0, 0.0, "Pa"), product)
    expect certify("a", density, "kg/m^3").statement == "(1.20371 ± 0.00042) kg/m^3"
  })
}

// Each part has a source's value, the digits and the decimal places of its uncertainty, and its
// dof.
test "only the value differs between degC and K" (parts: List<(i16, u16, u8, u8)>) {
  var total = build.measure_in(293.25, 0.0, "K")
  for (value, digits, places, dof) in parts {
    uncertainty = F64.from_decimal(digits, -Int(places))
    term = build.measure_in(F64(value) / 100.0, uncertainty, "K", F64(dof) + 1.0)
    total = build.combine(:subtract, term, total)
  }

  quick = estimate.of(total, "degC")
  expect quick == Estimate { ..estimate.of(total, "K"), value: quick.value, unit: "degC" }

  (celsius, kelvin) = (certificate.of(total, "degC", 0.9545), certificate.of(total, "K", 0.9545))
  expect celsius
    == Certificate { ..kelvin, value: quick.value, unit: "degC", statement: celsius.statement }
  expect celsius.value.is_near(kelvin.value - 273.15, 1e-9)
}

test "a temperature is simulated in degC" {
  with_server(() => {
    room = measure("a", 20.1, 0.05, "degC")
    plain = report_on("a", room, "'unit':'degC'")
    expect plain.agrees and plain.unit == "degC"
    expect plain.mean.is_near(20.1, 0.001) and plain.uncertainty.is_near(0.05, 0.001)
    expect plain.low.is_near(20.002, 0.001) and plain.high.is_near(20.198, 0.001)

    checked = report_on("a", room, "'unit':'degC','coverage':0.9545")
    expect checked.agrees and checked.expanded == 0.1
    expect checked.covered is some(covered) and covered.is_near(0.9545, 0.002)

    nothing = report_on("a", combine("a", "subtract", room, room), "'unit':'degC','trials':10000")
    expect (nothing.mean, nothing.uncertainty, nothing.low, nothing.high) == (0.0, 0.0, 0.0, 0.0)
  })
}

test "a simulation in degC differs from one in K only by its shifted mean and ends" {
  with_server(() => {
    mean = create("a", "average", "'readings':[20.1,20.3,20.2],'unit':'degC'")
    factor = create("a", "exp", "'handle':{measure("a", 0.0, 0.5, "1")}")
    (skewed, coldest) = (combine("a", "multiply", mean, factor), measure("a", -273.15, 1.0, "degC"))
    for (handle, agrees) in [(mean, true), (skewed, false), (coldest, true)] {
      for fields in ["'trials':50000", "'trials':50000,'coverage':0.9545"] {
        celsius = report_on("a", handle, "'unit':'°C',{fields}")
        kelvin = report_on("a", handle, "'unit':'K',{fields}")
        expect celsius.agrees == agrees
        expect celsius == Report {
          ..kelvin,
          mean: celsius.mean,
          low: celsius.low,
          high: celsius.high,
          unit: "°C",
        }

        for gap in [
          kelvin.mean - celsius.mean,
          kelvin.low - celsius.low,
          kelvin.high - celsius.high,
        ] {
          expect gap.is_near(273.15, 1e-12)
        }
      }
    }
  })
}

// Which results are temperatures.

fn statement_of(handle: Int, unit: Str) -> Text {
  reply = call("a", "certify", "'handle':{handle},'unit':'{unit}'")
  json.try_decode<Certificate>(reply)?.statement else reply
}

fn check_not_a_temperature(bench: Str, handle: Int) {
  for op in ["estimate", "certify", "simulate"] {
    for unit in ["degC", "°C"] {
      expect call(bench, op, "'handle':{handle},'unit':'{unit}'") == "not_a_temperature"
    }
  }
}

test "a sum or a difference of temperatures isn't reported in degC, on any bench" {
  with_server(() => {
    (room, bath) = (measure("a", 20.1, 0.05, "degC"), measure("a", 20.5, 0.05, "degC"))
    (correction, one) = (measure("a", -0.15, 0.12, "K"), measure("a", 1.0, 0.0, "1"))
    rise = combine("a", "subtract", bath, room)
    check_not_a_temperature("a", rise)
    for (op, left, right) in [
      ("subtract", room, bath),
      ("subtract", room, measure("a", 20.0, 0.0, "degC")),
      ("add", room, measure("a", -0.15, 0.12, "degC")),
      ("multiply", combine("a", "subtract", room, room), one),
      ("subtract", combine("a", "add", room, correction), combine("a", "add", room, correction)),
    ] {
      check_not_a_temperature("a", combine("a", op, left, right))
    }

    expect call("a", "publish", "'name':'rise','handle':{rise}") == `{}`
    check_not_a_temperature("b", create("b", "open", "'name':'rise'"))
    expect statement_of(rise, "K") == "(0.40 ± 0.15) K"
    expect client.send("a", client.request(1, "certify", "'handle':{rise},'unit':'degC'"))
      .contains("give corrections, and ask for differences, in K")
  })
}

test "a temperature is reported in degC, even if a sum or a difference led to it" {
  with_server(() => {
    (room, bath) = (measure("a", 20.1, 0.05, "degC"), measure("a", 20.5, 0.05, "degC"))
    half = combine("a", "divide", combine("a", "subtract", bath, room), measure("a", 2.0, 0.0, "1"))
    expect statement_of(combine("a", "add", room, half), "degC") == "(20.300 ± 0.071) degC"

    both = combine("a", "add", room, bath)
    expect statement_of(combine("a", "subtract", both, room), "degC") == "(20.50 ± 0.10) degC"
    expect statement_of(combine("a", "subtract", both, both), "degC") == "(0 ± 0) degC"
    expect statement_of(measure("a", 4.2, 0.01, "K"), "degC") == "(-268.950 ± 0.020) degC"
  })
}

test "a temperature has to rise by more than half a degree, and by less than one and a half" {
  with_server(() => {
    ice = measure("a", 0.0, 0.0, "degC")
    for (factor, expected) in [
      (0.5, "not_a_temperature"),
      (0.500000001, "(-136.57 ± 0.10) degC"),
      (1.499999999, "(136.57 ± 0.10) degC"),
      (1.5, "not_a_temperature"),
    ] {
      scaled = combine("a", "multiply", ice, measure("a", factor, 0.0, "1"))
      corrected = combine("a", "add", scaled, measure("a", 0.0, 0.05, "K"))
      expect statement_of(corrected, "degC") == expected
    }
  })
}

test "a rise that isn't finite only stops a report in degC, and one of zero stays zero" {
  with_server(() => {
    (ice, kelvin) = (measure("a", 0.0, 0.0, "degC"), measure("a", 1.0, 0.0, "K"))
    for (other, expected) in [
      (measure("a", 273.15, 0.0, "K"), "not_a_temperature"),
      (measure("a", 0.0, 0.0, "degC"), "(0 ± 0) degC"),
    ] {
      zero = combine("a", "multiply", combine("a", "subtract", ice, other), kelvin)
      total = combine("a", "add", ice, create("a", "sqrt", "'handle':{zero}"))
      expect statement_of(total, "K") == "(273.15 ± 0) K"
      expect statement_of(total, "degC") == expected
    }
  })
}

test "readings in K bring no rise, so their difference passes and a mixed mean doesn't" {
  with_server(() => {
    bath = measure("a", 293.65, 0.05, "K")
    difference = combine("a", "subtract", bath, measure("a", 293.25, 0.05, "K"))
    expect statement_of(difference, "degC") == "(-272.75 ± 0.15) degC"

    both = combine("a", "add", bath, measure("a", 20.1, 0.05, "degC"))
    mean = combine("a", "divide", both, measure("a", 2.0, 0.0, "1"))
    check_not_a_temperature("a", mean)
    expect statement_of(mean, "K") == "(293.450 ± 0.071) K"
  })
}

test "a temperature minus itself is zero in degC, though other differences are refused" {
  with_server(() => {
    (room, nominal) = (measure("a", 20.1, 0.05, "degC"), measure("a", 20.1, 0.0, "degC"))
    expect call("a", "publish", "'name':'room','handle':{room}") == `{}`
    opened = create("a", "open", "'name':'room'")
    for (left, right) in [(room, room), (nominal, nominal), (room, opened)] {
      for unit in ["degC", "°C", "K"] {
        expect certify("a", combine("a", "subtract", left, right), unit).statement
          == "(0 ± 0) {unit}"
      }
    }

    deviation = combine("a", "subtract", room, nominal)
    expect certify("a", deviation, "K").statement == "(0.00 ± 0.10) K"
    expect call("a", "certify", "'handle':{deviation},'unit':'degC'") == "not_a_temperature"
  })
}

type Thermometer = exact | uncertain | averaged
type Quarters = Int where -6 <= it <= 6
data Reading { degrees: i8, is_celsius: Bool, thermometer: Thermometer }

// Each of these is in kelvin.
type Term = plain(Reading) | root_of_product(Reading, Reading) | square_over(Reading, Reading)

// A reading in degC is taken `raised_by` degrees higher.
fn Reading.build(self, raised_by: F64) -> Quantity {
  (unit, zero) = if @is_celsius { ("degC", raised_by) } else { ("K", 273.15) }
  value = zero + F64(@degrees)
  match @thermometer {
    :exact => build.measure_in(value, 0.0, unit)
    :uncertain => build.measure_in(value, 0.1, unit)
    :averaged => build.average([value, value + 1.0], unit)
  }
}

fn Term.build(self, raised_by: F64) -> Quantity {
  match self {
    :plain(reading) => reading.build(raised_by)
    :root_of_product(first, second) => {
      product = build.combine(:multiply, first.build(raised_by), second.build(raised_by))
      build.apply(:sqrt, product)
    }
    :square_over(first, second) => {
      square = build.apply(:power(2), first.build(raised_by))
      build.combine(:divide, square, second.build(raised_by))
    }
  }
}

fn weighted_sum(terms: [(Quarters, Term)], raised_by: F64) -> Quantity {
  var total = build.measure_in(0.0, 0.0, "K")
  for (quarters, term) in terms {
    weight = build.measure_in(F64(quarters) / 4.0, 0.0, "1")
    total = build.combine(:add, total, build.combine(:multiply, weight, term.build(raised_by)))
  }

  total
}

test "a result is reported in degC just if it rises with its readings when they're really raised" (
  first: Quarters,
  thermometer: Thermometer,
  rest: List<(Quarters, Term)>,
) {
  terms = rest + [(first, Term.plain(Reading { degrees: 20, is_celsius: true, thermometer }))]
  total = weighted_sum(terms, 0.0)
  rise = (weighted_sum(terms, 0.001).value - weighted_sum(terms, -0.001).value) / 0.002

  // This can't measure the rise closely enough to judge the ends, which a test above has.
  if (rise - 1.0).abs() < 0.499999 {
    expect estimate.of(total, "degC").value.is_near(total.value - 273.15, 1e-9)
  } else if (rise - 1.0).abs() > 0.500001 {
    expect estimate.of(total, "degC") fails :not_a_temperature
  }

  expect estimate.of(total, "K").value == total.value
}
