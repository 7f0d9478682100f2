// Certificates, as a client sees them.
import server/scenarios
import ./client { average_weighings, call, certify, combine, create, measure, with_server }

with scenarios

fn Certificate.summary(self) -> (Int?, F64, Text) { (@dof, @k, @statement) }

test "five weighings are certified at any coverage" {
  with_server(() => {
    mean = average_weighings("a")
    usual = certify("a", mean, "mg")
    expect usual.coverage == 0.9545 and usual.expanded.is_near(0.0405879, 5e-8)
    expect usual.summary() == (4, 2.87, "(0.250 ± 0.041) mg")
    expect certify("a", mean, "mg", ",'coverage':0.95").summary() == (4, 2.78, "(0.250 ± 0.040) mg")
    expect certify("a", mean, "mg", ",'coverage':0.99").summary() == (4, 4.6, "(0.250 ± 0.066) mg")
  })
}

test "a certificate is in base units by default, and shows an infinite dof as null" {
  with_server(() => {
    expect call("a", "certify", "'handle':{measure("a", 100.0, 0.5, "g")}")
      == `{"value":0.1,"uncertainty":0.0005,"unit":"kg","coverage":0.9545,"dof":null,"k":2,`
        + `"expanded":0.001,"statement":"(0.1000 ± 0.0010) kg"}`
  })
}

test "a reference raises the degrees of freedom, until it cancels" {
  with_server(() => {
    reference = create("a", "measure", "'value':100,'uncertainty':0.00004,'unit':'g','k':2")
    expect certify("a", reference, "g").summary() == (none, 2.0, "(100.000000 ± 0.000040) g")

    weight = combine("a", "add", reference, average_weighings("a"))
    expect certify("a", weight, "g").summary() == (36, 2.07, "(100.000250 ± 0.000051) g")

    excess = combine("a", "subtract", weight, reference)
    expect certify("a", excess, "mg").summary() == (4, 2.87, "(0.250 ± 0.041) mg")
  })
}

test "a source counts once however it's shared, and not at all if it has canceled" {
  with_server(() => {
    mean = average_weighings("a")
    twice = certify("a", combine("a", "add", mean, mean), "mg")
    expect twice.summary() == (4, 2.87, "(0.500 ± 0.082) mg")

    both = combine("a", "add", mean, average_weighings("a"))
    expect certify("a", both, "mg").summary() == (8, 2.37, "(0.500 ± 0.048) mg")
    expect certify("a", combine("a", "subtract", both, mean), "mg") == certify("a", mean, "mg")

    nothing = certify("a", combine("a", "subtract", mean, mean), "mg")
    expect nothing.summary() == (none, 2.0, "(0 ± 0) mg") and nothing.expanded == 0.0

    expect call("a", "publish", "'name':'mean','handle':{mean}") == `{}`
    expect call("a", "release", "'handle':{mean}") == `{}`
    (first, second) = (create("b", "open", "'name':'mean'"), create("b", "open", "'name':'mean'"))
    expect certify("b", combine("b", "add", first, second), "mg") == twice
  })
}

// Each item has the fields of one measurement.
fn sum_of(unit: Str, measurements: [Text]) -> Int {
  var total = measure("a", 0.0, 0.0, unit)
  for fields in measurements {
    total = combine("a", "add", total, create("a", "measure", "'unit':'{unit}',{fields}"))
  }

  total
}

test "a gauge block's sources count whatever their distributions" {
  with_server(() => {
    block = sum_of("nm", [
      "'value':50000623,'uncertainty':25,'dof':18",
      "'value':215,'uncertainty':9.7,'dof':25.6",
      "'value':0,'uncertainty':2.9,'dof':50,'distribution':'rectangular'",
      "'value':0,'uncertainty':16.6,'dof':2,'distribution':'rectangular'",
    ])
    expect certify("a", block, "mm", ",'coverage':0.99").summary()
      == (16, 2.92, "(50.000838 ± 0.000093) mm")
  })
}

test "a plain measurement's statement is rounded from the digits that it shows" {
  with_server(() => {
    for (value, uncertainty, unit, expected) in [
      (1.005, 0.0498, "g", "(1.01 ± 0.10) g"),
      (-1.005, 0.05, "g", "(-1.01 ± 0.10) g"),
      (-0.0004, 0.035, "g", "(0.000 ± 0.070) g"),
      (123456.0, 617.0, "Pa", "(123500 ± 1300) Pa"),
      (0.5, 1e-9, "1", "(0.5000000000 ± 0.0000000020)"),
    ] {
      expect certify("a", measure("a", value, uncertainty, unit), unit).statement == expected
    }
  })
}

test "a half that a calculation or a unit left a little short still goes away from zero" {
  with_server(() => {
    reference = measure("a", 100.0, 0.00002, "g")
    weight = combine("a", "add", reference, measure("a", 0.245, 0.05, "mg"))
    excess = certify("a", combine("a", "subtract", weight, reference), "mg")
    expect excess.statement == "(0.25 ± 0.10) mg" and excess.value < 0.245

    room = combine("a", "add", measure("a", 20.11, 0.05, "degC"), measure("a", 0.025, 0.0, "K"))
    expect certify("a", room, "degC").statement == "(20.14 ± 0.10) degC"

    for (value, uncertainty, unit, expected) in [
      (-0.605, 0.05, "lb", "(-0.61 ± 0.10) lb"),
      (20.1349999, 0.05, "degC", "(20.13 ± 0.10) degC"),
      (1000.0000014999, 0.000005, "g", "(1000.000001 ± 0.000010) g"),
    ] {
      expect certify("a", measure("a", value, uncertainty, unit), unit).statement == expected
    }
  })
}

test "two readings have one degree of freedom, and equal ones are exact" {
  with_server(() => {
    pair = create("a", "average", "'readings':[1000.000012,1000.000016],'unit':'g'")
    expect certify("a", pair, "g").uncertainty == 0.000002
    expect certify("a", pair, "g").summary() == (1, 13.97, "(1000.000014 ± 0.000028) g")

    constant = create("a", "average", "'readings':[0.1,0.1,0.1],'unit':'g'")
    expect certify("a", constant, "g").summary() == (none, 2.0, "(0.1 ± 0) g")
  })
}

// The degrees of freedom in a sum of `count` sources that are alike.
fn dof_of_sum(count: Size, uncertainty: F64, dof: F64) -> Int? {
  total = sum_of("1", List.filled(count, "'value':0,'uncertainty':{uncertainty},'dof':{dof}"))
  certify("a", total, "1").dof
}

test "degrees of freedom are rounded down but for a billionth, and are infinite above a million" {
  with_server(() => {
    expect [3.9999999999999, 3.999999997, 3.999999995, 1e6, 1_000_000.5, 1_000_001.0, 1.7e308].map(
      dof => dof_of_sum(1, 0.3, dof)
    ) == [4, 4, 3, 1_000_000, 1_000_000, none, none]
  })
}

test "degrees of freedom don't depend on the size of the uncertainty" {
  with_server(() => {
    for uncertainty in [5e-324, 1e-100, 0.1, 1e100, 1e307] {
      expect dof_of_sum(2, uncertainty, 1.0) == 2 and dof_of_sum(3, uncertainty, 7.0) == 21
    }
  })
}

test "a certificate is refused for its coverage, its unit, its handle or its size" {
  with_server(() => {
    mean = average_weighings("a")
    for coverage in [0.4999, 0.9991, 95.0] {
      expect call("a", "certify", "'handle':{mean},'coverage':{coverage}") == "bad_request"
    }

    for coverage in [0.5, 0.999] {
      expect certify("a", mean, "mg", ",'coverage':{coverage}").coverage == coverage
    }

    expect call("a", "certify", "'handle':{mean},'unit':'m'") == "incompatible_units"
    expect call("b", "certify", "'handle':{mean}") == "unknown_handle"
    expect call("a", "certify", "'handle':{measure("a", 0.0, 1e308, "1")}") == "out_of_range"
  })
}
