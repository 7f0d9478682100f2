// The rule that a source which cancels to under a trillionth contributes exactly 0.
import server/scenarios
import ./build
import ./certificate
import ./client { call, certify, combine, create, measure, with_server }
import ./handles { Handles }
import ./quantity { Quantity }
import ./steps { Binary, any_size }

with scenarios

test "a contribution is 0 just if it's under a trillionth of what each operand brings, at any size" {
  (operation, sign) =
    each((Binary.add, -1.0), (Binary.subtract, 1.0), (Binary.multiply, -1.0), (Binary.divide, 1.0))
  (value, error) = (each(1e-10, -3.0, 1e10), any_size())
  (close, apart) = (sign * error * (1.0 + 0.99e-12), sign * error * (1.0 + 1.01e-12))
  expect operation.contribution(value, value, error, close) == 0.0

  for other in [apart, -close, 0.0] {
    kept = operation.contribution(value, value, error, other)
    expect kept != 0.0 and kept == operation.error(value, value, error, other)
  }
}

fn check_canceled(handle: Int, source: Int) {
  found = certify("a", handle, "g")
  expect (found.uncertainty, found.dof, found.k) == (0.0, none, 2.0)
  expect client.describe("a", handle).ends_with("± 0 kg from [({source}, 0)]")
  for coverage in ["", ",'coverage':0.9545"] {
    expect call("a", "simulate", "'handle':{handle},'seed':1{coverage}").contains(`"agrees":true`)
  }
}

test "a source that cancels leaves no trace, and one that nearly does still counts" {
  with_server(() => {
    factor = create("a", "average", "'readings':[0.31,0.37],'unit':'1'")
    product = combine("a", "multiply", measure("a", 3.3, 0.0, "g"), factor)
    check_canceled(combine("a", "divide", product, factor), factor)

    mean = create("a", "average", "'readings':[1,2,4],'unit':'mg'")
    var total = mean
    for op in ["add", "add", "subtract", "subtract", "subtract"] {
      total = combine("a", op, total, mean)
    }

    check_canceled(total, mean)

    larger = combine("a", "multiply", mean, measure("a", 1.000000001, 0.0, "1"))
    found = certify("a", combine("a", "subtract", larger, mean), "mg")
    expect (found.dof, found.k, found.statement) == (2, 4.53, "(0.0000000023 ± 0.0000000040) mg")
  })
}

test "a real remainder that's taken for a trace is lost, and its simulation disagrees" {
  with_server(() => {
    mean = create("a", "average", "'readings':[1,2,4],'unit':'mg'")
    larger = combine("a", "multiply", mean, measure("a", 1.0000000000001, 0.0, "1"))
    remainder = combine("a", "subtract", larger, mean)
    found = certify("a", remainder, "mg")
    expect (found.uncertainty, found.dof, found.k) == (0.0, none, 2.0)
    for coverage in ["", ",'coverage':0.9545"] {
      expect call("a", "simulate", "'handle':{remainder},'seed':1{coverage}")
        .contains(`"agrees":false`)
    }
  })
}

// Ways to bring a quantity into a calculation, and take it out again.
type Detour = times_and_over | over_and_times | added_and_subtracted(count: u8) | root_of_square

fn Detour.build(self, start: Quantity, extra: Quantity) -> Quantity {
  match self {
    :times_and_over => build.combine(:divide, build.combine(:multiply, start, extra), extra)
    :over_and_times => build.combine(:multiply, build.combine(:divide, start, extra), extra)
    :added_and_subtracted(count) => {
      var total = start
      for operation in [Binary.add, :subtract] {
        for _ in 0..=Int(count) { total = build.combine(operation, total, extra) }
      }

      total
    }
    :root_of_square => {
      square = build.apply(:power(2), build.combine(:multiply, start, extra))
      build.combine(:divide, build.apply(:sqrt, square), extra)
    }
  }
}

test "however a source cancels, it contributes exactly 0, and doesn't set dof" (
  detour: Detour,
  digits: u16,
  exponent: i8,
) with Handles = handles.Counter.new() {
  values = [1, 7].map(step => F64.from_decimal(Int(digits) + step, exponent))
  extra = build.average(values, "1")
  total = detour.build(build.measure_in(3.3, 0.0, "1"), extra)
  expect total.contributions.get(extra.last_step) == 0.0
  expect certificate.of(total, none, 0.9545).dof is none
}
