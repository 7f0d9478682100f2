// Builds quantities for the tests that have no server. They need `Handles` to be provided.
import ./dimension { dimensionless }
import ./handles { Handles }
import ./protocol
import ./quantity { Quantity }
import ./sources
import ./steps { Binary, Distribution, Dof, Source, Unary }

// A plain number.
pub fn measure(
  value: F64,
  uncertainty: F64,
  distribution: Distribution = :normal,
  dof: Dof? = none,
) -> Quantity {
  quantity.measure(Handles.next(), Source { value, uncertainty, distribution, dof }, dimensionless)
}

pub fn measure_in(value: F64, uncertainty: F64, unit: Str, dof: Dof? = none) -> Quantity {
  sources.new_source(Handles.next(), protocol.Measure { value, uncertainty, unit, dof })
}

pub fn average(readings: [F64], unit: Str) -> Quantity {
  sources.new_average(Handles.next(), protocol.Average { readings, unit })
}

pub fn combine(operation: Binary, left: Quantity, right: Quantity) -> Quantity {
  quantity.combine(Handles.next(), operation, left, right)
}

pub fn apply(function: Unary, operand: Quantity) -> Quantity {
  quantity.apply(Handles.next(), function, operand)
}

// One source, and then steps that don't change it.
pub fn with_steps(count: Int) -> Frozen<Quantity> {
  var built = measure(1.0, 0.001)
  for _ in 1..count { built = apply(:power(1), built) }
  Frozen.of(built)
}
