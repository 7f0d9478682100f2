// Makes a new source from what a bench measured.
import ./handles { Handle }
import ./protocol
import ./quantity { Quantity }
import ./readings
import ./steps { Source }
import ./units

pub fn new_source(handle: Handle, call: protocol.Measure) -> Quantity {
  claim if units.is_celsius(call.unit) and call.value < -273.15 { fails :out_of_range }
  claim if units.is_celsius(call.unit) and succeeds { units.is_celsius_reading(result) }

  unit = units.parse(call.unit)
  source = Source {
    value: unit.value_to_base(call.value),
    uncertainty: unit.to_base(standard_uncertainty(call)),
    distribution: call.distribution,
    label: call.label,
    dof: call.dof,
  }

  quantity.measure(handle, source, unit.dimension, unit.scale)
}

fn standard_uncertainty(call: protocol.Measure) -> F64 {
  if call.uncertainty <= 0.0 { return call.uncertainty }  // It's exact, or it will be refused.
  units.check_range(call.uncertainty / call.k)
}

pub fn new_average(handle: Handle, call: protocol.Average) -> Quantity {
  claim if units.is_celsius(call.unit) and call.readings.any(reading => reading < -273.15) {
    fails :out_of_range
  }

  claim if units.is_celsius(call.unit) and succeeds { units.is_celsius_reading(result) }

  unit = units.parse(call.unit)
  absolute = call.readings.map(reading => unit.scale.to_absolute_exactly(reading))
  (mean, uncertainty) = readings.average(absolute)
  source = Source {
    value: unit.to_base(mean),
    uncertainty: unit.to_base(uncertainty),
    label: call.label,
    dof: F64(call.readings.size - 1),
  }

  quantity.measure(handle, source, unit.dimension, unit.scale)
}
