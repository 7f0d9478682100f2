fn average_of(readings: [F64]) -> (F64, F64) { average(readings.map(reading => exact.of(reading))) }

test "readings that differ only in their last digits lose nothing to rounding" {
  expect average_of([1000.000012, 1000.000016]) == (1000.000014, 0.000002)
  expect average_of([0.1, 0.2]) == (0.15, 0.05)
  expect average_of([0.1, 0.2, -0.3]).0 == 0.0
}

test "the largest and smallest readings don't overflow or vanish on the way" {
  largest = F64.max_value()
  expect average_of([largest, -largest]) == (0.0, largest)
  expect average_of([largest, largest, largest]) == (largest, 0.0)
  expect average_of([1e-300, 3e-300]) == (2e-300, 1e-300)
  expect average_of([1e308, 3e-300, -1e308]).0 == 1e-300
}

type Finite = F64 where it.is_finite()

test "equal readings give that very number, with no uncertainty" (reading: Finite, more: u8) {
  expect average_of(List.filled(2 + Int(more), reading)) == (reading, 0.0)
}

test "any readings have their mean between them" (first: Finite, second: Finite, rest: [Finite]) {
  var all: List<F64> = [first, second]
  for reading in rest { all.push(reading) }
  (mean, _) = average_of(all)
  expect all.any(reading => reading <= mean) and all.any(reading => reading >= mean)
}

test "an average matches the textbook's formulas" (first: i8, second: i8, rest: List<i8>) {
  all = (rest + [first, second]).map(hundredths => F64(hundredths) / 100.0)
  count = F64(all.size)
  mean = all.sum() / count
  deviation = (all.sum(reading => (reading - mean).powi(2)) / (count - 1.0)).sqrt()

  (value, uncertainty) = average_of(all)
  expect value.is_near(mean, 1e-12) and uncertainty.is_near(deviation / count.sqrt(), 1e-12)
}

fn shifted_average_of(readings: [F64]) -> (F64, F64) {
  average(readings.map(reading => exact.sum(reading, 273.15)))
}

test "an offset moves the mean, and takes none of the scatter's digits" {
  expect shifted_average_of([0.1, 0.2]) == (273.3, 0.05)
  expect shifted_average_of([1e-300, 3e-300]) == (273.15, 1e-300)

  largest = F64.max_value()
  expect shifted_average_of([largest, -largest]) == (273.15, largest)
  expect shifted_average_of([largest, largest]) == (largest, 0.0)
}
