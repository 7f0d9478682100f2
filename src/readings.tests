test "readings that differ only in their last digits lose nothing to rounding" {
  expect average([1000.000012, 1000.000016]) == (1000.000014, 0.000002)
  expect average([0.1, 0.2]) == (0.15, 0.05)
  expect average([0.1, 0.2, -0.3]).0 == 0.0
}

test "the largest and smallest readings don't overflow or vanish on the way" {
  largest = F64.max_value()
  expect average([largest, -largest]) == (0.0, largest)
  expect average([largest, largest, largest]) == (largest, 0.0)
  expect average([1e-300, 3e-300]) == (2e-300, 1e-300)
  expect average([1e308, 3e-300, -1e308]).0 == 1e-300
}

type Finite = F64 where it.is_finite()

test "equal readings give that very number, with no uncertainty" (reading: Finite, more: u8) {
  expect average(List.filled(2 + Int(more), reading)) == (reading, 0.0)
}

test "any readings have their mean between them" (first: Finite, second: Finite, rest: [Finite]) {
  var all: List<F64> = [first, second]
  for reading in rest { all.push(reading) }
  (mean, _) = average(all)
  expect all.any(reading => reading <= mean) and all.any(reading => reading >= mean)
}

test "an average matches the textbook's formulas" (first: i8, second: i8, rest: List<i8>) {
  all = (rest + [first, second]).map(hundredths => F64(hundredths) / 100.0)
  count = F64(all.size)
  mean = all.sum() / count
  deviation = (all.sum(reading => (reading - mean).powi(2)) / (count - 1.0)).sqrt()

  (value, uncertainty) = average(all)
  expect value.is_near(mean, 1e-12) and uncertainty.is_near(deviation / count.sqrt(), 1e-12)
}

test "an offset moves the mean, and takes none of the scatter's digits" {
  expect average([0.1, 0.2], 273.15) == (273.3, 0.05)
  expect average([1e-300, 3e-300], 273.15) == (273.15, 1e-300)

  largest = F64.max_value()
  expect average([largest, -largest], 273.15) == (273.15, largest)
  expect average([largest, largest], 273.15) == (largest, 0.0)
}
