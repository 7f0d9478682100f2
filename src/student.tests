// These rows are from Table G.2 of the GUM (JCGM 100:2008). Its columns for 68.27% and 95.45% are
// really for one and two standard deviations, which doesn't change these digits.
test "the factors are those in the published table" {
  rows: List<(Int?, List<F64>)> = [
    (1, [1.84, 6.31, 12.71, 13.97, 63.66]),
    (2, [1.32, 2.92, 4.30, 4.53, 9.92]),
    (3, [1.20, 2.35, 3.18, 3.31, 5.84]),
    (4, [1.14, 2.13, 2.78, 2.87, 4.60]),
    (9, [1.06, 1.83, 2.26, 2.32, 3.25]),
    (16, [1.03, 1.75, 2.12, 2.17, 2.92]),
    (50, [1.01, 1.68, 2.01, 2.05, 2.68]),
    (none, [1.00, 1.64, 1.96, 2.00, 2.58]),
  ]
  for (dof, factors) in rows {
    expect [0.6827, 0.9, 0.95, 0.9545, 0.99].map(coverage => factor(coverage, dof)) == factors
  }
}

test "there's a factor at each end of both ranges" {
  expect (factor(0.5, 1), factor(0.999, 1)) == (1.0, 636.62)
  expect (factor(0.5, 1_000_000), factor(0.999, 1_000_000)) == (0.67, 3.29)
  expect (factor(0.5, none), factor(0.999, none)) == (0.67, 3.29)
}

// The finite sums in Abramowitz and Stegun, 26.7.3 and 26.7.4, which take dof / 2 steps.
fn slow_covered_by(k: F64, dof: Int) -> F64 {
  angle = (k / F64(dof).sqrt()).atan()
  cosine = angle.cos()
  var sum = 0.0, term = cosine.powi(dof % 2)
  for power in dof % 2..dof - 1 by 2 {
    sum += term
    term *= cosine * cosine * F64(power + 1) / F64(power + 2)
  }

  if dof % 2 == 0 { angle.sin() * sum } else { (angle + angle.sin() * sum) * 2.0 / pi }
}

test "a factor is the nearest hundredth, by another formula" {
  dof = each(1, 2, 3, 4, 5, 6, 7, 12, 15, 30, 99, 340, 341, 501, 502, 10_000, 1_000_000)
  for thousandths in reverse 500..=999 by 13 {
    coverage = F64(thousandths) / 1000.0
    k = factor(coverage, dof)
    expect slow_covered_by(k - 0.005, dof) <= coverage < slow_covered_by(k + 0.005, dof)
    expect covered_by(k, dof).is_near(slow_covered_by(k, dof), 1e-10)
  }
}

test "draws are symmetric, and fall within each distance as often as they should" {
  (dof, whole) =
    each((1.0, 1), (2.0, 2), (4.0, 4), (30.0, 30), (1e18, 1_000_000), (1.7e308, 1_000_000))
  var rng = random.new(1)
  draws = List.filled_by(100_000, _ => draw(edit rng, dof))
  for k in [0.1, 0.5, 1.0, 2.0, 3.0, 5.0] {
    tail = (1.0 - covered_by(k, whole)) / 2.0
    margin = 4.0 * (tail / 1e5).sqrt()
    expect (F64(draws.count(t => t > k)) / 1e5).is_near(tail, margin)
    expect (F64(draws.count(t => t < -k)) / 1e5).is_near(tail, margin)
  }
}
