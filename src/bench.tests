// Compares a bench with a plain model, in which a quantity is a whole multiple of each source.
import ./certificate
import ./dimension { dimensionless }
import ./estimate
import ./steps { Source }

const source_values = [100, -7, 0, 12]
const source_uncertainties = [3, 1, 4, 1]
const source_dofs = [1, 4, 9, 30]

// Each number picks one of the handles that are still held.
type Action = add(u8, u8) | subtract(u8, u8) | release(u8)

// Forty doublings still fit exactly in a float.
type Actions = List<Action> where it.size <= 40

data Modeled { handle: Handle, multiples: List<Int> }

fn check_estimate(bench: Bench, model: Modeled) {
  found = estimate.of(bench.get(model.handle), none)
  expect found.value == F64(List.filled_by(4, at => model.multiples[at] * source_values[at]).sum())

  var variance = 0.0
  for at, multiple in model.multiples {
    contribution = F64(multiple * source_uncertainties[at])
    listed =
      found.breakdown.filter(entry => entry.source == Handle(at)).map(entry => entry.contribution)
    expect listed == [contribution] or (listed.is_empty() and multiple == 0)
    variance += contribution * contribution
  }

  expect found.uncertainty.is_near(variance.sqrt(), 1e-14 * variance.sqrt())
  expect found.breakdown.map(entry => -entry.contribution.abs()).is_sorted()
  for entry in found.breakdown {
    expect (entry.share * variance).is_near(entry.contribution.powi(2), 1e-14 * variance)
  }
}

fn check_dof(bench: Bench, model: Modeled) {
  var variance = 0.0, sum = 0.0
  for at, multiple in model.multiples {
    contribution = F64(multiple * source_uncertainties[at])
    variance += contribution.powi(2)
    sum += contribution.powi(4) / F64(source_dofs[at])
  }

  expected = if sum == 0.0 { none } else { (variance.powi(2) / sum * 1.000000001).floor().to_int() }
  expect certificate.of(bench.get(model.handle), none, 0.95).dof == expected
}

test "after any sums, differences and releases, each source counts as often as it was used" (
  actions: Actions,
) {
  var bench = Bench.new(), models = List<Modeled>()
  for at in 0..4 {
    source = Source {
      value: F64(source_values[at]),
      uncertainty: F64(source_uncertainties[at]),
      dof: F64(source_dofs[at]),
    }

    bench.hold(Handle(at), Frozen.of(quantity.measure(Handle(at), source, dimensionless)))
    models.push(Modeled {
      handle: Handle(at),
      multiples: List.filled_by(4, other => if other == at { 1 } else { 0 }),
    })
  }

  for count, action in actions {
    if models.is_empty() { break }
    match action {
      :release(pick) => bench.release(models.remove(Int(pick) % models.size).handle)
      :add(first, second) | :subtract(first, second) => {
        (left, right) = (models[Int(first) % models.size], models[Int(second) % models.size])
        (operation, sign) = if action is :add(_, _) {
          (steps.Binary.add, 1)
        } else {
          (steps.Binary.subtract, -1)
        }

        handle = Handle(4 + count)
        bench.hold(
          handle,
          Frozen.of(
            quantity.combine(handle, operation, bench.get(left.handle), bench.get(right.handle))
          ),
        )
        multiples = List.filled_by(4, at => left.multiples[at] + sign * right.multiples[at])
        models.push(Modeled { handle, multiples })
      }
    }
  }

  for model in models {
    check_estimate(bench, model)
    check_dof(bench, model)
  }
}
