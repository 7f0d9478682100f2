// What goes on a certificate: the estimate, widened to an interval that has a stated probability of
// holding the true value.
import json { Json }
import ./estimate
import ./quantity { Quantity }
import ./statement
import ./student { Coverage }
import ./units

// Any more degrees of freedom than this count as infinite.
const max_dof = 1e6

// The fraction by which the degrees of freedom may fall short of a whole number and still reach it.
const dof_tolerance = 1e-9

pub data Certificate {
  value: F64,
  uncertainty: F64,
  unit: Text,
  coverage: F64,
  dof: Int?,  // none if it's infinite
  k: F64,
  expanded: F64,
  statement: Text,
}

pub Certificate is Json { writes_null = true }

pub fn of(quantity: Quantity, requested_unit: Text?, coverage: Coverage) -> Certificate
    uses nothing {
  // **Certificates.** The value and the uncertainty are exactly the estimate's.
  claim if succeeds and estimate.of(quantity, requested_unit) returns quick {
    identical(result.value, quick.value)
      and identical(result.uncertainty, quick.uncertainty)
      and result.unit == quick.unit
  }

  claim if succeeds {
    result.statement == statement.of(result.value, result.expanded, result.unit)
  }

  (symbol, unit) = units.for_report(quantity, requested_unit)
  value = unit.value_from_base(quantity.value)
  uncertainty = unit.from_base(quantity.uncertainty())
  dof = effective_dof(quantity)
  k = student.factor(coverage, dof)
  expanded = if uncertainty == 0.0 { 0.0 } else { units.check_range(k * uncertainty) }
  Certificate {
    value,
    uncertainty,
    unit: symbol,
    coverage,
    dof,
    k,
    expanded,
    statement: statement.of(value, expanded, symbol),
  }
}

// The Welch–Satterthwaite formula. It scales by the largest contribution first, since the fourth
// power of a small or large one would be zero or infinity.
fn effective_dof(quantity: Quantity) -> Int? {
  // A source that has canceled can't make it finite.
  claim if has_only_infinite_dof(quantity) { result is none }

  var largest = 0.0
  for _, contribution in quantity.contributions { largest = max(largest, contribution.abs()) }
  if largest == 0.0 { return none }

  var variance = 0.0, sum = 0.0
  for source, contribution in quantity.contributions {
    invariant if has_only_infinite_dof(quantity) { sum == 0.0 }

    if contribution == 0.0 { continue }
    square = (contribution / largest).powi(2)
    variance += square
    if quantity.source(source).dof is some(dof) { sum += square * square / dof }
  }

  if sum == 0.0 { return none }
  whole = (variance * variance / sum * (1.0 + dof_tolerance)).floor()
  if whole > max_dof { return none }
  whole.to_int(1) else panic("a quantity has at least the degrees of freedom of one of its sources")
}

spec fn has_only_infinite_dof(quantity: Quantity) -> Bool {
  every id, contribution in quantity.contributions {
    contribution == 0.0 or (quantity.recipe.get(id) is some(:source(source)) and source.dof is none)
  }
}
