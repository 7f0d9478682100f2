// The quick answer: a quantity's value, its uncertainty to first order, and where that comes from.
import json { Json }
import ./handles { Handle }
import ./quantity { Quantity }
import ./steps { Dof }
import ./units

pub data Estimate is Json { value: F64, uncertainty: F64, unit: Text, breakdown: List<Entry> }

// `share` is this source's fraction of the variance. `dof` is left out if it's infinite.
pub data Entry { source: Handle, label: Text, contribution: F64, share: F64, dof: Dof? }

pub fn of(quantity: Quantity, requested_unit: Text?) -> Estimate {
  // **Breakdown.** Each source is listed once.
  claim if succeeds { result.breakdown.size == quantity.contributions.size }
  claim if succeeds {
    every source, _ in quantity.contributions {
      result.breakdown.any(entry => entry.source == source)
    }
  }

  // Each has the label and the degrees of freedom that its source was measured with.
  claim if succeeds {
    every entry in result.breakdown {
      quantity.recipe.get(entry.source) is some(:source(source))
        and entry.label == source.label
        and entry.dof == source.dof
    }
  }

  // The largest contribution comes first.
  claim if succeeds {
    every at in 1..result.breakdown.size {
      quantity.contribution(result.breakdown[at - 1].source).abs()
        >= quantity.contribution(result.breakdown[at].source).abs()
    }
  }

  // A quantity minus itself is reported as zero in any unit, and so is any other zero unless it's
  // in degrees Celsius.
  claim if succeeds and quantity.value == 0.0 {
    result.value == 0.0 or (units.is_celsius(result.unit) and not quantity.is_self_difference())
  }

  claim if succeeds and quantity.uncertainty() == 0.0 { result.uncertainty == 0.0 }

  (symbol, unit) = units.for_report(quantity, requested_unit)
  uncertainty = quantity.uncertainty()
  breakdown = rank_sources(quantity).map(source => {
    contribution = quantity.contribution(source)
    measured = quantity.source(source)
    Entry {
      source,
      label: measured.label,
      contribution: unit.from_base(contribution),
      share: if uncertainty == 0.0 { 0.0 } else { (contribution / uncertainty).powi(2) },
      dof: measured.dof,
    }
  })

  Estimate {
    value: unit.value_from_base(quantity.value),
    uncertainty: unit.from_base(uncertainty),
    unit: symbol,
    breakdown,
  }
}

// The largest contribution comes first, and in a tie the older source does.
fn rank_sources(quantity: Quantity) -> List<Handle> {
  claim is_permutation(result, quantity.contributions.keys())
  claim every at in 1..result.size {
    quantity.contribution(result[at - 1]).abs() >= quantity.contribution(result[at]).abs()
  }

  quantity.contributions.keys()
    .sorted_by(source => (-quantity.contribution(source).abs(), Int(source)))
}
