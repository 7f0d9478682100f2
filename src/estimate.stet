// The quick answer: a quantity's value, its uncertainty to first order, and where that comes from.
import json { Json }
import ./handles { Handle }
import ./quantity { Quantity }

pub data Estimate is Json { value: F64, uncertainty: F64, breakdown: List<Entry> }

// `share` is this source's fraction of the variance.
pub data Entry { source: Handle, label: Text, contribution: F64, share: F64 }

pub fn of(quantity: Quantity) -> Estimate {
  uncertainty = quantity.uncertainty()
  var breakdown = quantity.contributions.map((source, contribution) => Entry {
    source,
    label: quantity.label_of(source),
    contribution,
    share: if uncertainty == 0.0 { 0.0 } else { (contribution / uncertainty).powi(2) },
  })

  breakdown.sort_by(entry => (-entry.contribution.abs(), Int(entry.source)))

  Estimate { value: quantity.value, uncertainty, breakdown }
}
