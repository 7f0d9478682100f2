// A measured quantity. Each one carries all that it depends on, so it stays whole whatever becomes
// of the quantities that it was derived from.
import ./handles { Handle }
import ./refusal { Refusal }

pub type Quantity {
  pub readonly value: F64,
  // For each source, how far the value moves when that source is one standard uncertainty too high.
  // The sign is what lets shared errors cancel.
  pub readonly contributions: Map<Handle, F64>,
}

// Creates a new source of error, which is independent of all others and is known by `id`. With no
// uncertainty it's an exact constant.
pub fn measure(id: Handle, value: F64, uncertainty: F64) -> Quantity {
  if uncertainty < 0.0 { fail Refusal.negative_uncertainty }

  var contributions = Map<Handle, F64>()
  if uncertainty > 0.0 { contributions[id] = uncertainty }
  Quantity { value, contributions }
}
