// A measured quantity. Each one carries all that it depends on, so it stays whole whatever becomes
// of the quantities that it was derived from.
import ./dimension { Dimension }
import ./handles { Handle }
import ./numbers
import ./refusal { Refusal }
import ./steps { Source, Step }

pub type Quantity {
  pub readonly value: F64,  // in SI base units
  pub readonly dimension: Dimension,
  // For each source, how far the value moves when that source is one standard uncertainty too high.
  // The sign is what lets shared errors cancel.
  pub readonly contributions: Map<Handle, F64>,
  // Every step that led to this quantity, under the handle that it was created with.
  pub readonly recipe: Map<Handle, Step>,
}

// Creates a new source of error, which is independent of all others and is known by `id`. With no
// uncertainty it's an exact constant.
pub fn measure(id: Handle, source: Source, dimension: Dimension) -> Quantity {
  if source.uncertainty < 0.0 { fail Refusal.negative_uncertainty }

  var contributions = Map<Handle, F64>(), recipe = Map<Handle, Step>()
  if source.uncertainty == 0.0 {
    recipe[id] = :constant(source.value)
  } else {
    contributions[id] = source.uncertainty
    recipe[id] = :source(Frozen.of(source))
  }

  Quantity { value: source.value, dimension, contributions, recipe }
}

// The combined standard uncertainty.
pub fn Quantity.uncertainty(self) -> F64 { numbers.root_sum_square(@contributions.values()) }

pub fn Quantity.label_of(self, id: Handle) -> Text {
  some(:source(source)) = @recipe.get(id) else panic("each contribution has a source in the recipe")
  source.label
}
