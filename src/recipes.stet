// A recipe has every step that led to a quantity, under the handle that the step was created with.
import ./handles { Handle }
import ./steps { Step }

pub type Recipe = Map<Handle, Step<Handle>>

// Whether each step comes after its operands.
pub spec fn is_in_order(recipe: Recipe) -> Bool {
  every at in 0..recipe.size { has_operands_before(recipe, recipe.value_at(at), at) }
}

spec fn has_operands_before(recipe: Recipe, step: Step<Handle>, at: Int) -> Bool {
  match step {
    :constant(_) | :source(_) => true
    :unary(_, operand) => is_before(recipe, operand, at)
    :binary(_, left, right) => is_before(recipe, left, at) and is_before(recipe, right, at)
  }
}

spec fn is_before(recipe: Recipe, id: Handle, at: Int) -> Bool {
  recipe.position(id) is some(position) and position < at
}

// Whether `derived` has every step of `operand`, unchanged.
pub spec fn keeps_steps(derived: Recipe, operand: Recipe) -> Bool {
  every id, _ in operand { identical(derived.get(id), operand.get(id)) }
}

// Whether a handle that's in both recipes stands for the same step in each. No handle is used
// twice, so it always does, but that isn't proved.
pub spec fn agree(left: Recipe, right: Recipe) -> Bool {
  every id, _ in right { not left.has(id) or identical(left.get(id), right.get(id)) }
}

pub fn with_step(take recipe: Recipe, id: Handle, take step: Step<Handle>) -> Recipe {
  proved require is_in_order(recipe),
    not recipe.has(id),
    has_operands_before(recipe, step, recipe.size)

  claim is_in_order(result)
  claim result.get(id) is some(added) and identical(added, step)
  claim every other: Handle {
    other == id or identical(result.get(other), (old recipe).get(other))
  }

  recipe[id] = step
  recipe
}

// A step that's in both recipes is kept once, which is how a simulation knows that it's shared.
pub fn merged(left: Recipe, right: Recipe) -> Recipe {
  proved require is_in_order(left), is_in_order(right)

  claim is_in_order(result)
  claim every id: Handle { identical(result.get(id), left.get(id) else right.get(id)) }

  // This one holds because of the panic below.
  claim every id, step in right { (result.get(id) is some(:source(_))) == (step is :source(_)) }

  var recipe = left
  for id, step in right {
    kept = recipe.get_or_insert_by(id, () => step)
    if (kept is :source(_)) != (step is :source(_)) { panic("no handle is used for two steps") }
  }

  recipe
}
