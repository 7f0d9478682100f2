// Carries out requests. Nothing here waits.
import shared_state
import ./bench { Bench }
import ./catalog { Published }
import ./certificate
import ./estimate
import ./handles { Handle, Handles }
import ./jobs { Jobs }
import ./memory
import ./protocol { Done, OneHandle, Request, success }
import ./quantity { Quantity }
import ./quota { Quota }
import ./refusal { Refusal }
import ./simulation { Plan }
import ./sources { new_average, new_source }
import ./steps { Binary, Unary }

// A seed that the server picks has to survive a client that reads numbers as floats.
const seed_count = 1 << 48

// Returns the lines to send now. A simulation's reply comes later, from `Jobs`.
pub fn answer(edit bench: Bench, request: Request) -> Text {
  // **Other quantities.** No request changes or drops a quantity, but for one that it releases.
  claim every handle, _ in (old bench).held {
    is_release_of(request, handle)
      or identical(bench.held.get(handle), (old bench).held.get(handle))
  }

  // **Units.** Adding or subtracting incompatible units is refused, and leaves the bench as it was.
  claim if mixes_dimensions(old bench, request) {
    identical(bench, old bench)
      and (result == protocol.refusal(request.id, :incompatible_units)
        or result == protocol.refusal(request.id, :server_full))
  }

  // The reply is what `run` returned, or its reason for refusing.
  claim (any run returned reply { result == reply })
    or (any run failed reason { result == protocol.refusal(request.id, reason) })

  run(edit bench, request) catch reason { protocol.refusal(request.id, reason) }
}

fn run(edit bench: Bench, request: Request) -> Text {
  // **Refusals.** A refused request leaves the bench as it was, with the same room.
  claim if fails { identical(bench, old bench) }

  // `answer` passes these two on.
  claim every handle, _ in (old bench).held {
    is_release_of(request, handle)
      or identical(bench.held.get(handle), (old bench).held.get(handle))
  }

  claim if mixes_dimensions(old bench, request) { fails :incompatible_units | :server_full }

  // Units are only blamed for a sum or a difference if they do differ.
  claim if request.call.value is :add(_) | :subtract(_) and fails :incompatible_units {
    mixes_dimensions(old bench, request)
  }

  // **Own handles.** A request that names a handle which the bench doesn't hold is refused.
  claim if not holds_all_handles(old bench, request) { fails :unknown_handle }

  // **Arithmetic.** A request has the outcome of the operation and the handles that it names.
  claim if binary_of(request) is some(asked) {
    if succeeds {
      any run_binary(changed, operation, call) returned reply {
        (operation, call) == asked
          and identical(bench, changed)
          and result == success(request.id, reply)
      }
    } else {
      any run_binary(_, operation, call) failed reason {
        (operation, call) == asked and fails reason
      }
    }
  }

  claim if unary_of(request) is some(asked) {
    if succeeds {
      any run_unary(changed, function, operand) returned reply {
        (function, operand) == asked
          and identical(bench, changed)
          and result == success(request.id, reply)
      }
    } else {
      any run_unary(_, function, operand) failed reason {
        (function, operand) == asked and fails reason
      }
    }
  }

  // An estimate is of the quantity that was named.
  claim if succeeds and request.call.value is :estimate(call) {
    result == success(request.id, estimate.of((old bench).get(call.handle), call.unit))
  }

  // So is a certificate, and asking for one changes nothing.
  claim if succeeds and request.call.value is :certify(call) {
    result
      == success(request.id, certificate.of((old bench).get(call.handle), call.unit, call.coverage))
  }

  claim if request.call.value is :certify(_) { identical(bench, old bench) }

  id = request.id
  match request.call.value {
    :measure(call) => success(id, create(edit bench, 1, handle => new_source(handle, call)))
    :average(call) => success(id, create(edit bench, 1, handle => new_average(handle, call)))
    :add(call) => success(id, run_binary(edit bench, :add, call))
    :subtract(call) => success(id, run_binary(edit bench, :subtract, call))
    :multiply(call) => success(id, run_binary(edit bench, :multiply, call))
    :divide(call) => success(id, run_binary(edit bench, :divide, call))
    :power(call) => success(id, run_unary(edit bench, :power(call.exponent), call.handle))
    :sqrt(call) => success(id, run_unary(edit bench, :sqrt, call.handle))
    :exp(call) => success(id, run_unary(edit bench, :exp, call.handle))
    :ln(call) => success(id, run_unary(edit bench, :ln, call.handle))
    :estimate(call) => {
      held = bench.get(call.handle)
      memory.check_room_for(:estimate(held.contributions.size))
      success(id, estimate.of(held, call.unit))
    }
    :certify(call) => success(id, certificate.of(bench.get(call.handle), call.unit, call.coverage))
    :simulate(call) => {
      seed = call.seed else Random.below(seed_count)
      plan = Plan.new(bench.get(call.handle), call.trials, seed, call.unit, call.coverage)
      memory.check_room_for(:simulation)
      if Jobs.submit(id, plan) is some(reason) { fail reason }
      ""
    }
    :cancel(call) => {
      if not Jobs.cancel(call.request) { fail Refusal.unknown_request }
      protocol.refusal(call.request, :canceled) + success(id, Done {})
    }
    :release(call) => {
      bench.release(call.handle)
      success(id, Done {})
    }
    :publish(call) => {
      held = bench.get(call.handle)
      memory.check_room_for(:name)
      shared_state.change(Published, (published, _) => published.publish(call.name, held))
      success(id, Done {})
    }
    :open(call) => {
      opened = shared_state.read(Published, published => published.open(call.name))
      success(id, create(edit bench, opened.recipe.size, _ => opened))
    }
    :withdraw(call) => {
      shared_state.change(Published, (published, _) => published.withdraw(call.name))
      success(id, Done {})
    }
  }
}

// `make` builds a quantity from about `step_count` steps.
fn create(
  edit bench: Bench,
  step_count: Size,
  make: fn(Handle) -> Quantity fails Refusal,
) -> OneHandle {
  claim if fails { identical(bench, old bench) }

  memory.check_room_for(:handle(step_count, bench.held.size))
  handle = Handles.next()
  bench.hold(handle, Frozen.of(make(handle)))
  OneHandle { handle }
}

fn run_binary(edit bench: Bench, operation: Binary, call: protocol.Operands) -> OneHandle {
  claim if succeeds
      and (old bench).get(call.left) returns first
      and (old bench).get(call.right) returns second {
    identical(
      bench.get(result.handle),
      Frozen.of(quantity.combine(result.handle, operation, first, second)),
    )
  }

  // Operands that are held are only refused by the arithmetic, or for lack of room.
  claim if (old bench).holds(call.left) and (old bench).holds(call.right) {
    succeeds or lacked_room() or quantity.combine failed _
  }

  // **Zero.** Subtracting a handle from itself gives an exact zero, if there's room for it.
  claim if operation is :subtract and call.left == call.right and (old bench).holds(call.left) {
    if succeeds {
      bench.get(result.handle).is_exact_zero() and bench.get(result.handle).is_self_difference()
    } else {
      lacked_room()
    }
  }

  (left, right) = (bench.get(call.left), bench.get(call.right))
  step_count = left.recipe.size + right.recipe.size
  create(edit bench, step_count, handle => quantity.combine(handle, operation, left, right))
}

fn run_unary(edit bench: Bench, function: Unary, operand_handle: Handle) -> OneHandle {
  claim if succeeds {
    identical(
      bench.get(result.handle),
      Frozen.of(quantity.apply(result.handle, function, (old bench).get(operand_handle))),
    )
  }

  operand = bench.get(operand_handle)
  create(edit bench, operand.recipe.size, handle => quantity.apply(handle, function, operand))
}

// The terms that the claims above use.

spec fn is_release_of(request: Request, handle: Handle) -> Bool {
  request.call.value is :release(call) and call.handle == handle
}

spec fn mixes_dimensions(bench: Bench, request: Request) -> Bool {
  request.call.value is :add(call) | :subtract(call)
    and bench.held.get(call.left) is some(left)
    and bench.held.get(call.right) is some(right)
    and left.dimension != right.dimension
}

spec fn binary_of(request: Request) -> (Binary, protocol.Operands)? {
  match request.call.value {
    :add(call) => (:add, call)
    :subtract(call) => (:subtract, call)
    :multiply(call) => (:multiply, call)
    :divide(call) => (:divide, call)
    else => none
  }
}

spec fn unary_of(request: Request) -> (Unary, Handle)? {
  match request.call.value {
    :power(call) => (:power(call.exponent), call.handle)
    :sqrt(call) => (:sqrt, call.handle)
    :exp(call) => (:exp, call.handle)
    :ln(call) => (:ln, call.handle)
    else => none
  }
}

spec fn holds_all_handles(bench: Bench, request: Request) -> Bool {
  match request.call.value {
    :add(call) | :subtract(call) | :multiply(call) | :divide(call) =>
      bench.held.has(call.left) and bench.held.has(call.right)
    :sqrt(call) | :exp(call) | :ln(call) | :release(call) => bench.held.has(call.handle)
    :power(call) => bench.held.has(call.handle)
    :estimate(call) => bench.held.has(call.handle)
    :certify(call) => bench.held.has(call.handle)
    :simulate(call) => bench.held.has(call.handle)
    :publish(call) => bench.held.has(call.handle)
    :measure(_) | :average(_) | :cancel(_) | :open(_) | :withdraw(_) => true
  }
}

spec fn lacked_room() -> Bool { memory.check_room_for failed _ or Quota.reserve failed _ }
