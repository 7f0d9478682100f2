// Carries out requests. Nothing here waits.
import shared_state
import server/config
import ./bench { Bench }
import ./catalog { Published }
import ./estimate
import ./handles { Handle, Handles }
import ./jobs { Jobs }
import ./protocol { Done, OneHandle, Request, success }
import ./quantity { Quantity }
import ./refusal { Refusal }
import ./simulation { Plan }
import ./steps { Binary, Source, Unary }
import ./units

// A seed that the server picks has to survive a client that reads numbers as floats.
const seed_count = 1 << 48

// This allows for a label in which every byte is escaped, and for copies of the reply.
const memory_per_source = 4 << 10
const small_reply_memory = 1 << 20

// Returns the lines to send now. A simulation's reply comes later, from `Jobs`.
pub fn answer(edit bench: Bench, request: Request) -> Text {
  // **Other quantities.** No request changes or drops a quantity, but for one that it releases.
  claim every handle, _ in (old bench).held {
    is_release_of(request, handle)
      or identical(bench.held.get(handle), (old bench).held.get(handle))
  }

  // **Units.** Adding or subtracting incompatible units is refused, and leaves the bench as it was.
  claim if mixes_dimensions(old bench, request) {
    identical(bench, old bench)
      and (result == protocol.refusal(request.id, :incompatible_units)
        or result == protocol.refusal(request.id, :server_full))
  }

  // The reply is what `run` returned, or its reason for refusing.
  claim (any run returned reply { result == reply })
    or (any run failed reason { result == protocol.refusal(request.id, reason) })

  run(edit bench, request) catch reason { protocol.refusal(request.id, reason) }
}

spec fn is_release_of(request: Request, handle: Handle) -> Bool {
  request.call.value is :release(call) and call.handle == handle
}

spec fn mixes_dimensions(bench: Bench, request: Request) -> Bool {
  request.call.value is :add(call) | :subtract(call)
    and bench.held.get(call.left) is some(left)
    and bench.held.get(call.right) is some(right)
    and left.dimension != right.dimension
}

fn run(edit bench: Bench, request: Request) -> Text {
  // **Refusals.** A refused request leaves the bench as it was, with the same room.
  claim if fails { identical(bench, old bench) }

  // Units are only blamed for a sum or a difference if they do differ.
  claim if request.call.value is :add(_) | :subtract(_) and fails :incompatible_units {
    mixes_dimensions(old bench, request)
  }

  id = request.id
  match request.call.value {
    :measure(call) => success(id, create(edit bench, handle => new_source(handle, call)))
    :add(call) => success(id, run_binary(edit bench, :add, call))
    :subtract(call) => success(id, run_binary(edit bench, :subtract, call))
    :multiply(call) => success(id, run_binary(edit bench, :multiply, call))
    :divide(call) => success(id, run_binary(edit bench, :divide, call))
    :power(call) => success(id, run_unary(edit bench, :power(call.exponent), call.handle))
    :sqrt(call) => success(id, run_unary(edit bench, :sqrt, call.handle))
    :exp(call) => success(id, run_unary(edit bench, :exp, call.handle))
    :ln(call) => success(id, run_unary(edit bench, :ln, call.handle))
    :estimate(call) => {
      held = bench.get(call.handle)
      check_memory_for_breakdown(held)
      success(id, estimate.of(held, call.unit))
    }
    :simulate(call) => {
      seed = call.seed else Random.below(seed_count)
      plan = Plan.new(bench.get(call.handle), call.trials, seed, call.unit)
      if Jobs.submit(id, plan) is some(reason) { fail reason }
      ""
    }
    :cancel(call) => {
      if not Jobs.cancel(call.request) { fail Refusal.unknown_request }
      protocol.refusal(call.request, :canceled) + success(id, Done {})
    }
    :release(call) => {
      bench.release(call.handle)
      success(id, Done {})
    }
    :publish(call) => {
      held = bench.get(call.handle)
      check_memory()
      shared_state.change(Published, (published, _) => published.publish(call.name, held))
      success(id, Done {})
    }
    :open(call) => {
      opened = shared_state.read(Published, published => published.open(call.name))
      success(id, create(edit bench, _ => opened))
    }
    :withdraw(call) => {
      shared_state.change(Published, (published, _) => published.withdraw(call.name))
      success(id, Done {})
    }
  }
}

fn create(edit bench: Bench, make: fn(Handle) -> Quantity fails Refusal) -> OneHandle {
  check_memory()
  handle = Handles.next()
  bench.hold(handle, Frozen.of(make(handle)))
  OneHandle { handle }
}

fn new_source(handle: Handle, call: protocol.Measure) -> Quantity {
  unit = units.parse(call.unit)
  source = Source {
    value: unit.to_base(call.value),
    uncertainty: unit.to_base(call.uncertainty),
    distribution: call.distribution,
    label: call.label,
  }

  quantity.measure(handle, source, unit.dimension)
}

fn run_binary(edit bench: Bench, operation: Binary, call: protocol.Operands) -> OneHandle {
  (left, right) = (bench.get(call.left), bench.get(call.right))
  create(edit bench, handle => quantity.combine(handle, operation, left, right))
}

fn run_unary(edit bench: Bench, function: Unary, operand_handle: Handle) -> OneHandle {
  operand = bench.get(operand_handle)
  create(edit bench, handle => quantity.apply(handle, function, operand))
}

// Near the process's memory limit, a call that took more would end the connection, and the bench
// would lose its handles.
fn check_memory(bytes: Int = 0) {
  if not config.has_memory_for_growth(bytes) { fail Refusal.server_full }
}

// There's always room for a small reply, so a bench can still read its results on a full server.
fn check_memory_for_breakdown(held: Quantity) {
  bytes = held.contributions.size * memory_per_source
  if bytes > small_reply_memory { check_memory(bytes) }
}
