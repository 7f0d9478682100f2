// Carries out requests. Nothing here waits.
import ./bench { Bench }
import ./handles { Handle, Handles }
import ./protocol { Done, OneHandle, Request, success }
import ./quantity { Quantity }
import ./refusal { Refusal }

// Returns the lines to send.
pub fn answer(edit bench: Bench, request: Request) -> Text {
  run(edit bench, request) catch reason { protocol.refusal(request.id, reason) }
}

fn run(edit bench: Bench, request: Request) -> Text {
  id = request.id
  match request.call.value {
    :measure(call) =>
      success(id, create(edit bench, new => quantity.measure(new, call.value, call.uncertainty)))
    :release(call) => {
      bench.release(call.handle)
      success(id, Done {})
    }
  }
}

fn create(edit bench: Bench, make: fn(Handle) -> Quantity fails Refusal) -> OneHandle {
  handle = Handles.next()
  bench.hold(handle, Frozen.of(make(handle)))
  OneHandle { handle }
}
