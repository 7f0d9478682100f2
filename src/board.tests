import ./build
import ./handles { Handles }

with Handles = handles.Counter.new()

fn Board.submit_any(edit self, request: Int) -> Refusal? {
  weight = build.measure(1.0, 1.0)
  @submit(RequestId(request), Plan.new(Frozen.of(weight), 10_000, 1, none))
}

test "a canceled job's late reply isn't given to a new request with the same id" {
  var board = Board.new(tasks.Notify.new())
  expect board.submit_any(7) is none
  stale = board.start_next() else panic("a job is waiting")
  expect board.cancel(RequestId(7))
  expect board.submit_any(7) is none
  fresh = board.start_next() else panic("a job is waiting")
  expect board.is_wanted(fresh.ticket) and not board.is_wanted(stale.ticket)

  board.finish(stale.ticket, "stale")
  expect not board.has_reply()
  board.finish(fresh.ticket, "fresh")
  expect board.take_replies() == ["fresh"]
  expect board.take_replies().is_empty()
}

test "a board holds eight simulations, each with its own id" {
  var board = Board.new(tasks.Notify.new())
  for request in 1..=8 { expect board.submit_any(request) is none }

  expect board.submit_any(8) == :id_in_use
  expect board.submit_any(9) == :too_many_simulations
  expect board.cancel(RequestId(3))
  expect board.submit_any(9) is none
}
