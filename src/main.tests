// A connection's life: its own handles, its silences and a shutdown.
import tasks
import server/scenarios { checkpoint, send_sigterm, wait }
import ./client { call, create, outcome, request, send, with_server }

with scenarios

const reading = "'value':100,'uncertainty':0.5,'unit':'g'"

test "a handle is held until it's released" {
  with_server(() => {
    expect send("a", request(7, "measure", reading)) == `{"id":7,"result":{"handle":1}}` + "\n"
    expect call("a", "release", "'handle':1") == `{}`
    expect send("a", request(8, "release", "'handle':1"))
      == `{"id":8,"error":{"code":"unknown_handle","message":"this connection holds no such handle"}}`
        + "\n"
    expect create("a", "measure", reading) == 2
  })
}

test "a bench can't use or release another's handle" {
  with_server(() => {
    weight = create("a", "measure", reading)
    expect call("b", "estimate", "'handle':{weight}") == "unknown_handle"
    expect call("b", "release", "'handle':{weight}") == "unknown_handle"
    expect call("a", "release", "'handle':{weight}") == `{}`
  })
}

test "benches that measure at once each get a different handle" {
  with_server(() => {
    created =
      simulate(only: [], () => tasks.map_index(3, i => create("bench-{i}", "measure", reading)))
    expect created.sorted() == [1, 2, 3]
  })
}

test "a faulty request is refused, and the connection keeps its handles" {
  with_server(() => {
    weight = create("a", "measure", reading)
    expect call("a", "weigh", reading) == "bad_request"
    expect call("a", "measure", "'value':1") == "bad_request"
    expect call("a", "measure", "{reading},'lable':'x'") == "bad_request"
    expect call("a", "measure", "'value':1e999,'uncertainty':1,'unit':'g'") == "bad_request"
    expect call("a", "measure", "'value':'NaN','uncertainty':1,'unit':'g'") == "bad_request"
    expect call("a", "measure", "'value':1,'uncertainty':-1,'unit':'g'") == "negative_uncertainty"
    expect call("a", "release", "'handle':{weight}") == `{}`
  })
}

test "a silent bench keeps its handles" {
  with_server(() => {
    weight = create("a", "measure", reading)
    wait(48h)
    expect call("a", "release", "'handle':{weight}") == `{}`
  })
}

test "a shutdown doesn't wait for an idle bench" {
  with_server(() => {
    _ = create("a", "measure", reading)
    since = checkpoint()
    send_sigterm()
    expect since.exit_codes() == [0]
    expect checkpoint().at - since.at < 1000
    expect outcome(send("a", "")) == "shutting_down"
  })
}
