import tasks
import server/scenarios { close }
import ./client { call, combine, create, describe, measure, with_server }

with scenarios

test "a reference weight's error cancels between two benches' results" {
  with_server(() => {
    reference = measure("lab", 100.0, 4.0, "kg")
    expect call("lab", "publish", "'name':'reference','handle':{reference}") == `{}`
    close("lab")

    first =
      combine("a", "add", create("a", "open", "'name':'reference'"), measure("a", 2.0, 3.0, "kg"))
    second =
      combine("b", "add", create("b", "open", "'name':'reference'"), measure("b", 1.0, 0.0, "kg"))
    expect call("b", "publish", "'name':'second','handle':{second}") == `{}`

    difference = combine("a", "subtract", first, create("a", "open", "'name':'second'"))
    expect describe("a", difference) == "1 ± 3 kg from [(3, 3), (1, 0)]"
  })
}

test "withdrawing a name frees it, and leaves open handles as they were" {
  with_server(() => {
    (earlier, later) = (measure("lab", 100.0, 4.0, "kg"), measure("lab", 101.0, 3.0, "kg"))
    expect call("lab", "publish", "'name':'reference','handle':{earlier}") == `{}`
    opened = create("a", "open", "'name':'reference'")

    expect call("lab", "withdraw", "'name':'reference'") == `{}`
    expect call("lab", "withdraw", "'name':'reference'") == "unknown_name"
    expect call("a", "open", "'name':'reference'") == "unknown_name"
    expect call("lab", "publish", "'name':'reference','handle':{later}") == `{}`

    drift = combine("a", "subtract", create("a", "open", "'name':'reference'"), opened)
    expect describe("a", drift) == "1 ± 5 kg from [(1, -4), (2, 3)]"
  })
}

test "when benches publish one name at once, one wins and they all open its quantity" {
  with_server(() => {
    benches = ["a", "b", "c"]
    weights = benches.map(bench => measure(bench, 100.0, 4.0, "kg"))
    replies = simulate(
      only: [],
      () => tasks.map_index(
        3,
        i => call(benches[i], "publish", "'name':'reference','handle':{weights[i]}"),
      ),
    )
    expect replies.sorted() == ["name_taken", "name_taken", `{}`]

    winner = weights[replies.find(`{}`) else panic("one succeeded")]
    for bench in benches {
      expect describe(bench, create(bench, "open", "'name':'reference'"))
        == "100 ± 4 kg from [({winner}, 4)]"
    }
  })
}

test "a name has 1 to 200 bytes" {
  with_server(() => {
    (weight, longest) = (measure("a", 100.0, 4.0, "kg"), "µ".repeat(100))
    expect call("a", "publish", "'name':'{longest}','handle':{weight}") == `{}`
    expect describe("b", create("b", "open", "'name':'{longest}'")) == "100 ± 4 kg from [(1, 4)]"
    for name in ["{longest}x", ""] {
      expect call("a", "publish", "'name':'{name}','handle':{weight}") == "bad_request"
    }
  })
}
