// Simulations, as a client sees them. Work takes no time in these tests, so a request has to be
// sent along with a simulation to arrive while it's unanswered.
import json
import tasks
import server/scenarios
import ./build
import ./client {
  call, certify, combine, create, exchange, measure, outcome, report_on, request, send, with_server,
}
import ./estimate { Estimate }
import ./handles { Handles }
import ./protocol { RequestId }

with scenarios

fn simulate_request(id: Int, handle: Int, seed: Int = 1) -> Text {
  request(id, "simulate", "'handle':{handle},'trials':10000,'seed':{seed}")
}

// Lists the replies in order of id. A report is shown by its seed.
fn send_together(bench: Str, requests: [Text]) -> List<Text> {
  exchange(bench, requests.join(""))
    .map(reply => {
      (id, some(answer)) = reply.cut(' ') else panic("the server hung up")
      seed = json.try_decode<Report>(answer)?.seed else return reply
      "{id} seed {seed}"
    })
    .sorted()
}

test "a simulation reports in the requested unit, with a seed that repeats it" {
  with_server(() => {
    weight =
      create("a", "measure", "'value':100,'uncertainty':1,'unit':'g','distribution':'rectangular'")
    fields = "'handle':{weight},'trials':10000,'unit':'mg'"
    reply = call("a", "simulate", fields)
    report = json.decode<Report>(reply) catch _ { panic("{reply}") }

    expect report.agrees and report.unit == "mg" and report.trials == 10_000
    expect report.mean.is_near(100_000.0, 50.0) and report.uncertainty.is_near(1000.0, 30.0)
    expect report.low.is_near(98_355.0, 30.0) and report.high.is_near(101_645.0, 30.0)
    expect call("a", "simulate", "{fields},'seed':{report.seed}") == reply
    expect call("a", "simulate", fields) != reply
  })
}

// A density in kg/m^3 that's equally likely to be anywhere within `limit` of `value`.
fn measure_density(value: F64, limit: F64) -> Int {
  fields = "'value':{value},'uncertainty':{limit / 3.0.sqrt()},'unit':'kg/m^3'"
  create("a", "measure", "{fields},'distribution':'rectangular'")
}

fn reciprocal(handle: Int) -> Int { create("a", "power", "'handle':{handle},'exponent':-1") }

// Both factors of the buoyancy are zero, so to first order none of the densities matters.
test "a mass calibration's estimate misses the air's buoyancy, and its simulation disagrees" {
  with_server(() => {
    mass = combine("a", "add", measure("a", 100_000.0, 0.05, "mg"), measure("a", 1.234, 0.02, "mg"))
    air = combine("a", "subtract", measure_density(1.2, 0.1), measure("a", 1.2, 0.0, "kg/m^3"))
    (weight, reference) = (measure_density(8000.0, 1000.0), measure_density(8000.0, 50.0))
    volume = combine("a", "subtract", reciprocal(weight), reciprocal(reference))
    factor = combine("a", "add", measure("a", 1.0, 0.0, "1"), combine("a", "multiply", air, volume))
    corrected = combine("a", "multiply", mass, factor)
    excess = combine("a", "subtract", corrected, measure("a", 100.0, 0.0, "g"))

    fields = "'handle':{excess},'unit':'mg'"
    quick = json.try_decode<Estimate>(call("a", "estimate", fields)) else panic("no estimate")
    report = json.try_decode<Report>(call("a", "simulate", "{fields},'trials':50000,'seed':1"))
      else panic("no report")

    expect quick.value.is_near(1.234, 1e-9) and quick.uncertainty.is_near(0.0539, 0.00005)
    expect report.mean.is_near(1.234, 0.001) and report.uncertainty.is_near(0.0754, 0.001)
    expect not report.agrees
  })
}

test "a simulation that can't be run is refused" {
  with_server(() => {
    root = create("a", "sqrt", "'handle':{measure("a", 1.0, 1.0, "1")}")
    expect call("a", "simulate", "'handle':{root},'trials':9999") == "bad_request"
    expect call("a", "simulate", "'handle':{root},'unit':'g'") == "incompatible_units"
    expect call("b", "simulate", "'handle':{root}") == "unknown_handle"
    expect call("a", "simulate", "'handle':{root}") == "undefined_trial"
  })
}

test "a simulation outlives its handle" {
  with_server(() => {
    weight = measure("a", 100.0, 1.0, "g")
    expect send_together("a", [
      simulate_request(1, weight),
      request(2, "release", "'handle':{weight}"),
    ]) == ["1 seed 1", `2 {}`]
  })
}

test "a shared reference adds and cancels in a simulation, after it's released and withdrawn" {
  with_server(() => {
    reference = measure("a", 100.0, 4.0, "kg")
    first = combine("a", "add", reference, measure("a", 2.0, 3.0, "kg"))
    expect call("a", "publish", "'name':'reference','handle':{reference}") == `{}`
    second =
      combine("b", "add", measure("b", 1.0, 0.0, "kg"), create("b", "open", "'name':'reference'"))
    expect call("b", "publish", "'name':'second','handle':{second}") == `{}`
    expect call("a", "release", "'handle':{reference}") == `{}`
    expect call("a", "withdraw", "'name':'reference'") == `{}`
    scenarios.close("b")

    opened = create("a", "open", "'name':'second'")
    for (op, expected) in [("add", 73.0.sqrt()), ("subtract", 3.0)] {
      reply = outcome(send("a", simulate_request(1, combine("a", op, first, opened))))
      report = json.try_decode<Report>(reply) else panic("{reply}")
      expect report.agrees and report.uncertainty.is_near(expected, 0.02 * expected)
    }
  })
}

test "whether a cancel or its simulation wins, each is answered once and the id is free again" {
  with_server(() => {
    weight = measure("a", 100.0, 1.0, "g")
    requests = [
      simulate_request(1, weight),
      request(2, "cancel", "'request':1"),
      simulate_request(1, weight, seed: 2),
    ]
    replies = simulate(only: [], () => send_together("a", requests))
    expect replies == ["1 canceled", "1 seed 2", `2 {}`]
      or replies == ["1 seed 1", "1 seed 2", "2 unknown_request"]
    expect send("a", "") == ""
    expect call("a", "cancel", "'request':1") == "unknown_request"
  })
}

test "benches that use the same id at once don't get or cancel each other's simulations" {
  with_server(() => {
    (x, y) = (measure("a", 100.0, 1.0, "g"), measure("b", 100.0, 1.0, "g"))
    (a, b, c) = simulate(
      only: [],
      () => tasks.all(
        () => send_together("a", [simulate_request(1, x, seed: 5)]),
        () => send_together("b", [simulate_request(1, y, seed: 6)]),
        () => send_together("c", [request(2, "cancel", "'request':1")]),
      ),
    )
    expect a == ["1 seed 5"] and b == ["1 seed 6"] and c == ["2 unknown_request"]
  })
}

// Runs a job that's canceled as soon as it waits for its first turn.
fn run_and_cancel(changed: tasks.Notify) -> Report {
  weight = build.measure(1.0, 1.0)
  expect Jobs.submit(RequestId(1), Plan.new(Frozen.of(weight), 2_000_000, 1, none)) is none
  job = Jobs.start_next() else panic("a job is waiting")
  (report, _) = tasks.all(() => run(job, changed), () => Jobs.cancel(RequestId(1)))
  report
}

// A client gets `canceled` whether or not the work stops, so this looks at the job itself.
test "a canceled job stops before it has run all its trials" with Handles = handles.Counter.new() {
  changed = tasks.Notify.new()
  with Jobs = Board.new(changed) { expect run_and_cancel(changed) fails :canceled }
}

test "an average's certificate is checked by Student's t, and its estimate by the normal" {
  with_server(() => {
    mean = client.average_weighings("a")
    checked = report_on("a", mean, "'unit':'mg','coverage':0.9545")
    certified = certify("a", mean, "mg")
    expect checked.agrees and checked.coverage == 0.9545 and checked.expanded == certified.expanded
    expect checked.expanded is some(expanded) and expanded.is_near(0.0405879, 5e-8)
    expect checked.covered is some(covered) and covered.is_near(0.9545, 0.002)
    expect checked.low.is_near(0.2107, 0.002) and checked.high.is_near(0.2893, 0.002)

    plain = report_on("a", mean, "'unit':'mg'")
    expect plain.agrees and plain.covered is none
    expect plain.low.is_near(0.2223, 0.002) and plain.high.is_near(0.2777, 0.002)

    nothing = report_on("a", combine("a", "subtract", mean, mean), "'coverage':0.9545")
    expect nothing.agrees and nothing.covered == 1.0
  })
}

test "a skewed quantity's certificate covers too little" {
  with_server(() => {
    skewed = create("a", "exp", "'handle':{measure("a", 0.0, 0.5, "1")}")
    report = report_on("a", skewed, "'coverage':0.9545")
    expect report.expanded == 1.0 and not report.agrees
    expect report.covered is some(covered) and covered.is_near(0.917, 0.002)
  })
}

test "a product of two uncertain zeros is certified as exact, and its simulation disagrees" {
  with_server(() => {
    product = combine("a", "multiply", measure("a", 0.0, 2.0, "ppm/K"), measure("a", 0.0, 0.5, "K"))
    expect certify("a", product, "ppm").statement == "(0 ± 0) ppm"

    report = report_on("a", product, "'unit':'ppm'")
    expect report.uncertainty.is_near(1.0, 0.01) and not report.agrees
  })
}

test "with two readings, a huge draw overflows exp when its certificate is checked" {
  with_server(() => {
    pair = create("a", "average", "'readings':[-0.05,0.05],'unit':'1'")
    factor = create("a", "exp", "'handle':{pair}")
    found = certify("a", factor, "1")
    expect found.dof == 1 and found.statement == "(1.00 ± 0.70)"
    expect report_on("a", factor, "'unit':'1'").agrees
    expect call("a", "simulate", "'handle':{factor},'seed':1,'coverage':0.9545")
      == "undefined_trial"
  })
}

test "a reference and its weighings that both cancel agree" {
  with_server(() => {
    reference = measure("a", 100.0, 0.00002, "g")
    weighings = create("a", "average", "'readings':[0.21,0.25],'unit':'mg'")
    excess = combine("a", "subtract", combine("a", "add", reference, weighings), reference)
    nothing = combine("a", "subtract", excess, weighings)
    expect report_on("a", nothing, "'unit':'mg'").agrees
    expect report_on("a", nothing, "'coverage':0.999").agrees
  })
}

test "a certificate that would be refused isn't simulated" {
  with_server(() => {
    vague = measure("a", 0.0, 1e308, "1")
    expect call("a", "simulate", "'handle':{vague},'coverage':1") == "bad_request"
    expect call("a", "simulate", "'handle':{vague},'coverage':0.95") == "out_of_range"
  })
}

// This reply was recorded before there were certificates.
test "a seeded simulation with no coverage keeps its answer" {
  with_server(() => {
    reference = measure("a", 100.0, 0.00004, "g")
    weight = combine("a", "add", reference, measure("a", 0.25, 0.03, "mg"))
    excess = combine("a", "subtract", weight, reference)
    expect call("a", "simulate", "'handle':{excess},'unit':'mg','seed':1")
      == `{"agrees":true,"mean":0.2500257874156704,"uncertainty":0.02998215379754828,`
        + `"low":0.19112833352560518,"high":0.30866833088068896,"unit":"mg","trials":1000000,"seed":1}`
  })
}
