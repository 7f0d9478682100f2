// Each call, as a client sees it.
import server/scenarios
import ./client { call, with_server }

with scenarios

test "a measurement is its own only source, and a constant has none" {
  with_server(() => {
    weight =
      client.create("a", "measure", "'value':100,'uncertainty':0.5,'unit':'kg','label':'reference'")
    expect call("a", "estimate", "'handle':{weight}")
      == `{"value":100,"uncertainty":0.5,"unit":"kg","breakdown":[`
        + `{"source":1,"label":"reference","contribution":0.5,"share":1}]}`

    two = client.create("a", "measure", "'value':2,'uncertainty':0,'unit':'1'")
    expect call("a", "estimate", "'handle':{two}")
      == `{"value":2,"uncertainty":0,"unit":"1","breakdown":[]}`
  })
}

test "an estimate can be in any compatible unit" {
  with_server(() => {
    weight = client.create("a", "measure", "'value':100.00012,'uncertainty':0.00005,'unit':'g'")
    expect call("a", "estimate", "'handle':{weight},'unit':'mg'")
      == `{"value":100000.12,"uncertainty":0.05,"unit":"mg","breakdown":[`
        + `{"source":1,"label":"","contribution":0.05,"share":1}]}`
    expect call("a", "estimate", "'handle':{weight},'unit':'N'") == "incompatible_units"
    expect call("a", "measure", "'value':1,'uncertainty':1,'unit':'stone'") == "unknown_unit"
  })
}
