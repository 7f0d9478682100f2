// Each call, as a client sees it.
import server/scenarios
import ./client { call, with_server }

with scenarios

test "a measurement is its own only source, and a constant has none" {
  with_server(() => {
    weight = client.create("a", "measure", "'value':100,'uncertainty':0.5,'label':'reference'")
    expect call("a", "estimate", "'handle':{weight}")
      == `{"value":100,"uncertainty":0.5,"breakdown":[`
        + `{"source":1,"label":"reference","contribution":0.5,"share":1}]}`

    two = client.create("a", "measure", "'value':2,'uncertainty':0")
    expect call("a", "estimate", "'handle':{two}") == `{"value":2,"uncertainty":0,"breakdown":[]}`
  })
}
