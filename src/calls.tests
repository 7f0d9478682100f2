// Each call, as a client sees it.
import json
import server/scenarios
import ./client { call, combine, describe, measure, with_server }

with scenarios

test "a measurement is its own only source, and a constant has none" {
  with_server(() => {
    weight =
      client.create("a", "measure", "'value':100,'uncertainty':0.5,'unit':'kg','label':'reference'")
    expect call("a", "estimate", "'handle':{weight}")
      == `{"value":100,"uncertainty":0.5,"unit":"kg","breakdown":[`
        + `{"source":1,"label":"reference","contribution":0.5,"share":1}]}`

    two = client.create("a", "measure", "'value':2,'uncertainty':0,'unit':'1'")
    expect call("a", "estimate", "'handle':{two}")
      == `{"value":2,"uncertainty":0,"unit":"1","breakdown":[]}`
  })
}

test "a label of 200 bytes comes back whole, and a longer one is refused" {
  with_server(() => {
    (reading, label) = ("'value':1,'uncertainty':1,'unit':'1'", "µ".repeat(100))
    labeled = client.create("a", "measure", "{reading},'label':'{label}'")
    expect call("a", "estimate", "'handle':{labeled}").contains("\"label\":\"{label}\"")
    expect call("a", "measure", "{reading},'label':'{label}x'") == "bad_request"
  })
}

test "an estimate can be in any compatible unit" {
  with_server(() => {
    weight = client.create("a", "measure", "'value':100.00012,'uncertainty':0.00005,'unit':'g'")
    expect call("a", "estimate", "'handle':{weight},'unit':'mg'")
      == `{"value":100000.12,"uncertainty":0.05,"unit":"mg","breakdown":[`
        + `{"source":1,"label":"","contribution":0.05,"share":1}]}`
    expect call("a", "estimate", "'handle':{weight},'unit':'N'") == "incompatible_units"
    expect call("a", "measure", "'value':1,'uncertainty':1,'unit':'stone'") == "unknown_unit"
  })
}

test "independent errors add in quadrature, and the largest is listed first" {
  with_server(() => {
    (x, y) = (measure("a", 10.0, 3.0, "kg"), measure("a", 2000.0, 4000.0, "g"))
    expect describe("a", combine("a", "add", x, y)) == "12 ± 5 kg from [(2, 4), (1, 3)]"
    expect describe("a", combine("a", "subtract", x, y)) == "8 ± 5 kg from [(2, -4), (1, 3)]"
  })
}

test "a shared error adds in full or cancels" {
  with_server(() => {
    x = measure("a", 10.0, 3.0, "kg")
    expect describe("a", combine("a", "add", x, x)) == "20 ± 6 kg from [(1, 6)]"
    expect describe("a", combine("a", "subtract", x, x)) == "0 ± 0 kg from [(1, 0)]"
    expect describe("a", combine("a", "multiply", x, x)) == "100 ± 60 kg^2 from [(1, 60)]"
    expect describe("a", combine("a", "divide", x, x)) == "1 ± 0 1 from [(1, 0)]"
  })
}

test "equal measurements are separate sources, and a tie goes to the older" {
  with_server(() => {
    (x, y) = (measure("a", 5.0, 1.0, "kg"), measure("a", 5.0, 1.0, "kg"))
    expect describe("a", combine("a", "subtract", y, x))
      == "0 ± {2.0.sqrt()} kg from [(1, -1), (2, 1)]"
  })
}

test "incompatible units can be multiplied but not added or subtracted, even at zero" {
  with_server(() => {
    (mass, pull) = (measure("a", 0.0, 0.0, "kg"), measure("a", 9.8, 0.0, "m/s^2"))
    for op in ["add", "subtract"] {
      expect call("a", op, "'left':{mass},'right':{pull}") == "incompatible_units"
    }

    expect describe("a", combine("a", "multiply", mass, pull)) == "0 ± 0 kg*m/s^2 from []"
  })
}

test "division by zero and overflow are refused" {
  with_server(() => {
    (zero, huge, vague) =
      (measure("a", 0.0, 1.0, "1"), measure("a", 1e200, 0.0, "1"), measure("a", 1.0, 1e200, "1"))
    expect call("a", "divide", "'left':{huge},'right':{zero}") == "undefined"
    expect call("a", "multiply", "'left':{huge},'right':{huge}") == "undefined"
    expect call("a", "multiply", "'left':{huge},'right':{vague}") == "undefined"
  })
}

test "a released source still contributes, and still cancels" {
  with_server(() => {
    reference = measure("a", 100.0, 4.0, "kg")
    first = combine("a", "add", reference, measure("a", 2.0, 3.0, "kg"))
    second = combine("a", "add", reference, measure("a", 1.0, 0.0, "kg"))
    expect call("a", "release", "'handle':{reference}") == `{}`

    expect describe("a", first) == "102 ± 5 kg from [(1, 4), (2, 3)]"
    expect describe("a", combine("a", "subtract", first, second))
      == "1 ± 3 kg from [(2, 3), (1, 0)]"
    expect call("a", "add", "'left':{first},'right':{reference}") == "unknown_handle"
  })
}

// Applies a function to a new measurement, and describes the result or the refusal.
fn try_function(op: Str, value: F64, uncertainty: F64, unit: Str, more_fields: Str = "") -> Text {
  operand = measure("a", value, uncertainty, unit)
  reply = call("a", op, "'handle':{operand}{more_fields}")
  describe("a", Int(json.try_decode<OneHandle>(reply)?.handle else return reply))
}

test "functions carry units and errors through" {
  with_server(() => {
    expect try_function("power", 2.0, 0.5, "m", ",'exponent':3") == "8 ± 6 m^3 from [(1, 6)]"
    expect try_function("sqrt", 4.0, 1.0, "m^2") == "2 ± 0.25 m from [(3, 0.25)]"
    expect try_function("exp", 0.0, 50.0, "%") == "1 ± 0.5 1 from [(5, 0.5)]"
    expect try_function("ln", 1000.0, 1.0, "g/kg") == "0 ± 0.001 1 from [(7, 0.001)]"
    expect try_function("sqrt", 0.0, 0.0, "1") == "0 ± 0 1 from []"
    expect try_function("power", 0.0, 1.0, "m", ",'exponent':0") == "1 ± 0 1 from [(11, 0)]"
  })
}

test "a negative power of a very large or small number keeps its uncertainty" {
  with_server(() => {
    (large, small) = (2.0.powi(600), 2.0.powi(-600))
    expect try_function("power", large, large / 4.0, "1", ",'exponent':-1")
      == "{small} ± {small / 4.0} 1 from [(1, {-small / 4.0})]"
    expect try_function("power", small, small / 4.0, "1", ",'exponent':-1")
      == "{large} ± {large / 4.0} 1 from [(3, {-large / 4.0})]"
  })
}

test "a function is refused where it has no unit, value or slope" {
  with_server(() => {
    for op in ["sqrt", "exp", "ln"] {
      expect try_function(op, 1.0, 0.1, "kg") == "incompatible_units"
    }

    expect try_function("sqrt", -1.0, 0.0, "1") == "undefined"
    expect try_function("sqrt", 0.0, 1.0, "1") == "undefined"
    expect try_function("ln", 0.0, 0.0, "1") == "undefined"
    expect try_function("exp", 1000.0, 0.0, "1") == "undefined"
    expect try_function("power", 0.0, 0.0, "m", ",'exponent':-1") == "undefined"
    expect try_function("power", 1.0, 0.0, "m^2", ",'exponent':50") == "out_of_range"
    expect try_function("power", 1.0, 0.0, "1", ",'exponent':100") == "bad_request"
  })
}

test "the root of an uncertain zero's square is refused, and not passed off as exact" {
  with_server(() => {
    offset = measure("a", 0.0, 1.0, "m")
    expect call("a", "sqrt", "'handle':{combine("a", "multiply", offset, offset)}") == "undefined"
  })
}

test "k divides a measurement's uncertainty" {
  with_server(() => {
    weight = client.create("a", "measure", "'value':100,'uncertainty':0.00004,'unit':'g','k':2")
    expect call("a", "estimate", "'handle':{weight},'unit':'g'")
      == `{"value":100,"uncertainty":0.00002,"unit":"g","breakdown":[`
        + `{"source":1,"label":"","contribution":0.00002,"share":1}]}`

    exact = client.create("a", "measure", "'value':2,'uncertainty':0,'unit':'1','k':2,'dof':3")
    expect describe("a", exact) == "2 ± 0 1 from []"
  })
}

test "a measurement is refused if its dof, its k or its divided uncertainty is out of range" {
  with_server(() => {
    for (fields, code) in [
      ("'uncertainty':1,'dof':0.5", "bad_request"),
      ("'uncertainty':1,'dof':1e999", "bad_request"),
      ("'uncertainty':1,'k':0", "bad_request"),
      ("'uncertainty':-1,'k':-2", "bad_request"),
      ("'uncertainty':1e300,'k':1e-300", "out_of_range"),
      ("'uncertainty':1e-300,'k':1e300", "out_of_range"),
      ("'uncertainty':-1e-300,'k':1e300", "negative_uncertainty"),
    ] {
      expect call("a", "measure", "'value':1,'unit':'g',{fields}") == code
    }
  })
}

test "a source keeps its degrees of freedom when it's derived from, released and shared" {
  with_server(() => {
    x = client.create("a", "measure", "'value':1,'uncertainty':2,'unit':'1','dof':25.6")
    expect call("a", "publish", "'name':'twice','handle':{combine("a", "add", x, x)}") == `{}`
    expect call("a", "release", "'handle':{x}") == `{}`
    expect call("b", "estimate", "'handle':{client.create("b", "open", "'name':'twice'")}")
      == `{"value":2,"uncertainty":4,"unit":"1","breakdown":[`
        + `{"source":1,"label":"","contribution":4,"share":1,"dof":25.6}]}`
  })
}

test "an average is one source, with a degree of freedom less than it has readings" {
  with_server(() => {
    mean = client.average_weighings("a")
    expect call("a", "estimate", "'handle':{mean},'unit':'mg'")
      == `{"value":0.25,"uncertainty":0.01414213562373095,"unit":"mg","breakdown":[`
        + `{"source":1,"label":"","contribution":0.01414213562373095,"share":1,"dof":4}]}`

    pair = client.create("a", "average", "'readings':[1,4],'unit':'kg','label':'pair'")
    expect call("a", "estimate", "'handle':{pair}")
      == `{"value":2.5,"uncertainty":1.5,"unit":"kg","breakdown":[`
        + `{"source":2,"label":"pair","contribution":1.5,"share":1,"dof":1}]}`

    constant = client.create("a", "average", "'readings':[0.1,0.1,0.1],'unit':'g'")
    expect describe("a", constant) == "0.0001 ± 0 kg from []"
  })
}

test "an average needs two finite readings, and a unit that they can be converted from" {
  with_server(() => {
    for list in ["[]", "[1]", "[1,1e999]", "[1,'NaN']", "[1,null]", "null"] {
      expect call("a", "average", "'readings':{list},'unit':'g'") == "bad_request"
    }

    expect call("a", "average", "'readings':[1,2],'unit':'furlong'") == "unknown_unit"
    expect call("a", "average", "'readings':[1e308,-1e308],'unit':'t'") == "out_of_range"
  })
}
