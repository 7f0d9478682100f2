// Which results are reported in degC, as a client sees it.
import server/scenarios
import ./certificate { Certificate }
import ./client { call, combine, create, measure, with_server }

with scenarios

fn statement_of(handle: Int, unit: Str) -> Text {
  reply = call("a", "certify", "'handle':{handle},'unit':'{unit}'")
  json.try_decode<Certificate>(reply)?.statement else reply
}

fn check_not_a_temperature(bench: Str, handle: Int) {
  for op in ["estimate", "certify", "simulate"] {
    for unit in ["degC", "°C"] {
      expect call(bench, op, "'handle':{handle},'unit':'{unit}'") == "not_a_temperature"
    }
  }
}

test "a sum or a difference of temperatures isn't reported in degC, on any bench" {
  with_server(() => {
    (room, bath) = (measure("a", 20.1, 0.05, "degC"), measure("a", 20.5, 0.05, "degC"))
    (correction, one) = (measure("a", -0.15, 0.12, "K"), measure("a", 1.0, 0.0, "1"))
    rise = combine("a", "subtract", bath, room)
    check_not_a_temperature("a", rise)
    for (op, left, right) in [
      ("subtract", room, bath),
      ("subtract", room, measure("a", 20.0, 0.0, "degC")),
      ("add", room, measure("a", -0.15, 0.12, "degC")),
      ("multiply", combine("a", "subtract", room, room), one),
      ("subtract", combine("a", "add", room, correction), combine("a", "add", room, correction)),
    ] {
      check_not_a_temperature("a", combine("a", op, left, right))
    }

    expect call("a", "publish", "'name':'rise','handle':{rise}") == `{}`
    check_not_a_temperature("b", create("b", "open", "'name':'rise'"))
    expect statement_of(rise, "K") == "(0.40 ± 0.15) K"
    expect client.send("a", client.request(1, "certify", "'handle':{rise},'unit':'degC'"))
      .contains("give corrections, and ask for differences, in K")
  })
}

test "a temperature is reported in degC, even if a sum or a difference led to it" {
  with_server(() => {
    (room, bath) = (measure("a", 20.1, 0.05, "degC"), measure("a", 20.5, 0.05, "degC"))
    half = combine("a", "divide", combine("a", "subtract", bath, room), measure("a", 2.0, 0.0, "1"))
    expect statement_of(combine("a", "add", room, half), "degC") == "(20.300 ± 0.071) degC"

    both = combine("a", "add", room, bath)
    expect statement_of(combine("a", "subtract", both, room), "degC") == "(20.50 ± 0.10) degC"
    expect statement_of(combine("a", "subtract", both, both), "degC") == "(0 ± 0) degC"
    expect statement_of(measure("a", 4.2, 0.01, "K"), "degC") == "(-268.950 ± 0.020) degC"
  })
}

test "a temperature has to rise by more than half a degree, and by less than one and a half" {
  with_server(() => {
    ice = measure("a", 0.0, 0.0, "degC")
    for (factor, expected) in [
      (0.5, "not_a_temperature"),
      (0.500000001, "(-136.57 ± 0.10) degC"),
      (1.499999999, "(136.57 ± 0.10) degC"),
      (1.5, "not_a_temperature"),
    ] {
      scaled = combine("a", "multiply", ice, measure("a", factor, 0.0, "1"))
      corrected = combine("a", "add", scaled, measure("a", 0.0, 0.05, "K"))
      expect statement_of(corrected, "degC") == expected
    }
  })
}

test "a rise that isn't finite only stops a report in degC, and one of zero stays zero" {
  with_server(() => {
    (ice, kelvin) = (measure("a", 0.0, 0.0, "degC"), measure("a", 1.0, 0.0, "K"))
    for (other, expected) in [
      (measure("a", 273.15, 0.0, "K"), "not_a_temperature"),
      (measure("a", 0.0, 0.0, "degC"), "(0 ± 0) degC"),
    ] {
      zero = combine("a", "multiply", combine("a", "subtract", ice, other), kelvin)
      total = combine("a", "add", ice, create("a", "sqrt", "'handle':{zero}"))
      expect statement_of(total, "K") == "(273.15 ± 0) K"
      expect statement_of(total, "degC") == expected
    }
  })
}

test "readings in K bring no rise, so their difference passes and a mixed mean doesn't" {
  with_server(() => {
    bath = measure("a", 293.65, 0.05, "K")
    difference = combine("a", "subtract", bath, measure("a", 293.25, 0.05, "K"))
    expect statement_of(difference, "degC") == "(-272.75 ± 0.15) degC"

    both = combine("a", "add", bath, measure("a", 20.1, 0.05, "degC"))
    mean = combine("a", "divide", both, measure("a", 2.0, 0.0, "1"))
    check_not_a_temperature("a", mean)
    expect statement_of(mean, "K") == "(293.450 ± 0.071) K"
  })
}
