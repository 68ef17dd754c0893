fn fill_x(template: Str, x: Str, binding: Binding) -> Fragment {
  fill(template, [("x", Fragment { text: x, binding }), ("type", atom("long"))])
}

test "an operand gets parentheses unless it's an atom, or the template encloses it" {
  expect fill_x(`({type}){x}`, "a", :atom).text == "(long)a"
  expect fill_x(`({type}){x}`, "a * b", :product).text == "(long)(a * b)"
  expect fill_x(`CAST({x} AS {type})`, "a + b", :sum).text == "CAST((a + b) AS long)"
  expect fill_x(`{type}({x})`, "a + b", :sum).text == "long(a + b)"
  expect fill_x(`f({x}, {x}, -{x})`, "-a", :loose).text == "f(-a, -a, -(-a))"
}

test "a result is an atom only if nothing beside it could split it" {
  for template in [
    `{x}`,
    `{x}L`,
    `{type}({x})`,
    `({x} as {type})`,
    `{x}.toLong()`,
    `M.f({x} / 2)`,
  ] {
    expect fill_x(template, "a", :atom).binding == :atom
  }

  for template in [`({type}){x}`, `({type})({x})`, `{x} as {type}`, `f({x})/g({x})`, `-{x}`] {
    expect fill_x(template, "a", :atom).binding == :loose
  }
}

test "other braces are kept, and what's filled in isn't read again" {
  expect fill_x(`{type}{{x}} { {y} }{`, `{type}`, :atom).text == `long{{type}} { {y} }{`
  expect fill_x(`x}{x}`, "a", :atom).text == `x}a`
}
