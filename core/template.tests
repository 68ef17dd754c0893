import ./formula { Binding }
import ./parentheses { atom }

fn fill_x(template: Str, x: Str, binding: Binding) -> Fragment {
  fill(template, [("x", Fragment { text: x, binding }), ("type", atom("long"))])
}

test "an operand gets parentheses unless it's an atom, or the template encloses it" {
  expect fill_x(`({type}){x}`, "a", :atom).text == "(long)a"
  expect fill_x(`({type}){x}`, "a * b", :product).text == "(long)(a * b)"
  expect fill_x(`CAST({x} AS {type})`, "a + b", :sum).text == "CAST((a + b) AS long)"
  expect fill_x(`{type}({x})`, "a + b", :sum).text == "long(a + b)"
  expect fill_x(`f({x}, {x}, -{x})`, "-a", :loose).text == "f(-a, -a, -(-a))"
}

test "a result is an atom only if nothing beside it could split it" {
  for template in [
    `{x}`,
    `{x}L`,
    `{type}({x})`,
    `({x} as {type})`,
    `{x}.toLong()`,
    `M.f({x} / 2)`,
  ] {
    expect fill_x(template, "a", :atom).binding == :atom
  }

  for template in [`({type}){x}`, `({type})({x})`, `{x} as {type}`, `f({x})/g({x})`, `-{x}`] {
    expect fill_x(template, "a", :atom).binding == :loose
  }
}

test "an operator isn't taken for a call" {
  for template in [`not({x})`, `NOT({x})`, `.not.({x})`, `({x}).ne.({x})`] {
    expect fill_x(template, "a", :atom).binding == :loose
  }
}

test "a result that could come apart as an argument or a statement gets parentheses at once" {
  for template in [`f(), {x}`, `f(); {x}`, `match {x} {} / 2`, `f("("), {x}`, `f(")") + g("(")`] {
    expect fill_x(template, "a", :atom) == atom("({template.replace(`{x}`, "a")})")
  }

  for template in [`[0, {x}][1]`, `if {x} { 0 } else { 1 }`, `func() int { f(); return {x} }()`] {
    expect fill_x(template, "a", :atom).binding == :loose
  }
}

test "other braces are kept, and what's filled in isn't read again" {
  slots = [("x", atom(`{type}`)), ("type", atom("long"))]
  expect fill_text(`{type}{{x}} { {y} }{`, slots) == `long{{type}} { {y} }{`
  expect fill_text(`x}{x}`, [("x", atom("a"))]) == `x}a`
}
