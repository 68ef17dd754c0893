// Writes code as text, in the target's syntax.
import big { Integer }
import ./code { Code, Correction }
import ./formula { Arithmetic, Extreme, Part }
import ./numbers { number }
import ./syntax { as_word }
import ./target { IntType, Target }
import ./template { Fragment, atom, fill }

// `helpers` has the source of each function that the expression calls, by its name.
pub data Source { expression: Text, helpers: Map<Text, Text> }

pub fn print(target: Target, code: Code) -> Source {
  var helpers = Map<Text, Text>()
  whole = expression(target, code, edit helpers)
  Source { expression: whole.text, helpers }
}

fn expression(target: Target, code: Code, edit helpers: Map<Text, Text>) -> Fragment {
  match code {
    :literal(type_name, value) => literal(target, type_name, value.decimal())
    :variable(name) => atom(name)
    :cast(type_name, operand) => cast(target, type_name, expression(target, operand, edit helpers))
    :negation(operand) => negation(expression(target, operand, edit helpers))
    :arithmetic(operator, left, right) => {
      a = expression(target, left, edit helpers)
      arithmetic(operator, a, expression(target, right, edit helpers))
    }
    :division(part, type_name, left, right) => {
      a = expression(target, left, edit helpers)
      division(target, part, type_name, a, expression(target, right, edit helpers))
    }
    :magnitude(type_name, operand) => {
      a = expression(target, operand, edit helpers)
      call(target, magnitude_helper(target, type_name), [a.text], edit helpers)
    }
    :extreme(which, type_name, left, right) => {
      a = expression(target, left, edit helpers)
      b = expression(target, right, edit helpers)
      call(target, extreme_helper(which, type_name), [a.text, b.text], edit helpers)
    }
    :corrected(part, correction, type_name, left, right) => {
      a = expression(target, left, edit helpers)
      b = expression(target, right, edit helpers)
      helper = correction_helper(target, part, correction, type_name)
      call(target, helper, [a.text, b.text], edit helpers)
    }
  }
}

fn int_type(target: Target, type_name: Str) -> read IntType {
  target.types.get(type_name) else panic("code only has the target's types")
}

fn literal(target: Target, type_name: Str, digits: Str) -> Fragment {
  form = int_type(target, type_name).literal else panic("code only has the target's literals")
  fill(form, [("x", atom(digits)), ("type", atom(type_name))])
}

// allow(may-not-terminate): A number calls no helpers.
fn small(target: Target, type_name: Str, value: Int) -> Fragment {
  var no_helpers = Map<Text, Text>()
  expression(target, number(target, type_name, Integer.from_int(value)), edit no_helpers)
}

fn cast(target: Target, type_name: Str, take operand: Fragment) -> Fragment {
  fill(target.cast, [("x", operand), ("type", atom(type_name))])
}

// A negation always gets parentheses as an operand, since Pascal reads `-a div b` as `-(a div b)`,
// and `--a` is a decrement in C and a comment in Lua.
fn negation(take operand: Fragment) -> Fragment {
  Fragment { text: "-{operand.as_operand(:atom)}", binding: :loose }
}

// `a + (b + c)` keeps its parentheses, since `a + b` might overflow where `b + c` doesn't.
fn arithmetic(operator: Arithmetic, take left: Fragment, take right: Fragment) -> Fragment {
  is_product = operator == :mul
  var text = left.as_operand(if is_product { :product } else { :sum })
  text.add(" {operator.symbol} ")
  text.add(right.as_operand(if is_product { :atom } else { :product }))
  Fragment { text, binding: if is_product { :product } else { :sum } }
}

fn division(
  target: Target,
  part: Part,
  type_name: Str,
  take left: Fragment,
  take right: Fragment,
) -> Fragment {
  form = match part {
    :quotient => int_type(target, type_name).quotient
    :remainder => int_type(target, type_name).remainder
  }

  fill(form, [("a", left), ("b", right), ("type", atom(type_name))])
}

// A function of `a`, or of `a` and `b`. For one target, its purpose and its type decide the rest.
data Helper { purpose: Text, type_name: Text, condition: Text, then: Text, otherwise: Text }

fn magnitude_helper(target: Target, type_name: Str) -> Helper {
  condition = "a < {small(target, type_name, 0).as_operand(:sum)}"
  Helper { purpose: "abs", type_name, condition, then: "-a", otherwise: "a" }
}

fn extreme_helper(which: Extreme, type_name: Str) -> Helper {
  condition = match which {
    :min => "a < b"
    :max => "a > b"
  }

  Helper { purpose: which.name, type_name, condition, then: "a", otherwise: "b" }
}

fn correction_helper(target: Target, part: Part, correction: Correction, type_name: Str) -> Helper {
  zero = small(target, type_name, 0).as_operand(:sum)
  remainder = division(target, :remainder, type_name, atom("a"), atom("b")).as_operand(:sum)
  is_inexact = join(target.helpers.not_equal, remainder, zero)
  condition = match correction.dividends {
    :negative => join(target.helpers.both, "a < {zero}", is_inexact)
    :positive => join(target.helpers.both, "a > {zero}", is_inexact)
    :either => is_inexact
  }

  own = division(target, part, type_name, atom("a"), atom("b"))
  is_up = correction.step == :up
  corrected = match part {
    :quotient => arithmetic(if is_up { :add } else { :sub }, own, small(target, type_name, 1))
    :remainder => arithmetic(if is_up { :sub } else { :add }, own, atom("b"))
  }

  divisors = if correction.is_divisor_negative { "neg" } else { "pos" }
  purpose = "{correction.wanted.word}_{part.word}_by_{divisors}"
  Helper { purpose, type_name, condition, then: corrected.text, otherwise: own.text }
}

fn join(form: Str, a: Str, b: Str) -> Text { fill(form, [("a", atom(a)), ("b", atom(b))]).text }

fn call(
  target: Target,
  helper: Helper,
  arguments: [Text],
  edit helpers: Map<Text, Text>,
) -> Fragment {
  name = "{target.helpers.prefix}{helper.purpose}_{as_word(helper.type_name)}"
  if not helpers.has(name) {
    helpers[name] = definition(target, name, helper, arguments.size)
  }

  atom("{name}({arguments.join(", ")})")
}

fn definition(target: Target, name: Str, helper: Helper, parameter_count: Size) -> Text {
  parameters = ["a", "b"][..parameter_count].map(parameter => {
    fill(target.helpers.parameter, [
      ("name", atom(parameter)),
      ("type", atom(helper.type_name)),
    ]).text
  })

  fill(target.helpers.definition, [
    ("name", atom(name)),
    ("type", atom(helper.type_name)),
    ("parameters", atom(parameters.join(", "))),
    ("condition", atom(helper.condition)),
    ("then", atom(helper.then)),
    ("otherwise", atom(helper.otherwise)),
  ]).text
}
