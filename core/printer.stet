// Writes code as text, in the target's syntax.
import ./code { Code }
import ./formula { Arithmetic }
import ./target { IntType, Target }
import ./template { Fragment, atom, fill }

pub fn expression(target: Target, code: Code) -> Fragment {
  match code {
    :literal(type_name, value) => literal(target, type_name, value.decimal())
    :variable(name) => atom(name)
    :cast(type_name, operand) => cast(target, type_name, expression(target, operand))
    :negation(operand) => negation(expression(target, operand))
    :arithmetic(operator, left, right) => {
      arithmetic(operator, expression(target, left), expression(target, right))
    }
  }
}

fn int_type(target: Target, type_name: Str) -> read IntType {
  target.types.get(type_name) else panic("code only has the target's types")
}

fn literal(target: Target, type_name: Str, digits: Str) -> Fragment {
  form = int_type(target, type_name).literal else target.cast
  fill(form, [("x", atom(digits)), ("type", atom(type_name))])
}

fn cast(target: Target, type_name: Str, take operand: Fragment) -> Fragment {
  fill(target.cast, [("x", operand), ("type", atom(type_name))])
}

// A negation always gets parentheses as an operand, since Pascal reads `-a div b` as `-(a div b)`,
// and `--a` is a decrement in C and a comment in Lua.
fn negation(take operand: Fragment) -> Fragment {
  Fragment { text: "-{operand.as_operand(:atom)}", binding: :loose }
}

// `a + (b + c)` keeps its parentheses, since `a + b` might overflow where `b + c` doesn't.
fn arithmetic(operator: Arithmetic, take left: Fragment, take right: Fragment) -> Fragment {
  is_product = operator == :mul
  var text = left.as_operand(if is_product { :product } else { :sum })
  text.add(" {operator.symbol} ")
  text.add(right.as_operand(if is_product { :atom } else { :product }))
  Fragment { text, binding: if is_product { :product } else { :sum } }
}
