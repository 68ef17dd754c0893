// Runs emitted text by a toy target's rules. It panics at anything that a real target might get
// wrong or reject, such as an overflow, a conversion that loses a value or types that can't mix.
import ../core/formula { Operator }
import ../core/target { IntType, Target, Width }
import ./model
import ./reader { Function, Node }

pub data Value { type_name: Text, number: i128, is_negative_zero: Bool = false }

pub type Variables = Map<Text, Value>

pub type Machine { target: Target, functions: Map<Text, Function>, expression: Node }

pub fn Machine.new(target: Target, expression: Str, helpers: Map<Text, Text> = Map()) -> Machine {
  var functions = Map<Text, Function>()
  for name, source in helpers {
    function = reader.read_function(target, source)
    if function.name != name { panic("{source} is listed as {name}") }
    if function.parameters.any(parameter => target.types.has(parameter.name)) {
      panic("a parameter hides a type in {source}")
    }

    functions[name] = function
  }

  Machine { target, functions, expression: reader.read_expression(target, expression) }
}

pub fn Machine.run(self, variables: Variables = Map()) -> Value {
  @evaluate(@expression, variables)
}

fn Machine.evaluate(self, node: Node, variables: Variables) -> Value {
  match node {
    :literal(template, type_name, number) => {
      if @described(type_name).literal != template {
        panic("{type_name} has no literal like {template}")
      }

      @typed(type_name, number)
    }
    :variable(name) => variables.get(name) else panic("nothing is named {name}")
    :cast(template, type_name, operand) => {
      if template != @target.cast { panic("the target has no cast like {template}") }
      @convert(@evaluate(operand, variables), type_name)
    }
    :negation(inner) => {
      operand = @promote(@evaluate(inner, variables))
      _ = @typed(operand.type_name, -1)  // An unsigned type can't be negated.
      @signed(operand.type_name, -operand.number, -operand.as_float())
    }
    :arithmetic(operator, left, right) => {
      @apply(:arithmetic(operator), @evaluate(left, variables), @evaluate(right, variables))
    }
    :division(template, part, left, right) => {
      rounding = if part == :quotient { @target.quotient } else { @target.remainder }
      value =
        @apply(:division(part, rounding), @evaluate(left, variables), @evaluate(right, variables))
      described = @described(value.type_name)
      own_template = if part == :quotient { described.quotient } else { described.remainder }

      // The reader doesn't tell a template's parentheses from its operands'.
      if template != own_template.replace(`({a}).over.({b})`, `{a}.over.{b}`) {
        panic("{value.type_name} isn't divided by {template}")
      }

      value
    }
    :call(name, arguments) => {
      function = @functions.get(name) else panic("no helper is named {name}")
      @call(function, arguments.map(argument => @evaluate(argument, variables)))
    }
    :choice(named_type, condition, then, otherwise) => {
      // As in C, the branch is promoted.
      is_true = @passes(condition, variables, :only_if_needed)
      value = @promote(@evaluate(if is_true { then } else { otherwise }, variables))
      if named_type is some(name) and value.type_name != name {
        panic("a branch isn't of type {name}")
      }

      value
    }
    :comparison(_, _, _) | :junction(_, _, _) | :opposite(_) => panic("a condition isn't a number")
  }
}

// When the right part of an "and" or an "or" is evaluated.
type RightPart = only_if_needed | always

fn Machine.passes(self, node: Node, variables: Variables, right_part: RightPart) -> Bool {
  match node {
    :comparison(relation, left, right) => {
      (a, b) = @meet(@evaluate(left, variables), @evaluate(right, variables))
      model.relates(relation, a.number, b.number)
    }
    :junction(connective, left, right) => {
      first = @passes(left, variables, right_part)
      is_settled = first == (connective == :either)
      if is_settled and right_part == :only_if_needed { return first }
      second = @passes(right, variables, right_part)
      if is_settled { first } else { second }
    }
    :opposite(inner) => not @passes(inner, variables, right_part)
    else => panic("a number isn't a condition")
  }
}

fn Machine.call(self, function: Function, arguments: [Value]) -> Value {
  if function.parameters.size != arguments.size { panic("{function.name} has other parameters") }
  var variables = Map<Text, Value>()
  for index, parameter in function.parameters {
    if parameter.type_name is some(wanted) and arguments[index].type_name != wanted {
      panic("{function.name} has other parameters")
    }

    variables[parameter.name] = arguments[index]
  }

  // A helper's "and" needn't skip its right part.
  returned = if @passes(function.condition, variables, :always) {
    @evaluate(function.then, variables)
  } else {
    @evaluate(function.otherwise, variables)
  }

  if function.type_name is some(declared) and returned.type_name != declared {
    panic("{function.name} returns another type")
  }

  returned
}

fn Machine.apply(self, operator: Operator, left: Value, right: Value) -> Value {
  (a, b) = @meet(left, right)
  if operator is :division(:remainder, rounding) {
    _ = @apply(:division(:quotient, rounding), a, b)  // As in C, the quotient has to fit too.
  }

  number = model.apply(operator, a.number, b.number) else panic("division by zero")
  (x, y) = (a.as_float(), b.as_float())
  @signed(a.type_name, number, match operator {
    :arithmetic(:add) => x + y
    :arithmetic(:sub) => x - y
    :arithmetic(:mul) => x * y
    :division(:quotient, _) => x / y
    // A remainder of zero has the dividend's sign in JavaScript, and the divisor's in Python.
    :division(:remainder, _) => if is_minus(x) { x } else { y }
    :extreme(_) => panic("no target has that operator")
  })
}

fn Machine.meet(self, left: Value, right: Value) -> (Value, Value) {
  a = @promote(left)
  b = @promote(right)
  if a.type_name == b.type_name { return (a, b) }
  common = @target.mixing.get((a.type_name, b.type_name))
    else @target.mixing.get((b.type_name, a.type_name))
    else panic("{a.type_name} and {b.type_name} can't be mixed")
  (@convert(a, common), @convert(b, common))
}

fn Machine.promote(self, value: Value) -> Value {
  @convert(value, @target.promotions.get(value.type_name) else value.type_name)
}

fn Machine.convert(self, value: Value, type_name: Str) -> Value {
  @signed(type_name, value.number, value.as_float())
}

// In a type that has a negative zero, a zero takes the sign that real floats gave the result.
fn Machine.signed(self, type_name: Str, number: i128, float: F64) -> Value {
  is_negative_zero = number == 0 and @described(type_name).has_negative_zero and is_minus(float)
  Value { ..@typed(type_name, number), is_negative_zero }
}

fn Value.as_float(self) -> F64 {
  if @is_negative_zero { -0.0 } else { F64(@number) }
}

fn is_minus(float: F64) -> Bool { float.bits() >> 63 == 1 }

pub fn Machine.typed(self, type_name: Str, number: i128) -> Value {
  if not fits(@described(type_name).width, number) { panic("{number} doesn't fit in {type_name}") }
  Value { type_name, number }
}

fn Machine.described(self, type_name: Str) -> read IntType {
  @target.types.get(type_name) else panic("no type is named {type_name}")
}

pub fn fits(width: Width, number: i128) -> Bool {
  match width {
    :signed(bits) => -(i128(1) << (bits - 1)) <= number < i128(1) << (bits - 1)
    :unsigned(bits) => 0 <= number < i128(1) << bits
    :magnitude(bits) => number.abs() < i128(1) << bits
    :unbounded => true
  }
}
