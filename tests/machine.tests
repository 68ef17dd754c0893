// Runs emitted text by a toy target's rules. It panics at anything that a real target might get
// wrong or reject, such as an overflow, a conversion that loses a value or types that can't mix.
import scan
import ../core/formula { Operator }
import ../core/target { Target, Width }
import ./model

pub data Value { type_name: Text, number: i128 }

pub data Machine { target: Target, helpers: Map<Text, Text>, variables: Map<Text, Value> }

const digits = ascii_set("0123456789")
const word = ascii_set("abcdefghijklmnopqrstuvwxyz_0123456789")

pub fn Machine.run(self, text: Str) -> Value {
  var input = scan.new(text)
  value = @sum(edit input)
  if not input.is_at_end() { panic("can't read {text}") }
  value
}

fn Machine.sum(self, edit input: scan.Scanner) -> Value {
  var value = @product(edit input)
  loop {
    operator: Operator = if input.eat(" + ") {
      :arithmetic(:add)
    } else if input.eat(" - ") {
      :arithmetic(:sub)
    } else {
      return value
    }

    value = @apply(operator, value, @product(edit input))
  }
}

fn Machine.product(self, edit input: scan.Scanner) -> Value {
  var value = @factor(edit input)
  loop {
    operator: Operator = if input.eat(" * ") {
      :arithmetic(:mul)
    } else if input.eat(" / ") {
      :division(:quotient, @target.quotient)
    } else if input.eat(" % ") {
      :division(:remainder, @target.remainder)
    } else {
      return value
    }

    value = @apply(operator, value, @factor(edit input))
  }
}

fn Machine.factor(self, edit input: scan.Scanner) -> Value {
  if input.eat("-") {
    operand = @promote(@factor(edit input))
    _ = @typed(operand.type_name, -1)  // An unsigned type can't be negated.
    return @typed(operand.type_name, -operand.number)
  }

  number = input.eat_while(digits)
  name = input.eat_while(word)
  if not number.is_empty() {
    if @target.types.get(name)?.literal is none { panic("{number}{name} isn't a literal") }
    return @typed(name, i128.parse(number) catch _ { panic("too long") })
  }

  if not input.eat("(") {
    return @variables.get(name) else panic("nothing is named {name}")
  }

  var arguments: List<Value> = [@sum(edit input)]
  while input.eat(", ") { arguments.push(@sum(edit input)) }
  if not input.eat(")") { panic("a parenthesis isn't closed") }
  if @helpers.get(name) is some(source) { return @call(source, arguments) }
  [only] = arguments else panic("no helper is named {name}")
  if name.is_empty() { only } else { @typed(name, only.number) }
}

// The source is like `i8 min_i8(i8 a, i8 b) = a < b ? a : b`.
fn Machine.call(self, source: Str, arguments: [Value]) -> Value {
  (head, body) = split(source, ") = ")
  (condition, branches) = split(body, " ? ")
  (then, otherwise) = split(branches, " : ")
  parameters = split(head, "(").1.split_text(", ").list()
  if parameters.size != arguments.size { panic("{source} has other parameters") }

  var inner = Machine { target: @target, helpers: Map(), variables: Map() }
  for index, parameter in parameters {
    (type_name, name) = split(parameter, " ")
    if arguments[index].type_name != type_name { panic("{source} has other parameters") }
    inner.variables[name] = arguments[index]
  }

  holds = condition.split_text(" && ").all(comparison => inner.is_true(comparison))
  returned = inner.run(if holds { then } else { otherwise })
  if returned.type_name != split(head, " ").0 { panic("{source} returns another type") }
  returned
}

fn Machine.is_true(self, comparison: Str) -> Bool {
  symbol = [" < ", " > ", " != "].first_where(s => comparison.contains(s)) else panic("no symbol")
  (left, right) = split(comparison, symbol)
  (a, b) = @meet(@run(left), @run(right))
  match symbol {
    " < " => a.number < b.number
    " > " => a.number > b.number
    else => a.number != b.number
  }
}

fn split(text: Str, separator: Str) -> (Str, Str) {
  (before, after) = text.cut_text(separator)
  (before, after else panic("{text} has no {separator}"))
}

fn Machine.apply(self, operator: Operator, left: Value, right: Value) -> Value {
  (a, b) = @meet(left, right)
  if operator is :division(:remainder, rounding) {
    _ = @apply(:division(:quotient, rounding), a, b)  // As in C, the quotient has to fit too.
  }

  @typed(a.type_name, model.apply(operator, a.number, b.number) else panic("division by zero"))
}

fn Machine.meet(self, left: Value, right: Value) -> (Value, Value) {
  a = @promote(left)
  b = @promote(right)
  if a.type_name == b.type_name { return (a, b) }
  common = @target.mixing.get((a.type_name, b.type_name))
    else @target.mixing.get((b.type_name, a.type_name))
    else panic("{a.type_name} and {b.type_name} can't be mixed")
  (@typed(common, a.number), @typed(common, b.number))
}

fn Machine.promote(self, value: Value) -> Value {
  @typed(@target.promotions.get(value.type_name) else value.type_name, value.number)
}

pub fn Machine.typed(self, type_name: Str, number: i128) -> Value {
  found = @target.types.get(type_name) else panic("no type is named {type_name}")
  if not fits(found.width, number) { panic("{number} doesn't fit in {type_name}") }
  Value { type_name, number }
}

pub fn fits(width: Width, number: i128) -> Bool {
  match width {
    :signed(bits) => -(i128(1) << (bits - 1)) <= number < i128(1) << (bits - 1)
    :unsigned(bits) => 0 <= number < i128(1) << bits
    :magnitude(bits) => number.abs() < i128(1) << bits
    :unbounded => true
  }
}
