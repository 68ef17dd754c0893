// Formulas over the whole numbers. They have no widths and can't overflow.
import big { Integer }

// How a quotient that isn't whole is rounded. Its remainder is always `a - b * quotient`.
pub table Rounding | word: Str {
  floor            | "floor"  // The remainder has the divisor's sign, as in Python.
  ceiling          | "ceil"
  toward_zero      | "trunc"    // The remainder has the dividend's sign, as in C.
  euclidean        | "euclid"   // The remainder is never negative.
  nearest          | "nearest"  // A half goes away from zero. The remainder has either sign.
}

// Which of a division's two results is wanted.
pub table Part | word: Str {
  quotient     | "div"
  remainder    | "rem"
}

pub table Arithmetic | symbol: Str {
  add                | "+"
  sub                | "-"
  mul                | "*"
}

pub type Extreme = min | max

pub type Operator = arithmetic(Arithmetic) | division(Part, Rounding) | extreme(Extreme)

pub table Relation | symbol: Str {
  less             | "<"
  at_most          | "<="
  greater          | ">"
  at_least         | ">="
  equal            | "=="
  not_equal        | "!="
}

// It holds just where this one doesn't.
pub fn Relation.negated(self) -> Relation {
  match self {
    :less => :at_least
    :at_most => :greater
    :greater => :at_most
    :at_least => :less
    :equal => :not_equal
    :not_equal => :equal
  }
}

// It says the same with the sides swapped.
pub fn Relation.mirrored(self) -> Relation {
  match self {
    :less => :greater
    :at_most => :at_least
    :greater => :less
    :at_least => :at_most
    :equal | :not_equal => self
  }
}

pub table Connective | word: Str {
  both               | "and"
  either             | "or"
}

pub type Formula =
  | constant(Integer)
  | input(Text)
  | negation(Formula)
  | magnitude(Formula)
  | binary(Operator, Formula, Formula)
  | choice(Condition, Formula, Formula)

// It's true or false, and isn't a number.
pub type Condition =
  | comparison(Relation, Formula, Formula)
  | junction(Connective, Condition, Condition)
  | opposite(Condition)

pub fn Formula.add(take self, take other: Formula) -> Formula {
  :binary(:arithmetic(:add), self, other)
}

pub fn Formula.sub(take self, take other: Formula) -> Formula {
  :binary(:arithmetic(:sub), self, other)
}

pub fn Formula.mul(take self, take other: Formula) -> Formula {
  :binary(:arithmetic(:mul), self, other)
}

// The quotient. There's no default rounding, since languages disagree about it.
pub fn Formula.div(take self, take divisor: Formula, rounding: Rounding) -> Formula {
  :binary(:division(:quotient, rounding), self, divisor)
}

// What's left over by `div` with the same rounding.
pub fn Formula.rem(take self, take divisor: Formula, rounding: Rounding) -> Formula {
  :binary(:division(:remainder, rounding), self, divisor)
}

pub fn Formula.min(take self, take other: Formula) -> Formula {
  :binary(:extreme(:min), self, other)
}

pub fn Formula.max(take self, take other: Formula) -> Formula {
  :binary(:extreme(:max), self, other)
}

pub fn Formula.neg(take self) -> Formula { :negation(self) }

pub fn Formula.abs(take self) -> Formula { :magnitude(self) }

pub fn Formula.less_than(take self, take other: Formula) -> Condition {
  :comparison(:less, self, other)
}

pub fn Formula.at_most(take self, take other: Formula) -> Condition {
  :comparison(:at_most, self, other)
}

pub fn Formula.greater_than(take self, take other: Formula) -> Condition {
  :comparison(:greater, self, other)
}

pub fn Formula.at_least(take self, take other: Formula) -> Condition {
  :comparison(:at_least, self, other)
}

pub fn Formula.equals(take self, take other: Formula) -> Condition {
  :comparison(:equal, self, other)
}

pub fn Formula.differs_from(take self, take other: Formula) -> Condition {
  :comparison(:not_equal, self, other)
}

// `other` is only evaluated where this is true.
pub fn Condition.and(take self, take other: Condition) -> Condition {
  :junction(:both, self, other)
}

// `other` is only evaluated where this is false.
pub fn Condition.or(take self, take other: Condition) -> Condition {
  :junction(:either, self, other)
}

pub fn Condition.not(take self) -> Condition { :opposite(self) }

// A formula prints as mathematics, and not as any target's code.
pub Formula is Shown {
  fn text(self) -> Text {
    var out = ""
    write(self, edit out)
    out
  }
}

pub Condition is Shown {
  fn text(self) -> Text {
    var out = ""
    write_condition(self, edit out)
    out
  }
}

// allow(deep-input): It goes no deeper than the formula that the caller built.
fn write(formula: Formula, edit out: Text) {
  claim terminates

  match formula {
    :constant(value) => out.add("{value}")
    :input(name) => out.add(name)
    :negation(operand) => {
      out.add("-")
      write_operand(operand, :atom, edit out)
    }
    :magnitude(operand) => {
      out.add("abs(")
      write(operand, edit out)
      out.add(")")
    }
    :binary(:arithmetic(operator), left, right) => {
      is_product = operator == :mul
      write_operand(left, if is_product { :product } else { :sum }, edit out)
      out.add(" {operator.symbol} ")
      write_operand(right, if is_product { :atom } else { :product }, edit out)
    }
    :binary(:division(part, rounding), left, right) => {
      write_call("{rounding.word}_{part.word}", left, right, edit out)
    }
    :binary(:extreme(extreme), left, right) => write_call(extreme.name, left, right, edit out)
    :choice(condition, then, otherwise) => {
      out.add("if ")
      write_condition(condition, edit out)
      out.add(" then ")
      write_closed(then, edit out)
      out.add(" else ")
      write(otherwise, edit out)
    }
  }
}

fn write_condition(condition: Condition, edit out: Text) {
  match condition {
    :comparison(relation, left, right) => {
      write_closed(left, edit out)
      out.add(" {relation.symbol} ")
      write_closed(right, edit out)
    }
    :junction(connective, left, right) => {
      write_part(left, left is :junction(inner, _, _) and inner != connective, edit out)
      out.add(" {connective.word} ")
      write_part(right, right is :junction(_, _, _), edit out)
    }
    :opposite(inner) => {
      out.add("not ")
      write_part(inner, true, edit out)
    }
  }
}

fn write_part(part: Condition, has_parentheses: Bool, edit out: Text) {
  if has_parentheses { out.add("(") }
  write_condition(part, edit out)
  if has_parentheses { out.add(")") }
}

// A choice gets parentheses, or its last branch would seem to take in what follows.
fn write_closed(formula: Formula, edit out: Text) {
  write_operand(formula, if formula is :choice(_, _, _) { :atom } else { :loose }, edit out)
}

fn write_call(name: Str, left: Formula, right: Formula, edit out: Text) {
  out.add("{name}(")
  write(left, edit out)
  out.add(", ")
  write(right, edit out)
  out.add(")")
}

// How tightly an expression holds together, from the loosest to the tightest.
pub type Binding = loose | sum | product | atom

fn write_operand(operand: Formula, needed: Binding, edit out: Text) {
  if Int(binding(operand)) >= Int(needed) { return write(operand, edit out) }
  out.add("(")
  write(operand, edit out)
  out.add(")")
}

fn binding(formula: Formula) -> Binding {
  match formula {
    :constant(value) => if value.negative { :loose } else { :atom }
    :negation(_) | :choice(_, _, _) => :loose
    :binary(:arithmetic(:mul), _, _) => :product
    :binary(:arithmetic(_), _, _) => :sum
    :input(_) | :magnitude(_) | :binary(_, _, _) => :atom
  }
}
