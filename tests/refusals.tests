// Compares what's refused, and which subexpression is named, with a model of the rules in NOTES.md.
import random { Rng }
import ../formulas {
  Formula, Input, Operator, Part, Problem, Range, Rounding, Target, constant, emit, input,
}
import ./drawn { pick, random_formula, random_span, random_target }
import ./machine { fits }
import ./model
import ./toy

data Bounds { low: i128, high: i128 }

fn around(numbers: [i128]) -> Bounds {
  Bounds {
    low: numbers.min() else panic("it isn't empty"),
    high: numbers.max() else panic("it isn't empty"),
  }
}

fn bounds_of(given: Range) -> Bounds {
  around([given.low, given.high].map(end => end.to_i128() else panic("the formulas are small")))
}

fn Bounds.ends(self) -> List<i128> { [@low, @high] }

fn Bounds.has_zero(self) -> Bool { @low <= 0 <= @high }

fn Bounds.as_range(self) -> Range { Range(@low, @high) }

fn Bounds.is_in(self, target: Target, type_name: Str) -> Bool {
  @ends().all(end => fits(target.types[type_name].width, end))
}

// Each operation is at its extremes where its operands are, apart from a remainder that has several
// divisors or quotients. Its dividends are then counted from zero, and the extremes may also be
// just beside zero or the divisor.
fn results(operator: Operator, a: Bounds, b: Bounds) -> List<i128> {
  var lefts = a.ends()
  if operator is :division(:remainder, rounding) {
    quotients = around(results(:division(:quotient, rounding), a, b))
    if b.low != b.high or quotients.low != quotients.high {
      counted = around([a.low, 0, a.high])
      largest = max(b.low.abs(), b.high.abs()) - 1
      lefts.extend([-largest, -1, 0, 1, largest].filter(m => counted.low <= m <= counted.high))
    }
  }

  lefts.flat_map(m => b.ends().map(n => model.apply(operator, m, n) else panic("no zero")))
}

// What the target's own operators give on the way to a division's result.
fn own_results(target: Target, part: Part, wanted: Rounding, a: Bounds, b: Bounds) -> List<i128> {
  own = if part == :quotient { target.quotient } else { target.remainder }
  var met = results(:division(:quotient, own), a, b) + results(:division(part, own), a, b)

  // A correction tests the remainder. It's needed if a half with these signs is rounded another
  // way.
  divisor = i128(b.low.sign() * 2)
  is_corrected = a.ends().any(end => {
    model.apply(:division(:quotient, own), i128(end.sign()), divisor)
      != model.apply(:division(:quotient, wanted), i128(end.sign()), divisor)
  })

  if is_corrected {
    for used in Part.all { met.extend(results(:division(used, target.remainder), a, b)) }
  }

  met
}

fn is_constant(formula: Formula) -> Bool {
  match formula {
    :constant(_) => true
    :input(_) => false
    :negation(operand) | :magnitude(operand) => is_constant(operand)
    :binary(_, left, right) => is_constant(left) and is_constant(right)
    :choice(_, _, _) => panic("no choices are drawn yet")
  }
}

// Lists each subexpression that's at fault and has no other fault inside it, from left to right.
data Survey { target: Target, inputs: List<Input>, faults: List<Problem> = [] }

// Returns none if the formula has a fault anywhere.
fn Survey.bounds(edit self, formula: Formula) -> Bounds? {
  match formula {
    :constant(value) => bounds_of(Range.only(value))
    :input(name) => {
      own = bounds_of(
        (@inputs.first_where(given => given.name == name) else panic("it's listed")).range
      )
      if @target.types.any((type_name, _) => own.is_in(@target, type_name)) { return own }
      @faults.push(:too_wide(formula, own.as_range()))
      none
    }
    :negation(operand) => {
      a = try @bounds(operand)
      @operation(formula, [-a.low, -a.high], a.ends() + [-1, 0])
    }
    :magnitude(operand) => {
      a = try @bounds(operand)
      if a.low >= 0 { return a }
      @operation(formula, [if a.has_zero() { 0 } else { -a.high }, -a.low, a.high.abs()], a.ends())
    }
    :binary(operator, left, right) => {
      (first, second) = (@bounds(left), @bounds(right))
      (a, b) = (try first, try second)
      var met = a.ends() + b.ends(), answers = List<i128>()
      if operator is :division(part, rounding) {
        if b.has_zero() {
          @faults.push(:may_divide_by_zero(formula, b.as_range()))
          return none
        }

        met.extend(own_results(@target, part, rounding, a, b))
      }

      if operator == :arithmetic(:mul) and left == right {
        answers = a.ends().map(end => end * end)
        if a.has_zero() { answers.push(0) }
      } else {
        answers = results(operator, a, b)
      }

      @operation(formula, answers, met)
    }
    :choice(_, _, _) => panic("no choices are drawn yet")
  }
}

// `met` has the other values that the operation's type has to hold.
fn Survey.operation(edit self, formula: Formula, answers: [i128], met: [i128]) -> Bounds? {
  if not is_constant(formula) and not @has_room(formula, around(answers + met)) { return none }
  around(answers)
}

fn Survey.has_room(edit self, formula: Formula, needed: Bounds) -> Bool {
  found =
    @target.types.any((name, _) => not @target.promotions.has(name) and needed.is_in(@target, name))
  if not found { @faults.push(:too_wide(formula, needed.as_range())) }
  found
}

// Returns how many faults the formula has side by side.
fn expect_same_verdict(formula: Formula, inputs: [Input], target: Target) -> Size {
  var survey = Survey { target, inputs }
  bounds = survey.bounds(formula)
  if bounds is some(whole) and is_constant(formula) { _ = survey.has_room(formula, whole) }

  // An input that the formula doesn't use comes last.
  count = survey.faults.size
  for given in inputs { _ = survey.bounds(input(given.name)) }
  if survey.faults.first() is some(fault) {
    expect emit(formula, inputs, target) fails fault
  } else {
    expect emit(formula, inputs, target).range == bounds?.as_range()
  }

  count
}

fn random_inputs(edit rng: Rng) -> List<Input> {
  pick(edit rng, [["x", "y"], ["y", "x"]]).map(name => {
    span = random_span(edit rng)
    Input(name, span.low, span.high)
  })
}

test "a formula is refused just if it has a fault, and the innermost and leftmost is named" {
  var rng = random.new(each(0..4)), by_faults = [0; 3]
  for _ in 0..2000 {
    target = random_target(edit rng)
    formula = random_formula(edit rng, 1 + rng.below(3))
    by_faults[min(expect_same_verdict(formula, random_inputs(edit rng), target), 2)] += 1
  }

  expect by_faults.all(count => count > 100)
}

fn named(formula: Formula, inputs: [Input]) -> Text {
  _ = emit(formula, inputs, toy.like_c()) catch problem {
    if problem is :too_wide(part, _) | :may_divide_by_zero(part, _) { return "{part}" }
    fail problem
  }

  "nothing"
}

const x = input("x")
const y = input("y")

test "of two faults side by side, the left one is named, however deep the other is" {
  inputs = [Input("x", 0, 300), Input("y", 0, 300)]
  deep = y.mul(y).add(constant(1)).neg()
  expect named(x.mul(y).add(deep), inputs) == "x * y"
  expect named(deep.add(x.mul(y)), inputs) == "y * y"
  expect named(x.div(y, :floor).max(x.mul(y)), inputs) == "floor_div(x, y)"
  expect named(x.mul(y).max(x.div(y, :floor)), inputs) == "x * y"
}

test "an input that's too wide is named by its place in the formula, and not in the list" {
  wide_y = Input("y", 0, 70_000)
  expect named(x.add(y), [wide_y, Input("x", 0, 70_000)]) == "x"
  expect named(x.mul(x).add(y), [wide_y, Input("x", 0, 300)]) == "x * x"
  expect named(x, [wide_y, Input("x", 0, 300)]) == "y"
  expect named(constant(80_000), [wide_y]) == "80000"
}
