// Compares what's refused, and which subexpression is named, with a model of the rules in README.md
// and NOTES.md.
import random
import ../formulas {
  Condition, Formula, Input, Operator, Part, Problem, Range, Relation, Rounding, Target, choice,
  constant, emit, input,
}
import ./drawn { Kind, pick }
import ./machine { fits }
import ./model
import ./toy

data Bounds { low: i128, high: i128, is_constant: Bool = false }

fn around(numbers: [i128]) -> Bounds {
  Bounds {
    low: numbers.min() else panic("it isn't empty"),
    high: numbers.max() else panic("it isn't empty"),
  }
}

fn bounds_of(given: Range) -> Bounds {
  around([given.low, given.high].map(end => end.to_i128() else panic("the formulas are small")))
}

fn Bounds.ends(self) -> List<i128> { [@low, @high] }

fn Bounds.has_zero(self) -> Bool { @low <= 0 <= @high }

fn Bounds.as_range(self) -> Range { Range(@low, @high) }

fn Bounds.is_in(self, target: Target, type_name: Str) -> Bool {
  @ends().all(end => fits(target.types[type_name].width, end))
}

// Each operation is at its extremes where its operands are, apart from a remainder that has several
// divisors or quotients. Its dividends are then counted from zero, and the extremes may also be
// just beside zero or the divisor.
fn results(operator: Operator, a: Bounds, b: Bounds) -> List<i128> {
  var lefts = a.ends()
  if operator is :division(:remainder, rounding) {
    quotients = around(results(:division(:quotient, rounding), a, b))
    if b.low != b.high or quotients.low != quotients.high {
      counted = around([a.low, 0, a.high])
      if rounding == :nearest { return nearest_remainders(counted, b) }
      largest = max(b.low.abs(), b.high.abs()) - 1
      lefts.extend([-largest, -1, 0, 1, largest].filter(m => counted.low <= m <= counted.high))
    }
  }

  lefts.flat_map(m => b.ends().map(n => model.apply(operator, m, n) else panic("no zero")))
}

// For each divisor, these are at their extremes beside its half, or else at the dividend's ends.
fn nearest_remainders(a: Bounds, b: Bounds) -> List<i128> {
  var all = List<i128>()
  for n in b.low..=b.high {
    near_half = [(n.abs() - 1) / 2, (n.abs() + 1) / 2].flat_map(size => [size, -size])
    for m in (near_half + a.ends()).filter(m => a.low <= m <= a.high) {
      all.push(model.apply(:division(:remainder, :nearest), m, n) else panic("no zero"))
    }
  }

  all
}

// What the target's own operators give on the way to a division's result. Each piece of the
// divisor has one sign.
fn own_results(
  target: Target,
  part: Part,
  wanted: Rounding,
  a: Bounds,
  pieces: [Bounds],
) -> List<i128> {
  own = if part == :quotient { target.quotient } else { target.remainder }
  var met = pieces.flat_map(
    b => results(:division(:quotient, own), a, b) + results(:division(part, own), a, b)
  )

  // A correction tests the remainder. It's needed if a half with these signs is rounded another
  // way, or a third.
  is_corrected = pieces.any(b => a.ends().any(end => [2, 3].any(size => {
    divisor = i128(b.low.sign() * size)
    model.apply(:division(:quotient, own), i128(end.sign()), divisor)
      != model.apply(:division(:quotient, wanted), i128(end.sign()), divisor)
  })))

  if is_corrected {
    for used in Part.all {
      met.extend(pieces.flat_map(b => results(:division(used, target.remainder), a, b)))
    }
  }

  met
}

// A comparison that's known to hold, seen from one side. `other` is the other side's bounds.
data Limit { side: Formula, is_left: Bool, relation: Relation, is_true: Bool, other: Bounds }

fn Limit.allows(self, n: i128) -> Bool {
  (@other.ends() + [n.clamp(@other.low, @other.high)]).any(m => {
    @is_true
      == if @is_left { model.relates(@relation, n, m) } else { model.relates(@relation, m, n) }
  })
}

// Tries each value against every limit. Returns none if no value is left.
fn Bounds.within(self, limits: [Limit], formula: Formula) -> Bounds? {
  own = limits.filter(limit => limit.side == formula)
  if own.is_empty() { return self }
  var left = List<i128>()
  for n in @low..=@high {
    if own.all(limit => limit.allows(n)) { left.push(n) }
  }

  if left.is_empty() { none } else { Bounds { ..around(left), is_constant: @is_constant } }
}

// The limits where a condition is true and where it's false, if it can be.
data Ways { if_true: List<Limit>? = none, if_false: List<Limit>? = none }

// Lists each subexpression that's at fault and has no other fault inside it, from left to right.
data Survey { target: Target, inputs: List<Input>, faults: List<Problem> = [] }

// Returns none if the formula has a fault anywhere, or if the limits leave part of it with no
// value.
fn Survey.bounds(edit self, formula: Formula, limits: [Limit] = []) -> Bounds? {
  (try @own_bounds(formula, limits)).within(limits, formula)
}

fn Survey.own_bounds(edit self, formula: Formula, limits: [Limit]) -> Bounds? {
  match formula {
    :constant(value) => Bounds { ..bounds_of(Range.only(value)), is_constant: true }
    :input(name) => {
      own = bounds_of(
        (@inputs.first_where(given => given.name == name) else panic("it's listed")).range
      )
      if @target.types.any((type_name, _) => own.is_in(@target, type_name)) { return own }
      @faults.push(:too_wide(formula, own.as_range()))
      none
    }
    :negation(operand) => {
      a = try @bounds(operand, limits)
      @operation(formula, [-a.low, -a.high], a.ends() + [-1, 0], a.is_constant)
    }
    :magnitude(operand) => {
      a = try @bounds(operand, limits)
      if a.low >= 0 { return a }
      @operation(
        formula,
        [if a.has_zero() { 0 } else { -a.high }, -a.low, a.high.abs()],
        a.ends(),
        a.is_constant,
      )
    }
    :binary(operator, left, right) => {
      (a, b) = try @both_bounds(left, right, limits)
      var met = a.ends() + b.ends(), answers = List<i128>(), pieces: List<Bounds> = [b]
      if operator is :division(part, rounding) {
        if b.has_zero() and Bounds { low: 0, high: 0 }.within(limits, right) is none {
          pieces = [around([b.low, -1]), around([1, b.high])]
        } else if b.has_zero() {
          @faults.push(:may_divide_by_zero(formula, b.as_range()))
          return none
        }

        met.extend(own_results(@target, part, rounding, a, pieces))
      }

      if operator == :arithmetic(:mul) and left == right {
        answers = a.ends().map(end => end * end)
        if a.has_zero() { answers.push(0) }
      } else {
        answers = pieces.flat_map(piece => results(operator, a, piece))
      }

      @operation(formula, answers, met, a.is_constant and b.is_constant)
    }
    :choice(condition, then, otherwise) => {
      earlier_faults = @faults.size
      ways = @ways(condition, limits)
      first = if ways.if_true is some(known) { @bounds(then, known) } else { none }
      second = if ways.if_false is some(known) { @bounds(otherwise, known) } else { none }
      if @faults.size > earlier_faults { return none }
      (some(a), some(b)) = (first, second) else return first else second
      @operation(formula, a.ends() + b.ends(), [], false)
    }
  }
}

// Nothing after a part that has no value is reached.
fn Survey.both_bounds(
  edit self,
  left: Formula,
  right: Formula,
  limits: [Limit],
) -> (Bounds, Bounds)? {
  earlier_faults = @faults.size
  first = @bounds(left, limits)
  if first is none and @faults.size == earlier_faults { return none }
  second = @bounds(right, limits)
  (try first, try second)
}

fn Survey.ways(edit self, condition: Condition, limits: [Limit]) -> Ways {
  match condition {
    :comparison(relation, left, right) => {
      (a, b) = @both_bounds(left, right, limits) else return Ways {}
      outcomes = [true, false].map(is_true => {
        known = limits + [
          Limit { side: left, is_left: true, relation, is_true, other: b },
          Limit { side: right, is_left: false, relation, is_true, other: a },
        ]

        if a.within(known, left) is none or b.within(known, right) is none {
          none
        } else {
          some(known)
        }
      })

      needed = around(a.ends() + b.ends())
      if outcomes.all(known => known is not none) and not @has_room(needed) {
        @faults.push(:too_wide_to_compare(condition, needed.as_range()))
      }

      Ways { if_true: outcomes[0], if_false: outcomes[1] }
    }
    :opposite(inner) => {
      ways = @ways(inner, limits)
      Ways { if_true: ways.if_false, if_false: ways.if_true }
    }
    :junction(:either, left, right) => @ways(left.not().and(right.not()).not(), limits)
    :junction(:both, left, right) => {
      first = @ways(left, limits)
      second = @ways(right, first.if_true else return first)
      if first.if_false is none { return second }
      Ways {
        if_true: second.if_true,
        if_false: if second.if_false is none { first.if_false } else { limits },
      }
    }
  }
}

// `met` has the other values that the operation's type has to hold.
fn Survey.operation(
  edit self,
  formula: Formula,
  answers: [i128],
  met: [i128],
  is_constant: Bool,
) -> Bounds? {
  needed = around(answers + met)
  if is_constant or @has_room(needed) { return Bounds { ..around(answers), is_constant } }
  @faults.push(:too_wide(formula, needed.as_range()))
  none
}

fn Survey.has_room(self, needed: Bounds) -> Bool {
  @target.types.any((name, _) => not @target.promotions.has(name) and needed.is_in(@target, name))
}

// Returns how many faults the formula has side by side.
fn expect_same_verdict(formula: Formula, inputs: [Input], target: Target) -> Size {
  var survey = Survey { target, inputs }
  bounds = survey.bounds(formula)
  if bounds is some(whole) and whole.is_constant {
    _ = survey.operation(formula, whole.ends(), [], false)
  }

  // An input that the formula doesn't use comes last.
  count = survey.faults.size
  for given in inputs { _ = survey.bounds(input(given.name)) }
  if survey.faults.first() is some(fault) {
    expect emit(formula, inputs, target) fails fault
  } else {
    expect emit(formula, inputs, target).range == bounds?.as_range()
  }

  count
}

test "a formula gets the model's range, or else its innermost and leftmost fault that's reached" {
  kind = each(Kind.all)
  var rng = random.new(each(0..4)), by_faults = [0; 3]
  for _ in 0..2000 {
    (target, formula) = (kind.target(edit rng), kind.formula(edit rng))
    names = pick(edit rng, [["x", "y"], ["y", "x"]])
    inputs = names.map(name => kind.span(edit rng).as_input(name))
    by_faults[min(expect_same_verdict(formula, inputs, target), 2)] += 1
  }

  expect by_faults.all(count => count > 100)
}

fn named(formula: Formula, inputs: [Input]) -> Text {
  _ = emit(formula, inputs, toy.like_c()) catch problem {
    if problem is :too_wide(part, _) | :may_divide_by_zero(part, _) { return "{part}" }
    fail problem
  }

  "nothing"
}

const x = input("x")
const y = input("y")

test "of two faults side by side, the left one is named, however deep the other is" {
  inputs = [Input("x", 0, 300), Input("y", 0, 300)]
  deep = y.mul(y).add(constant(1)).neg()
  expect named(x.mul(y).add(deep), inputs) == "x * y"
  expect named(deep.add(x.mul(y)), inputs) == "y * y"
  expect named(x.div(y, :floor).max(x.mul(y)), inputs) == "floor_div(x, y)"
  expect named(x.mul(y).max(x.div(y, :floor)), inputs) == "x * y"
}

test "an input that's too wide is named by its place in the formula, and not in the list" {
  wide_y = Input("y", 0, 70_000)
  expect named(x.add(y), [wide_y, Input("x", 0, 70_000)]) == "x"
  expect named(x.mul(x).add(y), [wide_y, Input("x", 0, 300)]) == "x * x"
  expect named(x, [wide_y, Input("x", 0, 300)]) == "y"
  expect named(constant(80_000), [wide_y]) == "80000"
}

test "a choice's faults are its condition's from left to right, then each branch's, then its own" {
  inputs = [Input("x", -300, 300), Input("y", 0, 60_000)]
  bad = [1, 2, 3, 4, 5].map(n => constant(n).div(constant(0), :floor))
  good: List<Formula> = [x, constant(0), x.abs(), x, y]
  for fixed in 0..5 {
    parts = good[..fixed] + bad[fixed..]
    condition = parts[0].less_than(parts[1]).or(parts[2].equals(constant(7)))
    expect named(choice(condition, parts[3], parts[4]), inputs) == "{bad[fixed]}"
  }

  expect named(choice(x.less_than(constant(0)), x, y), inputs) == "if x < 0 then x else y"
}
