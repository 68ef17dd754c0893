// Checks that emitted code evaluates no branch or right part that the inputs don't reach.
import random
import sim
import tasks
import ../formulas { Condition, Formula, Input, IntType, emit, input }
import ./drawn { random_choice, random_close_span, random_target_with_choices }
import ./machine { Machine }
import ./model
import ./toy
import ./trial { Values, every_pair, expect_exact_at }

// Adds a marker to each branch and each comparison. That's an input of its own, which is zero.
fn marked(formula: Formula, edit inputs: List<Input>) -> Formula {
  match formula {
    :constant(_) | :input(_) => formula
    :negation(inner) => marked(inner, edit inputs).neg()
    :magnitude(inner) => marked(inner, edit inputs).abs()
    :binary(operator, left, right) =>
      :binary(operator, marked(left, edit inputs), marked(right, edit inputs))
    :choice(condition, then, otherwise) => :choice(
      marked_condition(condition, edit inputs),
      with_marker(then, edit inputs),
      with_marker(otherwise, edit inputs),
    )
  }
}

fn marked_condition(condition: Condition, edit inputs: List<Input>) -> Condition {
  match condition {
    :comparison(relation, left, right) =>
      :comparison(relation, marked(left, edit inputs), with_marker(right, edit inputs))
    :junction(connective, left, right) => :junction(
      connective,
      marked_condition(left, edit inputs),
      marked_condition(right, edit inputs),
    )
    :opposite(inner) => marked_condition(inner, edit inputs).not()
  }
}

fn with_marker(formula: Formula, edit inputs: List<Input>) -> Formula {
  name = "m{inputs.size}"
  inputs.push(Input(name, 0, 0))
  input(name).add(marked(formula, edit inputs))
}

// The inputs that it takes to work out the formula at these values.
fn reached(formula: Formula, values: Values) -> List<Text> {
  match formula {
    :constant(_) => []
    :input(name) => [name]
    :negation(inner) | :magnitude(inner) => reached(inner, values)
    :binary(_, left, right) => reached(left, values) + reached(right, values)
    :choice(condition, then, otherwise) => {
      chosen = if model.truth(condition, values) == true { then } else { otherwise }
      reached_by_condition(condition, values) + reached(chosen, values)
    }
  }
}

fn reached_by_condition(condition: Condition, values: Values) -> List<Text> {
  match condition {
    :comparison(_, left, right) => reached(left, values) + reached(right, values)
    :junction(connective, left, right) => {
      first = reached_by_condition(left, values)
      is_settled = model.truth(left, values) == (connective == :either)
      if is_settled { first } else { first + reached_by_condition(right, values) }
    }
    :opposite(inner) => reached_by_condition(inner, values)
  }
}

test "the machine skips a right part in a choice, but not in a helper" {
  target = toy.strict()
  expect Machine(target, "((0i8 > 0i8) and ((1i8 / 0i8) > 0i8)) ? 1i8 : 2i8").run().number == 2

  helper = "i8 f(i8 a) = ((a > 0i8) && ((1i8 / a) > 0i8)) ? 1i8 : 2i8"
  helpers = Map<Text, Text>.of_pairs([("f", helper)])
  expect Machine(target, "f(-1i8)", helpers).run().number == 2

  by_zero = Machine(target, "f(0i8)", helpers)
  sim.allow_panics(1)
  expect tasks.isolated(() => by_zero.run()) fails tasks.StopReport { .. }
}

// Those of the inputs that are reached at this pair, with their values. Every marker is zero.
fn reached_values(formula: Formula, inputs: [Input], pair: Values) -> Values {
  values = Values.of(inputs, given => (given.name, pair.get(given.name) else 0))
  Values.of(reached(formula, values), name => (name, values[name]))
}

test "code runs without the inputs of the parts that aren't reached" {
  var rng = random.new(each(0..2)), withheld = 0
  for _ in 0..400 {
    var target = random_target_with_choices(edit rng)
    target.types["big"] = IntType { width: :unbounded, literal: `{x}{type}` }
    (x, y) = (random_close_span(edit rng), random_close_span(edit rng))
    var inputs: List<Input> = [x.as_input("x"), y.as_input("y")]
    formula = marked(random_choice(edit rng, 1 + rng.below(3)), edit inputs)
    emitted = emit(formula, inputs, target) catch :may_divide_by_zero(_, _) { continue }
    points = every_pair(x, y).map(pair => reached_values(formula, inputs, pair))
    expect_exact_at(points, formula, emitted, target)
    written = inputs.filter(given => emitted.expression.contains("{given.name} "))
    withheld += points.count(values => written.any(given => not values.has(given.name)))
  }

  expect withheld > 1000  // Code that has nothing to skip mustn't pass.
}
