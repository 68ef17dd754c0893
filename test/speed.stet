// Times `emit` on large formulas with choices, and checks what it returns for them.
import formulas {
  Condition, Emitted, Formula, Input, Range, Relation, choice, constant, emit, input,
}
import targets

const limit = 5s

const x = input("x")
const y = input("y")
const zero = constant(0)

fn timed(title: Str, formula: Formula, inputs: [Input]) -> Emitted {
  start = Clock.monotonic()
  emitted = emit(formula, inputs, targets.c())
  taken = Clock.monotonic() - start
  Console.print("{title}: {taken}")
  if taken > limit { panic("{title} took more than {limit}") }
  emitted
}

fn check(emitted: Emitted, expression: Str, range: Range) {
  if emitted.range != range { panic("the range is {emitted.range}, and not {range}") }
  if emitted.expression != expression { panic("the code is {emitted.expression.first_bytes(500)}") }
}

// It's built from the left.
fn sum_of(terms: [Formula]) -> Formula {
  var sum = copy terms[0]
  for term in terms[1..] { sum = sum.add(term) }
  sum
}

// C for a chain that ends with 0, from each choice's `condition ? then`.
fn chain_in_c(links: [Text]) -> Text { links.join(" : (") + " : 0" + ")".repeat(links.size - 1) }

fn brackets_on_a_sum() {
  names = List.filled_by(200, at => "v{at}")
  sum = sum_of(names.map(name => input(name)))
  var formula = zero
  for k in reverse 0..1000 {
    formula = choice(sum.less_than(constant(1 + 51 * k)), constant(7 * k), formula)
  }

  emitted = timed("brackets on a sum", formula, names.map(name => Input(name, 0, 255)))
  links = List.filled_by(1000, k => "(({names.join(" + ")}) < {1 + 51 * k}) ? {7 * k}")
  check(emitted, chain_in_c(links), Range(0, 6993))
}

fn two_tables_in_turn() {
  var formula = zero, links = List<Text>()
  for k in reverse 1..=4000 {
    is_listed = y.greater_than(zero).and(x.equals(constant(k - 1001)))
    formula = choice(y.equals(constant(k)), constant(1), choice(is_listed, constant(2), formula))

    // After x has had each of its values, its table is left out.
    number: Text = if k < 1001 { "({k - 1001})" } else { "{k - 1001}" }
    if k <= 2001 { links.push("((y > 0) && (x == {number})) ? 2") }
    links.push("(y == {k}) ? 1")
  }

  inputs = [Input("y", 0, 1_000_000), Input("x", -1000, 1000)]
  check(timed("two tables in turn", formula, inputs), chain_in_c(links.reversed()), Range(0, 2))
}

fn many_values_ruled_out() {
  var condition = x.differs_from(zero), test = "(".repeat(2499) + "(x != 0)"
  for k in 1..2500 {
    condition = condition.and(x.differs_from(constant(k)))
    test.add(" && (x != {k}))")
  }

  sum = sum_of(List.filled(2500, choice(x.at_least(zero), constant(1), constant(2))))
  inputs = [Input("x", -10_000, 10_000)]
  emitted = timed("many values ruled out", choice(condition, sum, zero), inputs)
  terms = List.filled_by(2500, _ => "((x >= 0) ? 1 : 2)")
  check(emitted, "{test} ? ({terms.join(" + ")}) : 0", Range(0, 5000))
}

// What each of a chain's comparisons has on its left. The last two differ from one to the next,
// either near the top or at the very bottom.
type Side = one_input | sum | copies | sum_plus_number | number_plus_copies

// The order of the numbers that it's compared with.
type Order = rising | falling | scattered

const chain_size = 1000
const summands = List.filled_by(100, at => input("v{at}"))

fn comparison(side: Side, relation: Relation, order: Order, k: Int) -> Condition {
  copies = List.filled(summands.size, x)
  left = match side {
    :one_input => x
    :sum => sum_of(summands)
    :copies => sum_of(copies)
    :sum_plus_number => sum_of(summands).add(constant(k))
    :number_plus_copies => sum_of([constant(k)] + copies)
  }

  number = match order {
    :rising => k
    :falling => chain_size - k
    :scattered => k * 389 % chain_size
  }

  :comparison(relation, left, constant(number))
}

// No condition may make those inside it slow, whatever it compares, and however they're nested.
fn chains(side: Side, relation: Relation, order: Order) {
  inputs = summands.map(term => Input("{term}", 0, 255)) + [Input("x", 0, 9999), Input("y", 0, 9)]
  conditions = List.filled_by(chain_size, k => comparison(side, relation, order, k))
  var chain = zero, none_holds = y.equals(zero)
  for k, condition in reverse conditions { chain = choice(condition, constant(k), chain) }

  for condition in conditions { none_holds = none_holds.and(condition.not()) }

  title = "{side} {relation.symbol} {order}"
  _ = timed("{title}, in a chain", chain, inputs)
  uses = conditions.map(condition => choice(condition, x, y))
  _ = timed("{title}, around a sum", choice(none_holds, sum_of(uses), zero), inputs)
}

fn main() {
  brackets_on_a_sum()
  two_tables_in_turn()
  many_values_ruled_out()
  for side in Side.all {
    chains(side, :less, :rising)
    for order in Order.all { chains(side, :equal, order) }
  }
}
