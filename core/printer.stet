// Writes code as text, in the target's syntax.
import ./code { Code, Helper, Parameters, Test }
import ./forms { Form, Place }
import ./formula { Arithmetic, Part }
import ./helpers { body_of }
import ./syntax { as_word }
import ./target { IntType, Target }
import ./template { Fragment, atom, fill, fill_declaration }

// `helpers` has the source of each function that the expression calls, by its name. Each comes
// after those that it calls.
pub data Source { expression: Text, helpers: Map<Text, Text> }

pub fn print(target: Target, code: Code) -> Source {
  var called = Set<Helper>(), helpers = Map<Text, Text>()
  whole = expression(target, code, edit called)
  if not called.is_empty() {
    names = syntax.parameter_names(target)
    for helper in called { define(target, helper, names, edit helpers) }
  }

  Source { expression: whole.text, helpers }
}

fn expression(target: Target, code: Code, edit called: Set<Helper>) -> Fragment {
  match code {
    :literal(type_name, value) => literal(target, type_name, value.decimal())
    :variable(name) => atom(name)
    :cast(type_name, operand) => cast(target, type_name, expression(target, operand, edit called))
    :negation(operand) => negation(expression(target, operand, edit called))
    :arithmetic(operator, left, right) => {
      a = expression(target, left, edit called)
      arithmetic(operator, a, expression(target, right, edit called))
    }
    :division(part, type_name, left, right) => {
      a = expression(target, left, edit called)
      division(target, part, type_name, a, expression(target, right, edit called))
    }
    :choice(type_name, test, then, otherwise) =>
      choice(target, type_name, test, then, otherwise, edit called)
    :magnitude(type_name, operand) => {
      a = expression(target, operand, edit called)
      call(target, Helper { purpose: :magnitude, type_name }, [a.text], edit called)
    }
    :extreme(which, type_name, left, right) => {
      a = expression(target, left, edit called)
      b = expression(target, right, edit called)
      call(target, Helper { purpose: :extreme(which), type_name }, [a.text, b.text], edit called)
    }
    :corrected(wanted, type_name, left, right) => {
      a = expression(target, left, edit called)
      b = expression(target, right, edit called)
      call(target, Helper { purpose: :division(wanted), type_name }, [a.text, b.text], edit called)
    }
  }
}

fn int_type(target: Target, type_name: Str) -> read IntType {
  target.types.get(type_name) else panic("code only has the target's types")
}

fn literal(target: Target, type_name: Str, digits: Str) -> Fragment {
  form = int_type(target, type_name).literal else panic("code only has the target's literals")

  // The digits aren't an operand, so a form such as `{x}.0` puts no parentheses around them.
  fill(form.replace(`{x}`, digits), [("type", atom(type_name))])
}

fn cast(target: Target, type_name: Str, take operand: Fragment) -> Fragment {
  fill(target.cast, [("x", operand), ("type", atom(type_name))])
}

// A negation always gets parentheses as an operand, since Pascal reads `-a div b` as `-(a div b)`,
// and `--a` is a decrement in C and a comment in Lua.
fn negation(take operand: Fragment) -> Fragment {
  Fragment { text: "-{operand.as_operand(:atom)}", binding: :loose }
}

// `a + (b + c)` keeps its parentheses, since `a + b` might overflow where `b + c` doesn't.
fn arithmetic(operator: Arithmetic, take left: Fragment, take right: Fragment) -> Fragment {
  is_product = operator == :mul
  var text = left.as_operand(if is_product { :product } else { :sum })
  text.add(" {operator.symbol} ")
  text.add(right.as_operand(if is_product { :atom } else { :product }))
  Fragment { text, binding: if is_product { :product } else { :sum } }
}

fn division(
  target: Target,
  part: Part,
  type_name: Str,
  take left: Fragment,
  take right: Fragment,
) -> Fragment {
  form = match part {
    :quotient => int_type(target, type_name).quotient
    :remainder => int_type(target, type_name).remainder
  }

  fill(form, [("a", left), ("b", right), ("type", atom(type_name))])
}

// Its keyword and braces set each part apart, and Rust warns of parentheses there.
const braced_if = `if {condition} { {then} } else { {otherwise} }`

// Whether a template only has its condition and branches inside that form.
fn is_braced(template: Str) -> Bool {
  template.contains(braced_if)
    and [`{condition}`, `{then}`, `{otherwise}`].all(slot => template.count(slot) == 1)
}

// Leaves out the parentheses that `fill` would give these, where they're known to be needless.
fn leave_bare(edit slots: [(Str, Fragment)]) {
  for edit slot in slots { slot.1.binding = :atom }
}

// allow(may-not-terminate): It only goes on to the parts of the choice.
fn choice(
  target: Target,
  type_name: Str,
  test: Test,
  then: Code,
  otherwise: Code,
  edit called: Set<Helper>,
) -> Fragment {
  form = template_for(target, :choice, :expression)
  var slots: List<(Str, Fragment)> = [("type", atom(type_name))]
  slots.push(("condition", written_test(target, test, :expression, edit called)))
  slots.push(("then", expression(target, then, edit called)))
  slots.push(("otherwise", expression(target, otherwise, edit called)))
  if form == braced_if { leave_bare(edit slots) }
  fill(form, slots)
}

fn written_test(target: Target, test: Test, place: Place, edit called: Set<Helper>) -> Fragment {
  match test {
    :comparison(relation, left, right) => {
      a = expression(target, left, edit called)
      b = expression(target, right, edit called)
      fill(template_for(target, :comparison(relation), place), [("a", a), ("b", b)])
    }
    :junction(connective, left, right) => {
      a = written_test(target, left, place, edit called)
      var slots: List<(Str, Fragment)> = [
        ("a", a),
        ("b", written_test(target, right, place, edit called)),
      ]
      if place is :helper(type_name) and is_plain_c(target, type_name) { leave_bare(edit slots) }
      fill(template_for(target, :junction(connective), place), slots)
    }
    :opposite(inner) => {
      a = written_test(target, inner, place, edit called)
      fill(template_for(target, :opposite, place), [("a", a)])
    }
  }
}

// A description that lacks a form of the expression is refused first, and `body_of` is proved to
// use none that a helper lacks.
fn template_for(target: Target, form: Form, place: Place) -> Text {
  form.template(target, place) else panic("code only has forms that the target can write")
}

fn call(
  target: Target,
  take helper: Helper,
  arguments: [Text],
  edit called: Set<Helper>,
) -> Fragment {
  text = "{name_of(target, helper)}({arguments.join(", ")})"
  called.add(helper)
  atom(text)
}

// No purpose's words begin with another's, so two helpers can't have the same name.
fn name_of(target: Target, helper: Helper) -> Text {
  purpose: Text = match helper.purpose {
    :magnitude => "abs"
    :extreme(which) => which.name
    :division(wanted) => {
      dividends: Text = if wanted.dividends == :either { "" } else { "_of_{wanted.dividends.word}" }
      "{wanted.rounding.word}_{wanted.part.word}{dividends}_by_{wanted.divisors.word}"
    }
  }

  "{target.helpers.prefix}{purpose}_{as_word(helper.type_name)}"
}

// allow(may-not-terminate): A helper only calls one for fewer signs, or one that truncates and calls none.
fn define(target: Target, helper: Helper, names: Parameters, edit helpers: Map<Text, Text>) {
  var called = Set<Helper>()
  source = definition(target, helper, names, edit called)
  for inner in called { define(target, inner, names, edit helpers) }
  helpers[name_of(target, helper)] = source
}

fn definition(target: Target, helper: Helper, names: Parameters, edit called: Set<Helper>) -> Text {
  parameter_count = if helper.purpose == :magnitude { 1 } else { 2 }
  parameters = [names.a, names.b][..parameter_count].map(parameter => {
    fill_declaration(target.helpers.parameter, [
      ("name", atom(parameter)),
      ("type", atom(helper.type_name)),
    ])
  })

  form = target.helpers.definition
  body = body_of(target, helper, names)
  var slots: List<(Str, Fragment)> = [
    ("name", atom(name_of(target, helper))),
    ("type", atom(helper.type_name)),
    ("parameters", atom(parameters.join(", "))),
    ("condition", written_test(target, body.test, :helper(helper.type_name), edit called)),
    ("then", expression(target, body.then, edit called)),
    ("otherwise", expression(target, body.otherwise, edit called)),
  ]
  if is_plain_c(target, helper.type_name) or is_braced(form) { leave_bare(edit slots) }
  fill_declaration(form, slots)
}

const c_definition =
  `static inline {type} {name}({parameters}) { return {condition} ? {then} : {otherwise}; }`

// Whether a helper is C, and is written with C's own operators, whose precedence is known.
fn is_plain_c(target: Target, type_name: Str) -> Bool {
  described = int_type(target, type_name)
  target.helpers.definition == c_definition
    and target.helpers.both == `{a} && {b}`
    and target.helpers.not_equal == `{a} != {b}`
    and described.quotient == `{a} / {b}`
    and described.remainder == `{a} % {b}`
}
