// Writes code as text, in the target's syntax. parentheses.stet decides where it gets parentheses.
import ./code { Code, Helper, Parameters, Test }
import ./forms { Form, Place }
import ./formula { Part }
import ./helpers { body_of }
import ./names { as_word, parameter_names }
import ./parentheses { Fragment, arithmetic, atom, negation }
import ./target { IntType, Target }
import ./template { fill, fill_text }

// `helpers` has the source of each function that the expression calls, by its name. Each comes
// after those that it calls.
pub data Source { expression: Text, helpers: Map<Text, Text> }

pub fn print(target: Target, code: Code) -> Source {
  var called = Set<Helper>(), helpers = Map<Text, Text>()
  whole = expression(target, code, edit called)
  if not called.is_empty() {
    names = parameter_names(target)
    for helper in called { define(target, helper, names, edit helpers) }
  }

  Source { expression: whole.text, helpers }
}

fn expression(target: Target, code: Code, edit called: Set<Helper>) -> Fragment {
  match code {
    :literal(type_name, value) => literal(target, type_name, value.decimal())
    :variable(name) => atom(name)
    :cast(type_name, operand) => cast(target, type_name, expression(target, operand, edit called))
    :negation(operand) => negation(expression(target, operand, edit called))
    :arithmetic(operator, left, right) => {
      a = expression(target, left, edit called)
      arithmetic(operator, a, expression(target, right, edit called))
    }
    :division(part, type_name, left, right) => {
      a = expression(target, left, edit called)
      division(target, part, type_name, a, expression(target, right, edit called))
    }
    :choice(type_name, test, then, otherwise) =>
      choice(target, type_name, test, then, otherwise, edit called)
    :magnitude(type_name, operand) => {
      a = expression(target, operand, edit called)
      call(target, Helper { purpose: :magnitude, type_name }, [a.text], edit called)
    }
    :extreme(which, type_name, left, right) => {
      a = expression(target, left, edit called)
      b = expression(target, right, edit called)
      call(target, Helper { purpose: :extreme(which), type_name }, [a.text, b.text], edit called)
    }
    :corrected(wanted, type_name, left, right) => {
      a = expression(target, left, edit called)
      b = expression(target, right, edit called)
      call(target, Helper { purpose: :division(wanted), type_name }, [a.text, b.text], edit called)
    }
  }
}

fn int_type(target: Target, type_name: Str) -> read IntType {
  target.types.get(type_name) else panic("code only has the target's types")
}

fn literal(target: Target, type_name: Str, digits: Str) -> Fragment {
  template = int_type(target, type_name).literal else panic("code only has the target's literals")

  // The digits aren't an operand, so a template such as `{x}.0` puts no parentheses around them.
  fill(template.replace(`{x}`, digits), [("type", atom(type_name))])
}

fn cast(target: Target, type_name: Str, take operand: Fragment) -> Fragment {
  fill(target.cast, [("x", operand), ("type", atom(type_name))])
}

fn division(
  target: Target,
  part: Part,
  type_name: Str,
  take left: Fragment,
  take right: Fragment,
) -> Fragment {
  template = match part {
    :quotient => int_type(target, type_name).quotient
    :remainder => int_type(target, type_name).remainder
  }

  fill(template, [("a", left), ("b", right), ("type", atom(type_name))])
}

// allow(may-not-terminate): It only goes on to the parts of the choice.
fn choice(
  target: Target,
  type_name: Str,
  test: Test,
  then: Code,
  otherwise: Code,
  edit called: Set<Helper>,
) -> Fragment {
  in_form(target, :choice, :expression, [
    ("type", atom(type_name)),
    ("condition", written_test(target, test, :expression, edit called)),
    ("then", expression(target, then, edit called)),
    ("otherwise", expression(target, otherwise, edit called)),
  ])
}

fn written_test(target: Target, test: Test, place: Place, edit called: Set<Helper>) -> Fragment {
  match test {
    :comparison(relation, left, right) => {
      a = expression(target, left, edit called)
      b = expression(target, right, edit called)
      in_form(target, :comparison(relation), place, [("a", a), ("b", b)])
    }
    :junction(connective, left, right) => {
      a = written_test(target, left, place, edit called)
      b = written_test(target, right, place, edit called)
      in_form(target, :junction(connective), place, [("a", a), ("b", b)])
    }
    :opposite(inner) =>
      in_form(target, :opposite, place, [("a", written_test(target, inner, place, edit called))])
  }
}

// A description that lacks a form of the expression is refused first, and `body_of` is proved to
// use none that a helper lacks.
fn in_form(target: Target, form: Form, place: Place, slots: [(Str, Fragment)]) -> Fragment {
  template = form.template(target, place) else panic("code only has the target's forms")
  fill(template, slots, parentheses.operands_of_form(target, form, place))
}

fn call(
  target: Target,
  take helper: Helper,
  arguments: [Text],
  edit called: Set<Helper>,
) -> Fragment {
  text = "{name_of(target, helper)}({arguments.join(", ")})"
  called.add(helper)
  atom(text)
}

// No purpose's words begin with another's, so two helpers can't have the same name.
fn name_of(target: Target, helper: Helper) -> Text {
  purpose: Text = match helper.purpose {
    :magnitude => "abs"
    :extreme(which) => which.name
    :division(wanted) => {
      dividends: Text = if wanted.dividends == :either { "" } else { "_of_{wanted.dividends.word}" }
      "{wanted.rounding.word}_{wanted.part.word}{dividends}_by_{wanted.divisors.word}"
    }
  }

  "{target.helpers.prefix}{purpose}_{as_word(helper.type_name)}"
}

// allow(may-not-terminate): A helper only calls one for fewer signs, or one that truncates and calls none.
fn define(target: Target, helper: Helper, names: Parameters, edit helpers: Map<Text, Text>) {
  var called = Set<Helper>()
  source = definition(target, helper, names, edit called)
  for inner in called { define(target, inner, names, edit helpers) }
  helpers[name_of(target, helper)] = source
}

fn definition(target: Target, helper: Helper, names: Parameters, edit called: Set<Helper>) -> Text {
  parameter_count = if helper.purpose == :magnitude { 1 } else { 2 }
  parameters = [names.a, names.b][..parameter_count].map(parameter => {
    fill_text(target.helpers.parameter, [
      ("name", atom(parameter)),
      ("type", atom(helper.type_name)),
    ])
  })

  body = body_of(target, helper, names)
  slots: List<(Str, Fragment)> = [
    ("name", atom(name_of(target, helper))),
    ("type", atom(helper.type_name)),
    ("parameters", atom(parameters.join(", "))),
    ("condition", written_test(target, body.test, :helper(helper.type_name), edit called)),
    ("then", expression(target, body.then, edit called)),
    ("otherwise", expression(target, body.otherwise, edit called)),
  ]
  operands = parentheses.operands_of_definition(target, helper.type_name)
  fill_text(target.helpers.definition, slots, operands)
}
