// Lists a description's templates, and the slots that each has to have.
import ./forms { Form }
import ./target { Target }

// Code would be lost if a template lacked one of its kind's slots.
pub table Kind | slots: List<Text> {
  literal      | ["x"]
  only_cast    | ["x"]  // With one type, a cast needn't name it.
  cast         | ["x", "type"]
  unary        | ["a"]
  binary       | ["a", "b"]
  choice       | ["condition", "then", "otherwise"]
  definition   | ["name", "parameters", "condition", "then", "otherwise"]
  parameter    | ["name"]
}

// It has an `owner` if it's only for that type.
pub data Template { text: Str, kind: Kind, owner: Str? = none }

// Those that any code may need, and those of helpers if it has some.
pub fn templates(target: Target, has_helpers: Bool) -> List<Template> {
  var all: List<Template> = [
    Template { text: target.cast, kind: if target.types.size > 1 { :cast } else { :only_cast } },
  ]

  if has_helpers {
    all.extend([
      Template { text: target.helpers.definition, kind: :definition },
      Template { text: target.helpers.parameter, kind: :parameter },
      Template { text: target.helpers.both, kind: :binary },
      Template { text: target.helpers.not_equal, kind: :binary },
    ])
  }

  for owner, described in target.types {
    if described.literal is some(text) { all.push(Template { text, kind: :literal, owner }) }
    all.push(Template { text: described.quotient, kind: :binary, owner })
    all.push(Template { text: described.remainder, kind: :binary, owner })
  }

  all
}

// Those that the description has for these forms of the expression.
pub fn form_templates(target: Target, forms: [Form]) -> List<Template> {
  var all = List<Template>()
  for form in forms {
    text = form.in_expression(target.choices) else continue
    all.push(Template { text, kind: kind_of(form) })
  }

  all
}

fn kind_of(form: Form) -> Kind {
  match form {
    :choice => :choice
    :comparison(_) | :junction(_) => :binary
    :opposite => :unary
  }
}
