// The forms that choices and their tests are written in, and the template for each.
import ./code { Code, Test }
import ./formula { Connective, Relation }
import ./target { ChoiceSyntax, HelperSyntax, Target }

pub type Form = choice | comparison(Relation) | junction(Connective) | opposite

// Where a form is written. A helper has templates of its own, and works in one type.
pub type Place = expression | helper(Text)

pub fn Form.template(self, target: Target, place: Place) -> Str? {
  match place {
    :expression => @in_expression(target.choices)
    :helper(_) => @in_helper(target.helpers)
  }
}

// A description may lack any but `<` and `>`.
pub fn Form.in_expression(self, syntax: ChoiceSyntax) -> Str? {
  match self {
    :choice => syntax.choice
    :comparison(:less) => syntax.less
    :comparison(:at_most) => syntax.at_most
    :comparison(:greater) => syntax.greater
    :comparison(:at_least) => syntax.at_least
    :comparison(:equal) => syntax.equal
    :comparison(:not_equal) => syntax.not_equal
    :junction(:both) => syntax.both
    :junction(:either) => syntax.either
    :opposite => syntax.opposite
  }
}

// These four are all that a helper uses, so every description can have helpers, whatever its
// `choices` are.
fn Form.in_helper(self, syntax: HelperSyntax) -> Str? {
  match self {
    :comparison(:less) => `{a} < {b}`
    :comparison(:greater) => `{a} > {b}`
    :comparison(:not_equal) => syntax.not_equal
    :junction(:both) => syntax.both
    else => none
  }
}

// Whether a helper has a template for each comparison, "and", "or" and "not" of this test.
pub spec fn suits_helper(test: Test, syntax: HelperSyntax) -> Bool {
  match test {
    :comparison(relation, _, _) => Form.comparison(relation).in_helper(syntax) is not none
    :junction(connective, left, right) => Form.junction(connective).in_helper(syntax) is not none
      and suits_helper(left, syntax)
      and suits_helper(right, syntax)
    :opposite(inner) => Form.opposite.in_helper(syntax) is not none and suits_helper(inner, syntax)
  }
}

pub fn Form.title(self) -> Text {
  match self {
    :choice => "a choice"
    :comparison(relation) => "`{relation.symbol}`"
    :junction(connective) => "`{connective.word}`"
    :opposite => "`not`"
  }
}

// The forms that it takes to write this code.
pub fn needed_by(code: Code) -> List<Form> {
  var forms = List<Form>()
  find_in_code(code, edit forms)
  forms
}

fn find_in_code(code: Code, edit forms: List<Form>) {
  match code {
    :literal(_, _) | :variable(_) => {}
    :cast(_, operand) | :negation(operand) | :magnitude(_, operand) =>
      find_in_code(operand, edit forms)
    :arithmetic(_, left, right)
        | :division(_, _, left, right)
        | :extreme(_, _, left, right)
        | :corrected(_, _, left, right) => {
      find_in_code(left, edit forms)
      find_in_code(right, edit forms)
    }
    :choice(_, test, then, otherwise) => {
      forms.push_unique(:choice)
      find_in_test(test, edit forms)
      find_in_code(then, edit forms)
      find_in_code(otherwise, edit forms)
    }
  }
}

fn find_in_test(test: Test, edit forms: List<Form>) {
  match test {
    :comparison(relation, left, right) => {
      forms.push_unique(:comparison(relation))
      find_in_code(left, edit forms)
      find_in_code(right, edit forms)
    }
    :junction(connective, left, right) => {
      forms.push_unique(:junction(connective))
      find_in_test(left, edit forms)
      find_in_test(right, edit forms)
    }
    :opposite(inner) => {
      forms.push_unique(:opposite)
      find_in_test(inner, edit forms)
    }
  }
}
