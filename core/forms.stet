// The forms that choices and conditions are written in. A description may lack any of them.
import ./code { Code, Test }
import ./formula { Connective, Relation }
import ./target { ChoiceSyntax }

pub type Form = choice | comparison(Relation) | junction(Connective) | opposite

pub fn Form.template(self, syntax: ChoiceSyntax) -> Text? {
  match self {
    :choice => syntax.choice
    :comparison(:less) => syntax.less
    :comparison(:at_most) => syntax.at_most
    :comparison(:greater) => syntax.greater
    :comparison(:at_least) => syntax.at_least
    :comparison(:equal) => syntax.equal
    :comparison(:not_equal) => syntax.not_equal
    :junction(:both) => syntax.both
    :junction(:either) => syntax.either
    :opposite => syntax.opposite
  }
}

// The slots that its template has to have.
pub fn Form.slots(self) -> List<Text> {
  match self {
    :choice => ["condition", "then", "otherwise"]
    :comparison(_) | :junction(_) => ["a", "b"]
    :opposite => ["a"]
  }
}

pub fn Form.title(self) -> Text {
  match self {
    :choice => "a choice"
    :comparison(relation) => "`{relation.symbol}`"
    :junction(connective) => "`{connective.word}`"
    :opposite => "`not`"
  }
}

// The forms that it takes to write this code.
pub fn needed_by(code: Code) -> List<Form> {
  var forms = List<Form>()
  find_in_code(code, edit forms)
  forms
}

fn find_in_code(code: Code, edit forms: List<Form>) {
  match code {
    :literal(_, _) | :variable(_) => {}
    :cast(_, operand) | :negation(operand) | :magnitude(_, operand) =>
      find_in_code(operand, edit forms)
    :arithmetic(_, left, right)
        | :division(_, _, left, right)
        | :extreme(_, _, left, right)
        | :corrected(_, _, left, right) => {
      find_in_code(left, edit forms)
      find_in_code(right, edit forms)
    }
    :choice(_, test, then, otherwise) => {
      forms.push_unique(:choice)
      find_in_test(test, edit forms)
      find_in_code(then, edit forms)
      find_in_code(otherwise, edit forms)
    }
  }
}

fn find_in_test(test: Test, edit forms: List<Form>) {
  match test {
    :comparison(compared) => {
      forms.push_unique(:comparison(compared.relation))
      find_in_code(compared.left, edit forms)
      find_in_code(compared.right, edit forms)
    }
    :junction(connective, left, right) => {
      forms.push_unique(:junction(connective))
      find_in_test(left, edit forms)
      find_in_test(right, edit forms)
    }
    :opposite(inner) => {
      forms.push_unique(:opposite)
      find_in_test(inner, edit forms)
    }
  }
}
